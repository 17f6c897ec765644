// The stretch of time that a report is about.
import time { Timestamp }

// `from` is included, and `to` isn't. Either end may be open.
pub data Period { from: Timestamp? = none, to: Timestamp? = none }

pub fn Period.includes(self, time: Timestamp) -> Bool {
  claim result == ((@from else time) <= time and (if @to is some(to) { time < to } else { true }))

  not @starts_after(time) and not @ends_by(time)
}

pub fn Period.starts_after(self, time: Timestamp) -> Bool { @from is some(from) and time < from }
pub fn Period.ends_by(self, time: Timestamp) -> Bool { @to is some(to) and to <= time }
