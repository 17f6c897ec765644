// Decides which placements or fills a report has, and where its page ends. A page is shown each
// item in the order of the record, and only counts them.
import time { Timestamp }
import ./periods { Period }

pub type Page {
  pub readonly period: Period,
  pub readonly order: Text?,  // the only one of the firm's orders that's wanted
  pub readonly after: Int?,   // the previous page's `next`
  pub readonly limit: Int,
  pub readonly size: Int = 0,
  last_seq: Int? = none,
  has_more: Bool = false,
}

pub fn Page.new(period: Period, take order: Text?, after: Int?, limit: Int) -> Page {
  Page { period, order, after, limit }
}

// A page with room for everything in the period.
pub fn Page.whole(period: Period = Period {}) -> Page {
  Page(period, order: none, after: none, limit: Int.max_value())
}

pub fn Page.is_for(self, order: Str) -> Bool { @order is none or @order == order }

// Whether an item belongs on this page or a later one.
pub fn Page.selects(self, order: Str, seq: Int, time: Timestamp) -> Bool {
  claim result
    == (@period.includes(time)
      and (if @order is some(wanted) { order == wanted } else { true })
      and (if @after is some(after) { seq > after } else { true }))

  @is_for(order) and @period.includes(time) and not (@after is some(after) and seq <= after)
}

// Adds the selected items of event `seq`, or returns false if the page is full. They all go on one
// page, even if that takes it over its limit, since the next begins after a whole event.
pub fn Page.add(edit self, seq: Int, count: Size = 1) -> Bool {
  claim result == (old @size < @limit)
  claim @size == old @size + if result { count } else { 0 }

  if @size >= @limit {
    @has_more = true
    return false
  }

  @size += count
  @last_seq = seq
  true
}

// Returns true if nothing from this time on can be added, or change `next`.
pub fn Page.is_done(self, time: Timestamp) -> Bool { @has_more or @period.ends_by(time) }

// The `after` for the next page, if an item was left for it.
pub fn Page.next(self) -> Int? {
  if @has_more { @last_seq } else { none }
}
