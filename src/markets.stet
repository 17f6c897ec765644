// The market that a request is about.
import server/http { WithSlashes }

// It's read from the path's `:market*`, so that its name may have a slash, as EUR/USD does.
pub type Market = WithSlashes where 1 <= it.text.size <= 64
