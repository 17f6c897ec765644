// The query parameters that each route takes. The library ignores any other, and reads an empty one
// as left out, so a slip would get the answer to a different question, or withdraw too much.
import error
import url
import server/http { Request }

// A route that isn't listed takes none.
fn taken_by(method: Str, route: Str) -> List<Str> {
  match (if method == "HEAD" { "GET" } else { method }, route) {
    ("GET", "/markets") => ["prefix", "after", "limit"]
    ("GET", "/markets/:market*/book") => ["at", "levels"]
    ("GET", "/markets/:market*/queue") => ["at"]
    ("GET", "/markets/:market*/gaps") => ["from", "to"]
    ("GET", "/markets/:market*/placements") => [
      "from", "to", "order", "after", "limit", "head_start_us",
    ]
    ("GET", "/markets/:market*/fills") => [
      "from", "to", "order", "after", "limit", "after_ms", "head_start_us",
    ]
    ("GET", "/markets/:market*/statistics") => [
      "from", "to", "by", "edge", "after_ms", "head_start_us",
    ]
    ("DELETE", "/markets/:market*/own-orders") => ["order"]
    else => []
  }
}

pub fn check(request: Request) {
  claim succeeds == (refusal(request) is none)

  if refusal(request) is some(failure) { fail failure }
}

// A 400 for the first parameter that the route doesn't take, or that's empty and may not be.
pub fn refusal(request: Request) -> error.Error? {
  (_, query) = request.target().cut('?')
  taken = taken_by(request.method, request.route())
  for it in url.parse_query(try query) {
    if not taken.has(it.name) {
      return error.with_field(error.bad_request("this route has no such parameter"), it.name)
    }

    if it.value.is_empty() and it.name != "prefix" and it.name != "after" {
      return error.with_field(error.bad_request("it can't be empty"), it.name)
    }
  }

  none
}
