// Refuses a query parameter that's stray or empty. The library would ignore the one, and read the
// other as left out, so a slip would get the answer to a different question, or withdraw too much.
import error
import url
import server/http { Request }

pub data Parameter { name: Text, may_be_empty: Bool }

// Lets a query's field be empty, which counts as left out. The query says so in a line such as
// `Search is parameters.Input { word as :may_be_empty }`.
pub type Note = may_be_empty

// A handler's input, or the record of all of them. Every type is one. A query's parameters are its
// fields, and any other record has those of the queries in it.
pub trait Input reads {
  note Note
  const parameters: List<Parameter>
}

every record of Input is Input {
  parameters = {
    var found = List<Parameter>()
    for part<F> in Self {
      if Self.facts.has_line<http.Query>() {
        found.push(Parameter { name: part.name, may_be_empty: part.note == :may_be_empty })
      } else {
        found += F.parameters
      }
    }

    found
  }
}

every other type is Input {
  parameters = []
}

pub fn check(request: Request, taken: [Parameter]) {
  claim succeeds == (refusal(request, taken) is none)

  if refusal(request, taken) is some(failure) { fail failure }
}

// A 400 for the first parameter that isn't taken, or that's empty and may not be.
pub fn refusal(request: Request, taken: [Parameter]) -> error.Error? {
  (_, query) = request.target().cut('?')
  for given in url.parse_query(try query) {
    parameter = taken.first_where(it => it.name == given.name)
      else return bad_parameter(given.name, "this route has no such parameter")
    if given.value.is_empty() and not parameter.may_be_empty {
      return bad_parameter(given.name, "it can't be empty")
    }
  }

  none
}

fn bad_parameter(name: Str, why: error.Sentence) -> error.Error {
  error.with_field(error.bad_request(why), name)
}
