// Adds routes that check the caller's role, and then the query's parameters, before they read any
// of the handler's inputs. The parameters that a route takes are the fields of those inputs that
// are `http.Query`s. The library's own `read` and `write` don't accept a caller from
// src/access.stet, so no route can skip either check.
import error
import server/http { Request, SignedIn }
import server/verbs { Verbs }
import ./access { Caller }
import ./parameters

pub fn read<C: Caller, A: parameters.Input + record of http.Input, R: http.Reply>(
  edit router: http.Router<Text>,
  route: verbs.Route<http.Reads, Text, Admitted<C, A>, A, R>,
  handler: exposed fn(C, ..A) -> R fails error.Error,
) {
  from handler

  router.read(route, (admitted: Admitted<C, A>, ..inputs) => handler(admitted.caller, ..inputs))
}

pub fn write<C: Caller, A: parameters.Input + record of http.Input, R: http.Reply>(
  edit router: http.Router<Text>,
  route: verbs.Route<http.Writes, Text, Admitted<C, A>, A, R>,
  handler: concurrent fn(C, ..A) -> R fails error.Error,
) {
  from handler

  router.write(route, (admitted: Admitted<C, A>, ..inputs) => handler(admitted.caller, ..inputs))
}

// A caller whose request has no parameter that's stray or empty, for a handler with the inputs A.
pub check Admitted<C, A> { caller: C }

pub data Sent { request: Request }

pub Admitted<C: Caller, A: parameters.Input + record of http.Input> is verbs.Caller<Text> {
  checks = [C.name]
  fn admit(take by: SignedIn<Text>, sent: Sent, edit _tx: verbs.NoDatabase) -> Admitted<C, A> {
    claim succeeds
      == (C.is_open_to(old by.role) and parameters.refusal(sent.request, A.parameters) is none)

    caller = C.admit(by)
    parameters.check(sent.request, A.parameters)
    Admitted { caller }
  }
}
