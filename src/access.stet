// Who may do what. Recorders write the exchange's record, and analysts read it. Neither role
// includes the other, since a recorder has no need to know which orders are the firm's.
import error
import settings
import server/auth
import server/config
import server/http { Request, SignedIn }
import server/verbs
import ./parameters

pub const recorder_role = 1
pub const analyst_role = 2

pub type Tokens { recorders: config.Tokens, analysts: config.Tokens }

pub fn Tokens.from_env() -> Tokens {
  recorders = config.tokens_from_env("RECORDER_TOKENS")
  analysts = config.tokens_from_env("ANALYST_TOKENS")
  if recorders.overlaps(analysts) or recorders.names().any(name => analysts.has(name)) {
    fail settings.invalid("ANALYST_TOKENS", "shares a name or a token with RECORDER_TOKENS")
  }

  Tokens { recorders, analysts }
}

pub fn Tokens.sign_in(self, request: http.SignInRequest) -> auth.SignIn<Text> {
  if auth.verify_token(request.bearer(), @recorders) is some(proof) {
    return auth.by_proof(proof, recorder_role)
  }

  auth.by_proof(auth.verify_token(request.bearer(), @analysts), analyst_role)
}

// Every route admits one of the callers below before it reads its inputs. So each checks the
// query's parameters once it has checked the role, and no route can leave that out.
pub data Given { request: Request }

pub check Recorder { pub caller: SignedIn<Text> }

pub Recorder is verbs.Caller<Text> {
  checks = ["recorder"]
  fn admit(take by: SignedIn<Text>, given: Given, edit _tx: verbs.NoDatabase) -> Recorder {
    claim succeeds == (old by.role == recorder_role and parameters.refusal(given.request) is none)

    if by.role != recorder_role { fail error.forbidden("only a recorder may do this") }
    parameters.check(given.request)
    Recorder { caller: by }
  }
}

pub check Analyst { pub caller: SignedIn<Text> }

pub Analyst is verbs.Caller<Text> {
  checks = ["analyst"]
  fn admit(take by: SignedIn<Text>, given: Given, edit _tx: verbs.NoDatabase) -> Analyst {
    claim succeeds == (old by.role == analyst_role and parameters.refusal(given.request) is none)

    if by.role != analyst_role { fail error.forbidden("only an analyst may do this") }
    parameters.check(given.request)
    Analyst { caller: by }
  }
}

// A caller in either role. Only `analyst` opens the firm's orders.
pub check RecorderOrAnalyst { pub analyst: Analyst? }

pub RecorderOrAnalyst is verbs.Caller<Text> {
  checks = ["recorder or analyst"]
  fn admit(take by: SignedIn<Text>, given: Given, edit _tx: verbs.NoDatabase) -> RecorderOrAnalyst {
    claim succeeds
      == ((old by.role == recorder_role or old by.role == analyst_role)
        and parameters.refusal(given.request) is none)
    claim if succeeds {
      (result.analyst is not none) == (old by.role == analyst_role)
    }

    if by.role != recorder_role and by.role != analyst_role {
      fail error.forbidden("only a recorder or an analyst may do this")
    }

    parameters.check(given.request)
    if by.role == analyst_role { return RecorderOrAnalyst { analyst: Analyst { caller: by } } }
    RecorderOrAnalyst { analyst: none }
  }
}
