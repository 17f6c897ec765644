// Who may do what. Recorders write the exchange's record, and analysts read it. Neither role
// includes the other, since a recorder has no need to know which orders are the firm's.
import error
import settings
import server/auth
import server/config
import server/http { SignedIn }

pub const recorder_role = 1
pub const analyst_role = 2

pub type Tokens { recorders: config.Tokens, analysts: config.Tokens }

pub fn Tokens.from_env() -> Tokens {
  recorders = config.tokens_from_env("RECORDER_TOKENS")
  analysts = config.tokens_from_env("ANALYST_TOKENS")
  if recorders.overlaps(analysts) or recorders.names().any(name => analysts.has(name)) {
    fail settings.invalid("ANALYST_TOKENS", "shares a name or a token with RECORDER_TOKENS")
  }

  Tokens { recorders, analysts }
}

pub fn Tokens.sign_in(self, request: http.SignInRequest) -> auth.SignIn<Text> {
  if auth.verify_token(request.bearer(), @recorders) is some(proof) {
    return auth.by_proof(proof, recorder_role)
  }

  auth.by_proof(auth.verify_token(request.bearer(), @analysts), analyst_role)
}

// What a handler's first parameter is. src/routes.stet admits it before anything else is read.
pub access trait Caller {
  const name: Str
  spec is_open_to(role: Int) -> Bool
  admit(take by: SignedIn<Text>) -> Self fails error.Error uses nothing
    claim succeeds == Self.is_open_to(old by.role)
}

pub check Recorder { pub caller: SignedIn<Text> }

pub Recorder is Caller {
  name = "recorder"
  spec fn is_open_to(role: Int) -> Bool { role == recorder_role }
  fn admit(take by: SignedIn<Text>) -> Recorder {
    if by.role != recorder_role { fail error.forbidden("only a recorder may do this") }
    Recorder { caller: by }
  }
}

pub check Analyst { pub caller: SignedIn<Text> }

pub Analyst is Caller {
  name = "analyst"
  spec fn is_open_to(role: Int) -> Bool { role == analyst_role }
  fn admit(take by: SignedIn<Text>) -> Analyst {
    if by.role != analyst_role { fail error.forbidden("only an analyst may do this") }
    Analyst { caller: by }
  }
}

// A caller in either role. Only `analyst` opens the firm's orders.
pub check RecorderOrAnalyst { pub analyst: Analyst? }

pub RecorderOrAnalyst is Caller {
  name = "recorder or analyst"
  spec fn is_open_to(role: Int) -> Bool { role == recorder_role or role == analyst_role }
  fn admit(take by: SignedIn<Text>) -> RecorderOrAnalyst {
    claim if succeeds {
      (result.analyst is not none) == (old by.role == analyst_role)
    }

    if by.role == analyst_role { return RecorderOrAnalyst { analyst: Analyst { caller: by } } }
    if by.role == recorder_role { return RecorderOrAnalyst { analyst: none } }
    fail error.forbidden("only a recorder or an analyst may do this")
  }
}
