// What the scripts share: the built server, and its clients.
import exec
import json
import settings
import web

pub const recorder_token: Literal = "recorder-token-0123456789"
pub const analyst_token: Literal = "analyst-token-0123456789"

pub fn start() -> exec.Child {
  program = settings.program("PROGRAM") else panic("PROGRAM isn't set")
  options = exec.Start {
    output: :pipe,
    error: :inherit,
    overrides: exec.any_environment(),
    settings: [
      exec.EnvVar { name: "RECORDER_TOKENS", value: "rack:{recorder_token}" },
      exec.EnvVar { name: "ANALYST_TOKENS", value: "ann:{analyst_token}" },
    ],
  }

  :started(server) = exec.start(program, options) else panic("the server didn't start")
  if Exec.stream(server, :output)?.next() is none { panic("the server didn't start") }
  server
}

pub fn client(token: Str) -> web.Client {
  url = settings.url("URL") else panic("URL isn't set")
  web.Client { site: web.site(url), auth: web.bearer_from_secret(copy token, url), timeout: 120s }
}

pub fn post(by: web.Client, path: Url, body: Str) {
  _ = by.post(path, :bytes("application/json", body))
}

pub fn ask(path: Url) -> json.Doc {
  json.parse(client(analyst_token).request(path, web.Request { max_body: 64 << 20 }).body)
}

pub fn check(what: Str, found: Int, expected: Int) {
  if found != expected { panic("{what} is {found}, and not {expected}") }
}
