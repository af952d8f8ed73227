// Helpers for the scripts, which start the built server and call it.
import exec
import json { Json }
import settings
import web

const head_token: Literal = "a-token-for-this-script-only"

pub data Named is Json { name: Text }
pub data Route is Json { color: Text, grade: Int }
pub data NewReset is Json { lines: Map<Text, Route?> }
pub data Proposed is Json { id: Text }
pub data ResetPage is Json { resets: List<Proposed>, next: Text? }
data Hired is Json { token: Text }

// Starts the server, and waits until it says that it's ready.
pub fn start(more_settings: List<exec.EnvVar> = []) -> exec.Child {
  program = settings.program("PROGRAM") else panic("PROGRAM isn't set")
  options = exec.Start {
    output: :pipe,
    error: :discard,
    settings: [exec.EnvVar { name: "HEAD_TOKEN", value: "{head_token}" }] + more_settings,
    overrides: exec.any_environment(),
  }

  :started(server) = exec.start(program, options) else panic("the server didn't start")
  if Exec.stream(server, :output)?.next() is none { panic("the server didn't start") }
  server
}

pub fn as_head(url: Url) -> web.Client {
  web.Client { site: web.site(url), auth: web.bearer_from_secret("{head_token}", url) }
}

pub fn hire(head: web.Client, url: Url, name: Str) -> web.Client {
  token = head.post_json<Hired>("/setters", json.encode(Named { name })).token
  web.Client { site: web.site(url), auth: web.bearer_from_secret(token, url) }
}

// Makes a request with no body, and fails unless it's accepted. `key` is an idempotency key.
pub fn send(client: web.Client, method: Literal, path: Url, key: Str? = none) {
  headers = headers_for(key)
  _ = client.request(path, web.Request { method: "{method}", headers })
}

// Returns the reply, even if it's a refusal.
pub fn post(client: web.Client, path: Url, body: Str, key: Str? = none) -> web.Response {
  headers = headers_for(key)
  request = web.Request { method: "POST", headers, body: :json(body) }
  :response(reply) = client.send(path, request) else panic("the server didn't answer")
  reply
}

fn headers_for(key: Str?) -> List<(Str, Str)> {
  if key is some(text) { [("idempotency-key", text)] } else { [] }
}
