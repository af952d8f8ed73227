// Repeats proposals under their idempotency keys while the built server's memory fills up. A scene
// can't, since its server has no memory limit.
import exec
import json
import settings
import web
import ./driver { as_head, hire, Named, NewReset, post, Proposed, ResetPage, Route, send, start }

fn start_small() -> exec.Child { start([exec.EnvVar { name: "STET_MEMORY", value: "256M" }]) }

// Adds and claims these lines, and returns a proposal of a red V1 on each.
fn claim_all(head: web.Client, setter: web.Client, names: [Text]) -> Text {
  for name in names {
    _ = head.post_json<Named>("/lines", json.encode(Named { name }))
    send(setter, "PUT", "/lines/{name}/claim")
  }

  all_red(names)
}

fn all_red(names: [Text]) -> Text {
  lines = Map.of(names, name => (copy name, some(Route { color: "red", grade: 1 })))
  json.encode(NewReset { lines })
}

fn id_in(reply: web.Response) -> Text {
  if reply.status != 201 { panic("a proposal was refused with {reply.status}") }
  reply.parse_json<Proposed>().id
}

fn withdraw(setter: web.Client, proposal: web.Response) {
  send(setter, "POST", "/resets/{id_in(proposal)}/withdraw")
}

fn check_repeat(setter: web.Client, body: Str, key: Str, first: web.Response) {
  repeat = post(setter, "/resets", body, key)
  if repeat.status != 201 or repeat.body != first.body {
    panic("a repeat got {repeat.status}, and not its first reply")
  }
}

fn pending_ids(head: web.Client) -> List<Text> {
  head.get_json<ResetPage>("/resets").resets.map(reset => copy reset.id)
}

// Proposes and withdraws until there's no room. At each level on the way, it repeats the last that
// was accepted, and one whose body is as large as a body can be.
fn fill_up(setter: web.Client, body: Str) {
  largest = body.pad_end(1 << 20)
  first = post(setter, "/resets", largest, "largest")
  withdraw(setter, first)

  var last = post(setter, "/resets", body, "0")
  for key in 1..2_000 {
    withdraw(setter, last)
    reply = post(setter, "/resets", body, "{key}")
    check_repeat(setter, largest, "largest", first)
    check_repeat(setter, body, "{key - 1}", last)
    if reply.status == 507 { return }
    last = reply
  }

  panic("the server never filled up")
}

fn main() {
  url = settings.url("URL") else panic("URL isn't set")
  var server = start_small()
  head = as_head(url)
  (ann, bo) = (hire(head, url, "ann"), hire(head, url, "bo"))
  anns = claim_all(head, ann, List.filled_by(1_900, line => line.zero_pad(64)))
  bos = claim_all(head, bo, List.filled_by(60, line => "cave-{line}"))

  // This fills over half of the memory.
  for _ in 0..550 { withdraw(ann, post(ann, "/resets", anns)) }

  first = post(bo, "/resets", bos, "k")
  check_repeat(bo, bos, "k", first)
  _ = exec.stop(server, :kill, 0s)
  server = start_small()
  check_repeat(bo, bos, "k", first)
  if pending_ids(head) != [id_in(first)] { panic("there isn't just one pending reset") }

  reused = post(bo, "/resets", all_red(["cave-0"]), "k")
  if reused.status != 409 or reused.json().at("error").text() != "key_reused" {
    panic("another request under a used key wasn't refused")
  }

  withdraw(bo, first)
  check_repeat(bo, bos, "k", first)
  if not pending_ids(head).is_empty() { panic("a repeat made a second reset") }

  fill_up(ann, anns)
  check_repeat(bo, bos, "k", first)
  if exec.stop(server, :term, 10s) is not :exited(0) { panic("the server didn't stop cleanly") }
}
