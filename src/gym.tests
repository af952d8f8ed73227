// Helpers for the scenes, which run the real server on a simulated network, disk and clock.
//
// A helper that makes one request makes it as the head setter, unless its name ends in `_as`.
import json
import server/scenarios { Reply, TestClient, as_user }
import ./main

pub const head_token = "the-head-setters-token"

pub fn with_server(scene: fn()) {
  scenarios.run(main.main, settings: ["HEAD_TOKEN={head_token}"], scene)
}

pub fn bearer_of(token: Str) -> TestClient {
  as_user("head").with_header("authorization", "Bearer {token}")
}

pub fn head() -> TestClient { bearer_of(head_token) }

pub fn keyed(client: TestClient, key: Str) -> TestClient {
  client.with_header("idempotency-key", key)
}

pub fn named(name: Str) -> Text { json.object().put("name", name).finish() }

pub fn hire(name: Str) -> TestClient {
  as_user(name).with_login(head().post("/setters", named(name)))
}

// A refusal's status and code, as in "409 name_taken".
pub fn refusal(reply: Reply) -> Text { "{reply.status()} {reply.text_at("error")}" }

// A reply's status, and its code if it's a refusal.
pub fn answer_in(reply: Reply) -> Text {
  if reply.status() < 400 { "{reply.status()}" } else { refusal(reply) }
}

// The names of a page's days, or the ids of its resets.
pub fn keys_in(page: Reply, list: Str) -> List<Text> {
  field = if list == "days" { "name" } else { "id" }
  List.filled_by(page.int_at("{list}.size"), at => page.text_at("{list}.{at}.{field}"))
}

pub fn next_in(page: Reply) -> Text? {
  if page.json_at("next") == "null" { none } else { page.text_at("next") }
}

pub fn join(name: Str, other: Str) -> Reply { head().put("/lines/{name}/neighbors/{other}", "") }

// Adds these lines side by side, so that each is a neighbor of the next.
pub fn add_row(names: [Str]) {
  for at, name in names {
    expect head().post("/lines", named(name)).status() == 201
    if at > 0 { expect join(names[at - 1], name).status() == 204 }
  }
}

pub fn claim_as(setter: TestClient, line: Str) -> Reply { setter.put("/lines/{line}/claim", "") }

pub fn release_as(setter: TestClient, line: Str) -> Reply { setter.delete("/lines/{line}/claim") }

pub fn hand_over_as(setter: TestClient, line: Str, to: Str) -> Reply {
  setter.post("/lines/{line}/handover", json.object().put("to", to).finish())
}

// Returns "" if nobody has claimed the line.
pub fn holder_of(line: Str) -> Text {
  shown = head().get("/lines/{line}")
  if shown.json_at("claimed_by") == "null" { "" } else { shown.text_at("claimed_by") }
}

pub fn put_minimum(band: Str, minimum: Int) -> Reply {
  head().put("/bands/{band}", json.object().put("minimum", minimum).finish())
}

// Writes a plan's JSON. A route is written as "red V3", and "" strips the line.
pub fn plan_of(changes: [(Str, Str)]) -> Text {
  entries = changes.map(((line, route)) => {
    (color, grade) = route.cut_text(" V")
    value = if grade is some(number) {
      "\{\"color\":\"{color}\",\"grade\":{number}}"
    } else {
      "null"
    }

    "{json.quote(line)}:{value}"
  })

  "\{\"lines\":\{{entries.join(",")}}}"
}

// Claims the lines, proposes the reset and returns its id.
pub fn propose_as(setter: TestClient, changes: [(Str, Str)]) -> Text {
  for (line, _) in changes { expect claim_as(setter, line).status() == 204 }
  setter.post("/resets", plan_of(changes)).text_at("id")
}

pub fn withdraw_as(setter: TestClient, id: Str) -> Reply {
  setter.post("/resets/{id}/withdraw", "")
}

pub fn reject_as(setter: TestClient, id: Str) -> Reply { setter.post("/resets/{id}/reject", "") }

pub fn status_of(id: Str) -> Text { head().get("/resets/{id}").text_at("status") }

pub fn ask_approval(id: Str) -> Reply { head().post("/resets/{id}/approve", "") }

pub fn reset_wall(setter: TestClient, changes: [(Str, Str)]) {
  expect ask_approval(propose_as(setter, changes)).status() == 204
}

pub fn make_day(name: Str) -> Reply { head().post("/days", named(name)) }

pub fn cancel_day(name: Str) -> Reply { head().post("/days/{name}/cancel", "") }

pub fn put_in_as(setter: TestClient, day: Str, id: Str) -> Reply {
  setter.put("/days/{day}/resets/{id}", "")
}

pub fn take_out_as(setter: TestClient, day: Str, id: Str) -> Reply {
  setter.delete("/days/{day}/resets/{id}")
}

pub fn naming(ids: List<Text>) -> Text { json.object().put("resets", ids).finish() }

pub fn approve_day(name: Str, ids: List<Text>) -> Reply {
  head().post("/days/{name}/approve", naming(ids))
}

pub fn resets_in(day: Str) -> List<Text> {
  json.decode<List<Text>>(head().get("/days/{day}").json_at("resets"))
}

// Returns "" if the reset is in no day.
pub fn day_of(id: Str) -> Text {
  shown = head().get("/resets/{id}")
  if shown.json_at("day") == "null" { "" } else { shown.text_at("day") }
}

pub fn obstacle_of(id: Str) -> Text { head().get("/resets/{id}").text_at("obstacle.error") }

// What's on each line, in the order of their names, written as for `plan_of`.
pub fn routes_shown() -> List<Text> {
  shown = head().get("/lines")
  List.filled_by(shown.int_at("lines.size"), at => {
    route = "lines.{at}.route"
    if shown.json_at(route) == "null" { return "" }
    "{shown.text_at("{route}.color")} V{shown.int_at("{route}.grade")}"
  })
}

// ## Gyms to start from

// Returns Ann, Bo and Cy. Ann holds lines a and b, and c is unclaimed.
pub fn set_up_shift() -> (TestClient, TestClient, TestClient) {
  (ann, bo, cy) = (hire("ann"), hire("bo"), hire("cy"))
  add_row(["a", "b", "c"])
  reset_wall(head(), [("a", "red V1"), ("b", "blue V4")])
  for line in ["a", "b"] { expect claim_as(ann, line).status() == 204 }
  (ann, bo, cy)
}

// `a` is the id of Ann's reset of line a, and `b` is that of Bo's reset of line b.
pub data Tuesday { ann: TestClient, bo: TestClient, a: Text, b: Text }

// Two resets that only work together are in the day "tue".
pub fn set_up_tuesday() -> Tuesday {
  (ann, bo) = (hire("ann"), hire("bo"))
  add_row(["a", "b", "c", "d"])
  reset_wall(head(), [("a", "red V1"), ("b", "blue V4"), ("c", "green V4"), ("d", "yellow V7")])
  for (band, minimum) in [("beginner", 1), ("intermediate", 2), ("advanced", 1), ("expert", 0)] {
    expect put_minimum(band, minimum).status() == 200
  }

  a = propose_as(ann, [("a", "blue V4")])
  b = propose_as(bo, [("b", "red V1")])
  for id in [a, b] { expect refusal(ask_approval(id)) == "409 same_color" }
  expect make_day("tue").status() == 201
  expect put_in_as(bo, "tue", b).status() == 204 and put_in_as(ann, "tue", a).status() == 204
  Tuesday { ann, bo, a, b }
}
