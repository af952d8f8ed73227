// These tests find each route by themselves, including any that's added later.
import server/access_test { Customer }
import server/request_search
import server/scenarios
import ./gym {
  add_row, approve_day, claim_as, hand_over_as, head, hire, make_day, propose_as, put_in_as,
  put_minimum, reset_wall, with_server,
}

// Everyone works in one gym, so the test's two "customers" are just two crews of setters.
fn set_up_crew(name: Str) -> Customer {
  (setter, leaver) = (hire(name), hire("{name}-leaver"))
  _ = head().delete("/setters/{name}-leaver")
  (left, right, late) = ("{name}-left", "{name}-right", "{name}-late")
  add_row([left, right, "{name}-spare", late])
  expect claim_as(head(), left).status() == 204
  expect hand_over_as(head(), left, name).status() == 204
  expect claim_as(setter, left).status() == 204
  reset_wall(setter, [(left, "blue V1"), (right, "red V4")])
  done = propose_as(setter, [(late, "teal V9")])
  expect make_day("{name}-done").status() == 201
  expect put_in_as(setter, "{name}-done", done).status() == 204
  expect approve_day("{name}-done", [done]).status() == 204
  _ = put_minimum("beginner", 1)
  expect make_day("{name}-day").status() == 201
  expect put_in_as(setter, "{name}-day", propose_as(setter, [(late, "pink V9")])).status() == 204
  _ = propose_as(setter, [(left, "red V1"), (right, "blue V4")])
  Customer {
    people: [head(), setter],
    refused: [
      (setter, "POST PUT DELETE /setters/*"),
      (setter, "POST PUT DELETE /lines/* except /lines/:name/claim /lines/:name/handover"),
      (setter, "PUT /bands/*"),
      (setter, "POST /resets/:id/* except /resets/:id/withdraw"),
      (setter, "POST /days/*"),
      (leaver, "/* except /healthz"),
    ],
  }
}

test "each route refuses those who may not use it" with scenarios {
  set_time_limit(5m)
  access_test.run(with_server, set_up_crew, [:shared("/*")])
}

test "no sequence of requests breaks a rule" (seed: request_search.Seed) with scenarios {
  set_time_limit(5m)
  request_search.run(with_server, seed, set_up_crew)
}
