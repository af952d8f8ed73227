// Writes that are sent again under their idempotency keys. test/full_memory.stet has the repeats
// that need a real limit on memory.
import keys { Keys }
import settings
import tasks
import server/http { Request, SignedIn }
import server/saved_state
import server/scenarios {
  as_user, power_loss, Reply, served_routes, set_disk_fault, start, TestClient, wait,
}
import server/verbs { Verbs }
import ./access
import ./gym {
  Tuesday, add_row, claim_as, hand_over_as, head, head_token, hire, holder_of, keyed, named, naming,
  plan_of, put_in_as, refusal, release_as, resets_in, set_up_shift, set_up_tuesday, take_out_as,
  with_server,
}
import ./main
import ./state { database }

// ## Every write

// A write that was accepted. `route` is written as in "PUT /lines/:name/claim".
type Sent { client: TestClient, route: Text, method: Text, path: Text, body: Text, reply: Reply }

fn Sent.expect_first_reply(self) {
  repeat = @client.call(@method, @path, @body)
  expect (@route, repeat.status(), repeat.body) == (@route, @reply.status(), @reply.body)
  expect repeat.contains("x-already-done") and not @reply.contains("x-already-done")
}

type Writes { sent: List<Sent> = [] }

// Makes a write under a new key, and repeats it at once. `values` fill the route's parameters.
fn Writes.make(edit self, client: TestClient, route: Str, values: [Str], body: Str = "") -> Reply {
  (method, some(pattern)) = route.cut(' ') else panic("a route has a method and a path")
  var path = "", filled = 0
  for segment in pattern[1..].split('/') {
    if segment.starts_with(":") {
      path += "/{values[filled]}"
      filled += 1
    } else {
      path += "/{segment}"
    }
  }

  retrier = keyed(client, "{@sent.size}")
  reply = retrier.call(method, path, body)
  expect reply.status() < 300
  sent = Sent { client: retrier, route, method, path, body, reply }
  sent.expect_first_reply()
  @sent.push(sent)
  reply
}

fn Writes.propose(edit self, setter: TestClient, lines: [Text], route: Str) -> Text {
  @make(setter, "POST /resets", [], plan_of(lines.map(line => (line[..], route)))).text_at("id")
}

type LineCount = Int where 2 <= it <= 80
type NameSize = Int where 1 <= it <= 64
type Minimum = Int where it >= 0

fn make_every_write(line_count: LineCount, name_size: NameSize, minimum: Minimum) -> List<Sent> {
  // The setter and the days are named like the first lines.
  names = List.filled_by(line_count, at => at.zero_pad(name_size))
  (first, second) = (names[0], names[1])
  setter = hire(first)
  var writes = Writes {}
  for name in names {
    _ = writes.make(head(), "POST /lines", [], named(name))
    _ = writes.make(setter, "PUT /lines/:name/claim", [name])
  }

  _ = writes.make(head(), "PUT /bands/:band", ["beginner"], "\{\"minimum\":{minimum}}")
  _ = writes.make(head(), "PUT /lines/:name/neighbors/:other", [first, second])
  clashing = writes.propose(setter, names, "purple V17")
  _ = writes.make(head(), "POST /resets/:id/reject", [clashing])
  _ = writes.make(head(), "DELETE /lines/:name/neighbors/:other", [first, second])

  alone = writes.propose(setter, names[1..], "red V1")
  _ = writes.make(head(), "POST /resets/:id/approve", [alone])
  for name in names { _ = writes.make(setter, "PUT /lines/:name/claim", [name]) }
  stripping = writes.propose(setter, names, "")
  _ = writes.make(setter, "POST /resets/:id/withdraw", [stripping])

  booked = writes.propose(setter, names[1..], "blue V2")
  for day in [first, second] { _ = writes.make(head(), "POST /days", [], named(day)) }
  _ = writes.make(setter, "PUT /days/:name/resets/:id", [first, booked])
  _ = writes.make(setter, "DELETE /days/:name/resets/:id", [first, booked])
  _ = writes.make(head(), "POST /days/:name/cancel", [first])
  _ = writes.make(setter, "PUT /days/:name/resets/:id", [second, booked])
  _ = writes.make(head(), "POST /days/:name/approve", [second], naming([booked]))

  _ = writes.make(setter, "POST /lines/:name/handover", [first], `{"to":"head"}`)
  _ = writes.make(head(), "DELETE /lines/:name/claim", [first])
  _ = writes.make(head(), "DELETE /lines/:name", [first])
  _ = hire(second)
  _ = writes.make(head(), "DELETE /setters/:name", [second])
  writes.sent
}

fn repeat_every_write(line_count: LineCount, name_size: NameSize, minimum: Minimum) {
  writes = make_every_write(line_count, name_size, minimum)

  // A new write fails this until it's made above. A token is shown only once (setters.tests).
  routes = served_routes().map(((method, pattern)) => "{method} {pattern}")
  expect routes.filter(route => {
    not route.starts_with("GET ") and not writes.any(sent => sent.route == route)
  }) == ["POST /setters"]

  // By now, what each reply showed has changed.
  power_loss()
  start([])
  for sent in writes { sent.expect_first_reply() }
  expect head().get("/resets").int_at("resets.size") == 0
}

test "a repeat of any write gets its first reply" (
  line_count: LineCount,
  name_size: NameSize,
  minimum: Minimum,
) with scenarios {
  set_time_limit(5m)
  with_server(() => repeat_every_write(line_count, name_size, minimum))
}

test "a repeat gets its first reply with the longest names and numbers" with scenarios {
  with_server(() => repeat_every_write(80, 64, Int.max_value()))
}

// ## Handovers and days

test "a repeated handover gets its first reply, and isn't done again" with scenarios {
  with_server(() => {
    (ann, bo, _) = set_up_shift()
    retrier = keyed(ann, "k")
    expect hand_over_as(retrier, "a", "bo").status() == 204
    expect hand_over_as(bo, "a", "cy").status() == 204
    expect hand_over_as(retrier, "a", "bo").status() == 204 and holder_of("a") == "cy"
    expect refusal(hand_over_as(ann, "a", "bo")) == "403 not_yours"
    expect refusal(hand_over_as(retrier, "b", "bo")) == "409 key_reused"
  })
}

test "a repeated write to a day gets its first reply, and isn't done again" with scenarios {
  with_server(() => {
    Tuesday { ann, a, b, .. } = set_up_tuesday()
    (remover, adder) = (keyed(ann, "out"), keyed(ann, "in"))
    expect take_out_as(remover, "tue", a).status() == 204
    expect put_in_as(adder, "tue", a).status() == 204
    expect take_out_as(remover, "tue", a).status() == 204 and resets_in("tue") == [a, b]
    expect take_out_as(ann, "tue", a).status() == 204
    expect put_in_as(adder, "tue", a).status() == 204 and resets_in("tue") == [b]
    expect put_in_as(ann, "tue", a).status() == 204

    for _ in 0..2 {
      expect keyed(head(), "make").post("/days", named("wed")).text_at("status") == "open"
      expect keyed(head(), "cancel").post("/days/wed/cancel", "").status() == 204
      expect keyed(head(), "approve").post("/days/tue/approve", naming([a, b])).status() == 204
    }

    expect refusal(keyed(head(), "make").post("/days", named("thu"))) == "409 key_reused"
  })
}

// ## Proposals

// Returns a client with a key, and a proposal that has an obstacle.
fn prepare_proposal() -> (TestClient, Text) {
  ann = hire("ann")
  add_row(["a", "b", "c"])
  for line in ["a", "b", "c"] { expect claim_as(ann, line).status() == 204 }
  (keyed(ann, "k"), plan_of([("c", ""), ("b", "red V1"), ("a", "red V1")]))
}

fn expect_shows_only_reset(reply: Reply) {
  pending = head().get("/resets")
  expect pending.int_at("resets.size") == 1 and reply.status() == 201
  expect reply.body == head().get("/resets/{pending.text_at("resets.0.id")}").body
}

test "a proposal's key can't be used for other lines" with scenarios {
  with_server(() => {
    (retrier, plan) = prepare_proposal()
    first = retrier.post("/resets", plan)
    expect refusal(retrier.post("/resets", plan_of([("a", "red V1")]))) == "409 key_reused"
    expect_shows_only_reset(first)
  })
}

// Stands in for an old build, which kept a proposal's key with its whole body and reply.
fn serve_as_before() {
  token = Keys.get("HEAD_TOKEN") else panic("HEAD_TOKEN isn't set")
  port = settings.port("PORT") else panic("PORT isn't set")
  with saved_state.Store = database.open() {
    http.serve(
      "127.0.0.1",
      port,
      http.Config {},
      request => access.sign_in(request, token),
      http.json_errors,
      router => router.write("POST /resets", (caller: SignedIn<Text>, request: Request) => {
        database.write(request, caller, (_, _) => http.json(201, earlier_reply))
      }),
      store: database.upkeep(),
    )
  }
}

const earlier_reply = `{"id":"1","setter":"head","status":"pending",`
  + `"proposed_at":"2027-03-01T09:00:00.001Z","day":null,"lines":{"a":null},"obstacle":null}`

fn either_version() -> u8 {
  if Env.get("VERSION") != "earlier" { return main.main() }
  serve_as_before() catch _ { return 1 }
  0
}

test "a proposal's key outlasts an upgrade" with scenarios {
  scenarios.run(either_version, settings: ["HEAD_TOKEN={head_token}", "VERSION=earlier"], () => {
    (retrier, plan) = (keyed(head(), "k"), plan_of([("a", "")]))
    first = retrier.post("/resets", plan)

    start(["VERSION=this"])
    expect refusal(retrier.post("/resets", plan_of([("b", "")]))) == "409 key_reused"
    repeat = retrier.post("/resets", plan)
    expect repeat.status() == 201 and repeat.body == first.body
    expect head().get("/resets").int_at("resets.size") == 0
  })
}

test "a proposal that races its repeat makes one reset, and both are shown it" with scenarios {
  with_server(() => {
    (retrier, plan) = prepare_proposal()
    replies = simulate(only: [], () => tasks.map_index(2, _ => retrier.post("/resets", plan)))
    for reply in replies { expect_shows_only_reset(reply) }
  })
}

// This runs many times, each with a different crash, power loss, full disk or failed sync.
test "whatever fails, a retried proposal makes one reset, and is shown it" with scenarios {
  set_time_limit(5m)
  with_server(() => {
    (retrier, plan) = prepare_proposal()
    first = simulate(() => retrier.post("/resets", plan))
    repeat = retrier.post("/resets", plan)
    expect_shows_only_reset(repeat)
    if first.end is :status(201) { expect repeat.body == first.body }
  })
}

test "a proposal's repeat is answered while the disk is full" with scenarios {
  with_server(() => {
    (retrier, plan) = prepare_proposal()
    expect retrier.post("/resets", plan).status() == 201
    add_row(["d"])
    bo = hire("bo")
    set_disk_fault(:full)
    expect claim_as(bo, "d").status() == 507
    expect_shows_only_reset(retrier.post("/resets", plan))
  })
}

// ## Whose a key is, and how long it lasts

// Returns Ann and Bo, in a gym whose one line, a, is bare and unclaimed.
fn set_up_one_line() -> (TestClient, TestClient) {
  add_row(["a"])
  (hire("ann"), hire("bo"))
}

test "a write that's refused doesn't use up its key" with scenarios {
  with_server(() => {
    (ann, _) = set_up_one_line()
    (retrier, plan) = (keyed(ann, "k"), plan_of([("a", "red V1")]))
    expect refusal(retrier.post("/resets", plan)) == "409 not_claimed"
    expect claim_as(ann, "a").status() == 204

    first = retrier.post("/resets", plan)
    repeat = retrier.post("/resets", plan)
    expect first.status() == 201 and repeat.body == first.body
    expect_shows_only_reset(repeat)
  })
}

test "each setter has their own keys" with scenarios {
  with_server(() => {
    (ann, bo) = set_up_one_line()
    expect claim_as(keyed(ann, "k"), "a").status() == 204
    expect refusal(claim_as(keyed(bo, "k"), "a")) == "409 already_claimed"
    expect release_as(ann, "a").status() == 204
    for setter in [bo, ann] { expect claim_as(keyed(setter, "k"), "a").status() == 204 }
    expect holder_of("a") == "bo"
  })
}

test "a proposal can't use another write's key, or its own with one more byte" with scenarios {
  with_server(() => {
    (ann, _) = set_up_one_line()
    plan = plan_of([("a", "red V1")])
    expect claim_as(keyed(ann, "k"), "a").status() == 204
    expect refusal(keyed(ann, "k").post("/resets", plan)) == "409 key_reused"
    expect head().get("/resets").int_at("resets.size") == 0

    expect keyed(ann, "p").post("/resets", plan).status() == 201
    expect refusal(keyed(ann, "p").post("/resets", plan + " ")) == "409 key_reused"
  })
}

test "a key lasts 24 hours from its first use" with scenarios {
  with_server(() => {
    (ann, _) = set_up_one_line()
    expect claim_as(keyed(ann, "k"), "a").status() == 204
    expect release_as(ann, "a").status() == 204

    wait(23h)
    expect claim_as(keyed(ann, "k"), "a").status() == 204 and holder_of("a") == ""
    wait(2h)
    expect claim_as(keyed(ann, "k"), "a").status() == 204 and holder_of("a") == "ann"
  })
}

test "a new setter may use the idempotency keys of an old one with their name" with scenarios {
  with_server(() => {
    line = each("a", "b")  // The old setter's request, or a different one.
    add_row(["a", "b"])
    expect claim_as(keyed(hire("ann"), "k"), "a").status() == 204
    expect head().delete("/setters/ann").status() == 204

    retrier = keyed(hire("ann"), "k")
    expect claim_as(retrier, line).status() == 204 and holder_of(line) == "ann"

    // The key is now the new setter's, so their own repeat isn't done again.
    expect release_as(head(), line).status() == 204
    expect claim_as(retrier, line).status() == 204 and holder_of(line) == ""
  })
}

test "a name's idempotency keys are freed even if it's added as it's removed" with scenarios {
  with_server(() => {
    add_row(["a"])
    expect claim_as(keyed(hire("ann"), "k"), "a").status() == 204
    replies = simulate(only: [], () => tasks.map_index(2, i => {
      if i == 0 { head().delete("/setters/ann") } else { head().post("/setters", named("ann")) }
    }))

    expect replies[0].status() == 204
    ann = if replies[1].status() == 409 {
      hire("ann")
    } else {
      as_user("ann").with_login(replies[1])
    }

    expect claim_as(keyed(ann, "k"), "a").status() == 204
    expect holder_of("a") == "ann"
  })
}

test "asking for a name that's taken leaves its holder's idempotency keys" with scenarios {
  with_server(() => {
    add_row(["a"])
    retrier = keyed(each(hire("ann"), head()), "k")
    expect claim_as(retrier, "a").status() == 204
    expect release_as(head(), "a").status() == 204
    expect refusal(head().post("/setters", named(retrier.name))) == "409 name_taken"
    expect claim_as(retrier, "a").status() == 204 and holder_of("a") == ""
  })
}
