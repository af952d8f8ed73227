import tasks
import server/scenarios { kill, start, TestClient }
import ./gym {
  Tuesday, add_row, answer_in, approve_day, ask_approval, cancel_day, day_of, head, hire, holder_of,
  join, keyed, keys_in, make_day, named, naming, obstacle_of, propose_as, put_in_as, put_minimum,
  refusal, reject_as, resets_in, routes_shown, set_up_tuesday, status_of, take_out_as, with_server,
  withdraw_as,
}

// The wall before and after the day that `set_up_tuesday` makes.
const old_wall: List<Text> = ["red V1", "blue V4", "green V4", "yellow V7"]
const new_wall: List<Text> = ["blue V4", "red V1", "green V4", "yellow V7"]

// Each is written as "a b red".
fn clashes_in(day: Str) -> List<Text> {
  shown = head().get("/days/{day}")
  List.filled_by(shown.int_at("preview.clashes.size"), at => {
    ["line", "other", "color"].map(field => shown.text_at("preview.clashes.{at}.{field}")).join(" ")
  })
}

// Each band's count today and afterward, as in "2 to 1" or "2 to 1 blocks".
fn bands_in(day: Str) -> List<Text> {
  shown = head().get("/days/{day}")
  List.filled_by(shown.int_at("preview.bands.size"), at => {
    band = "preview.bands.{at}"
    verdict = if shown.json_at("{band}.blocks") == "true" { " blocks" } else { "" }
    "{shown.int_at("{band}.routes")} to {shown.int_at("{band}.after")}{verdict}"
  })
}

test "only the head setter makes a day, under a name that no day has had" with scenarios {
  with_server(() => {
    ann = hire("ann")
    for name in ["tue", "wed"] { expect make_day(name).status() == 201 }
    expect cancel_day("wed").status() == 204

    for name in ["wed", "tue"] { expect refusal(make_day(name)) == "409 name_taken" }
    expect make_day("Wed").status() == 400
    expect ann.post("/days", named("thu")).status() == 403
    expect ann.get("/days/thu").status() == 404
  })
}

test "only the head setter cancels a day, once and for good" with scenarios {
  with_server(() => {
    ann = hire("ann")
    expect make_day("tue").text_at("status") == "open"
    expect ann.post("/days/tue/cancel", "").status() == 403
    expect cancel_day("wed").status() == 404
    expect cancel_day("tue").status() == 204

    kill()
    start([])
    expect ann.get("/days/tue").body
      == `{"name":"tue","status":"cancelled","resets":[],"preview":null}`
    expect refusal(cancel_day("tue")) == "409 not_open"
  })
}

test "a reset is in one day, and can't go up alone until it leaves" with scenarios {
  with_server(() => {
    Tuesday { ann, bo, a, b } = set_up_tuesday()
    expect refusal(ask_approval(a)) == "409 in_day" and obstacle_of(a) == "in_day"
    expect put_in_as(ann, "tue", a).status() == 204 and resets_in("tue") == [a, b]
    expect refusal(take_out_as(bo, "tue", a)) == "403 not_yours"
    expect ann.post("/days/tue/approve", naming([a, b])).status() == 403
    expect ann.post("/days/tue/cancel", "").status() == 403

    expect make_day("wed").status() == 201
    expect refusal(put_in_as(ann, "wed", a)) == "409 in_day"
    expect take_out_as(ann, "wed", a).status() == 404
    expect bo.get("/resets").text_at("resets.0.day") == "tue"

    expect cancel_day("tue").status() == 204 and resets_in("tue") == []
    expect status_of(a) == "pending" and day_of(a) == "" and obstacle_of(a) == "same_color"
    expect bo.get("/resets").json_at("resets.0.day") == "null"
    expect put_in_as(ann, "wed", a).status() == 204 and day_of(a) == "wed"
  })
}

test "a reset leaves its day when it's withdrawn, or its setter is removed" with scenarios {
  with_server(() => {
    Tuesday { ann, a, b, .. } = set_up_tuesday()
    expect head().delete("/setters/bo").status() == 204
    expect status_of(b) == "withdrawn" and day_of(b) == "" and resets_in("tue") == [a]
    expect clashes_in("tue") == ["a b blue"]
    expect bands_in("tue") == ["1 to 0 blocks", "2 to 3", "1 to 1", "0 to 0"]
    expect refusal(put_in_as(head(), "tue", b)) == "409 not_pending"

    expect withdraw_as(ann, a).status() == 204
    expect ann.get("/days/tue").text_at("status") == "open" and resets_in("tue") == []
    expect refusal(approve_day("tue", [a])) == "409 day_changed"
    expect refusal(approve_day("tue", [])) == "409 empty_day"
  })
}

fn move(is_put: Bool, setter: TestClient, day: Str, id: Str) -> Text {
  refusal(if is_put { put_in_as(setter, day, id) } else { take_out_as(setter, day, id) })
}

test "a move is refused for its path, then its caller, then a closed day" with scenarios {
  with_server(() => {
    Tuesday { ann, bo, a, b } = set_up_tuesday()
    expect reject_as(head(), b).status() == 204
    expect make_day("wed").status() == 201 and cancel_day("wed").status() == 204
    for is_put in [true, false] {
      expect move(is_put, bo, "thu", a) == "404 not_found"
      expect move(is_put, bo, "wed", "nothing") == "404 not_found"
      expect move(is_put, bo, "wed", a) == "403 not_yours"
      expect move(is_put, ann, "wed", a) == "409 not_open"
      expect move(is_put, bo, "wed", b) == "409 not_open"
    }

    expect take_out_as(head(), "tue", a).status() == 204 and status_of(a) == "pending"
    expect put_in_as(head(), "tue", a).status() == 204 and resets_in("tue") == [a]
  })
}

test "resets that are refused alone go up together, and their day is then closed" with scenarios {
  with_server(() => {
    Tuesday { ann, a, b, .. } = set_up_tuesday()
    expect resets_in("tue") == [a, b] and clashes_in("tue") == []
    expect bands_in("tue") == ["1 to 1", "2 to 2", "1 to 1", "0 to 0"]
    expect approve_day("tue", [b, a]).status() == 204
    expect routes_shown() == new_wall and holder_of("a") == "" and holder_of("b") == ""
    for id in [a, b] { expect status_of(id) == "approved" and day_of(id) == "tue" }

    kill()
    start([])
    expect ann.get("/days/tue").text_at("status") == "approved" and resets_in("tue") == [a, b]
    expect ann.get("/days/tue").json_at("preview") == "null"
    expect keys_in(ann.get("/days?status=approved"), "days") == ["tue"]
    expect ann.get("/resets?status=approved").text_at("resets.1.day") == "tue"
    for reply in [approve_day("tue", [a, b]), cancel_day("tue"), take_out_as(ann, "tue", a)] {
      expect refusal(reply) == "409 not_open"
    }

    expect refusal(approve_day("tue", [])) == "409 not_open"
    expect refusal(put_in_as(ann, "tue", a)) == "409 not_open"
    expect make_day("wed").status() == 201
    for reply in [put_in_as(ann, "wed", a), ask_approval(a)] {
      expect refusal(reply) == "409 not_pending"
    }
  })
}

test "a day with a clash stays down until that reset is out, and is named afresh" with scenarios {
  with_server(() => {
    Tuesday { a, b, .. } = set_up_tuesday()
    cy = hire("cy")
    c = propose_as(cy, [("c", "red V7"), ("d", "red V7")])
    expect put_in_as(cy, "tue", c).status() == 204
    expect clashes_in("tue") == ["b c red", "c d red"]
    expect cy.get("/days/tue").int_at("preview.clash_count") == 2
    expect bands_in("tue") == ["1 to 1", "2 to 1 blocks", "1 to 2", "0 to 0"]
    expect cy.get("/days/tue").json_at("preview.bands.1")
      == `{"name":"intermediate","minimum":2,"routes":2,"after":1,"blocks":true}`

    expect refusal(approve_day("tue", [a, b])) == "409 day_changed"
    expect refusal(approve_day("tue", [a, b, c])) == "409 same_color"
    expect routes_shown() == old_wall and [a, b, c].all(id => status_of(id) == "pending")

    expect reject_as(head(), c).status() == 204
    expect day_of(c) == "" and holder_of("c") == "cy" and holder_of("d") == "cy"
    wrong_lists: List<List<Text>> = [[a, b, c], [a, c], [a, "nothing"], []]
    for ids in wrong_lists { expect refusal(approve_day("tue", ids)) == "409 day_changed" }
    expect approve_day("tue", [a, b, b]).status() == 400
    expect head().post("/days/tue/approve", "\{}").status() == 400
    expect approve_day("wed", [a, b]).status() == 404
    expect approve_day("tue", [a, b]).status() == 204
  })
}

test "a day is judged by the minimums at its approval, and only for its losses" with scenarios {
  with_server(() => {
    Tuesday { a, b, .. } = set_up_tuesday()
    expect put_minimum("advanced", 0).status() == 200 and put_minimum("expert", 3).status() == 200
    cy = hire("cy")
    c = propose_as(cy, [("d", "")])
    expect put_in_as(cy, "tue", c).status() == 204
    expect bands_in("tue") == ["1 to 1", "2 to 2", "1 to 0", "0 to 0"]

    expect put_minimum("advanced", 1).status() == 200
    expect bands_in("tue") == ["1 to 1", "2 to 2", "1 to 0 blocks", "0 to 0"]
    expect refusal(approve_day("tue", [a, b, c])) == "409 below_minimum"
    expect take_out_as(cy, "tue", c).status() == 204
    expect approve_day("tue", [a, b]).status() == 204
    expect status_of(c) == "pending" and obstacle_of(c) == "below_minimum"
  })
}

test "a preview has the first 200 clashes by name, once each, and counts them all" with scenarios {
  with_server(() => {
    // These 21 lines all border each other, and aren't added or linked in the order of their names.
    names = "z a_ a9 a10 a- a 9 10 _ - y x w v u t s r q p o".words().map(word => Text(word))
    var pairs = List<(Text, Text)>()
    for at, name in names {
      add_row([name])
      for other in names[..at] {
        expect join(name, other).status() == 204
        pairs.push(if name < other { (name, other) } else { (other, name) })
      }
    }

    id = propose_as(head(), names.map(name => (name[..], "red V1")))
    expect make_day("tue").status() == 201 and put_in_as(head(), "tue", id).status() == 204
    expect head().get("/days/tue").int_at("preview.clash_count") == 210
    expect clashes_in("tue") == pairs.sorted()[..200].map(((line, other)) => "{line} {other} red")
  })
}

// This runs many times, each with a different crash, power loss, full disk or failed sync.
test "whatever fails, a day is all up or all down, and an acknowledged one is up" with scenarios {
  set_time_limit(5m)
  with_server(() => {
    Tuesday { a, b, .. } = set_up_tuesday()
    retrier = keyed(head(), "approval")
    reply = simulate(() => retrier.post("/days/tue/approve", naming([a, b])))

    status = head().get("/days/tue").text_at("status")
    expect resets_in("tue") == [a, b]
    if reply.end is :status(204) or status == "approved" {
      expect status == "approved" and [a, b].all(id => status_of(id) == "approved")
      expect routes_shown() == new_wall and holder_of("a") == "" and holder_of("b") == ""
    } else {
      expect status == "open" and [a, b].all(id => status_of(id) == "pending")
      expect routes_shown() == old_wall and holder_of("a") == "ann" and holder_of("b") == "bo"
    }

    expect retrier.post("/days/tue/approve", naming([a, b])).status() == 204
    expect routes_shown() == new_wall
  })
}

test "a reset that's slipped in during an approval doesn't go up unseen" with scenarios {
  with_server(() => {
    Tuesday { ann, a, b, .. } = set_up_tuesday()
    late = propose_as(ann, [("d", "pink V8")])
    seen = simulate(only: [], () => tasks.map_index(2, i => {
      answer_in(if i == 0 { approve_day("tue", [a, b]) } else { put_in_as(ann, "tue", late) })
    }))

    expect status_of(late) == "pending"
    if seen[0] == "204" {
      expect seen[1] == "409 not_open" and routes_shown() == new_wall and day_of(late) == ""
    } else {
      expect seen == ["409 day_changed", "204"] and routes_shown() == old_wall
    }
  })
}

test "a day's approval races a withdrawal, and a reader sees the old wall or the new"
    with scenarios {
  with_server(() => {
    Tuesday { bo, a, b, .. } = set_up_tuesday()
    (before, after) = (old_wall.join(","), new_wall.join(","))
    seen = simulate(only: [], () => tasks.map_index(3, i => match i {
      0 => answer_in(approve_day("tue", [a, b]))
      1 => answer_in(withdraw_as(bo, b))
      else => routes_shown().join(",")
    }))

    if status_of(a) == "approved" {
      expect seen == ["204", "409 not_pending", before] or seen == ["204", "409 not_pending", after]
      expect routes_shown() == new_wall
    } else {
      expect seen == ["409 day_changed", "204", before] and routes_shown() == old_wall
    }
  })
}

test "a reset that's put in two days at once ends up in one" with scenarios {
  with_server(() => {
    ann = hire("ann")
    add_row(["a"])
    id = propose_as(ann, [("a", "red V1")])
    names = ["mon", "tue"]
    for name in names { expect make_day(name).status() == 201 }
    seen = simulate(only: [], () => tasks.map_index(2, i => {
      answer_in(put_in_as(if i == 0 { ann } else { head() }, names[i], id))
    }))

    expect seen.sorted() == ["204", "409 in_day"]
    for i, name in names { expect resets_in(name).has(id) == (seen[i] == "204") }
  })
}
