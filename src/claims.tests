import tasks
import server/scenarios { kill, start, TestClient }
import ./gym {
  add_row, approve_day, ask_approval, claim_as, hand_over_as, head, hire, holder_of, keyed,
  make_day, plan_of, propose_as, put_in_as, refusal, reject_as, release_as, resets_in, routes_shown,
  set_up_shift, status_of, with_server, withdraw_as,
}

test "a line has one holder until they release it" with scenarios {
  with_server(() => {
    (ann, bo) = (hire("ann"), hire("bo"))
    add_row(["a"])
    expect claim_as(ann, "z").status() == 404
    for _ in 0..2 { expect claim_as(ann, "a").status() == 204 }
    for other in [bo, head()] {
      expect refusal(claim_as(other, "a")) == "409 already_claimed"
    }

    expect refusal(release_as(bo, "a")) == "403 not_yours"
    expect holder_of("a") == "ann"

    expect release_as(ann, "a").status() == 204
    expect release_as(ann, "a").status() == 404
    expect claim_as(bo, "a").status() == 204 and holder_of("a") == "bo"
  })
}

test "the head setter can release a claim, and must before removing its line" with scenarios {
  with_server(() => {
    add_row(["a"])
    expect claim_as(hire("ann"), "a").status() == 204
    expect refusal(head().delete("/lines/a")) == "409 line_in_use"
    expect release_as(head(), "a").status() == 204
    expect head().delete("/lines/a").status() == 204
  })
}

test "removing a setter releases their claims, and nobody else's" with scenarios {
  with_server(() => {
    (ann, bo) = (hire("ann"), hire("bo"))
    add_row(["a", "b", "c"])
    for (setter, line) in [(ann, "a"), (bo, "b"), (ann, "c")] { _ = claim_as(setter, line) }
    expect head().delete("/setters/ann").status() == 204
    expect ["a", "b", "c"].map(line => holder_of(line)) == ["", "bo", ""]
  })
}

test "when three setters claim a line at once, exactly one gets it" with scenarios {
  with_server(() => {
    setters = [hire("ann"), hire("bo"), hire("cy")]
    add_row(["a"])
    statuses = simulate(only: [], () => tasks.map_index(3, i => claim_as(setters[i], "a").status()))
    expect statuses.sorted() == [204, 409, 409]
    for at, setter in setters {
      expect (statuses[at] == 204) == (holder_of("a") == setter.name)
    }
  })
}

test "a setter who is removed as they claim a line doesn't keep it" with scenarios {
  with_server(() => {
    ann = hire("ann")
    add_row(["a"])
    statuses = simulate(only: [], () => tasks.map_index(2, i => {
      if i == 0 { head().delete("/setters/ann").status() } else { claim_as(ann, "a").status() }
    }))

    expect statuses[0] == 204 and statuses[1] is 204 | 401
    expect holder_of("a") == ""
  })
}

// ## Handovers

// The wall that `set_up_shift` puts up.
const old_wall: List<Text> = ["red V1", "blue V4", ""]

fn holders() -> List<Text> { ["a", "b", "c"].map(line => holder_of(line)) }

test "a handover changes one line's holder and nothing else, and outlasts a crash" with scenarios {
  with_server(() => {
    (ann, _, cy) = set_up_shift()
    expect hand_over_as(ann, "a", "bo").status() == 204
    expect holders() == ["bo", "ann", ""] and routes_shown() == old_wall

    kill()
    start([])
    expect holders() == ["bo", "ann", ""] and routes_shown() == old_wall
    for other in [cy, ann] {
      expect refusal(claim_as(other, "a")) == "409 already_claimed"
    }
  })
}

test "after a handover, the new holder has the say and the old one has none" with scenarios {
  with_server(() => {
    (ann, bo, _) = set_up_shift()
    expect hand_over_as(ann, "a", "bo").status() == 204
    plan = plan_of([("a", "green V2")])
    expect refusal(ann.post("/resets", plan)) == "409 not_claimed"
    expect refusal(release_as(ann, "a")) == "403 not_yours"

    proposed = bo.post("/resets", plan)
    expect proposed.status() == 201
    expect ask_approval(proposed.text_at("id")).status() == 204
    expect routes_shown() == ["green V2", "blue V4", ""] and holders() == ["", "ann", ""]
  })
}

test "a handover is refused for its body, its line, its caller and then its setter" with scenarios {
  with_server(() => {
    (ann, bo, cy) = set_up_shift()
    for (caller, to) in [(bo, "bo"), (head(), "cy"), (cy, "dee"), (bo, "ann")] {
      expect refusal(hand_over_as(caller, "a", to)) == "403 not_yours"
    }

    expect refusal(hand_over_as(ann, "a", "dee")) == "404 not_found"
    for line in ["c", "z", "Z"] {
      expect refusal(hand_over_as(ann, line, "bo")) == "404 not_found"
    }

    for caller in [ann, bo] {
      for line in ["a", "c", "z", "Z"] {
        for to in ["Bo", "", "b".repeat(65)] {
          expect hand_over_as(caller, line, to).status() == 400
        }

        for body in ["\{}", `{"to":null}`, `{"to":1}`, ""] {
          expect caller.post("/lines/{line}/handover", body).status() == 400
        }
      }
    }

    expect holders() == ["ann", "ann", ""]
  })
}

test "a line can be handed to its holder, and to and from the head setter" with scenarios {
  with_server(() => {
    (ann, _, cy) = set_up_shift()
    expect hand_over_as(ann, "a", "ann").status() == 204 and holder_of("a") == "ann"
    expect hand_over_as(ann, "a", "head").status() == 204 and holder_of("a") == "head"
    expect hand_over_as(head(), "a", "cy").status() == 204 and holder_of("a") == "cy"
    expect release_as(cy, "a").status() == 204 and holder_of("a") == ""
  })
}

test "a handed line is released when its new holder is removed, and not its old" with scenarios {
  with_server(() => {
    (ann, bo, _) = set_up_shift()
    expect hand_over_as(ann, "a", "bo").status() == 204
    expect head().delete("/setters/ann").status() == 204 and holders() == ["bo", "", ""]
    expect refusal(hand_over_as(bo, "a", "ann")) == "404 not_found"
    expect head().delete("/setters/bo").status() == 204 and holders() == ["", "", ""]
  })
}

test "a line in a pending reset stays with its holder until that's set aside" with scenarios {
  with_server(() => {
    (ann, bo, _) = set_up_shift()
    id = propose_as(ann, [("a", "green V2")])
    expect refusal(hand_over_as(bo, "a", "bo")) == "403 not_yours"
    expect refusal(hand_over_as(ann, "a", "dee")) == "404 not_found"
    expect refusal(hand_over_as(ann, "a", "bo")) == "409 in_pending_reset"
    expect hand_over_as(ann, "b", "bo").status() == 204
    expect holders() == ["ann", "bo", ""] and status_of(id) == "pending"

    is_withdrawn = each(true, false)
    decision = if is_withdrawn { withdraw_as(ann, id) } else { reject_as(head(), id) }
    expect decision.status() == 204
    expect hand_over_as(ann, "a", "bo").status() == 204 and holder_of("a") == "bo"
  })
}

test "a line that's handed to its own holder stays in its reset and its day" with scenarios {
  with_server(() => {
    (ann, _, _) = set_up_shift()
    id = propose_as(ann, [("a", "green V2")])
    expect make_day("tue").status() == 201 and put_in_as(ann, "tue", id).status() == 204
    expect hand_over_as(ann, "a", "ann").status() == 204
    expect refusal(hand_over_as(ann, "a", "bo")) == "409 in_pending_reset"
    expect resets_in("tue") == [id] and approve_day("tue", [id]).status() == 204
    expect routes_shown() == ["green V2", "blue V4", ""]
  })
}

test "a line is never unclaimed as it's handed over, so nobody can slip in" with scenarios {
  with_server(() => {
    (ann, _, cy) = set_up_shift()
    seen = simulate(only: [], () => tasks.map_index(3, i => match i {
      0 => "{hand_over_as(ann, "a", "bo").status()}"
      1 => refusal(claim_as(cy, "a"))
      else => holder_of("a")
    }))

    expect seen[..2] == ["204", "409 already_claimed"] and seen[2] is "ann" | "bo"
    expect holder_of("a") == "bo"
  })
}

test "of two handovers and a proposal of one line at once, exactly one goes through"
    with scenarios {
  with_server(() => {
    (ann, _, _) = set_up_shift()
    statuses = simulate(only: [], () => tasks.map_index(3, i => match i {
      0 => hand_over_as(ann, "a", "bo").status()
      1 => hand_over_as(ann, "a", "cy").status()
      else => ann.post("/resets", plan_of([("a", "green V2")])).status()
    }))

    match holder_of("a") {
      "bo" => expect statuses == [204, 403, 409]
      "cy" => expect statuses == [403, 204, 409]
      else => expect statuses == [409, 409, 201] and holder_of("a") == "ann"
    }
  })
}

test "a setter who is removed as they're handed a line doesn't keep it" with scenarios {
  with_server(() => {
    (ann, _, _) = set_up_shift()
    statuses = simulate(only: [], () => tasks.map_index(2, i => {
      if i == 0 {
        head().delete("/setters/bo").status()
      } else {
        hand_over_as(ann, "a", "bo").status()
      }
    }))

    expect statuses[0] == 204
    expect (statuses[1], holder_of("a")) is (204, "") | (404, "ann")
  })
}

// This runs many times, each with a different crash, power loss, full disk or failed sync.
test "whatever fails, a line has its old holder or its new, and an acknowledged handover stays"
    with scenarios {
  set_time_limit(5m)
  with_server(() => {
    (ann, _, _) = set_up_shift()
    retrier = keyed(ann, "handover")
    reply = simulate(() => hand_over_as(retrier, "a", "bo"))

    expect holder_of("a") == "bo" or (holder_of("a") == "ann" and reply.end is not :status(204))
    expect hand_over_as(retrier, "a", "bo").status() == 204
    expect holders() == ["bo", "ann", ""] and routes_shown() == old_wall
  })
}
