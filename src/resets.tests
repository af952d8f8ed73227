import tasks
import server/scenarios
import ./gym {
  add_row, ask_approval, claim_as, head, hire, holder_of, keyed, plan_of, propose_as, refusal,
  reject_as, release_as, reset_wall, routes_shown, status_of, with_server, withdraw_as,
}

test "a proposal is shown to everyone" with scenarios {
  with_server(() => {
    add_row(["a", "b"])
    id = propose_as(hire("ann"), [("a", "red V3"), ("b", "")])
    shown = hire("bo").get("/resets/{id}")
    expect shown.text_at("setter") == "ann" and shown.text_at("status") == "pending"
    expect shown.json_at("lines") == `{"a":{"color":"red","grade":3},"b":null}`
    expect head().get("/resets/nothing").status() == 404
  })
}

test "a setter has to have claimed every line of their reset" with scenarios {
  with_server(() => {
    (ann, bo) = (hire("ann"), hire("bo"))
    add_row(["mine", "theirs", "free"])
    _ = claim_as(ann, "mine")
    _ = claim_as(bo, "theirs")
    for line in ["theirs", "free", "missing"] {
      reply = ann.post("/resets", plan_of([("mine", "red V1"), (line, "")]))
      expect refusal(reply) == "409 not_claimed"
      expect reply.text_at("message") == "you haven't claimed {line}"
    }
  })
}

test "a line in a pending reset can't be in another, or be released" with scenarios {
  with_server(() => {
    ann = hire("ann")
    add_row(["a"])
    _ = propose_as(ann, [("a", "red V1")])
    expect claim_as(ann, "a").status() == 204
    expect refusal(ann.post("/resets", plan_of([("a", "blue V1")]))) == "409 in_pending_reset"
    for caller in [ann, head()] {
      expect refusal(release_as(caller, "a")) == "409 in_pending_reset"
    }
  })
}

test "a plan has lines, each named once, with known colors and grades" with scenarios {
  with_server(() => {
    ann = hire("ann")
    add_row(["a"])
    _ = claim_as(ann, "a")
    for route in ["Red V1", "mauve V1", "red V-1", "red V18", "red V1.5"] {
      expect ann.post("/resets", plan_of([("a", route)])).status() == 400
    }

    expect ann.post("/resets", plan_of([])).status() == 400
    expect ann.post("/resets", plan_of([("Not a name", "")])).status() == 400
    expect ann.post("/resets", plan_of([("a", "red V1"), ("a", "")])).status() == 400
  })
}

test "a body may have 1 MiB, and no more" with scenarios {
  with_server(() => {
    ann = hire("ann")
    add_row(["a"])
    _ = claim_as(ann, "a")
    body = plan_of([("a", "red V1")])
    largest = body + " ".repeat(1_048_576 - body.size)
    expect ann.post("/resets", largest + " ").status() == 413
    expect ann.get("/resets").int_at("resets.size") == 0
    expect ann.post("/resets", largest).status() == 201
  })
}

test "a setter withdraws only their own reset, and keeps its lines for another" with scenarios {
  with_server(() => {
    ann = hire("ann")
    add_row(["a"])
    id = propose_as(ann, [("a", "red V1")])
    expect refusal(withdraw_as(hire("bo"), id)) == "403 not_yours"
    expect withdraw_as(ann, id).status() == 204
    expect status_of(id) == "withdrawn"
    expect refusal(reject_as(head(), id)) == "409 not_pending"
    expect ann.post("/resets", plan_of([("a", "blue V1")])).status() == 201
  })
}

test "only the head setter rejects a reset, and its setter keeps the lines" with scenarios {
  with_server(() => {
    ann = hire("ann")
    add_row(["a"])
    id = propose_as(ann, [("a", "red V1")])
    expect reject_as(ann, id).status() == 403
    expect reject_as(head(), id).status() == 204
    expect status_of(id) == "rejected" and holder_of("a") == "ann"
    expect refusal(withdraw_as(ann, id)) == "409 not_pending"
    expect release_as(ann, "a").status() == 204
  })
}

test "removing a setter withdraws their pending resets" with scenarios {
  with_server(() => {
    add_row(["a", "b", "c"])
    anns = propose_as(hire("ann"), [("a", "red V1"), ("c", "")])
    bos = propose_as(hire("bo"), [("b", "blue V1")])
    expect head().delete("/setters/ann").status() == 204
    expect status_of(anns) == "withdrawn" and status_of(bos) == "pending"
    expect ["a", "b", "c"].map(line => holder_of(line)) == ["", "bo", ""]
  })
}

test "a pending reset shows what would stop it now" with scenarios {
  with_server(() => {
    add_row(["a", "b"])
    anns = propose_as(hire("ann"), [("a", "red V1")])
    bos = propose_as(hire("bo"), [("b", "red V1")])
    expect head().get("/resets/{bos}").json_at("obstacle") == "null"
    expect routes_shown() == ["", ""]

    _ = ask_approval(anns)
    expect head().get("/resets/{bos}").text_at("obstacle.error") == "same_color"
    _ = reject_as(head(), bos)
    expect head().get("/resets/{bos}").json_at("obstacle") == "null"
  })
}

test "an approval races a withdrawal, and a reader sees the old wall or the new" with scenarios {
  with_server(() => {
    ann = hire("ann")
    add_row(["a", "b"])
    reset_wall(ann, [("a", "red V1"), ("b", "blue V1")])
    id = propose_as(ann, [("a", "blue V1"), ("b", "red V1")])
    (old_wall, new_wall) = ("red V1,blue V1", "blue V1,red V1")
    seen = simulate(only: [], () => tasks.map_index(3, i => match i {
      0 => "{ask_approval(id).status()}"
      1 => "{withdraw_as(ann, id).status()}"
      else => routes_shown().join(",")
    }))

    if status_of(id) == "approved" {
      expect seen == ["204", "409", old_wall] or seen == ["204", "409", new_wall]
      expect routes_shown().join(",") == new_wall
    } else {
      expect seen == ["409", "204", old_wall] and routes_shown().join(",") == old_wall
    }
  })
}

// This runs many times, each with a different crash, power loss, full disk or failed sync.
test "whatever fails, a reset is all up or all down, and an acknowledged one is up" with scenarios {
  set_time_limit(5m)
  with_server(() => {
    add_row(["a", "b", "c"])
    reset_wall(head(), [("a", "red V1"), ("b", "blue V1"), ("c", "red V4")])
    id = propose_as(hire("ann"), [("a", "blue V2"), ("b", "red V5"), ("c", "")])
    retrier = keyed(head(), "approval")
    reply = simulate(() => retrier.post("/resets/{id}/approve", ""))

    if reply.end is :status(204) or status_of(id) == "approved" {
      expect status_of(id) == "approved" and holder_of("a") == ""
      expect routes_shown() == ["blue V2", "red V5", ""]
    } else {
      expect status_of(id) == "pending" and holder_of("a") == "ann"
      expect routes_shown() == ["red V1", "blue V1", "red V4"]
    }

    expect retrier.post("/resets/{id}/approve", "").status() == 204
    expect routes_shown() == ["blue V2", "red V5", ""]
  })
}
