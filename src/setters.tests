import tasks
import server/scenarios { anonymous, checkpoint, count_writes_containing, kill, start, wait }
import server/two_worlds
import ./gym {
  add_row, bearer_of, claim_as, head, head_token, hire, keyed, named, plan_of, propose_as, refusal,
  with_server,
}

test "only the head setter adds setters, and their tokens outlast a crash" with scenarios {
  with_server(() => {
    ann = hire("ann")
    kill()
    start([])
    expect ann.post("/setters", named("bo")).status() == 403
    expect anonymous().post("/setters", named("bo")).status() == 401
    stranger = anonymous().with_header("authorization", "Bearer [REDACTED]")
    expect stranger.post("/setters", named("bo")).status() == 401
  })
}

test "a setter's name is plain, and is nobody else's" with scenarios {
  with_server(() => {
    _ = hire("ann")
    for name in ["ann", "head"] {
      expect refusal(head().post("/setters", named(name))) == "409 name_taken"
    }

    for name in ["", "Ann", "a/b", "key:1", "a".repeat(65)] {
      expect head().post("/setters", named(name)).status() == 400
    }
  })
}

test "a removed setter's token stays dead, even if the name is used again" with scenarios {
  with_server(() => {
    (ann, bo) = (hire("ann"), hire("bo"))
    expect bo.delete("/setters/ann").status() == 403
    expect head().delete("/setters/ann").status() == 204
    expect head().delete("/setters/ann").status() == 404
    expect bo.get("/setters").json_at("setters") == `["bo"]`

    new_ann = hire("ann")
    expect ann.get("/setters").status() == 401
    expect new_ann.get("/setters").status() == 200
  })
}

// The request is signed in as it starts, and by the time its body has come, the name is another's.
test "a removed setter's slow request can't act as a new setter with their name" with scenarios {
  with_server(() => {
    // `check_caller` refuses it. After a longer wait, the library does so first.
    (delay, expected) = each((500ms, "401 token_revoked"), (10s, "503 unavailable"))
    add_row(["a"])
    old_ann = hire("ann").with_slow_body(delay)
    (reply, _) = tasks.all(
      () => old_ann.post("/resets", plan_of([("a", "red V1")])),
      () => {
        wait(100ms)
        expect head().delete("/setters/ann").status() == 204
        expect claim_as(hire("ann"), "a").status() == 204
      },
    )

    expect refusal(reply) == expected
    expect head().get("/resets").int_at("resets.size") == 0
  })
}

test "a token is shown once, and is never saved or logged" with scenarios {
  with_server(() => {
    since = checkpoint()
    retrier = keyed(head(), "k")
    token = retrier.post("/setters", named("annabel")).text_at("token")
    expect refusal(retrier.post("/setters", named("annabel"))) == "409 already_done"

    annabel = bearer_of(token)
    add_row(["a"])
    id = propose_as(annabel, [("a", "red V1")])
    expect annabel.post("/resets/{id}/approve", "").status() == 403
    expect head().delete("/setters/annabel").status() == 204
    expect annabel.get("/lines").status() == 401

    expect count_writes_containing("annabel") > 0
    for secret in [token[..], head_token] {
      expect count_writes_containing(secret) == 0 and since.places_reached(secret) == []
    }
  })
}

test "no reply to anyone else depends on a setter's token" with scenarios {
  two_worlds.run(with_server, worlds => {
    (ann, bo) = (hire("ann"), hire("bo"))
    add_row(["a", "b"])
    _ = propose_as(bo, [("a", "red V1")])

    // Ann's token is replaced in one world only.
    _ = worlds.secretly(owner: ann, outsiders: [bo, head(), anonymous()], () => {
      _ = head().delete("/setters/ann")
      head().post("/setters", named("ann"))
    })
  })
}
