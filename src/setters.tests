import server/scenarios { anonymous, kill, start }
import ./gym { add_row, claim_as, head, hire, holder_of, named, refusal, with_server }

test "only the head setter adds setters, and their tokens outlast a crash" with scenarios {
  with_server(() => {
    ann = hire("ann")
    kill()
    start([])
    expect ann.post("/setters", named("bo")).status() == 403
    expect anonymous().post("/setters", named("bo")).status() == 401
    stranger = anonymous().with_header("authorization", "Bearer [REDACTED]")
    expect stranger.post("/setters", named("bo")).status() == 401
  })
}

test "a setter's name is plain, and is nobody else's" with scenarios {
  with_server(() => {
    _ = hire("ann")
    for name in ["ann", "head"] {
      expect refusal(head().post("/setters", named(name))) == "409 name_taken"
    }

    for name in ["", "Ann", "a/b", "key:1", "a".repeat(65)] {
      expect head().post("/setters", named(name)).status() == 400
    }
  })
}

test "a removed setter's token stays dead, even if the name is used again" with scenarios {
  with_server(() => {
    (ann, bo) = (hire("ann"), hire("bo"))
    expect bo.delete("/setters/ann").status() == 403
    expect head().delete("/setters/ann").status() == 204
    expect head().delete("/setters/ann").status() == 404
    expect bo.get("/setters").json_at("setters") == `["bo"]`

    new_ann = hire("ann")
    expect ann.get("/setters").status() == 401
    expect new_ann.get("/setters").status() == 200
  })
}

test "a new setter isn't sent the stored replies of an old one with their name" with scenarios {
  with_server(() => {
    add_row(["a"])
    expect claim_as(hire("ann").with_header("idempotency-key", "k"), "a").status() == 204
    _ = head().delete("/setters/ann")
    repeat = claim_as(hire("ann").with_header("idempotency-key", "k"), "a")
    expect refusal(repeat) == "409 already_done" and holder_of("a") == ""
  })
}
