import tasks
import server/scenarios
import ./gym { add_row, claim_as, head, hire, holder_of, refusal, with_server }

test "a line has one holder until they release it" with scenarios {
  with_server(() => {
    (ann, bo) = (hire("ann"), hire("bo"))
    add_row(["a"])
    expect claim_as(ann, "z").status() == 404
    for _ in 0..2 { expect claim_as(ann, "a").status() == 204 }
    for other in [bo, head()] {
      expect refusal(claim_as(other, "a")) == "409 already_claimed"
    }

    expect refusal(bo.delete("/lines/a/claim")) == "403 not_yours"
    expect holder_of("a") == "ann"

    expect ann.delete("/lines/a/claim").status() == 204
    expect ann.delete("/lines/a/claim").status() == 404
    expect claim_as(bo, "a").status() == 204 and holder_of("a") == "bo"
  })
}

test "the head setter can release a claim, and must before removing its line" with scenarios {
  with_server(() => {
    add_row(["a"])
    expect claim_as(hire("ann"), "a").status() == 204
    expect refusal(head().delete("/lines/a")) == "409 line_in_use"
    expect head().delete("/lines/a/claim").status() == 204
    expect head().delete("/lines/a").status() == 204
  })
}

test "removing a setter releases their claims, and nobody else's" with scenarios {
  with_server(() => {
    (ann, bo) = (hire("ann"), hire("bo"))
    add_row(["a", "b", "c"])
    for (setter, line) in [(ann, "a"), (bo, "b"), (ann, "c")] { _ = claim_as(setter, line) }
    expect head().delete("/setters/ann").status() == 204
    expect ["a", "b", "c"].map(line => holder_of(line)) == ["", "bo", ""]
  })
}

test "when three setters claim a line at once, exactly one gets it" with scenarios {
  with_server(() => {
    setters = [hire("ann"), hire("bo"), hire("cy")]
    add_row(["a"])
    statuses = simulate(only: [], () => tasks.map_index(3, i => claim_as(setters[i], "a").status()))
    expect statuses.sorted() == [204, 409, 409]
    for at, setter in setters {
      expect (statuses[at] == 204) == (holder_of("a") == setter.name)
    }
  })
}

test "a setter who is removed as they claim a line doesn't keep it" with scenarios {
  with_server(() => {
    ann = hire("ann")
    add_row(["a"])
    statuses = simulate(only: [], () => tasks.map_index(2, i => {
      if i == 0 { head().delete("/setters/ann").status() } else { claim_as(ann, "a").status() }
    }))

    expect statuses[0] == 204 and statuses[1] is 204 | 401
    expect holder_of("a") == ""
  })
}
