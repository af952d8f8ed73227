import server/scenarios
import ./gym { add_row, head, hire, join, named, refusal, with_server }

fn neighbors_of(name: Str) -> Text { head().get("/lines/{name}").json_at("neighbors") }

test "neighbors are linked and unlinked on both sides" with scenarios {
  with_server(() => {
    add_row(["a", "b", "c"])
    expect join("b", "a").status() == 204  // They're neighbors already.
    expect neighbors_of("a") == `["b"]` and neighbors_of("b") == `["a","c"]`

    expect head().delete("/lines/c/neighbors/b").status() == 204
    expect neighbors_of("b") == `["a"]` and neighbors_of("c") == "[]"
    expect hire("ann").get("/lines").int_at("lines.size") == 3
  })
}

test "a line has its own name, and its neighbors are other lines" with scenarios {
  with_server(() => {
    add_row(["a"])
    expect refusal(head().post("/lines", named("a"))) == "409 name_taken"
    expect join("a", "a").status() == 400
    expect join("a", "z").status() == 404 and join("z", "a").status() == 404
    expect neighbors_of("a") == "[]"
  })
}

test "a removed line is nobody's neighbor" with scenarios {
  with_server(() => {
    add_row(["a", "b", "c"])
    expect head().delete("/lines/b").status() == 204
    expect head().get("/lines/b").status() == 404
    expect neighbors_of("a") == "[]" and neighbors_of("c") == "[]"
  })
}

test "a line has at most 32 neighbors" with scenarios {
  with_server(() => {
    for i in 0..=33 { add_row(["line-{i}"]) }
    for i in 1..=32 { expect join("line-0", "line-{i}").status() == 204 }
    expect refusal(join("line-33", "line-0")) == "409 too_many_neighbors"
    expect neighbors_of("line-33") == "[]"
  })
}

test "a line with 32 neighbors can be linked to one of them, or to another once one is gone"
    with scenarios {
  with_server(() => {
    add_row(["hub"])
    for i in 1..=33 { add_row(["n{i}"]) }
    for i in 1..=32 { expect join("hub", "n{i}").status() == 204 }
    expect join("hub", "n1").status() == 204
    expect refusal(join("hub", "n33")) == "409 too_many_neighbors"

    expect head().delete("/lines/n1").status() == 204
    expect join("hub", "n33").status() == 204
    expect head().get("/lines/hub").int_at("neighbors.size") == 32
  })
}

test "a gym has at most 2,000 lines at a time" with scenarios {
  set_time_limit(2m)
  with_server(() => {
    for i in 0..2_000 { add_row(["l{i}"]) }
    expect refusal(head().post("/lines", named("extra"))) == "409 too_many_lines"
    expect refusal(head().post("/lines", named("l0"))) == "409 name_taken"

    expect head().delete("/lines/l0").status() == 204
    expect head().post("/lines", named("extra")).status() == 201
  })
}
