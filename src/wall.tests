import tasks
import server/scenarios
import ./gym {
  add_row, ask_approval, head, hire, holder_of, join, propose_as, put_minimum, refusal, reset_wall,
  routes_shown, status_of, with_server,
}

test "a reset goes up when the head setter approves it, and its lines are released" with scenarios {
  with_server(() => {
    ann = hire("ann")
    add_row(["a", "b", "c"])
    id = propose_as(ann, [("a", "red V1"), ("b", "blue V4"), ("c", "red V9")])
    expect ann.post("/resets/{id}/approve", "").status() == 403
    expect routes_shown() == ["", "", ""]

    expect ask_approval(id).status() == 204
    expect routes_shown() == ["red V1", "blue V4", "red V9"]
    expect status_of(id) == "approved" and holder_of("a") == ""
    expect refusal(ask_approval(id)) == "409 not_pending"
  })
}

test "a clash refuses the whole reset, which can be approved once the wall has changed"
    with scenarios {
  with_server(() => {
    (ann, bo) = (hire("ann"), hire("bo"))
    add_row(["a", "b", "c"])
    reset_wall(bo, [("c", "red V1")])
    id = propose_as(ann, [("a", "blue V1"), ("b", "red V7")])
    refused = ask_approval(id)
    expect refusal(refused) == "409 same_color"
    expect refused.text_at("message") == "b and c would be neighbors with the same color"
    expect routes_shown() == ["", "", "red V1"] and status_of(id) == "pending"

    reset_wall(bo, [("c", "")])
    expect ask_approval(id).status() == 204
    expect routes_shown() == ["blue V1", "red V7", ""]
  })
}

test "neighbors can swap colors in one reset, but can't both get the same" with scenarios {
  with_server(() => {
    add_row(["a", "b"])
    reset_wall(head(), [("a", "red V1"), ("b", "blue V1")])
    reset_wall(head(), [("a", "blue V1"), ("b", "red V1")])
    id = propose_as(head(), [("a", "pink V1"), ("b", "pink V2")])
    expect refusal(ask_approval(id)) == "409 same_color"
  })
}

test "the layout can't change in a way that makes a clash or loses a route" with scenarios {
  with_server(() => {
    add_row(["a", "b", "c"])
    reset_wall(head(), [("a", "red V1"), ("c", "red V2")])
    expect refusal(join("a", "c")) == "409 same_color"
    expect head().get("/lines/a").json_at("neighbors") == `["b"]`
    expect refusal(head().delete("/lines/a")) == "409 line_in_use"
  })
}

test "of two resets that clash and are approved at once, only one goes up" with scenarios {
  with_server(() => {
    add_row(["a", "b"])
    ids = [propose_as(hire("ann"), [("a", "red V1")]), propose_as(hire("bo"), [("b", "red V2")])]
    statuses = simulate(only: [], () => tasks.map_index(2, i => ask_approval(ids[i]).status()))
    expect statuses.sorted() == [204, 409]
    expect routes_shown() == if statuses[0] == 204 { ["red V1", ""] } else { ["", "red V2"] }
  })
}

test "a reset is judged by the minimum at its approval, and may end exactly on it" with scenarios {
  with_server(() => {
    add_row(["a", "b", "c"])
    reset_wall(head(), [("a", "red V0"), ("b", "blue V2"), ("c", "red V2")])
    id = propose_as(hire("ann"), [("a", ""), ("b", "blue V3")])
    _ = put_minimum("beginner", 2)
    refused = ask_approval(id)
    expect refusal(refused) == "409 below_minimum"
    expect refused.text_at("message") == "beginner routes would drop to 1, and the minimum is 2"
    expect routes_shown() == ["red V0", "blue V2", "red V2"] and holder_of("a") == "ann"

    _ = put_minimum("beginner", 1)
    expect ask_approval(id).status() == 204
    expect routes_shown() == ["", "blue V3", "red V2"]
  })
}

test "a band at its minimum can have its routes replaced or moved" with scenarios {
  with_server(() => {
    add_row(["a", "b"])
    reset_wall(head(), [("a", "red V1")])
    _ = put_minimum("beginner", 1)
    reset_wall(head(), [("a", "blue V2")])
    reset_wall(head(), [("a", ""), ("b", "blue V0")])
  })
}

test "a band that's already short blocks only the resets that make it shorter" with scenarios {
  with_server(() => {
    add_row(["a", "b"])
    _ = put_minimum("expert", Int.max_value())
    reset_wall(head(), [("a", "red V1")])
    reset_wall(head(), [("b", "blue V9")])
    reset_wall(head(), [("b", "pink V12")])
    expect refusal(ask_approval(propose_as(head(), [("b", "pink V8")]))) == "409 below_minimum"
  })
}

test "of two resets that each take a band's one spare route, only one goes up" with scenarios {
  with_server(() => {
    add_row(["a", "b"])
    reset_wall(head(), [("a", "red V1"), ("b", "blue V1")])
    _ = put_minimum("beginner", 1)
    ids = [propose_as(hire("ann"), [("a", "")]), propose_as(hire("bo"), [("b", "")])]
    statuses = simulate(only: [], () => tasks.map_index(2, i => ask_approval(ids[i]).status()))
    expect statuses.sorted() == [204, 409]
    expect routes_shown() == if statuses[0] == 204 { ["", "blue V1"] } else { ["red V1", ""] }
  })
}
