import tasks
import server/scenarios
import ./gym {
  add_row, ask_approval, head, hire, holder_of, join, propose_as, refusal, reset_wall, routes_shown,
  status_of, with_server,
}

test "a reset goes up when the head setter approves it, and its lines are released" with scenarios {
  with_server(() => {
    ann = hire("ann")
    add_row(["a", "b", "c"])
    id = propose_as(ann, [("a", "red V1"), ("b", "blue V4"), ("c", "red V9")])
    expect ann.post("/resets/{id}/approve", "").status() == 403
    expect routes_shown() == ["", "", ""]

    expect ask_approval(id).status() == 204
    expect routes_shown() == ["red V1", "blue V4", "red V9"]
    expect status_of(id) == "approved" and holder_of("a") == ""
    expect refusal(ask_approval(id)) == "409 not_pending"
  })
}

test "a clash refuses the whole reset, which can be approved once the wall has changed"
    with scenarios {
  with_server(() => {
    (ann, bo) = (hire("ann"), hire("bo"))
    add_row(["a", "b", "c"])
    reset_wall(bo, [("c", "red V1")])
    id = propose_as(ann, [("a", "blue V1"), ("b", "red V7")])
    refused = ask_approval(id)
    expect refusal(refused) == "409 same_color"
    expect refused.text_at("message") == "b and c would be neighbors with the same color"
    expect routes_shown() == ["", "", "red V1"] and status_of(id) == "pending"

    reset_wall(bo, [("c", "")])
    expect ask_approval(id).status() == 204
    expect routes_shown() == ["blue V1", "red V7", ""]
  })
}

test "neighbors can swap colors in one reset, but can't both get the same" with scenarios {
  with_server(() => {
    add_row(["a", "b"])
    reset_wall(head(), [("a", "red V1"), ("b", "blue V1")])
    reset_wall(head(), [("a", "blue V1"), ("b", "red V1")])
    id = propose_as(head(), [("a", "pink V1"), ("b", "pink V2")])
    expect refusal(ask_approval(id)) == "409 same_color"
  })
}

test "the layout can't change in a way that makes a clash or loses a route" with scenarios {
  with_server(() => {
    add_row(["a", "b", "c"])
    reset_wall(head(), [("a", "red V1"), ("c", "red V2")])
    expect refusal(join("a", "c")) == "409 same_color"
    expect head().get("/lines/a").json_at("neighbors") == `["b"]`
    expect refusal(head().delete("/lines/a")) == "409 line_in_use"
  })
}

test "of two resets that clash and are approved at once, only one goes up" with scenarios {
  with_server(() => {
    add_row(["a", "b"])
    ids = [propose_as(hire("ann"), [("a", "red V1")]), propose_as(hire("bo"), [("b", "red V2")])]
    statuses = simulate(only: [], () => tasks.map_index(2, i => ask_approval(ids[i]).status()))
    expect statuses.sorted() == [204, 409]
    expect routes_shown() == if statuses[0] == 204 { ["red V1", ""] } else { ["", "red V2"] }
  })
}
