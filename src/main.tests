// The whole server, against a plain model and under faults.
import tasks
import server/scenarios { kill, start }
import ./gym {
  add_row, ask_approval, claim_as, head, hire, holder_of, join, plan_of, propose_as, put_minimum,
  reset_wall, routes_shown, status_of, with_server,
}

// The gym is tiny, so that random steps often meet. The two grades are either side of a band's
// edge.
type Who = ann | bo
type Spot = a | b | c
type Hue = red | blue
type Level = beginner | intermediate
data Climb { hue: Hue, level: Level }
data Proposal { id: Text, who: Who, plan: Map<Spot, Climb?>, is_open: Bool = true }

type Few = Int where 0 <= it <= 3

type Step =
  | claim_spot(Who, Spot)
  | release(Who, Spot)
  | propose(Who, Spot, Climb?, Spot, Climb?)
  | approve(Few)
  | reject(Few)
  | set_minimum(Level, Few)
  | link_ends
  | unlink_ends
  | crash

// A start costs more than a step, and a short run seldom gets as far as a refused approval.
type Steps = [Step; 200]

// Written from SPEC.md and NOTES.md, with none of the server's code. The lines are in a row, and
// its two ends may be neighbors too. Each step returns the status that the server should send.
type Model {
  wall: List<Climb?> = [
    Climb { hue: :red, level: :beginner },
    none,
    Climb { hue: :blue, level: :intermediate },
  ],
  holders: List<Who?> = [none, none, none],
  minimums: List<Int> = [1, 0],
  ends_touch: Bool = false,
  proposals: List<Proposal> = [],
}

fn has_clash(wall: [Climb?], ends_touch: Bool) -> Bool {
  [(0, 1), (1, 2), (0, 2)].any(((left, right)) => {
    (right - left == 1 or ends_touch)
      and wall[left] is not none
      and wall[left]?.hue == wall[right]?.hue
  })
}

fn Model.is_planned(self, spot: Spot) -> Bool {
  @proposals.any(proposal => proposal.is_open and proposal.plan.has(spot))
}

fn Model.claim_spot(edit self, who: Who, spot: Spot) -> Int {
  if @holders[Int(spot)] is some(holder) and holder != who { return 409 }
  @holders[Int(spot)] = who
  204
}

fn Model.release(edit self, who: Who, spot: Spot) -> Int {
  holder = @holders[Int(spot)] else return 404
  if holder != who { return 403 }
  if @is_planned(spot) { return 409 }
  @holders[Int(spot)] = none
  204
}

fn Model.approve(edit self, at: Int) -> Int {
  proposal = copy @proposals[at]
  var wall = copy @wall
  for spot, climb in proposal.plan { wall[Int(spot)] = climb }
  if not proposal.is_open or has_clash(wall, @ends_touch) { return 409 }
  for level in Level.all {
    had = @wall.count(climb => climb?.level == level)
    has = wall.count(climb => climb?.level == level)
    if has < had and has < @minimums[Int(level)] { return 409 }
  }

  @wall = wall
  for spot, _ in proposal.plan { @holders[Int(spot)] = none }
  @proposals[at].is_open = false
  204
}

fn words_for(climb: Climb?) -> Text {
  shown = climb else return ""
  "{shown.hue.name} V{2 + Int(shown.level)}"
}

fn propose_in_both(
  edit model: Model,
  setter: scenarios.TestClient,
  who: Who,
  plan: Map<Spot, Climb?>,
) {
  for spot, _ in plan {
    expect claim_as(setter, spot.name).status() == model.claim_spot(who, spot)
  }

  changes = plan.map((spot, climb) => (Text(spot.name), words_for(climb)))
  reply = setter.post("/resets", plan_of(changes.map(((line, route)) => (line[..], route[..]))))
  is_allowed = plan.all((spot, _) => model.holders[Int(spot)] == who and not model.is_planned(spot))
  expect reply.status() == if is_allowed { 201 } else { 409 }
  if is_allowed {
    model.proposals.insert(0, Proposal { id: reply.text_at("id"), who, plan })
  }
}

fn take_step(edit model: Model, setters: [scenarios.TestClient], step: Step) {
  match step {
    :claim_spot(who, spot) => {
      expect claim_as(setters[Int(who)], spot.name).status() == model.claim_spot(who, spot)
    }
    :release(who, spot) => {
      expect setters[Int(who)].delete("/lines/{spot.name}/claim").status()
        == model.release(who, spot)
    }
    :propose(who, first, first_climb, second, second_climb) => {
      plan = Map.of_pairs([(first, first_climb), (second, second_climb)])
      propose_in_both(edit model, setters[Int(who)], who, plan)
    }
    :approve(choice) => if not model.proposals.is_empty() {
      at = choice % model.proposals.size
      expect ask_approval(model.proposals[at].id).status() == model.approve(at)
    }
    :reject(choice) => if not model.proposals.is_empty() {
      edit proposal = model.proposals[choice % model.proposals.size]
      expect head().post("/resets/{proposal.id}/reject", "").status()
        == if proposal.is_open { 204 } else { 409 }
      proposal.is_open = false
    }
    :set_minimum(level, minimum) => {
      expect put_minimum(level.name, minimum).status() == 200
      model.minimums[Int(level)] = minimum
    }
    :link_ends => {
      model.ends_touch = not has_clash(model.wall, true)
      expect join("a", "c").status() == if model.ends_touch { 204 } else { 409 }
    }
    :unlink_ends => {
      expect head().delete("/lines/c/neighbors/a").status() == 204
      model.ends_touch = false
    }
    :crash => {
      kill()
      start([])
    }
  }
}

test "the server agrees with a plain model of the gym" (steps: Steps) with scenarios {
  set_time_limit(5m)
  with_server(() => {
    setters = [hire("ann"), hire("bo")]
    add_row(["a", "b", "c"])
    reset_wall(head(), [("a", "red V2"), ("c", "blue V3")])
    _ = put_minimum("beginner", 1)
    var model = Model {}

    for step in steps {
      take_step(edit model, setters, step)
      expect routes_shown() == model.wall.map(climb => words_for(climb))
      for spot in Spot.all {
        expect holder_of(spot.name) == (model.holders[Int(spot)]?.name else "")
      }
    }
  })
}

// This runs many times, each with a different crash, power loss, full disk or failed sync.
test "whatever fails, a reset is all up or all down, and an acknowledged one is up" with scenarios {
  set_time_limit(5m)
  with_server(() => {
    add_row(["a", "b", "c"])
    reset_wall(head(), [("a", "red V1"), ("b", "blue V1"), ("c", "red V4")])
    id = propose_as(hire("ann"), [("a", "blue V2"), ("b", "red V5"), ("c", "")])
    retrier = head().with_header("idempotency-key", "approval")
    reply = simulate(() => retrier.post("/resets/{id}/approve", ""))

    if reply.end is :status(204) or status_of(id) == "approved" {
      expect status_of(id) == "approved" and holder_of("a") == ""
      expect routes_shown() == ["blue V2", "red V5", ""]
    } else {
      expect status_of(id) == "pending" and holder_of("a") == "ann"
      expect routes_shown() == ["red V1", "blue V1", "red V4"]
    }

    expect retrier.post("/resets/{id}/approve", "").status() == 204
    expect routes_shown() == ["blue V2", "red V5", ""]
  })
}

test "an approval races a withdrawal, and a reader sees the old wall or the new" with scenarios {
  with_server(() => {
    ann = hire("ann")
    add_row(["a", "b"])
    reset_wall(ann, [("a", "red V1"), ("b", "blue V1")])
    id = propose_as(ann, [("a", "blue V1"), ("b", "red V1")])
    (old_wall, new_wall) = ("red V1,blue V1", "blue V1,red V1")
    seen = simulate(only: [], () => tasks.map_index(3, i => match i {
      0 => "{ask_approval(id).status()}"
      1 => "{ann.post("/resets/{id}/withdraw", "").status()}"
      else => routes_shown().join(",")
    }))

    if status_of(id) == "approved" {
      expect seen == ["204", "409", old_wall] or seen == ["204", "409", new_wall]
      expect routes_shown().join(",") == new_wall
    } else {
      expect seen == ["409", "204", old_wall] and routes_shown().join(",") == old_wall
    }
  })
}
