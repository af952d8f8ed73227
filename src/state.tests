// These tests break each rule in `State.rules` on purpose. The routes never do, so nothing else
// would notice if a rule were weakened or removed.

fn gym() -> State {
  var state = State {}
  state.setters.put("ann", Setter { token_hash: "a" })
  state.setters.put("bo", Setter { token_hash: "b" })
  state.lines.put("a", Line { neighbors: ["b"] })
  state.lines.put("b", Line { neighbors: ["a"] })
  state.lines.put("c", Line {})
  state.claims.put("a", Claim { setter: "ann", reset: "open" })
  state.minimums.put("beginner", 1)
  state.routes.put("a", Route { color: :red, grade: 1 })
  state.routes.put("b", Route { color: :blue, grade: 4 })
  state.resets.put("open", reset_of("ann", "a", Route { color: :green, grade: 1 }))
  state.resets.put("closed", Reset { ..reset_of("ann", "a", none), status: :rejected })
  state.days.put("mon", Day { status: :cancelled })
  state.days.put("tue", Day {})
  state.lines.put("e", Line {})
  state.claims.put("e", Claim { setter: "ann", reset: "booked" })
  state.resets.put("booked", Reset { ..reset_of("ann", "e", none), day: "tue" })
  state.lines.put("f", Line {})
  state.claims.put("f", Claim { setter: "ann" })
  state
}

// Returns the first rule that `user` breaks by making this edit to `gym()`, or "" if there's none.
fn broken_rule(user: Str, make_edit: fn(edit State)) -> Text {
  before = gym()
  role = if user == head_name { head_role } else { setter_role }
  var after = copy before, tx = saved_state.fake_tx(user, Moment.epoch(), role)
  make_edit(edit after)
  saved_state.run_rules(before, after, edit tx)
  if tx.broken_rule is some(broken) { broken.text() } else { "" }
}

test "only the head setter adds or removes a setter" {
  rule = "only the head setter adds or removes a setter"
  expect broken_rule("head", state => state.setters.remove("bo")) == ""
  expect broken_rule("bo", state => state.setters.remove("ann")) == rule
  expect broken_rule("ann", state => state.setters.put("cy", Setter { token_hash: "c" })) == rule
}

test "nobody else takes the head setter's name" {
  rule = "nobody else takes the head setter's name"
  setter = Setter { token_hash: "c" }
  expect broken_rule("head", state => state.setters.put("cy", setter)) == ""
  expect broken_rule("head", state => state.setters.put("head", setter)) == rule
}

test "only the head setter lays out the wall" {
  rule = "only the head setter lays out the wall"
  expect broken_rule("head", state => state.lines.put("d", Line {})) == ""
  expect broken_rule("ann", state => state.lines.put("d", Line {})) == rule
}

test "a line is its neighbor's neighbor" {
  rule = "a line is its neighbor's neighbor"
  expect broken_rule("head", state => state.lines.put("c", Line { neighbors: ["a"] })) == rule
  expect broken_rule("head", state => state.lines.put("c", Line { neighbors: ["c"] })) == rule
  expect broken_rule("head", state => state.lines.put("a", Line {})) == rule
  expect broken_rule("head", state => state.lines.remove("a")) == rule
}

test "nobody takes over another setter's claim" {
  rule = "nobody takes over another setter's claim"
  for_bo = Claim { setter: "bo" }
  expect broken_rule("bo", state => state.claims.put("c", for_bo)) == ""
  expect broken_rule("ann", state => state.claims.put("c", for_bo)) == rule
  expect broken_rule(each("bo", "head"), state => state.claims.put("a", for_bo)) == rule
  expect broken_rule("bo", state => state.claims.remove("a")) == rule
}

test "only its holder hands a claim over, to a setter, and not from under a reset" {
  rule = "nobody takes over another setter's claim"
  for_bo = Claim { setter: "bo" }
  expect broken_rule("ann", state => state.claims.put("f", for_bo)) == ""
  expect broken_rule(each("bo", "head"), state => state.claims.put("f", for_bo)) == rule
  expect broken_rule("ann", state => state.claims.put("a", for_bo)) == rule
  expect broken_rule("ann", state => state.claims.put("f", Claim { setter: "cy" }))
    == "a claim or a pending reset belongs to a setter who exists"
}

test "only a line that exists is in use" {
  rule = "only a line that exists is in use"
  expect broken_rule("bo", state => state.claims.put("z", Claim { setter: "bo" })) == rule
  expect broken_rule("head", state => {
    state.claims.put("c", Claim { setter: "head" })
    state.lines.remove("c")
  }) == rule
}

test "only the head setter chooses a minimum" {
  rule = "only the head setter chooses a minimum"
  expect broken_rule("head", state => state.minimums.put("beginner", 0)) == ""
  expect broken_rule("ann", state => state.minimums.put("beginner", 0)) == rule
  expect broken_rule("ann", state => state.minimums.remove("beginner")) == rule
}

fn reset_of(setter: Str, line: Str, route: Route?) -> Reset {
  Reset { setter, plan: Map.of_pairs([(line, route)]), proposed_at: Moment.epoch() }
}

test "a setter proposes resets only of their own lines" {
  rule = "a setter proposes resets only of their own lines"
  expect broken_rule("ann", state => state.resets.put("new", reset_of("ann", "a", none))) == ""
  expect broken_rule("ann", state => state.resets.put("new", reset_of("ann", "c", none))) == rule
  expect broken_rule("bo", state => state.resets.put("new", reset_of(each("ann", "bo"), "a", none)))
    == rule
}

fn set_status(edit state: State, id: Str, status: Status) {
  expect state.resets.update(id, reset => { reset.status = status })
}

fn set_day(edit state: State, id: Str, day: Text?) {
  expect state.resets.update(id, reset => { reset.day = day })
}

test "a reset is decided once, as it was proposed" {
  rule = "a reset is decided once, as it was proposed"
  expect broken_rule("head", state => set_status(edit state, "open", :rejected)) == ""
  expect broken_rule("head", state => set_status(edit state, "closed", :pending)) == rule
  expect broken_rule("head", state => state.resets.remove("closed")) == rule
  expect broken_rule("ann", state => state.resets.put("open", reset_of("ann", "a", none))) == rule
}

test "only the head setter decides on a reset" {
  rule = "only the head setter decides on a reset"
  expect broken_rule("ann", state => set_status(edit state, "open", :withdrawn)) == ""
  expect broken_rule("bo", state => set_status(edit state, "open", :withdrawn)) == rule
  expect broken_rule("ann", state => set_status(edit state, "open", each(:approved, :rejected)))
    == rule
}

// Removes Ann, and does either part of tidying up after her.
fn remove_ann(edit state: State, releases: Bool, withdraws: Bool) {
  state.setters.remove("ann")
  if releases { state.claims.remove("f") }
  for (line, id) in [("a", "open"), ("e", "booked")] {
    if releases { state.claims.remove(line) }
    if withdraws {
      set_status(edit state, id, :withdrawn)
      set_day(edit state, id, none)
    }
  }
}

test "a claim or a pending reset belongs to a setter who exists" {
  rule = "a claim or a pending reset belongs to a setter who exists"
  (releases, withdraws) = (each(false, true), each(false, true))
  expect broken_rule("head", state => remove_ann(edit state, releases, withdraws))
    == if releases and withdraws { "" } else { rule }

  expect broken_rule("head", state => state.claims.put("c", Claim { setter: "head" })) == ""
  expect broken_rule("cy", state => state.claims.put("c", Claim { setter: "cy" })) == rule
  empty = Reset { setter: "cy", plan: Map(), proposed_at: Moment.epoch() }
  expect broken_rule("cy", state => state.resets.put("new", empty)) == rule
}

test "neighboring routes never share a color" {
  rule = "neighboring routes never share a color"
  expect broken_rule("head", state => state.routes.put("a", Route { color: :blue, grade: 1 }))
    == rule
}

test "the wall changes only when a reset is approved" {
  rule = "the wall changes only when a reset is approved"
  green = Route { color: :green, grade: 1 }
  expect broken_rule("head", state => state.routes.put(each("a", "c"), green)) == rule
  expect broken_rule("head", state => state.routes.remove("b")) == rule
  expect broken_rule("head", state => {
    set_status(edit state, "open", :approved)
    state.routes.put("a", green)
  }) == ""
}

test "an approved reset goes up whole, on its setter's lines" {
  rule = "an approved reset goes up whole, on its setter's lines"
  expect broken_rule("head", state => set_status(edit state, "open", :approved)) == rule
}

test "no band drops below its minimum" {
  rule = "no band drops below its minimum"
  expect broken_rule("head", state => state.routes.remove("a")) == rule
  expect broken_rule("head", state => state.routes.put("a", Route { color: :red, grade: 3 }))
    == rule
  expect broken_rule("head", state => state.minimums.put("beginner", 9)) == ""
}

test "only the head setter makes a day or decides on it" {
  rule = "only the head setter makes a day or decides on it"
  (user, expected) = each(("head", ""), ("ann", rule))
  expect broken_rule(user, state => state.days.put("wed", Day {})) == expected
  expect broken_rule(user, state => {
    set_day(edit state, "booked", none)
    state.days.put("tue", Day { status: :cancelled })
  }) == expected
}

test "a day is decided once, and keeps its name for good" {
  rule = "a day is decided once, and keeps its name for good"
  expect broken_rule("head", state => state.days.put("mon", Day {})) == rule
  expect broken_rule("head", state => state.days.put(each("mon", "wed"), Day { status: :approved }))
    == rule
  expect broken_rule("head", state => state.days.remove(each("mon", "tue"))) == rule
}

test "only its setter or the head setter moves a reset between days" {
  rule = "only its setter or the head setter moves a reset between days"
  (user, expected) = each(("head", ""), ("ann", ""), ("bo", rule))
  expect broken_rule(user, state => set_day(edit state, "open", "tue")) == expected
  expect broken_rule(user, state => set_day(edit state, "booked", none)) == expected
}

test "an open day holds only pending resets, and a cancelled one none" {
  rule = "an open day holds only pending resets, and a cancelled one none"
  expect broken_rule("ann", state => set_day(edit state, "open", each("mon", "wed"))) == rule
  decision = each(DayStatus.approved, DayStatus.cancelled)
  expect broken_rule("head", state => state.days.put("tue", Day { status: decision })) == rule
  for status in [Status.approved, Status.rejected, Status.withdrawn] {
    expect broken_rule("head", state => set_status(edit state, "booked", status)) == rule
  }
}

// Approves Tuesday and its one reset, which leaves a bare line bare.
fn approve_tuesday(edit state: State) {
  set_status(edit state, "booked", :approved)
  state.days.put("tue", Day { status: :approved })
}

test "a day goes up with just the resets that it held" {
  rule = "a day goes up with just the resets that it held"
  expect broken_rule("head", state => approve_tuesday(edit state)) == ""

  // The reset goes up without its day, the day goes up without it, or another goes up with them.
  expect broken_rule("head", state => {
    set_status(edit state, "booked", :approved)
    set_day(edit state, "booked", none)
  }) == rule

  expect broken_rule("head", state => {
    set_day(edit state, "booked", none)
    state.days.put("tue", Day { status: :approved })
  }) == rule

  expect broken_rule("head", state => {
    approve_tuesday(edit state)
    set_status(edit state, "open", :approved)
    set_day(edit state, "open", "tue")
    state.routes.put("a", Route { color: :green, grade: 1 })
  }) == rule
}
