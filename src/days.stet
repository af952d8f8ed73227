// A setting day's life, from its making to the decision on it. days_api.stet has the requests.
import error
import server/saved_state { Tx }
import ./resets
import ./state { Day, head_role, Plan, Reset, Route, State }
import ./wall

pub fn find(state: State, name: Str) -> Day {
  state.days.get(name) else fail error.not_found("there's no such day")
}

pub spec fn is_open(state: State, name: Str) -> Bool { state.days.row(name)?.status == :open }

pub spec fn is_in(state: State, name: Str, id: Str) -> Bool { state.resets.row(id)?.day == name }

pub fn add(edit state: State, name: Str) {
  if state.days.has(name) {
    fail error.conflict("a day already has that name", code: "name_taken")
  }

  state.days.insert(name, Day {})
}

fn check_open(state: State, name: Str) {
  day = find(state, name)
  if day.status != :open {
    fail error.conflict("that day is already {day.status}", code: "not_open")
  }
}

pub spec fn can_move(state: State, tx: Tx, name: Str, id: Str) -> Bool {
  is_open(state, name)
    and state.resets.row(id) is some(reset)
    and (reset.setter == tx.user_id or tx.role == head_role)
}

// The refusals that putting a reset in and taking it out share, in the order that they're given.
fn check_move(state: State, tx: Tx, name: Str, id: Str) {
  _ = find(state, name)
  if resets.find(state, id).setter != tx.user_id and tx.role != head_role {
    fail error.forbidden("that reset is another setter's", code: "not_yours")
  }

  check_open(state, name)
}

pub fn put_in(edit state: State, tx: Tx, name: Str, id: Str) {
  check_move(state, tx, name, id)
  reset = resets.find_pending(state, id)
  if reset.day is some(day) {
    if day == name { return }
    fail resets.in_day(day)
  }

  state.resets.put(id, Reset { ..reset, day: name })
}

pub fn take_out(edit state: State, tx: Tx, name: Str, id: Str) {
  check_move(state, tx, name, id)
  if resets.find(state, id).day != name { fail error.not_found("that reset isn't in that day") }
  state.resets.put(id, Reset { ..resets.find_pending(state, id), day: none })
}

// The day's resets stay pending.
pub fn cancel(edit state: State, name: Str) {
  claim every id: Text {
    if succeeds and is_in(old state, name, id) { state.resets.row(id)?.day is none }
  }

  check_open(state, name)
  update_resets(edit state, name, reset => Reset { ..reset, day: none })
  state.days.put(name, Day { status: :cancelled })
}

// Changes each of the day's resets, and no others.
fn update_resets(edit state: State, name: Str, change: pure fn(Reset) -> Reset) {
  claim every id: Text {
    identical(
      state.resets.row(id),
      if (old state).resets.row(id) is some(was) and was.day == name {
        some(change(was))
      } else {
        (old state).resets.row(id)
      },
    )
  }

  for id, reset in state.resets.all_with_key(it => it.day, name).to_map() {
    state.resets.put(id, change(reset))
  }
}

// What an open day's resets plan for a line, or none if they leave it alone. In a valid state, a
// line's claim names the one pending reset that it's in.
spec fn planned_for(state: State, name: Str, line: Str) -> Route?? {
  if state.claims.row(line)?.reset is some(id)
      and state.resets.row(id) is some(reset)
      and reset.day == name {
    reset.plan.get(line)
  } else {
    none
  }
}

// All of the day's resets as one plan. Pending resets never share a line, so none hides another.
pub fn plan_of(state: State, name: Str) -> Plan {
  claim if state.is_valid() and is_open(state, name) {
    every line: Text { result.get(line) == planned_for(state, name, line) }
  }

  var plan = Plan()
  held = state.resets.all_with_key(it => it.day, name).to_map()
  for _, reset in held {
    invariant if state.is_valid() and is_open(state, name) {
      every line: Text {
        plan.get(line)
          == if state.claims.row(line)?.reset is some(id) and not _rest.has(id) {
            planned_for(state, name, line)
          } else {
            none
          }
      }
    }

    add_plan(edit plan, reset.plan)
  }

  plan
}

fn add_plan(edit plan: Plan, more: Plan) {
  claim every line: Text {
    plan.get(line) == if more.has(line) { more.get(line) } else { (old plan).get(line) }
  }

  for line, route in more { plan[line] = route }
}

// Whether the day is open, has resets, and has just those that are named.
pub spec fn is_ready(state: State, name: Str, named: [Text]) -> Bool {
  is_open(state, name)
    and not named.is_empty()
    and every id: Text { named.has(id) == is_in(state, name, id) }
}

// Puts all of the day's resets on the wall, and releases their lines. `named` is the ids of those
// that the head setter looked over.
pub fn approve(edit state: State, name: Str, named: [Text]) {
  claim if (old state).is_valid() {
    succeeds
      == (is_ready(old state, name, named) and wall.is_sound(old state, plan_of(old state, name)))
  }

  claim if succeeds and (old state).is_valid() {
    every line: Text {
      if planned_for(old state, name, line) is some(route) {
        state.routes.row(line) == route and state.claims.row(line) is none
      } else {
        state.routes.row(line) == (old state).routes.row(line)
          and state.claims.row(line) == (old state).claims.row(line)
      }
    }
  }

  check_ready(state, name, named)
  plan = plan_of(state, name)
  wall.put_up(edit state, plan)
  update_resets(edit state, name, reset => Reset { ..reset, status: :approved })
  resets.release_lines(edit state, plan)
  state.days.put(name, Day { status: :approved })
}

fn check_ready(state: State, name: Str, named: [Text]) {
  claim succeeds == is_ready(state, name, named)

  check_open(state, name)
  if Set.of(named) != Set.of(state.resets_in(name)) {
    fail error.conflict("those aren't exactly the day's resets", code: "day_changed")
  }

  if named.is_empty() {
    fail error.conflict("that day has no resets", code: "empty_day")
  }
}
