// A setting day's life, from its making to the decision on it.
import error
import server/saved_state { Tx }
import ./planning
import ./state { Day, head_role, Plan, Reset, State }
import ./wall

pub fn find(state: State, name: Str) -> Day {
  state.days.get(name) else fail error.not_found("there's no such day")
}

fn check_open(state: State, name: Str) {
  day = find(state, name)
  if day.status != :open {
    fail error.conflict("that day is already {day.status}", code: "not_open")
  }
}

// The refusals that putting a reset in and taking it out share, in the order that they're given.
fn check_move(state: State, tx: Tx, name: Str, id: Str) {
  _ = find(state, name)
  if planning.find(state, id).setter != tx.user_id and tx.role != head_role {
    fail error.forbidden("that reset is another setter's", code: "not_yours")
  }

  check_open(state, name)
}

pub fn put_in(edit state: State, tx: Tx, name: Str, id: Str) {
  check_move(state, tx, name, id)
  reset = planning.find_pending(state, id)
  if reset.day is some(day) {
    if day == name { return }
    fail planning.in_day(day)
  }

  state.resets.put(id, Reset { ..reset, day: name })
}

pub fn take_out(edit state: State, tx: Tx, name: Str, id: Str) {
  check_move(state, tx, name, id)
  reset = planning.find(state, id)
  if reset.day != name { fail error.not_found("that reset isn't in that day") }
  state.resets.put(id, Reset { ..reset, day: none })
}

// The day's resets stay pending.
pub fn cancel(edit state: State, name: Str) {
  check_open(state, name)
  for id in state.resets_in(name) {
    state.resets.put(id, Reset { ..planning.find(state, id), day: none })
  }

  state.days.put(name, Day { status: :cancelled })
}

// All of the day's resets as one plan. Pending resets never share a line, so none hides another.
pub fn plan_of(state: State, name: Str) -> Plan {
  var plan = Plan()
  for id in state.resets_in(name) {
    for line, route in planning.find(state, id).plan { plan[line] = route }
  }

  plan
}

// Puts all of the day's resets on the wall, and releases their lines. `named` is the ids of those
// that the head setter looked over.
pub fn approve(edit state: State, name: Str, named: [Text]) {
  check_open(state, name)
  ids = state.resets_in(name)
  if Set.of(named) != Set.of(ids) {
    fail error.conflict("those aren't exactly the day's resets", code: "day_changed")
  }

  if ids.is_empty() {
    fail error.conflict("that day has no resets", code: "empty_day")
  }

  plan = plan_of(state, name)
  wall.put_up(edit state, plan)
  for id in ids {
    state.resets.put(id, Reset { ..planning.find(state, id), status: :approved })
  }

  planning.remove_claims(edit state, plan)
  state.days.put(name, Day { status: :approved })
}
