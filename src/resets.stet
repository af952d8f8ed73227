// A reset's life, from its proposal to the decision on it. resets_api.stet has the requests.
import error
import ./refusals { Refusal }
import ./state { Claim, Plan, Reset, State, Status }
import ./wall

pub fn find(state: State, id: Str) -> Reset {
  state.resets.get(id) else fail error.not_found("there's no such reset")
}

pub spec fn is_planned(state: State, line: Str) -> Bool {
  any id: Text { is_pending_on(state, id, line) }
}

pub spec fn is_pending_on(state: State, id: Str, line: Str) -> Bool {
  state.resets.row(id) is some(reset) and reset.status == :pending and reset.plan.has(line)
}

// Refuses a line that's in a pending reset. `held` is its claim.
pub fn check_not_planned(state: State, line: Str, held: Claim) {
  claim succeeds == (held.reset is none)
  claim if state.is_valid() and state.claims.row(line) == held {
    succeeds == not is_planned(state, line)
  }

  id = held.reset else return
  prove if state.is_valid() and state.claims.row(line) == held { is_pending_on(state, id, line) }

  fail refusals.conflict("in_pending_reset", `{line} is in the pending reset {id}`, [
    ("line", line),
    ("id", id),
  ])
}

pub spec fn can_propose(state: State, setter: Str, plan: Plan) -> Bool {
  every line: Text {
    if plan.has(line) {
      state.claims.row(line)?.setter == setter and not is_planned(state, line)
    }
  }
}

// Colors and minimums aren't tested here, since the wall may change before the approval.
pub fn propose(edit state: State, id: Str, reset: Reset) {
  claim if (old state).is_valid() { succeeds == can_propose(old state, reset.setter, reset.plan) }
  claim if succeeds { identical(state.resets.row(id), some(reset)) }

  for line, _ in reset.plan {
    held = state.claims.get(line) else fail not_claimed(line)
    if held.setter != reset.setter { fail not_claimed(line) }
    check_not_planned(state, line, held)
  }

  state.resets.insert(id, reset)
  hold_lines(edit state, reset.plan, Claim { setter: reset.setter, reset: id })
}

pub fn find_pending(state: State, id: Str) -> Reset {
  reset = find(state, id)
  if reset.status != :pending {
    fail error.conflict("that reset is already {reset.status}", code: "not_pending")
  }

  reset
}

pub spec fn can_approve(state: State, id: Str) -> Bool {
  state.resets.row(id) is some(reset)
    and reset.status == :pending
    and reset.day is none
    and wall.is_sound(state, reset.plan)
}

// Puts the reset on the wall, and releases its lines.
pub fn approve(edit state: State, id: Str) {
  // The rules would hold if every approval were refused or ignored, so these say that it isn't.
  claim if (old state).is_valid() { succeeds == can_approve(old state, id) }
  claim if succeeds and (old state).resets.row(id) is some(proposed) {
    state.resets.row(id)?.status == :approved and every line: Text {
      state.routes.row(line) == wall.route_after(old state, proposed.plan, line)
        and state.claims.row(line)
          == if proposed.plan.has(line) { none } else { (old state).claims.row(line) }
    }
  }

  reset = find_pending(state, id)
  if reset.day is some(day) { fail in_day(day) }
  wall.put_up(edit state, reset.plan)
  state.resets.put(id, Reset { ..reset, status: :approved })
  release_lines(edit state, reset.plan)
}

// Why `approve` would refuse this pending reset now.
pub fn obstacle_to(state: State, reset: Reset) -> Refusal? {
  claim if state.is_valid() {
    (result is none) == (reset.day is none and wall.is_sound(state, reset.plan))
  }

  day = reset.day else return wall.obstacle_to(state, reset.plan)
  refusals.describe(in_day(day))
}

pub fn withdraw(edit state: State, setter: Str, id: Str) {
  if find(state, id).setter != setter {
    fail error.forbidden("that reset is another setter's", code: "not_yours")
  }

  set_aside(edit state, id, :withdrawn)
}

pub fn reject(edit state: State, id: Str) { set_aside(edit state, id, :rejected) }

// Ends a reset without touching the wall, and takes it out of its day. Its setter keeps the lines,
// and so can propose another.
pub fn set_aside(edit state: State, id: Str, status: Status) {
  require status is :rejected | :withdrawn
  claim succeeds == ((old state).resets.row(id)?.status == :pending)
  claim if succeeds { state.resets.row(id)?.status == status }
  claim if (old state).is_valid() {
    every line: Text {
      state.claims.row(line)?.setter == (old state).claims.row(line)?.setter
    }
  }

  reset = find_pending(state, id)
  state.resets.put(id, Reset { ..reset, status, day: none })
  hold_lines(edit state, reset.plan, Claim { setter: reset.setter })
}

fn not_claimed(line: Str) -> error.Error {
  refusals.conflict("not_claimed", `you haven't claimed {line}`, [("line", line)])
}

pub fn in_day(day: Str) -> error.Error {
  refusals.conflict("in_day", `that reset is in the open day {day}`, [("day", day)])
}

// Gives each of the plan's lines this claim.
fn hold_lines(edit state: State, plan: Plan, held: Claim) {
  claim every line: Text {
    state.claims.row(line) == if plan.has(line) { some(held) } else { (old state).claims.row(line) }
  }

  for line, _ in plan { state.claims.put(line, held) }
}

pub fn release_lines(edit state: State, plan: Plan) {
  claim every line: Text {
    state.claims.row(line) == if plan.has(line) { none } else { (old state).claims.row(line) }
  }

  for line, _ in plan { state.claims.remove(line) }
}
