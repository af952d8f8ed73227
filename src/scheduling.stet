// A setting day's life, from its making to the decision on it.
import error
import ./state { Day, State }

pub fn find(state: State, name: Str) -> Day {
  state.days.get(name) else fail error.not_found("there's no such day")
}

fn check_open(state: State, name: Str) {
  day = find(state, name)
  if day.status != :open {
    fail error.conflict("that day is already {day.status}", code: "not_open")
  }
}

pub fn cancel(edit state: State, name: Str) {
  check_open(state, name)
  state.days.put(name, Day { status: :cancelled })
}
