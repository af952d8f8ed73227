// Adding and removing the gym's setters. setters_api.stet has the requests.
import error
import ./claims
import ./state { head_name, Setter, State }

pub fn add(edit state: State, name: Str, setter: Setter) {
  if name == head_name or state.setters.has(name) {
    fail error.conflict("a setter already has that name", code: "name_taken")
  }

  state.setters.insert(name, setter)
}

pub fn remove(edit state: State, name: Str) {
  claim if (old state).is_valid() {
    state.is_valid() and succeeds == ((old state).setters.row(name) is not none)
  }

  claim if (old state).is_valid() and succeeds {
    state.setters.row(name) is none and state.is_idle(name)
  }

  if not state.setters.has(name) { fail error.not_found("there's no such setter") }
  claims.release_all(edit state, name)
  state.setters.remove(name)
}
