// The wall's layout: its lines, and which of them are neighbors. lines_api.stet has the requests.
import error
import ./state { Line, State }
import ./wall

// These are far beyond any real gym, and keep a reset of the whole wall to one short change.
const max_lines = 2_000
const max_neighbors = 32

pub fn find(state: State, name: Str) -> Line {
  state.lines.get(name) else fail error.not_found("there's no such line")
}

pub fn add(edit state: State, name: Str) {
  if state.lines.has(name) {
    fail error.conflict("a line already has that name", code: "name_taken")
  }

  if state.lines.size() >= max_lines {
    fail error.conflict("a gym has at most {max_lines} lines", code: "too_many_lines")
  }

  state.lines.insert(name, Line {})
}

pub fn remove(edit state: State, name: Str) {
  // Only a reset may take a route down, since that's where the minimums are kept.
  if state.routes.has(name) or state.claims.has(name) {
    fail error.conflict("that line has a route or is claimed", code: "line_in_use")
  }

  unlink_all(edit state, name)
  state.lines.remove(name)
}

pub fn link(edit state: State, name: Str, other: Str) {
  if name == other { fail error.bad_request("a line can't be its own neighbor") }
  add_neighbor(edit state, name, other)
  add_neighbor(edit state, other, name)
  if state.clashing_neighbor(name) is some(clash) { fail wall.same_color(name, clash) }
}

pub fn unlink(edit state: State, name: Str, other: Str) {
  drop_neighbor(edit state, name, other)
  drop_neighbor(edit state, other, name)
}

fn add_neighbor(edit state: State, name: Str, other: Str) {
  var line = find(state, name)
  if line.neighbors.has(other) { return }
  if line.neighbors.size >= max_neighbors {
    fail error.conflict("a line has at most {max_neighbors} neighbors", code: "too_many_neighbors")
  }

  line.neighbors.push(other)
  state.lines.put(name, line)
}

fn drop_neighbor(edit state: State, name: Str, other: Str) {
  var line = find(state, name)
  line.neighbors.retain(neighbor => neighbor != other)
  state.lines.put(name, line)
}

// Takes `name` off each of its neighbors' lists.
fn unlink_all(edit state: State, name: Str) {
  neighbors = find(state, name).neighbors
  for done, neighbor in neighbors {
    invariant every line: Text {
      (state.lines.row(line) is none) == ((old state).lines.row(line) is none)
    }

    invariant every line: Text, other: Text {
      state.are_linked(line, other)
        == ((old state).are_linked(line, other)
          and not (other == name and neighbors[..done].has(line)))
    }

    drop_neighbor(edit state, neighbor, name)
  }
}
