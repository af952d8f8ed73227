// The wall's layout: its lines, and which of them are neighbors.
import error
import json { Json }
import server/http { Created, Reply, Request, Response, SignedIn, Staff }
import server/verbs { Verbs }
import ./access
import ./state { database, Line, Name, Route, State }
import ./wall

// These are far beyond any real gym, and keep a reset of the whole wall to one short change.
const max_lines = 2_000
const max_neighbors = 32

pub fn add_routes(edit router: http.Router<Text>) {
  router.read("GET /lines", list)
  router.read("GET /lines/:name", show)
  router.write("POST /lines", add)
  router.write("DELETE /lines/:name", remove)
  router.write("PUT /lines/:name/neighbors/:other", link)
  router.write("DELETE /lines/:name/neighbors/:other", unlink)
}

pub fn find(state: State, name: Str) -> Line {
  state.lines.get(name) else fail error.not_found("there's no such line")
}

data LineView { name: Text, neighbors: List<Text>, route: Route?, claimed_by: Text? }
LineView is Json { writes_null = true }

data LineList is Json { lines: List<LineView> }

fn view(state: State, name: Str) -> LineView {
  LineView {
    name,
    neighbors: find(state, name).neighbors.sorted(),
    route: state.routes.get(name),
    claimed_by: state.claims.get(name)?.setter,
  }
}

// This isn't sent in pages, so that a client sees the whole wall as it was at one moment.
fn list(_: SignedIn<Text>, request: Request) -> LineList {
  database.read(request, state => {
    LineList { lines: state.lines.all().keys().map(name => view(state, name)) }
  })
}

fn show(_: SignedIn<Text>, request: Request, name: Name) -> LineView {
  database.read(request, state => view(state, name))
}

data NewLine is Json { name: Name }

fn add(caller: Staff<Text>, request: Request, new: NewLine) -> Response {
  database.write(request, caller, (state, tx) => {
    claim state.has_same_minimums(old state) and state.has_same_links(old state)

    access.require_head(tx)
    if state.lines.has(new.name) {
      fail error.conflict("a line already has that name", code: "name_taken")
    }

    if state.lines.size() >= max_lines {
      fail error.conflict("a gym has at most {max_lines} lines", code: "too_many_lines")
    }

    state.lines.insert(new.name, Line {})
    Created(view(state, new.name)).respond()
  })
}

fn remove(caller: Staff<Text>, request: Request, name: Name) -> Response {
  database.write(request, caller, (state, tx) => {
    claim if succeeds and (old state).is_valid() {
      every left: Text, right: Text {
        state.are_linked(left, right)
          == ((old state).are_linked(left, right) and left != name and right != name)
      }
    }

    claim state.has_same_minimums(old state)

    access.require_head(tx)

    // Only a reset may take a route down, since that's where the minimums are kept.
    if state.routes.has(name) or state.claims.has(name) {
      fail error.conflict("that line has a route or is claimed", code: "line_in_use")
    }

    unlink_all(edit state, name)
    state.lines.remove(name)
    http.empty(204)
  })
}

fn link(caller: Staff<Text>, request: Request, name: Name, other: Name) -> Response {
  database.write(request, caller, (state, tx) => {
    // Colors are only compared between linked lines, so a link that got lost would hide a clash.
    claim if succeeds {
      every left: Text, right: Text {
        state.are_linked(left, right)
          == ((old state).are_linked(left, right) or is_pair(left, right, name, other))
      }
    }

    claim state.has_same_minimums(old state)

    access.require_head(tx)
    if name == other { fail error.bad_request("a line can't be its own neighbor") }
    add_neighbor(edit state, name, other)
    add_neighbor(edit state, other, name)
    if state.clashing_neighbor(name) is some(clash) { fail wall.same_color(name, clash) }
    http.empty(204)
  })
}

fn unlink(caller: Staff<Text>, request: Request, name: Name, other: Name) -> Response {
  database.write(request, caller, (state, tx) => {
    claim if succeeds {
      every left: Text, right: Text {
        state.are_linked(left, right)
          == ((old state).are_linked(left, right) and not is_pair(left, right, name, other))
      }
    }

    claim state.has_same_minimums(old state)

    access.require_head(tx)
    drop_neighbor(edit state, name, other)
    drop_neighbor(edit state, other, name)
    http.empty(204)
  })
}

spec fn is_pair(left: Str, right: Str, name: Str, other: Str) -> Bool {
  (left == name and right == other) or (left == other and right == name)
}

fn add_neighbor(edit state: State, name: Str, other: Str) {
  var line = find(state, name)
  if line.neighbors.has(other) { return }
  if line.neighbors.size >= max_neighbors {
    fail error.conflict("a line has at most {max_neighbors} neighbors", code: "too_many_neighbors")
  }

  line.neighbors.push(other)
  state.lines.put(name, line)
}

fn drop_neighbor(edit state: State, name: Str, other: Str) {
  var line = find(state, name)
  line.neighbors.retain(neighbor => neighbor != other)
  state.lines.put(name, line)
}

// Takes `name` off each of its neighbors' lists.
fn unlink_all(edit state: State, name: Str) {
  neighbors = find(state, name).neighbors
  for done, neighbor in neighbors {
    invariant every line: Text {
      (state.lines.row(line) is none) == ((old state).lines.row(line) is none)
    }

    invariant every line: Text, other: Text {
      state.are_linked(line, other)
        == ((old state).are_linked(line, other)
          and not (other == name and neighbors[..done].has(line)))
    }

    drop_neighbor(edit state, neighbor, name)
  }
}
