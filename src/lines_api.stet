// The API for lines and their neighbors. lines.stet makes its changes.
import json { Json }
import server/http { Created, Reply, Request, Response, SignedIn, Staff }
import server/verbs { Verbs }
import ./access
import ./lines
import ./state { database, Name, Route, State }

pub fn add_routes(edit router: http.Router<Text>) {
  router.read("GET /lines", list)
  router.read("GET /lines/:name", show)
  router.write("POST /lines", add)
  router.write("DELETE /lines/:name", remove)
  router.write("PUT /lines/:name/neighbors/:other", link)
  router.write("DELETE /lines/:name/neighbors/:other", unlink)
}

data LineView { name: Text, neighbors: List<Text>, route: Route?, claimed_by: Text? }
LineView is Json { writes_null = true }

data LineList is Json { lines: List<LineView> }

fn view(state: State, name: Str) -> LineView {
  LineView {
    name,
    neighbors: lines.find(state, name).neighbors.sorted(),
    route: state.routes.get(name),
    claimed_by: state.claims.get(name)?.setter,
  }
}

// This isn't sent in pages, so that a client sees the whole wall as it was at one moment.
fn list(_: SignedIn<Text>, request: Request) -> LineList {
  database.read(request, state => {
    LineList { lines: state.lines.all().keys().map(name => view(state, name)) }
  })
}

fn show(_: SignedIn<Text>, request: Request, name: Name) -> LineView {
  database.read(request, state => view(state, name))
}

data NewLine is Json { name: Name }

fn add(caller: Staff<Text>, request: Request, new: NewLine) -> Response {
  database.write(request, caller, (state, tx) => {
    claim state.has_same_minimums(old state) and state.has_same_links(old state)

    access.require_head(tx)
    lines.add(edit state, new.name)
    Created(view(state, new.name)).respond()
  })
}

fn remove(caller: Staff<Text>, request: Request, name: Name) -> Response {
  database.write(request, caller, (state, tx) => {
    claim if succeeds and (old state).is_valid() {
      every left: Text, right: Text {
        state.are_linked(left, right)
          == ((old state).are_linked(left, right) and left != name and right != name)
      }
    }

    claim state.has_same_minimums(old state)

    access.require_head(tx)
    lines.remove(edit state, name)
    http.empty(204)
  })
}

fn link(caller: Staff<Text>, request: Request, name: Name, other: Name) -> Response {
  database.write(request, caller, (state, tx) => {
    // Colors are only compared between linked lines, so a link that got lost would hide a clash.
    claim if succeeds {
      every left: Text, right: Text {
        state.are_linked(left, right)
          == ((old state).are_linked(left, right) or is_pair(left, right, name, other))
      }
    }

    claim state.has_same_minimums(old state)

    access.require_head(tx)
    lines.link(edit state, name, other)
    http.empty(204)
  })
}

fn unlink(caller: Staff<Text>, request: Request, name: Name, other: Name) -> Response {
  database.write(request, caller, (state, tx) => {
    claim if succeeds {
      every left: Text, right: Text {
        state.are_linked(left, right)
          == ((old state).are_linked(left, right) and not is_pair(left, right, name, other))
      }
    }

    claim state.has_same_minimums(old state)

    access.require_head(tx)
    lines.unlink(edit state, name, other)
    http.empty(204)
  })
}

spec fn is_pair(left: Str, right: Str, name: Str, other: Str) -> Bool {
  (left == name and right == other) or (left == other and right == name)
}
