// The routes for setting days. scheduling.stet makes their changes.
import error
import json { Json }
import server/http { Created, Reply, Request, Response, SignedIn, Staff }
import server/verbs { Verbs }
import ./access
import ./resets { PageSize }
import ./scheduling
import ./state { database, Day, DayStatus, Name, State }
import ./wall { Preview }

pub fn add_routes(edit router: http.Router<Text>) {
  router.read("GET /days", list)
  router.read("GET /days/:name", show)
  router.write("POST /days", add)
  router.write("PUT /days/:name/resets/:id", put_reset)
  router.write("DELETE /days/:name/resets/:id", delete_reset)
  router.write("POST /days/:name/cancel", cancel)
  router.write("POST /days/:name/approve", approve)
}

data Summary is Json { name: Text, status: DayStatus }

data SummaryPage { days: List<Summary>, next: Text? }
SummaryPage is Json { writes_null = true }

data Wanted is http.Query { status: DayStatus = :open, from: Text = "", limit: PageSize = 50 }

fn list(_: SignedIn<Text>, request: Request, wanted: Wanted) -> SummaryPage {
  database.read(request, state => {
    rows = state.days.all_with_key(it => it.status, wanted.status.name)
    page = rows.page(wanted.from, wanted.limit, (name, day) => Summary { name, status: day.status })
    SummaryPage { days: page.items, next: page.next }
  })
}

data DayView { name: Text, status: DayStatus, resets: List<Text>, preview: Preview? }
DayView is Json { writes_null = true }

fn view(state: State, name: Str) -> DayView {
  status = scheduling.find(state, name).status
  preview = if status == :open {
    wall.preview(state, scheduling.plan_of(state, name))
  } else {
    none
  }

  DayView { name, status, resets: state.resets_in(name), preview }
}

fn show(_: SignedIn<Text>, request: Request, name: Name) -> DayView {
  database.read(request, state => view(state, name))
}

data NewDay is Json { name: Name }

fn add(caller: Staff<Text>, request: Request, new: NewDay) -> Response {
  database.write(request, caller, (state, tx) => {
    claim state.has_same_minimums(old state) and state.has_same_links(old state)

    access.require_head(tx)
    if state.days.has(new.name) {
      fail error.conflict("a day already has that name", code: "name_taken")
    }

    state.days.insert(new.name, Day {})
    Created(view(state, new.name)).respond()
  })
}

fn put_reset(caller: SignedIn<Text>, request: Request, name: Name, id: Str) -> Response {
  database.write(request, caller, (state, tx) => {
    scheduling.put_in(edit state, tx, name, id)
    http.empty(204)
  })
}

fn delete_reset(caller: SignedIn<Text>, request: Request, name: Name, id: Str) -> Response {
  database.write(request, caller, (state, tx) => {
    scheduling.take_out(edit state, tx, name, id)
    http.empty(204)
  })
}

fn cancel(caller: Staff<Text>, request: Request, name: Name) -> Response {
  database.write(request, caller, (state, tx) => {
    claim state.has_same_minimums(old state) and state.has_same_links(old state)

    access.require_head(tx)
    scheduling.cancel(edit state, name)
    http.empty(204)
  })
}

type DistinctIds = List<Text> where Set.of(it).size == it.size, "can't have the same id twice"
data Approval is Json { resets: DistinctIds }

fn approve(caller: Staff<Text>, request: Request, name: Name, approval: Approval) -> Response {
  database.write(request, caller, (state, tx) => {
    claim state.has_same_minimums(old state) and state.has_same_links(old state)

    access.require_head(tx)
    scheduling.approve(edit state, name, approval.resets)
    http.empty(204)
  })
}
