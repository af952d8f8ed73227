// The API for setting days. days.stet makes their changes.
import format
import json { Json }
import server/http { Created, Reply, Request, Response, SignedIn, Staff }
import server/verbs { Verbs }
import ./access
import ./days { is_in, is_open }
import ./paging { PagedList }
import ./state { database, Day, DayStatus, head_role, Name, State }
import ./wall { Preview }

pub fn add_routes(edit router: http.Router<Text>) {
  router.read("GET /days", list)
  router.read("GET /days/:name", show)
  router.write("POST /days", add)
  router.write("PUT /days/:name/resets/:id", put_in)
  router.write("DELETE /days/:name/resets/:id", take_out)
  router.write("POST /days/:name/cancel", cancel)
  router.write("POST /days/:name/approve", approve)
}

data Summary is Json { name: Text, status: DayStatus }

data SummaryPage { days: List<Summary>, next: Text? }
SummaryPage is Json { writes_null = true }

data Wanted is http.Query { status: DayStatus = :open, range: format.Flat<paging.Range> }

fn list(_: SignedIn<Text>, request: Request, wanted: Wanted) -> SummaryPage {
  database.read(request, state => {
    rows = state.days.all_with_key(it => it.status, wanted.status.name)
    page = PagedList.days(wanted.status).page(state, rows, wanted.range.value, summarize)
    SummaryPage { days: page.items, next: page.next }
  })
}

fn summarize(name: Text, day: Day) -> Summary { Summary { name, status: day.status } }

data DayView { name: Text, status: DayStatus, resets: List<Text>, preview: Preview? }
DayView is Json { writes_null = true }

fn view(state: State, name: Str) -> DayView {
  // With the claim on `approve`, this says that the preview tells the truth.
  claim if succeeds { (result.preview is not none) == is_open(state, name) }
  claim if succeeds and state.is_valid() and result.preview is some(shown) {
    shown.is_clear() == wall.is_sound(state, days.plan_of(state, name))
  }

  claim if succeeds {
    every id: Text { result.resets.has(id) == is_in(state, name, id) }
  }

  status = days.find(state, name).status
  preview = if status == :open { wall.preview(state, days.plan_of(state, name)) } else { none }

  DayView { name, status, resets: state.resets_in(name), preview }
}

fn show(_: SignedIn<Text>, request: Request, name: Name) -> DayView {
  database.read(request, state => view(state, name))
}

data NewDay is Json { name: Name }

fn add(caller: Staff<Text>, request: Request, new: NewDay) -> Response {
  database.write(request, caller, (state, tx) => {
    claim succeeds == (tx.role == head_role and (old state).days.row(new.name) is none)
    claim if succeeds { is_open(state, new.name) }
    claim state.has_same_minimums(old state) and state.has_same_links(old state)

    access.require_head(tx)
    days.add(edit state, new.name)
    Created(view(state, new.name)).respond()
  })
}

fn put_in(caller: SignedIn<Text>, request: Request, name: Name, id: Str) -> Response {
  database.write(request, caller, (state, tx) => {
    claim succeeds
      == (days.can_move(old state, tx, name, id)
        and (old state).resets.row(id) is some(reset)
        and reset.status == :pending
        and (reset.day is none or reset.day == name))
    claim if succeeds { is_in(state, name, id) }
    claim state.resets.differs_only_at((old state).resets, id)

    days.put_in(edit state, tx, name, id)
    http.empty(204)
  })
}

fn take_out(caller: SignedIn<Text>, request: Request, name: Name, id: Str) -> Response {
  database.write(request, caller, (state, tx) => {
    claim if (old state).is_valid() {
      succeeds == (days.can_move(old state, tx, name, id) and is_in(old state, name, id))
    }

    claim if succeeds {
      state.resets.row(id) is some(reset) and reset.status == :pending and reset.day is none
    }

    claim state.resets.differs_only_at((old state).resets, id)

    days.take_out(edit state, tx, name, id)
    http.empty(204)
  })
}

fn cancel(caller: Staff<Text>, request: Request, name: Name) -> Response {
  database.write(request, caller, (state, tx) => {
    claim succeeds == (tx.role == head_role and is_open(old state, name))
    claim if succeeds { state.days.row(name)?.status == :cancelled }
    claim every id: Text {
      state.resets.row(id)?.status == (old state).resets.row(id)?.status
    }

    claim state.has_same_minimums(old state) and state.has_same_links(old state)

    access.require_head(tx)
    days.cancel(edit state, name)
    http.empty(204)
  })
}

type DistinctIds = List<Text> where Set.of(it).size == it.size, "can't have the same id twice"
data Approval is Json { resets: DistinctIds }

fn approve(caller: Staff<Text>, request: Request, name: Name, approval: Approval) -> Response {
  database.write(request, caller, (state, tx) => {
    claim if (old state).is_valid() {
      succeeds
        == (tx.role == head_role
          and days.is_ready(old state, name, approval.resets)
          and wall.is_sound(old state, days.plan_of(old state, name)))
    }

    // All that the head setter named goes up, and nothing that they didn't look over.
    claim if succeeds {
      state.days.row(name)?.status == :approved and every id: Text {
        if approval.resets.has(id) {
          state.resets.row(id)?.status == :approved and is_in(state, name, id)
        } else {
          identical(state.resets.row(id), (old state).resets.row(id))
        }
      }
    }

    claim state.has_same_minimums(old state) and state.has_same_links(old state)

    access.require_head(tx)
    days.approve(edit state, name, approval.resets)
    http.empty(204)
  })
}
