// The API for resets. resets.stet makes their changes.
import format
import json { Json }
import server/http { Request, Response, SignedIn, Staff }
import server/verbs { Verbs }
import ./access
import ./paging { PagedList }
import ./refusals { Refusal }
import ./repeats
import ./resets
import ./state { database, head_role, Name, Plan, Reset, State, Status }

pub fn add_routes(edit router: http.Router<Text>) {
  router.read("GET /resets", list)
  router.read("GET /resets/:id", show)

  // allow(mass-assignment): a setter chooses all of a Route, which is its color and its grade.
  router.write("POST /resets", propose)
  router.write("POST /resets/:id/withdraw", withdraw)
  router.write("POST /resets/:id/reject", reject)
  router.write("POST /resets/:id/approve", approve)
}

data Summary { id: Text, setter: Text, status: Status, proposed_at: Moment, day: Text? }
Summary is Json { writes_null = true }

data SummaryPage { resets: List<Summary>, next: Text? }
SummaryPage is Json { writes_null = true }

data Wanted is http.Query { status: Status = :pending, range: format.Flat<paging.Range> }

// Ids are in the order of their proposals, so the oldest comes first.
fn list(_: SignedIn<Text>, request: Request, wanted: Wanted) -> SummaryPage {
  database.read(request, state => {
    rows = state.resets.all_with_key(it => it.status, wanted.status.name)
    page = PagedList.resets(wanted.status).page(state, rows, wanted.range.value, summarize)
    SummaryPage { resets: page.items, next: page.next }
  })
}

fn summarize(id: Text, reset: Reset) -> Summary {
  Reset { setter, status, proposed_at, day, .. } = reset
  Summary { id, setter, status, proposed_at, day }
}

// `obstacle` is why a pending reset would be refused if it were approved now.
pub data ResetView {
  id: Text,
  setter: Text,
  status: Status,
  proposed_at: Moment,
  day: Text?,
  lines: Plan,
  obstacle: Refusal?,
}

pub ResetView is Json { writes_null = true }

fn view(state: State, id: Str) -> ResetView {
  reset = resets.find(state, id)
  obstacle = if reset.status == :pending { resets.obstacle_to(state, reset) } else { none }
  Reset { setter, status, proposed_at, day, plan } = take reset
  ResetView { id, setter, status, proposed_at, day, lines: plan, obstacle }
}

fn show(_: SignedIn<Text>, request: Request, id: Str) -> ResetView {
  database.read(request, state => view(state, id))
}

type NewPlan = Plan
  where not it.is_empty() and it.all((name, _) => Name.of(name) is not none),
    "must have one or more lines, by name"

data NewReset is Json { lines: NewPlan }

spec fn is_proposal(state: State, id: Str, setter: Str, plan: Plan) -> Bool {
  state.resets.row(id) is some(reset)
    and reset.status == :pending
    and reset.setter == setter
    and identical(reset.plan, plan)
}

fn propose(caller: SignedIn<Text>, request: Request, body: http.Body, new: NewReset) -> Response {
  repeats.write_proposal(request, caller, body, new.lines, (state, tx) => {
    claim if (old state).is_valid() {
      succeeds == resets.can_propose(old state, tx.user_id, new.lines)
    }

    claim if succeeds {
      any saved: Text {
        (old state).resets.row(saved) is none and is_proposal(state, saved, tx.user_id, new.lines)
      }
    }

    id = tx.new_id()
    reset = Reset { setter: tx.user_id, plan: new.lines, proposed_at: tx.now }
    resets.propose(edit state, id, reset)

    // This is the saved reset that the claim above asks for.
    prove (old state).resets.row(id) is none and is_proposal(state, id, tx.user_id, new.lines)
    view(state, id)
  })
}

fn withdraw(caller: SignedIn<Text>, request: Request, id: Str) -> Response {
  database.write(request, caller, (state, tx) => {
    claim succeeds
      == ((old state).resets.row(id) is some(reset)
        and reset.status == :pending
        and reset.setter == tx.user_id)
    claim if succeeds { state.resets.row(id)?.status == :withdrawn }

    resets.withdraw(edit state, tx.user_id, id)
    http.empty(204)
  })
}

fn reject(caller: Staff<Text>, request: Request, id: Str) -> Response {
  database.write(request, caller, (state, tx) => {
    claim succeeds == (tx.role == head_role and (old state).resets.row(id)?.status == :pending)
    claim if succeeds { state.resets.row(id)?.status == :rejected }
    claim state.has_same_minimums(old state) and state.has_same_links(old state)

    access.require_head(tx)
    resets.reject(edit state, id)
    http.empty(204)
  })
}

fn approve(caller: Staff<Text>, request: Request, id: Str) -> Response {
  database.write(request, caller, (state, tx) => {
    // Nothing else in this change can turn a sound reset away.
    claim if (old state).is_valid() {
      succeeds == (tx.role == head_role and resets.can_approve(old state, id))
    }

    claim if succeeds { state.resets.row(id)?.status == :approved }
    claim state.has_same_minimums(old state) and state.has_same_links(old state)

    access.require_head(tx)
    resets.approve(edit state, id)
    http.empty(204)
  })
}
