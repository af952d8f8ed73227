// The routes for resets. planning.stet makes their changes.
import error
import json { Json }
import server/http { Created, Reply, Request, Response, SignedIn, Staff }
import server/verbs { Verbs }
import ./access
import ./planning
import ./state { database, head_role, Name, Plan, Reset, Route, Status }

pub fn add_routes(edit router: http.Router<Text>) {
  router.read("GET /resets/:id", show)

  // allow(mass-assignment): a setter chooses all of a Route, which is its color and its grade.
  router.write("POST /resets", propose)
  router.write("POST /resets/:id/withdraw", withdraw)
  router.write("POST /resets/:id/reject", reject)
  router.write("POST /resets/:id/approve", approve)
}

data ResetView { id: Text, setter: Text, status: Status, proposed_at: Moment, lines: Plan }
ResetView is Json { writes_null = true }

fn view(id: Str, reset: Reset) -> ResetView {
  Reset { setter, status, proposed_at, plan } = reset
  ResetView { id, setter, status, proposed_at, lines: plan }
}

fn show(_: SignedIn<Text>, request: Request, id: Str) -> ResetView {
  database.read(request, state => view(id, planning.find(state, id)))
}

type NewPlan = Plan
  where not it.is_empty() and it.all((name, _) => Name.of(name) is not none),
    "must have one or more lines, by name"

data NewReset is Json { lines: NewPlan }

fn propose(caller: SignedIn<Text>, request: Request, new: NewReset) -> Response {
  database.write(request, caller, (state, tx) => {
    id = tx.new_id()
    reset = Reset { setter: tx.user_id, plan: new.lines, proposed_at: tx.now }
    planning.propose(edit state, id, reset)
    Created(view(id, reset)).respond()
  })
}

fn withdraw(caller: SignedIn<Text>, request: Request, id: Str) -> Response {
  database.write(request, caller, (state, tx) => {
    if planning.find(state, id).setter != tx.user_id {
      fail error.forbidden("that reset is another setter's", code: "not_yours")
    }

    planning.set_aside(edit state, id, :withdrawn)
    http.empty(204)
  })
}

fn reject(caller: Staff<Text>, request: Request, id: Str) -> Response {
  database.write(request, caller, (state, tx) => {
    access.require_head(tx)
    planning.set_aside(edit state, id, :rejected)
    http.empty(204)
  })
}

fn approve(caller: Staff<Text>, request: Request, id: Str) -> Response {
  database.write(request, caller, (state, tx) => {
    access.require_head(tx)
    planning.approve(edit state, id)
    http.empty(204)
  })
}
