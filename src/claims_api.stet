// The API for claims. claims.stet makes its changes.
import json { Json }
import server/http { Request, Response, SignedIn }
import server/verbs { Verbs }
import ./access
import ./claims
import ./resets
import ./state { database, Name }

pub fn add_routes(edit router: http.Router<Text>) {
  router.write("PUT /lines/:name/claim", claim_line)
  router.write("DELETE /lines/:name/claim", release)
  router.write("POST /lines/:name/handover", hand_over)
}

fn claim_line(caller: SignedIn<Text>, request: Request, name: Name) -> Response {
  database.write(request, caller, (state, tx) => {
    claim succeeds
      == (state.is_setter(tx.user_id) and claims.can_claim(old state, tx.user_id, name))
    claim if succeeds { state.claims.row(name)?.setter == tx.user_id }

    access.require_setter(state, tx)
    claims.claim_line(edit state, tx.user_id, name)
    http.empty(204)
  })
}

fn release(caller: SignedIn<Text>, request: Request, name: Name) -> Response {
  database.write(request, caller, (state, tx) => {
    claim if (old state).is_valid() { succeeds == claims.can_release(old state, tx, name) }
    claim if succeeds { state.claims.row(name) is none }

    claims.release(edit state, tx, name)
    http.empty(204)
  })
}

data Handover is Json { to: Name }

// `name` isn't a `Name`, since a misspelled one would then get its 404 before a bad body's 400.
fn hand_over(caller: SignedIn<Text>, request: Request, name: Str, handover: Handover) -> Response {
  database.write(request, caller, (state, tx) => {
    claim if (old state).is_valid() {
      succeeds == claims.can_hand_over(old state, tx.user_id, name, handover.to)
    }

    claim if succeeds { state.claims.row(name)?.setter == handover.to }
    claim if fails or handover.to == tx.user_id {
      state.claims.row(name) == (old state).claims.row(name)
    }

    claim state.claims.differs_only_at((old state).claims, name)
    claim every line: Text { state.routes.row(line) == (old state).routes.row(line) }

    // Nobody loses a reset, or is given a line that another setter's reset can still change.
    claim every id: Text { identical(state.resets.row(id), (old state).resets.row(id)) }
    claim if succeeds and (old state).is_valid() {
      every id: Text {
        if resets.is_pending_on(state, id, name) { state.resets.row(id)?.setter == handover.to }
      }
    }

    claims.hand_over(edit state, tx.user_id, name, handover.to)
    http.empty(204)
  })
}
