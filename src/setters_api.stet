// The API for setters and their tokens. setters.stet makes its changes.
import codec
import json { Json }
import server/auth
import server/http { Created, Reply, Request, Response, SignedIn, Staff }
import server/verbs { Verbs }
import ./access
import ./setters
import ./state { database, head_role, Name, Setter }

pub fn add_routes(edit router: http.Router<Text>) {
  router.read("GET /setters", list)
  router.write("POST /setters", add)
  router.write("DELETE /setters/:name", remove)
}

data NamedSetter is Json { name: Name }
data SetterList is Json { setters: List<Text> }

fn list(_: SignedIn<Text>, request: Request) -> SetterList {
  database.read(request, state => SetterList { setters: state.setters.all().keys() })
}

// Only the token's hash is saved, so this is the one time that it's shown.
fn add(caller: Staff<Text>, request: Request, new: NamedSetter) -> Response {
  free_idempotency_keys(caller, new.name)
  token = auth.new_token()
  database.write(request, caller, (state, tx) => {
    // Claims go by name, so a second token for a name in use would take over its setter's.
    claim if succeeds {
      not (old state).is_setter(new.name) and state.is_setter(new.name)
    }

    claim state.setters.differs_only_at((old state).setters, new.name)
    claim state.has_same_minimums(old state) and state.has_same_links(old state)

    access.require_head(tx)
    setters.add(edit state, new.name, Setter { token_hash: codec.hex(token.hash) })

    // The name's last holder may have been removed since `free_idempotency_keys` looked.
    while tx.remove_idempotency_keys(new.name) {}

    Created(new).respond().with_token("token", token)
  })
}

// Keys go by name, so a new setter would inherit those of a removed one. There can be too many to
// remove in one change.
fn free_idempotency_keys(caller: Staff<Text>, name: Str) {
  loop {
    found_any = database.change(caller, (state, tx) => {
      not state.has_setter(name) and tx.remove_idempotency_keys(name)
    })

    if not found_any { return }
  }
}

fn remove(caller: Staff<Text>, request: Request, name: Name) -> Response {
  database.write(request, caller, (state, tx) => {
    claim if (old state).is_valid() {
      succeeds == (tx.role == head_role and (old state).setters.row(name) is not none)
    }

    claim if succeeds { state.setters.row(name) is none }
    claim state.setters.differs_only_at((old state).setters, name)
    claim state.has_same_minimums(old state) and state.has_same_links(old state)

    access.require_head(tx)
    setters.remove(edit state, name)
    http.empty(204)
  })
}
