// The gym's setters, and their tokens.
import codec
import error
import json { Json }
import server/auth
import server/http { Created, Reply, Request, Response, Staff }
import server/verbs { Verbs }
import ./access
import ./state { database, head_name, Name, Setter }

pub fn add_routes(edit router: http.Router<Text>) { router.write("POST /setters", add) }

data NamedSetter is Json { name: Name }

// Only the token's hash is saved, so this is the one time that it's shown.
fn add(caller: Staff<Text>, request: Request, new: NamedSetter) -> Response {
  token = auth.new_token()
  database.write(request, caller, (state, tx) => {
    access.require_head(tx)
    if new.name == head_name or state.setters.has(new.name) {
      fail error.conflict("a setter already has that name", code: "name_taken")
    }

    state.setters.insert(new.name, Setter { token_hash: codec.hex(token.hash) })
    Created(new).respond().with_token("token", token)
  })
}
