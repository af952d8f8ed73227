// Who is calling, and what they may do. Everyone who is signed in may read everything.
import codec
import error
import keys
import server/auth
import server/http
import server/saved_state { Tx }
import ./state { database, head_name, head_role, setter_role, State }

// The head setter's token is a setting, and the others' are the ones that the head setter issued.
pub fn sign_in(request: http.SignInRequest, head_token: keys.Key) -> auth.SignIn<Text> {
  as_head = auth.verify_key("{head_name}", request.bearer(), head_token) catch e {
    return auth.key_unavailable(e)
  }

  if as_head is not none { return auth.by_proof(as_head, head_role) }

  auth.by_hash(request.bearer(), hash => {
    (name, _) = database.state().setters.find(it => it.token, codec.hex(hash)) else return :unknown
    :found(name, setter_role)
  })
}

// A route that takes `Staff` has already refused other callers. The proof of the rules can't see
// that, so the route's change calls this too.
pub fn require_head(tx: Tx) {
  claim succeeds == (tx.role == head_role)

  if tx.role != head_role { fail error.forbidden("only the head setter may do that") }
}

// `check_caller` has already refused a setter who was removed. The proof of the rules can't see
// that either, so a change that gives the caller a claim calls this too.
pub fn require_setter(state: State, tx: Tx) {
  claim succeeds == state.is_setter(tx.user_id)

  if not state.has_setter(tx.user_id) { fail error.new(401, code: "token_revoked") }
}
