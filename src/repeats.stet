// What a write gets when it's sent again under its idempotency key.
//
// `database.write` keeps each key with a hash of its request and with its reply, and gives a repeat
// that reply. That's all that most writes need. A proposal can have 2,000 lines, though, and then
// its reply and its body are both too large for a store that's short of memory.
import codec
import json
import sha256
import server/http { Created, Reply, Request, Response, SignedIn }
import server/saved_state
import ./resets_api { ResetView }
import ./state { database, Plan, State }

// Once memory is half full, the store keeps no larger reply than this, and a repeat then gets 409.
// Holding it to that at all times means that a write whose reply is too large fails its tests too.
pub const max_kept_response = 2_000

// Stands in for `database.write`, and answers 201 with the reset that `save` returns. A repeat gets
// the same answer however many `lines` it has, and however full memory is.
pub fn write_proposal(
  request: Request,
  caller: SignedIn<Text>,
  body: http.Body,
  lines: Plan,
  save: saved_state.Edit<State, ResetView>,
) -> Response {
  digest = digest_of(body)
  kept = database.write(request.with_body(digest), caller, (state, tx) => {
    without_lines(save(edit state, edit tx))
  }) catch refusal {
    if refusal.client_code() != "key_reused" { fail refusal }

    // A key that was saved before the server used digests goes by the whole body, so this may still
    // be a repeat. If it is, the store gives its reply without running the change. If it isn't,
    // nothing may be saved, and the refusal stands.
    database.write(request, caller, (_, _) => fail refusal)
  }

  with_lines(kept, lines)
}

// When memory is nearly full, the store refuses a body of over 64 KiB before it looks at the key.
// So it's shown a digest, which tells a repeat from another request just as well.
fn digest_of(body: http.Body) -> Text { codec.hex(sha256.sha256(body.bytes)) }

// This is the reply that's kept. With its lines, it could be over `max_kept_response`.
fn without_lines(take shown: ResetView) -> Response {
  Created(ResetView { ..shown, lines: Plan() }).respond()
}

// This is the reply that's sent. A repeat has the same body as the first request, and so the same
// lines. The rest has to be read from the kept reply, since the reset may have changed since.
fn with_lines(kept: Response, lines: Plan) -> Response {
  body = kept.bytes()?.utf8() else panic("a proposal's reply is JSON, with no token")

  // allow(mass-assignment): this reads our own reply, and saves nothing.
  shown = json.try_decode<ResetView>(body) else panic("a proposal's reply is a ResetView")
  whole = Created(ResetView { ..shown, lines }).respond()
  if kept.is_repeat { whole.as_repeat() } else { whole }
}
