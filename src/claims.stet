// Claiming a line, handing it over and letting it go. claims_api.stet has the requests.
import error
import server/saved_state { Tx }
import ./lines
import ./resets
import ./state { Claim, head_role, Reset, State }

pub spec fn can_claim(state: State, setter: Str, name: Str) -> Bool {
  state.lines.row(name) is not none
    and (state.claims.row(name) is none or state.claims.row(name)?.setter == setter)
}

pub fn claim_line(edit state: State, setter: Str, name: Str) {
  // The rules would hold if every claim were refused, so this says when one is granted.
  claim succeeds == can_claim(old state, setter, name)
  claim if succeeds { state.claims.row(name)?.setter == setter }

  _ = lines.find(state, name)
  if state.claims.get(name) is some(held) {
    if held.setter == setter { return }
    fail error.conflict("another setter has claimed that line", code: "already_claimed")
  }

  state.claims.insert(name, Claim { setter })
}

// The claim on a line, for a setter who wants to give it up.
fn find_own(state: State, name: Str, setter: Str, may_be_anyones: Bool = false) -> Claim {
  held = state.claims.get(name) else fail error.not_found("there's no such claim")
  if held.setter != setter and not may_be_anyones {
    fail error.forbidden("that claim is another setter's", code: "not_yours")
  }

  held
}

pub spec fn can_release(state: State, tx: Tx, name: Str) -> Bool {
  state.claims.row(name) is some(held)
    and (held.setter == tx.user_id or tx.role == head_role)
    and not resets.is_planned(state, name)
}

pub fn release(edit state: State, tx: Tx, name: Str) {
  claim if (old state).is_valid() { succeeds == can_release(old state, tx, name) }

  held = find_own(state, name, tx.user_id, may_be_anyones: tx.role == head_role)
  resets.check_not_planned(state, name, held)
  state.claims.remove(name)
}

pub spec fn can_hand_over(state: State, setter: Str, name: Str, to: Str) -> Bool {
  state.claims.row(name)?.setter == setter
    and state.is_setter(to)
    and (to == setter or not resets.is_planned(state, name))
}

pub fn hand_over(edit state: State, setter: Str, name: Str, to: Str) {
  claim if (old state).is_valid() { succeeds == can_hand_over(old state, setter, name, to) }

  held = find_own(state, name, setter)
  if not state.has_setter(to) { fail error.not_found("there's no such setter") }
  if to == setter { return }

  // Otherwise the old holder's reset would be left to change a line that's no longer theirs.
  resets.check_not_planned(state, name, held)
  state.claims.put(name, Claim { setter: to })
}

// Also withdraws the setter's pending resets.
pub fn release_all(edit state: State, setter: Str) {
  claim if (old state).is_valid() { state.is_valid() }

  // All of this setter's claims go, and nobody else's.
  claim if (old state).is_valid() {
    succeeds and every line: Text {
      state.claims.row(line)
        == if (old state).claims.row(line)?.setter == setter {
          none
        } else {
          (old state).claims.row(line)
        }
    }
  }

  // The same goes for pending resets.
  claim if (old state).is_valid() {
    every id: Text {
      if (old state).resets.row(id) is some(was) {
        state.resets.row(id)?.status
          == if was.setter == setter and was.status == :pending { :withdrawn } else { was.status }
      }
    }
  }

  names = state.claims.all_with_key(it => it.setter, setter).keys()
  for done, name in names {
    invariant if (old state).is_valid() { state.pending_resets_hold_their_lines() }
    invariant if (old state).is_valid() {
      every line: Text {
        if (old state).claims.row(line)?.setter == setter {
          if names[..done].has(line) {
            state.claims.row(line) is none
          } else {
            state.claims.row(line)?.setter == setter
          }
        } else {
          state.claims.row(line) == (old state).claims.row(line)
        }
      }
    }

    invariant if (old state).is_valid() {
      every id: Text {
        (old state).resets.row(id)?.setter == setter
          or identical(state.resets.row(id), (old state).resets.row(id))
      }
    }

    invariant every id: Text {
      identical(state.resets.row(id), (old state).resets.row(id))
        or ((old state).resets.row(id) is some(was)
          and was.status == :pending
          and identical(state.resets.row(id), some(Reset { ..was, status: :withdrawn, day: none })))
    }

    if state.claims.get(name)?.reset is some(id) { resets.set_aside(edit state, id, :withdrawn) }
    state.claims.remove(name)
  }
}
