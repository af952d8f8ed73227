// The stored data, and the rules that every change to it follows.
import error
import server/saved_state { Tx }
import server/store

pub const setter_role = 0
pub const head_role = 1

// The head setter has no row in `setters`, and goes by this name.
pub const head_name: Literal = "head"

const name_characters = ascii_set("abcdefghijklmnopqrstuvwxyz0123456789-_")

// A name has one spelling, and needs no escapes in a path.
pub type Name = Text
  where 1 <= it.size <= 64 and it.bytes.all(byte => name_characters.has(byte)),
    "must have 1 to 64 of a-z, 0-9, - and _"

pub data Setter { token_hash: Text }
pub data SetterIndexes { token: store.Index<Text> }

pub SetterIndexes is store.Indexes<Text, Setter> {
  fn add_keys(edit self, _name: Text, setter: Setter) { @token.add_unique(setter.token_hash) }
}

pub type State {
  pub setters: store.Table<Text, Setter, store.InMemory, SetterIndexes> = store.Table(),  // by name
}

pub State is store.Tables

pub const database = saved_state.Database<State>.new()

pub State is saved_state.Stored {
  // A setter may be removed while their request is waiting for its turn.
  fn check_caller(self, user: saved_state.AppUser, _now: Moment) {
    hash = user.key_hash else return
    if @setters.get(user.id)?.token_hash != hash { fail error.new(401, code: "token_revoked") }
  }

  // These are guarded at every change, and proved for every route.
  fn rules(before: State, after: State, edit tx: Tx) {
    // A new table won't compile until it's listed here.
    State { setters } = after
    is_head = tx.role == head_role

    kept_staffing = tx.keeps_rule(
      "only the head setter adds or removes a setter",
      setters.all_changes(before.setters, (_, _, _) => is_head),
    )
    proved require kept_staffing
  }
}
