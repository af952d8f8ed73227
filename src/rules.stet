// The rules that every change follows. Each is tested before a change is saved, and each is proved
// for every route.
part of state

import error
import server/saved_state { Tx }

pub State is saved_state.Stored {
  // A setter may be removed while their request is waiting for its turn.
  fn check_caller(self, user: saved_state.AppUser, _now: Moment) {
    claim if user.key_hash is some(given) {
      succeeds == (@setters.row(user.id)?.token_hash == given)
    }

    hash = user.key_hash else return
    if @setters.get(user.id)?.token_hash != hash { fail error.new(401, code: "token_revoked") }
  }

  // Each rule has three lines. The first is its check. The second has its words, and refuses a
  // change that fails the check, naming the first rule that's broken. The third never runs. It has
  // `stet prove` show that no route fails the check, starting from any state or from a valid one.
  fn rules(before: State, after: State, edit tx: Tx) {
    // A new table won't compile until it's listed here.
    State { setters, lines, minimums, days, resets: _, routes: _, claims: _ } = after
    is_head = tx.role == head_role

    // state.tests breaks the rules on purpose, so its changes skip the proofs. package.stet lets no
    // route do that.
    spec from_any_state = not tx.skips_proof
    spec from_valid_state = from_any_state and before.is_valid()

    // A new server's state is valid (valid.stet), and every change keeps it so.
    proved require if from_valid_state { after.is_valid() }

    head_adds_setters = setters.all_changes(before.setters, (_, _, _) => is_head)
    tx.guard_rule("only the head setter adds or removes a setter", head_adds_setters)
    proved require if from_any_state { head_adds_setters }

    head_name_spared = spares_head_name(before, after)
    tx.guard_rule("nobody else takes the head setter's name", head_name_spared)
    proved require if from_any_state { head_name_spared }

    head_lays_out_wall = lines.all_changes(before.lines, (_, _, _) => is_head)
    tx.guard_rule("only the head setter lays out the wall", head_lays_out_wall)
    proved require if from_any_state { head_lays_out_wall }

    head_sets_minimums = minimums.all_changes(before.minimums, (_, _, _) => is_head)
    tx.guard_rule("only the head setter chooses a minimum", head_sets_minimums)
    proved require if from_any_state { head_sets_minimums }

    head_decides_days = days.all_changes(before.days, (_, _, _) => is_head)
    tx.guard_rule("only the head setter makes a day or decides on it", head_decides_days)
    proved require if from_any_state { head_decides_days }

    mutual_links = links_are_mutual(before, after)
    tx.guard_rule("a line is its neighbor's neighbor", mutual_links)
    proved require if from_valid_state { mutual_links }

    no_takeover = claims_are_respected(before, after, tx.user_id, is_head)
    tx.guard_rule("nobody takes over another setter's claim", no_takeover)
    proved require if from_valid_state { no_takeover }

    no_missing_line = lines_in_use_exist(before, after)
    tx.guard_rule("only a line that exists is in use", no_missing_line)
    proved require if from_valid_state { no_missing_line }

    own_lines_only = proposes_on_own_lines(before, after, tx.user_id)
    tx.guard_rule("a setter proposes resets only of their own lines", own_lines_only)
    proved require if from_any_state { own_lines_only }

    reset_decided_once = decides_once(before, after)
    tx.guard_rule("a reset is decided once, as it was proposed", reset_decided_once)
    proved require if from_valid_state { reset_decided_once }

    head_decides_resets = may_decide(before, after, tx.user_id, is_head)
    tx.guard_rule("only the head setter decides on a reset", head_decides_resets)
    proved require if from_any_state { head_decides_resets }

    no_clash = makes_no_clash(before, after)
    tx.guard_rule("neighboring routes never share a color", no_clash)
    proved require if from_valid_state { no_clash }

    enough_routes = keeps_minimums(before, after)
    tx.guard_rule("no band drops below its minimum", enough_routes)
    proved require if from_any_state { enough_routes }

    approved_routes_only = changes_wall_by_approval(before, after)
    tx.guard_rule("the wall changes only when a reset is approved", approved_routes_only)
    proved require if from_valid_state { approved_routes_only }

    whole_resets = puts_up_whole_resets(before, after)
    tx.guard_rule("an approved reset goes up whole, on its setter's lines", whole_resets)
    proved require if from_valid_state { whole_resets }

    no_missing_setter = work_has_setters(before, after)
    tx.guard_rule("a claim or a pending reset belongs to a setter who exists", no_missing_setter)
    proved require if from_valid_state { no_missing_setter }

    day_decided_once = decides_days_once(before, after)
    tx.guard_rule("a day is decided once, and keeps its name for good", day_decided_once)
    proved require if from_any_state { day_decided_once }

    own_resets_only = may_schedule(before, after, tx.user_id, is_head)
    tx.guard_rule("only its setter or the head setter moves a reset between days", own_resets_only)
    proved require if from_any_state { own_resets_only }

    days_in_step = days_match_their_resets(before, after)
    tx.guard_rule("an open day holds only pending resets, and a cancelled one none", days_in_step)
    proved require if from_valid_state { days_in_step }

    whole_days = puts_up_whole_days(before, after)
    tx.guard_rule("a day goes up with just the resets that it held", whole_days)
    proved require if from_valid_state { whole_days }
  }
}

// ## Setters

// Claims and resets go by name, so a setter with the head setter's would share theirs.
fn spares_head_name(before: State, after: State) -> Bool {
  after.setters.all_changes(before.setters, (name, _, setter) => {
    setter is none or name != head_name
  })
}

// ## The layout

fn links_are_mutual(before: State, after: State) -> Bool {
  after.lines.all_changes(before.lines, (name, old_line, new_line) => {
    (old_neighbors, new_neighbors) = (old_line?.neighbors else [], new_line?.neighbors else [])
    new_neighbors.all(other => other != name and after.borders(other, name))
      and old_neighbors.all(other => after.borders(name, other) == after.borders(other, name))
  })
}

// Whether `name` lists `other` as its neighbor.
fn State.borders(self, name: Str, other: Str) -> Bool {
  @lines.get(name) is some(line) and line.neighbors.has(other)
}

fn lines_in_use_exist(before: State, after: State) -> Bool {
  after.lines.all_changes(before.lines, (name, _, _) => after.exists_if_used(name))
    and after.routes.all_changes(before.routes, (name, _, _) => after.exists_if_used(name))
    and after.claims.all_changes(before.claims, (name, _, _) => after.exists_if_used(name))
}

fn State.exists_if_used(self, name: Str) -> Bool {
  @lines.has(name) or not (@routes.has(name) or @claims.has(name))
}

// ## Claims and resets

// A claim changes hands only by its holder's doing, and not while it's in a pending reset.
fn claims_are_respected(before: State, after: State, user: Str, is_head: Bool) -> Bool {
  after.claims.all_changes(before.claims, (_, old_claim, new_claim) => {
    match (old_claim?.setter, new_claim?.setter) {
      (none, some(taker)) => taker == user
      (some(holder), none) => holder == user or is_head
      (holder, next_holder) => {
        holder == next_holder or (holder == user and old_claim?.reset is none)
      }
    }
  })
}

fn proposes_on_own_lines(before: State, after: State, user: Str) -> Bool {
  after.resets.all_changes(before.resets, (_, old_reset, new_reset) => {
    reset = new_reset else return true
    old_reset is not none or (reset.setter == user and before.holds_all(reset))
  })
}

// Whether the reset's setter has claimed each of its lines.
fn State.holds_all(self, reset: Reset) -> Bool {
  reset.plan.all((line, _) => @claims.get(line)?.setter == reset.setter)
}

fn decides_once(before: State, after: State) -> Bool {
  after.resets.all_changes(before.resets, (_, old_reset, new_reset) => {
    reset = new_reset else return false
    proposed = old_reset else return reset.status == :pending
    proposed.status == :pending
      and reset == Reset { ..proposed, status: reset.status, day: reset.day }
  })
}

// The head setter withdraws a reset by removing its setter.
fn may_decide(before: State, after: State, user: Str, is_head: Bool) -> Bool {
  after.resets.all_changes(before.resets, (_, _, new_reset) => {
    reset = new_reset else return true
    match reset.status {
      :pending => true
      :withdrawn => is_head or reset.setter == user
      :approved | :rejected => is_head
    }
  })
}

// This can be broken by saving a claim or a reset, or by removing a setter.
fn work_has_setters(before: State, after: State) -> Bool {
  after.claims.all_new_values(before.claims, held => held.setter, name => after.has_setter(name))
    and after.resets.all_changes(before.resets, (_, _, new_reset) => {
      reset = new_reset else return true
      reset.status != :pending or after.has_setter(reset.setter)
    })
    and after.setters.all_changes(before.setters, (name, _, _) => {
      after.has_setter(name) or not after.has_work(name)
    })
}

fn State.has_work(self, setter: Str) -> Bool {
  claim if @is_idle(setter) { not result }

  pending = @resets.all_with_key(it => it.status, Status.pending.name).values()
  @claims.count_by(it => it.setter, setter) > 0 or pending.any(reset => reset.setter == setter)
}

// ## Days

fn decides_days_once(before: State, after: State) -> Bool {
  after.days.all_changes(before.days, (_, old_day, new_day) => {
    day = new_day else return false
    (old_day else day).status == :open
  })
}

fn may_schedule(before: State, after: State, user: Str, is_head: Bool) -> Bool {
  after.resets.all_changes(before.resets, (_, old_reset, new_reset) => {
    old_reset?.day == new_reset?.day or is_head or new_reset?.setter == user
  })
}

// This can be broken by saving a reset, or by deciding on a day.
fn days_match_their_resets(before: State, after: State) -> Bool {
  after.resets.all_changes(before.resets, (_, _, new_reset) => {
    reset = new_reset else return true
    after.matches_its_day(reset)
  })
    and after.days.all_changes(before.days, (name, _, _) => {
      resets = after.resets.all_with_key(it => it.day, name).values()
      resets.all(reset => after.matches_its_day(reset))
    })
}

fn State.matches_its_day(self, reset: Reset) -> Bool {
  name = reset.day else return true
  match @days.get(name)?.status {
    some(:open) => reset.status == :pending
    some(:approved) => reset.status == :approved
    some(:cancelled) | none => false
  }
}

// A day's resets share its status, so what's left is that none joins or leaves it on the way up.
fn puts_up_whole_days(before: State, after: State) -> Bool {
  after.resets.all_changes(before.resets, (_, old_reset, new_reset) => {
    if old_reset?.day == new_reset?.day { return true }
    if new_reset?.status == :approved { return false }
    left = old_reset?.day else return true
    after.days.get(left)?.status != :approved
  })
}

// ## The wall

// A clash can come from a new route, or from a new neighbor.
fn makes_no_clash(before: State, after: State) -> Bool {
  after.routes.all_changes(before.routes, (name, _, _) => after.clashing_neighbor(name) is none)
    and after.lines.all_changes(before.lines, (name, _, _) => after.clashing_neighbor(name) is none)
}

// A band that's already short doesn't have to reach its minimum, but it can't lose a route.
fn keeps_minimums(before: State, after: State) -> Bool {
  Band.all.all(band => {
    after.route_count(band) >= min(before.minimum(band), before.route_count(band))
  })
}

fn changes_wall_by_approval(before: State, after: State) -> Bool {
  after.routes.all_changes(before.routes, (name, _, _) => {
    id = before.claims.get(name)?.reset else return false

    // `get` would copy the whole plan for each of its lines.
    after.resets.read(id, reset => reset.status == :approved and reset.plan.has(name)) == true
  })
}

fn puts_up_whole_resets(before: State, after: State) -> Bool {
  after.resets.all_changes(before.resets, (_, _, new_reset) => {
    reset = new_reset else return true
    if reset.status != :approved { return true }
    before.holds_all(reset) and reset.plan.all((name, route) => after.routes.get(name) == route)
  })
}
