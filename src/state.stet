// The stored data, and the rules that every change to it follows.
import error
import json { Json }
import server/saved_state { Tx }
import server/store
import ./grades { Band, band_of, Grade }

pub const setter_role = 0
pub const head_role = 1

// The head setter has no row in `setters`, and goes by this name.
pub const head_name: Literal = "head"

const name_characters = ascii_set("abcdefghijklmnopqrstuvwxyz0123456789-_")

// A name has one spelling, and needs no escapes in a path.
pub type Name = Text
  where 1 <= it.size <= 64 and it.bytes.all(byte => name_characters.has(byte)),
    "must have 1 to 64 of a-z, 0-9, - and _"

pub data Setter { token_hash: Text }
pub data SetterIndexes { token: store.Index<Text> }

pub SetterIndexes is store.Indexes<Text, Setter> {
  fn add_keys(edit self, _name: Text, setter: Setter) { @token.add_unique(setter.token_hash) }
}

// A position on the wall where a route can go.
pub data Line { neighbors: List<Text> = [] }

// The colors are a fixed list, so that two spellings of one can't end up side by side.
pub type Color =
  | red
  | orange
  | yellow
  | green
  | teal
  | blue
  | purple
  | pink
  | brown
  | black
  | gray
  | white

pub data Route is Json { color: Color, grade: Grade }

// A band is known by its easiest grade.
pub data RouteIndexes { band: store.Index<Int> }

pub RouteIndexes is store.Indexes<Text, Route> {
  fn add_keys(edit self, _line: Text, route: Route) { @band.add(band_of(route.grade).easiest) }
}

// What a reset leaves on each of its lines, which is a new route or, if it only strips, none.
pub type Plan = Map<Text, Route?>

pub type Status = pending | approved | rejected | withdrawn
pub Status is Json

pub data Reset { setter: Text, plan: Plan, proposed_at: Moment, status: Status = :pending }

pub data ResetIndexes { status: store.Index<Text> }

pub ResetIndexes is store.Indexes<Text, Reset> {
  fn add_keys(edit self, _id: Text, reset: Reset) { @status.add(reset.status.name) }
}

// `reset` is the id of the pending reset that this line is in.
pub data Claim { setter: Text, reset: Text? = none }
pub data ClaimIndexes { setter: store.Index<Text> }

pub ClaimIndexes is store.Indexes<Text, Claim> {
  fn add_keys(edit self, _line: Text, held: Claim) { @setter.add(held.setter) }
}

pub type Minimum = Int where it >= 0

pub type State {
  pub setters: store.Table<Text, Setter, store.InMemory, SetterIndexes> = store.Table(),  // by name
  pub lines: store.Table<Text, Line> = store.Table(),  // by name
  pub minimums: store.Table<Text, Minimum> = store.Table(),  // by the band's name
  pub resets: store.Table<Text, Reset, store.InMemory, ResetIndexes> = store.Table(),  // by id

  // These are keyed by line, so a line has at most one of each.
  pub routes: store.Table<Text, Route, store.InMemory, RouteIndexes> = store.Table(),
  pub claims: store.Table<Text, Claim, store.InMemory, ClaimIndexes> = store.Table(),
}

pub State is store.Tables

pub const database = saved_state.Database<State>.new()

// Whether `name` lists `other` as its neighbor.
pub fn State.borders(self, name: Str, other: Str) -> Bool {
  @lines.get(name) is some(line) and line.neighbors.has(other)
}

pub fn State.minimum(self, band: Band) -> Minimum { @minimums.get(band.name) else 0 }

pub fn State.route_count(self, band: Band) -> Int { @routes.count_by(it => it.band, band.easiest) }

// The rows that `route_count` counts are just the routes whose grades are in the band.
pub proof fn counts_the_bands_routes(state: State, band: Band, line: Text) {
  claim state.routes.rows_with(it => it.band, band.easiest).has(line)
    == (state.routes.row(line) is some(route) and band.easiest <= route.grade <= band.hardest)
}

// A neighbor whose route has the same color as the one on this line, if there is one.
pub fn State.clashing_neighbor(self, name: Str) -> Text? {
  claim if result is some(other) { @are_linked(name, other) and @share_a_color(name, other) }
  claim if result is none {
    every other: Text {
      not (@are_linked(name, other) and @share_a_color(name, other))
    }
  }

  color = try @routes.get(name)?.color
  line = try @lines.get(name)
  line.neighbors.first_where(other => @routes.get(other)?.color == color)
}

fn State.holds_all(self, reset: Reset) -> Bool {
  reset.plan.all((line, _) => @claims.get(line)?.setter == reset.setter)
}

// What's true of every state that the server can reach. The rules only see the rows that a change
// touches, and this is about all of them.
pub spec fn State.is_valid(self) -> Bool {
  @neighbors_are_mutual()
    and @colors_are_distinct()
    and @used_lines_exist()
    and @pending_resets_hold_their_lines()
}

pub spec fn State.colors_are_distinct(self) -> Bool {
  every name: Text, other: Text {
    not (@are_linked(name, other) and @share_a_color(name, other))
  }
}

pub spec fn State.share_a_color(self, name: Str, other: Str) -> Bool {
  @routes.row(name) is some(route)
    and @routes.row(other) is some(beside)
    and route.color == beside.color
}

// A pending reset's lines stay claimed by its setter, so nothing else can change them meanwhile.
pub spec fn State.pending_resets_hold_their_lines(self) -> Bool {
  every id: Text, line: Text {
    if @resets.row(id) is some(reset) and reset.status == :pending and reset.plan.has(line) {
      @claims.row(line) is some(held) and held.setter == reset.setter and held.reset == id
    } else {
      @claims.row(line)?.reset != id
    }
  }
}

pub spec fn State.used_lines_exist(self) -> Bool {
  every name: Text {
    if @claims.row(name) is not none or @routes.row(name) is not none {
      @lines.row(name) is not none
    }
  }
}

pub spec fn State.neighbors_are_mutual(self) -> Bool {
  every name: Text, other: Text {
    if @are_linked(name, other) { name != other and @are_linked(other, name) }
  }
}

pub spec fn State.are_linked(self, name: Str, other: Str) -> Bool {
  @lines.row(name) is some(line) and line.neighbors.has(other)
}

pub proof fn new_state_is_valid() { claim State {}.is_valid() }

pub State is saved_state.Stored {
  // A setter may be removed while their request is waiting for its turn.
  fn check_caller(self, user: saved_state.AppUser, _now: Moment) {
    hash = user.key_hash else return
    if @setters.get(user.id)?.token_hash != hash { fail error.new(401, code: "token_revoked") }
  }

  // These are guarded at every change, and proved for every route.
  fn rules(before: State, after: State, edit tx: Tx) {
    // A new table won't compile until it's listed here.
    State { setters, lines, minimums, resets, routes, claims } = after
    is_head = tx.role == head_role

    kept_staffing = tx.keeps_rule(
      "only the head setter adds or removes a setter",
      setters.all_changes(before.setters, (_, _, _) => is_head),
    )
    proved require kept_staffing

    kept_layout = tx.keeps_rule(
      "only the head setter lays out the wall",
      lines.all_changes(before.lines, (_, _, _) => is_head),
    )
    proved require kept_layout

    kept_minimums = tx.keeps_rule(
      "only the head setter chooses a minimum",
      minimums.all_changes(before.minimums, (_, _, _) => is_head),
    )
    proved require kept_minimums

    are_mutual = lines.all_changes(before.lines, (name, old_line, new_line) => {
      (new_line?.neighbors else []).all(other => other != name and after.borders(other, name))
        and (old_line?.neighbors else []).all(
          other => after.borders(name, other) == after.borders(other, name)
        )
    })

    tx.guard_rule("a line is its neighbor's neighbor", are_mutual)

    claims_are_respected = claims.all_changes(before.claims, (_, old_claim, new_claim) => {
      match (old_claim?.setter, new_claim?.setter) {
        (none, some(taker)) => taker == tx.user_id
        (some(holder), none) => holder == tx.user_id or is_head
        (holder, next_holder) => holder == next_holder
      }
    })

    tx.guard_rule("nobody takes over another setter's claim", claims_are_respected)

    lines_exist = claims.all_changes(
      before.claims,
      (name, _, held) => held is none or lines.has(name),
    )
      and routes.all_changes(before.routes, (name, _, route) => route is none or lines.has(name))
      and lines.all_changes(
        before.lines,
        (name, _, line) => line is not none or not (claims.has(name) or routes.has(name)),
      )
    tx.guard_rule("only a line that exists is in use", lines_exist)

    only_on_own_lines = resets.all_changes(before.resets, (_, old_reset, new_reset) => {
      reset = new_reset else return true
      old_reset is not none or (reset.setter == tx.user_id and before.holds_all(reset))
    })

    kept_own_lines =
      tx.keeps_rule("a setter proposes resets only of their own lines", only_on_own_lines)
    proved require kept_own_lines

    decided_once = resets.all_changes(before.resets, (_, old_reset, new_reset) => {
      reset = new_reset else return false
      proposed = old_reset else return reset.status == :pending
      proposed.status == :pending and reset == Reset { ..proposed, status: reset.status }
    })

    tx.guard_rule("a reset is decided once, as it was proposed", decided_once)

    head_decides = resets.all_changes(before.resets, (_, _, new_reset) => {
      reset = new_reset else return true
      match reset.status {
        :pending => true
        :withdrawn => is_head or reset.setter == tx.user_id
        :approved | :rejected => is_head
      }
    })

    kept_decisions = tx.keeps_rule("only the head setter decides on a reset", head_decides)
    proved require kept_decisions

    no_clashes = routes.all_changes(
      before.routes,
      (name, _, _) => after.clashing_neighbor(name) is none,
    ) and lines.all_changes(before.lines, (name, _, _) => after.clashing_neighbor(name) is none)
    tx.guard_rule("neighboring routes never share a color", no_clashes)

    // A band that's already short doesn't have to reach its minimum, but it can't lose a route.
    minimums_hold = Band.all.all(band => {
      after.route_count(band) >= min(before.minimum(band), before.route_count(band))
    })

    kept_enough = tx.keeps_rule("no band drops below its minimum", minimums_hold)
    proved require kept_enough

    only_by_approval = routes.all_changes(before.routes, (name, _, _) => {
      id = before.claims.get(name)?.reset else return false
      resets.read(id, reset => reset.status == :approved and reset.plan.has(name)) == true
    })

    tx.guard_rule("the wall changes only when a reset is approved", only_by_approval)

    all_at_once = resets.all_changes(before.resets, (_, _, new_reset) => {
      reset = new_reset else return true
      reset.status != :approved
        or (before.holds_all(reset) and reset.plan.all((name, route) => routes.get(name) == route))
    })

    tx.guard_rule("an approved reset goes up whole, on its setter's lines", all_at_once)

    if not tx.skips_proof {
      proved require if before.is_valid() { after.is_valid() }
      proved require if before.is_valid() { are_mutual }
      proved require if before.is_valid() { claims_are_respected }
      proved require if before.is_valid() { lines_exist }
      proved require if before.is_valid() { decided_once }
      proved require if before.is_valid() { no_clashes }
      proved require if before.is_valid() { only_by_approval }
      proved require if before.is_valid() { all_at_once }
    }
  }
}
