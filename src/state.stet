// The stored data. rules.stet has the rules that every change to it follows.
part rules, valid

import json { Json }
import server/saved_state
import server/store
import ./grades { Band, band_of, Grade }

pub const setter_role = 0
pub const head_role = 1

// The rules know the head setter by role, so they'd all hold if every setter had that one.
claim setter_role < head_role

// The head setter has no row in `setters`, and goes by this name.
pub const head_name: Literal = "head"

const name_characters = ascii_set("abcdefghijklmnopqrstuvwxyz0123456789-_")

// A name has one spelling, and needs no escapes in a path.
pub type Name = Text
  where 1 <= it.size <= 64 and it.bytes.all(byte => name_characters.has(byte)),
    "must have 1 to 64 of a-z, 0-9, - and _"

pub data Setter { token_hash: Text }
pub data SetterIndexes { token: store.Index<Text> }

pub SetterIndexes is store.Indexes<Text, Setter> {
  fn add_keys(edit self, _name: Text, setter: Setter) { @token.add_unique(setter.token_hash) }
}

// A position on the wall where a route can go.
pub data Line { neighbors: List<Text> = [] }

// The colors are a fixed list, so that two spellings of one can't end up side by side.
pub type Color =
  | red
  | orange
  | yellow
  | green
  | teal
  | blue
  | purple
  | pink
  | brown
  | black
  | gray
  | white

pub data Route is Json { color: Color, grade: Grade }

// A band is known by its easiest grade.
pub data RouteIndexes { band: store.Index<Int> }

pub RouteIndexes is store.Indexes<Text, Route> {
  fn add_keys(edit self, _line: Text, route: Route) { @band.add(band_of(route.grade).easiest) }
}

// What a reset leaves on each of its lines, which is a new route or, if it only strips, none.
pub type Plan = Map<Text, Route?>

pub type Status = pending | approved | rejected | withdrawn
pub Status is Json

pub data Reset {
  setter: Text,
  plan: Plan,
  proposed_at: Moment,
  status: Status = :pending,

  // Its open day, or the day that it went up with. Days keep no list, so it can't be in two.
  day: Text? = none,
}

pub data ResetIndexes { status: store.Index<Text>, day: store.Index<Text> }

pub ResetIndexes is store.Indexes<Text, Reset> {
  fn add_keys(edit self, _id: Text, reset: Reset) {
    @status.add(reset.status.name)
    if reset.day is some(name) { @day.add(name) }
  }
}

pub type DayStatus = open | approved | cancelled
pub DayStatus is Json

// A setting day, whose resets are approved as one.
pub data Day { status: DayStatus = :open }
pub data DayIndexes { status: store.Index<Text> }

pub DayIndexes is store.Indexes<Text, Day> {
  fn add_keys(edit self, _name: Text, day: Day) { @status.add(day.status.name) }
}

// `reset` is the id of the pending reset that this line is in.
pub data Claim { setter: Text, reset: Text? = none }
pub data ClaimIndexes { setter: store.Index<Text> }

pub ClaimIndexes is store.Indexes<Text, Claim> {
  fn add_keys(edit self, _line: Text, held: Claim) { @setter.add(held.setter) }
}

pub type Minimum = Int where it >= 0

pub type State {
  pub setters: store.Table<Text, Setter, store.InMemory, SetterIndexes> = store.Table(),  // by name
  pub lines: store.Table<Text, Line> = store.Table(),  // by name
  pub minimums: store.Table<Text, Minimum> = store.Table(),  // by the band's name
  pub resets: store.Table<Text, Reset, store.InMemory, ResetIndexes> = store.Table(),  // by id
  pub days: store.Table<Text, Day, store.InMemory, DayIndexes> = store.Table(),  // by name

  // These are keyed by line, so a line has at most one of each.
  pub routes: store.Table<Text, Route, store.InMemory, RouteIndexes> = store.Table(),
  pub claims: store.Table<Text, Claim, store.InMemory, ClaimIndexes> = store.Table(),
}

pub State is store.Tables

pub const database = saved_state.Database<State>.new()

pub fn State.has_setter(self, name: Str) -> Bool { name == head_name or @setters.has(name) }

pub fn State.minimum(self, band: Band) -> Minimum { @minimums.get(band.name) else 0 }

pub fn State.route_count(self, band: Band) -> Int { @routes.count_by(it => it.band, band.easiest) }

// The rows that `route_count` counts are just the routes whose grades are in the band.
pub proof fn counts_the_bands_routes(state: State, band: Band, line: Text) {
  claim state.routes.rows_with(it => it.band, band.easiest).has(line)
    == (state.routes.row(line) is some(route) and band.easiest <= route.grade <= band.hardest)
}

// The ids of a day's resets, oldest first.
pub fn State.resets_in(self, day: Str) -> List<Text> {
  claim every id: Text { result.has(id) == (@resets.row(id)?.day == day) }

  @resets.all_with_key(it => it.day, day).keys()
}

// A neighbor whose route has the same color as the one on this line, if there is one.
pub fn State.clashing_neighbor(self, name: Str) -> Text? {
  claim if result is some(other) { @are_linked(name, other) and @share_a_color(name, other) }
  claim if result is none {
    every other: Text {
      not (@are_linked(name, other) and @share_a_color(name, other))
    }
  }

  color = try @routes.get(name)?.color
  line = try @lines.get(name)
  line.neighbors.first_where(other => @routes.get(other)?.color == color)
}
