// Which plans may go up, going only by the plan and the wall as it is now. This is what SPEC.md and
// NOTES.md ask for, in words that the claims can use. None of it runs.
part of wall

pub spec fn is_sound(state: State, plan: Plan) -> Bool {
  would_keep_colors_distinct(state, plan) and would_drop_no_band(state, plan)
}

pub spec fn route_after(state: State, plan: Plan, line: Str) -> Route? {
  plan.get(line) else state.routes.row(line)
}

spec fn would_keep_colors_distinct(state: State, plan: Plan) -> Bool {
  every name: Text, other: Text {
    not (state.are_linked(name, other)
      and route_after(state, plan, name) is some(route)
      and route_after(state, plan, other) is some(beside)
      and route.color == beside.color)
  }
}

spec fn would_drop_no_band(state: State, plan: Plan) -> Bool {
  every band: Band {
    count_after(state, plan, band) >= min(state.route_count(band), state.minimum(band))
  }
}

// The store stops counting at 2^50.
spec fn count_after(state: State, plan: Plan, band: Band) -> Int {
  min(band_size(state, band) + net_gain(state, plan.entry_list(), band), 1 << 50)
}

spec fn band_size(state: State, band: Band) -> Int {
  state.routes.rows_with(it => it.band, band.easiest).size()
}

// How many of the band's routes these changes put up, less how many they strip.
spec fn net_gain(state: State, changes: [MapEntry<Text, Route?>], band: Band) -> Int {
  changes.sum(
    change => one_if_in(band, change.value) - one_if_in(band, state.routes.row(change.key))
  )
}

spec fn one_if_in(band: Band, route: Route?) -> Int {
  if route is some(up) and band.easiest <= up.grade <= band.hardest { 1 } else { 0 }
}
