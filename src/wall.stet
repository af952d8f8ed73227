// Putting a plan up on the wall, and what stops one from going up.
part preview, soundness

import error
import ./grades { Band }
import ./refusals { Refusal }
import ./state { Plan, Route, State }

// Judges the wall as the whole plan leaves it, so neighbors can swap colors in one reset. If this
// fails, `state` has the refused plan on it, and the caller has to discard it, as a change does.
pub fn put_up(edit state: State, plan: Plan) {
  claim every line: Text {
    state.routes.row(line) == (plan.get(line) else (old state).routes.row(line))
  }

  claim if (old state).is_valid() { succeeds == is_sound(old state, plan) }

  // The same, going by the wall that it leaves.
  claim if (old state).is_valid() {
    succeeds == (state.colors_are_distinct() and drops_no_band(old state, state))
  }

  // A band that had enough routes still does, and one that was short is no worse off.
  claim if succeeds {
    every band: Band {
      if (old state).route_count(band) >= state.minimum(band) {
        state.route_count(band) >= state.minimum(band)
      } else {
        state.route_count(band) >= (old state).route_count(band)
      }
    }
  }

  before = copy state
  change_routes(edit state, plan)
  check_colors(state, plan)
  check_minimums(before, state)
}

// Tries the plan on a copy of the wall, so that the answer is the one that an approval would get.
pub fn obstacle_to(state: State, plan: Plan) -> Refusal? {
  claim if state.is_valid() { (result is none) == is_sound(state, plan) }

  var trial = copy state

  // allow(lost-edit): this is a dry run.
  put_up(edit trial, plan) catch e {
    return refusals.describe(e) else panic("put_up only fails with a worded conflict")
  }

  none
}

spec fn drops_no_band(before: State, after: State) -> Bool {
  every band: Band {
    not (after.route_count(band) < before.route_count(band)
      and after.route_count(band) < before.minimum(band))
  }
}

fn change_routes(edit state: State, plan: Plan) {
  claim every line: Text {
    state.routes.row(line) == (plan.get(line) else (old state).routes.row(line))
  }

  claim every band: Band {
    state.route_count(band) == count_after(old state, plan, band)
  }

  for line, planned in plan {
    invariant every other: Text {
      state.routes.row(other)
        == if _rest.has(other) {
          (old state).routes.row(other)
        } else {
          route_after(old state, plan, other)
        }
    }

    invariant every band: Band {
      band_size(state, band) + net_gain(old state, _rest.entry_list(), band)
        == band_size(old state, band) + net_gain(old state, plan.entry_list(), band)
    }

    change_route(edit state, line, planned)
  }
}

fn change_route(edit state: State, line: Str, planned: Route?) {
  claim every band: Band {
    band_size(state, band) - band_size(old state, band)
      == one_if_in(band, planned) - one_if_in(band, (old state).routes.row(line))
  }

  if planned is some(route) { state.routes.put(line, route) } else { state.routes.remove(line) }
}

// Lines that the plan doesn't touch were distinct before, so only its own need a look.
fn check_colors(state: State, plan: Plan) {
  claim succeeds == every line: Text, other: Text {
    not (plan.has(line) and state.are_linked(line, other) and state.share_a_color(line, other))
  }

  for line, _ in plan {
    if state.clashing_neighbor(line) is some(other) { fail same_color(line, other) }
  }
}

fn check_minimums(before: State, after: State) {
  claim succeeds == drops_no_band(before, after)

  for band in Band.all {
    if is_blocking(before, after, band) {
      (count, minimum) = (after.route_count(band), before.minimum(band))
      fail refusals.conflict(
        "below_minimum",
        `{band} routes would drop to {count}, and the minimum is {minimum}`,
        [("band", "{band.name}"), ("count", "{count}"), ("minimum", "{minimum}")],
      )
    }
  }
}

// A band that's already short blocks only a loss.
fn is_blocking(before: State, after: State, band: Band) -> Bool {
  count = after.route_count(band)
  count < before.minimum(band) and count < before.route_count(band)
}

pub fn same_color(line: Str, other: Str) -> error.Error {
  refusals.conflict("same_color", `{line} and {other} would be neighbors with the same color`, [
    ("line", line),
    ("other", other),
  ])
}
