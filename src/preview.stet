// The wall as a plan would leave it, with everything that's wrong there. `put_up` stops at the
// first.
part of wall

import json { Json }
import ./state { Color, Minimum }

const max_clashes_shown = 200

// `line` is the earlier name.
pub data Clash is Json { line: Text, other: Text, color: Color }

// `routes` is today's count, and `blocks` is whether this band would stop the approval.
pub data BandOutlook is Json { name: Band, minimum: Minimum, routes: Int, after: Int, blocks: Bool }

pub data Preview is Json { clashes: List<Clash>, clash_count: Int, bands: List<BandOutlook> }

pub spec fn Preview.is_clear(self) -> Bool {
  @clashes.is_empty() and @bands.all(band => not band.blocks)
}

pub fn preview(state: State, plan: Plan) -> Preview {
  claim if state.is_valid() { result.is_clear() == is_sound(state, plan) }
  claim result.clashes.is_empty() == (result.clash_count == 0)

  var trial = copy state

  // allow(lost-edit): this is a dry run.
  change_routes(edit trial, plan)
  clashes = find_clashes(trial)
  Preview {
    clashes: clashes.first_items(max_clashes_shown),
    clash_count: clashes.size,
    bands: Band.all.map(band => outlook(state, trial, band)),
  }
}

// In the order of `line`, and then of `other`.
fn find_clashes(state: State) -> List<Clash> {
  claim if state.neighbors_are_mutual() { result.is_empty() == state.colors_are_distinct() }

  var found = List<Clash>()
  lines = state.routes.all().keys()
  for done, line in lines {
    invariant found.is_empty() or not state.colors_are_distinct()
    invariant if found.is_empty() {
      every earlier in lines[..done] { not clashes_onward(state, earlier) }
    }

    found.append(clashes_from(state, line))
  }

  found
}

spec fn clashes_onward(state: State, line: Str) -> Bool {
  any other: Text {
    line < other and state.are_linked(line, other) and state.share_a_color(line, other)
  }
}

// A line's clashes with its neighbors that have later names.
fn clashes_from(state: State, line: Str) -> List<Clash> {
  claim result.is_empty() == not clashes_onward(state, line)

  color = state.routes.get(line)?.color else return []
  neighbors = state.lines.get(line)?.neighbors else return []
  others = neighbors.filter(other => line < other and state.routes.get(other)?.color == color)
  others.sorted().map(other => Clash { line, other, color })
}

fn outlook(before: State, after: State, band: Band) -> BandOutlook {
  BandOutlook {
    name: band,
    minimum: before.minimum(band),
    routes: before.route_count(band),
    after: after.route_count(band),
    blocks: is_blocking(before, after, band),
  }
}
