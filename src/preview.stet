// The wall as a plan would leave it, with everything that's wrong there. `put_up` stops at the
// first.
part of wall

import json { Json }
import ./state { Color, Minimum }

const max_clashes_shown = 200

// `line` is the earlier name.
pub data Clash is Json { line: Text, other: Text, color: Color }

// `routes` is today's count, and `blocks` is whether this band would stop the approval.
pub data BandOutlook is Json { name: Band, minimum: Minimum, routes: Int, after: Int, blocks: Bool }

pub data Preview is Json { clashes: List<Clash>, clash_count: Int, bands: List<BandOutlook> }

pub fn preview(state: State, plan: Plan) -> Preview {
  var trial = copy state

  // allow(lost-edit): this is a dry run.
  change_routes(edit trial, plan)
  clashes = find_clashes(trial)
  Preview {
    clashes: clashes.first_items(max_clashes_shown),
    clash_count: clashes.size,
    bands: Band.all.map(band => outlook(state, trial, band)),
  }
}

// In the order of `line`, and then of `other`.
fn find_clashes(state: State) -> List<Clash> {
  var found = List<Clash>()
  for line in state.routes.all().keys() { found.append(clashes_from(state, line)) }
  found
}

// A line's clashes with its neighbors that have later names.
fn clashes_from(state: State, line: Str) -> List<Clash> {
  color = state.routes.get(line)?.color else return []
  neighbors = state.lines.get(line)?.neighbors else return []
  others = neighbors.filter(other => line < other and state.routes.get(other)?.color == color)
  others.sorted().map(other => Clash { line, other, color })
}

fn outlook(before: State, after: State, band: Band) -> BandOutlook {
  BandOutlook {
    name: band,
    minimum: before.minimum(band),
    routes: before.route_count(band),
    after: after.route_count(band),
    blocks: is_blocking(before, after, band),
  }
}
