// The fewest routes that each grade band should have. bands_api.stet has the requests.
import ./grades { Band }
import ./state { Minimum, State }

// A minimum may be more than the wall has, since that's how a new gym sets its targets.
pub fn set_minimum(edit state: State, band: Band, minimum: Minimum) {
  state.minimums.put(band.name, minimum)
}
