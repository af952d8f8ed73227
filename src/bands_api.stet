// The API for grade bands. bands.stet makes its changes.
import json { Json }
import server/http { Request, Response, SignedIn, Staff }
import server/verbs { Verbs }
import ./access
import ./bands
import ./grades { Band, Grade }
import ./state { database, head_role, Minimum, State }

pub fn add_routes(edit router: http.Router<Text>) {
  router.read("GET /bands", list)
  router.write("PUT /bands/:band", set_minimum)
}

data BandView is Json { name: Band, easiest: Grade, hardest: Grade, minimum: Minimum, routes: Int }
data BandList is Json { bands: List<BandView> }

fn view(state: State, band: Band) -> BandView {
  BandView {
    name: band,
    easiest: band.easiest,
    hardest: band.hardest,
    minimum: state.minimum(band),
    routes: state.route_count(band),
  }
}

fn list(_: SignedIn<Text>, request: Request) -> BandList {
  database.read(request, state => BandList { bands: Band.all.map(band => view(state, band)) })
}

data NewMinimum is Json { minimum: Minimum }

fn set_minimum(caller: Staff<Text>, request: Request, band: Band, new: NewMinimum) -> Response {
  database.write(request, caller, (state, tx) => {
    // The claims about minimums all read `State.minimum`, so this ties it to what was chosen.
    claim succeeds == (tx.role == head_role)
    claim if succeeds {
      every other: Band {
        state.minimum(other) == if other == band { new.minimum } else { (old state).minimum(other) }
      }
    }

    claim state.has_same_links(old state)

    access.require_head(tx)
    bands.set_minimum(edit state, band, new.minimum)
    http.json_of(200, view(state, band))
  })
}
