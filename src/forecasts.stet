// Wardens enter the gaps in the clouds that are expected over each viewing spot.
import error
import json { Json }
import sql { Row }
import server/db { Tx }
import server/http
import server/verbs { Verbs }
import ./access { Login, User, Warden }
import ./outing { Tour }
import ./planner { Spot }
import ./sky { Forecast, Gap, Skies }

pub fn add_routes(edit router: http.Router<Login>) {
  router.query("GET /places/:id/sky", show_sky)
  router.change("PUT /places/:id/sky", report_sky)
}

type Gaps = List<Gap> where it.size <= 24
data SkyReport is Json { gaps: Gaps }
data GapRow is Row { place_id: Int, gap: Gap }

fn show_sky(_: User, edit tx: Tx, id: Int) -> SkyReport {
  check_viewing_spot(edit tx, id)
  SkyReport {
    gaps: tx.all<Gap>("select * from {access.gaps()} where place_id = {id} order by starts_at"),
  }
}

// A report replaces the spot's whole forecast.
fn report_sky(warden: Warden, edit tx: Tx, id: Int, report: SkyReport) {
  check_viewing_spot(edit tx, id)
  forecast = sky.forecast_of(report.gaps)
    else fail error.bad_request("Two of the gaps overlap.", code: "gaps_overlap")

  tx.execute("delete from {access.gaps_to_report(warden)} where place_id = {id}")
  _ = tx.insert_all(
    access.gaps_to_report(warden),
    forecast.gaps.map(gap => GapRow { place_id: id, gap }),
  )
}

fn check_viewing_spot(edit tx: Tx, id: Int) {
  _ = error.found(
    tx.one<Int>("select id from {access.places()} where id = {id} and is_viewing_spot")
  )
}

// The viewing spots that are clear at some time in the tour, in the order that they were mapped.
pub fn spots_during(edit tx: Tx, tour: Tour, place_at: Map<Int, Size>) -> List<Spot> {
  rows = tx.all<GapRow>("""
    select * from {access.gaps()}
    where starts_at < {tour.ends_at()} and ends_at > {tour.departs_at}
      and place_id in (select id from {access.places()} where is_viewing_spot)
    order by place_id, starts_at
    """)

  rows.chunks_by(each => each.place_id).map(of_spot => Spot {
    place: place_at[of_spot[0].place_id],
    forecast: Forecast { gaps: of_spot.map(each => each.gap) },
  })
}

// Reads only these places' gaps, since the whole map may have 120,000. Given a join in place of the
// array, Postgres would scan them all.
pub fn skies_over(edit tx: Tx, spot_ids: [Int]) -> Skies {
  rows = tx.all<GapRow>("""
    select * from {access.gaps()}
    where place_id = any(array(
      select id from {access.places()} where id = any({spot_ids}) and is_viewing_spot))
    order by place_id, starts_at
    """)

  Skies {
    by_spot: Map.of(
      rows.chunks_by(each => each.place_id),
      of_spot => (of_spot[0].place_id, Forecast { gaps: of_spot.map(each => each.gap) }),
    ),
  }
}
