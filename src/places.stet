// The places where trails meet or end. Managers map them, and wardens report on their huts.
import error
import json { Json }
import sql { Row }
import server/db { Page, Tx }
import server/http { Created }
import server/row
import server/verbs { Verbs }
import ./access { Login, Manager, User, Warden }
import ./inputs { Name, Paging }
import ./reports { Reported }

// Each plan reads the whole map, so its size is limited.
const max_places = 5_000

pub fn add_routes(edit router: http.Router<Login>) {
  router.read("GET /places", list_places)
  router.change("POST /places", add_place)
  router.change("PUT /places/:id", correct_place)
  router.change("PUT /places/:id/hut", report_hut)
}

data Place is Json, Row {
  id: Int,
  name: Text,
  is_viewing_spot: Bool,
  has_hut: Bool,
  is_hut_open: Bool,
  reported_at: Moment?,
}

fn list_places(_: User, paging: Paging) -> Page<Place> {
  db.page<Place>(access.places(), "id", paging.page())
}

data Details is Json { name: Name, has_hut: Bool, is_viewing_spot: Bool }
data Added is Json, Row { id: Int }

fn add_place(manager: Manager, edit tx: Tx, new: Details) -> Created<Added> {
  if row.required(tx.one<Int>("select count(*) from {access.places()}")) >= max_places {
    fail error.conflict("The map has no room for more places.", code: "too_many_places")
  }

  Created(
    tx.execute_one<Added>("""
      insert into {access.places_to_map(manager)} (name, has_hut, is_viewing_spot)
      values ({new.name}, {new.has_hut}, {new.is_viewing_spot})
      on conflict (name) do nothing returning id
      """)
      else fail error.conflict("Another place has that name.", code: "name_taken")
  )
}

// A hut that's taken off the map is closed, and stays so if it's put back.
fn correct_place(manager: Manager, edit tx: Tx, id: Int, details: Details) {
  tx.must_change("""
    update {access.places_to_map(manager)}
    set name = {details.name}, is_viewing_spot = {details.is_viewing_spot},
      has_hut = {details.has_hut}, is_hut_open = is_hut_open and {details.has_hut}
    where id = {id}
    """)
}

data HutReport is Json { is_open: Bool, made_at: Moment? = none }

fn report_hut(warden: Warden, edit tx: Tx, id: Int, report: HutReport) {
  latest = error.found(tx.find<Reported>(access.places().where("has_hut"), id))
    .take_report(warden, report.is_open, report.made_at)
  tx.must_change("""
    update {access.places_to_report_on(warden)}
    set is_hut_open = {report.is_open}, reported_at = now(), latest_made_at = {latest}
    where id = {id}
    """)
}
