// The trails between places. Managers map them, and wardens report their conditions.
import error
import json { Json }
import sql { Row }
import server/db { Page, Tx }
import server/http { Created }
import server/row
import server/verbs { Verbs }
import ./access { Login, Manager, User, Warden }
import ./inputs { Name, Paging }
import ./reports { Reported }
import ./terrain { Minutes }

// Each plan reads the whole map, so its size is limited.
const max_trails = 20_000

pub fn add_routes(edit router: http.Router<Login>) {
  router.read("GET /trails", list_trails)
  router.change("POST /trails", add_trail)
  router.change("PUT /trails/:id", correct_trail)
  router.change("PUT /trails/:id/condition", report_condition)
}

data Trail is Json, Row {
  id: Int,
  name: Text,
  from_id: Int,
  to_id: Int,
  minutes: Int,
  is_open: Bool,
  delay_minutes: Int,
  reported_at: Moment?,
}

fn list_trails(_: User, paging: Paging) -> Page<Trail> {
  db.page<Trail>(access.trails(), "id", paging.page())
}

data NewTrail is Json { name: Name, from_id: Int, to_id: Int, minutes: Minutes }
data Added is Json, Row { id: Int }

fn add_trail(manager: Manager, edit tx: Tx, new: NewTrail) -> Created<Added> {
  ends = tx.all<Int>("select id from {access.places()} where id in ({new.from_id}, {new.to_id})")
  error.check(
    ends.size == 2,
    "A trail has to join two different places on the map.",
    code: "bad_ends",
  )
  if row.required(tx.one<Int>("select count(*) from {access.trails()}")) >= max_trails {
    fail error.conflict("The map has no room for more trails.", code: "too_many_trails")
  }

  Created(row.required(tx.execute_one<Added>("""
    insert into {access.trails_to_map(manager)} (name, from_id, to_id, minutes)
    values ({new.name}, {new.from_id}, {new.to_id}, {new.minutes}) returning id
    """)))
}

data Correction is Json { name: Name, minutes: Minutes }

fn correct_trail(manager: Manager, edit tx: Tx, id: Int, correction: Correction) {
  tx.must_change("""
    update {access.trails_to_map(manager)}
    set name = {correction.name}, minutes = {correction.minutes} where id = {id}
    """)
}

type Delay = Int where 0 <= it <= 1440
data Condition is Json { is_open: Bool, delay_minutes: Delay = 0, made_at: Moment? = none }

fn report_condition(warden: Warden, edit tx: Tx, id: Int, condition: Condition) {
  latest = error.found(tx.find<Reported>(access.trails(), id))
    .take_report(warden, condition.is_open, condition.made_at)
  tx.must_change("""
    update {access.trails_to_report_on(warden)}
    set is_open = {condition.is_open}, delay_minutes = {condition.delay_minutes},
      reported_at = now(), latest_made_at = {latest}
    where id = {id}
    """)
}
