// Guides plan outings, and end them when the group is home. An outing never ends by the clock,
// since a group that's late is still out in the cold.
import error
import json { Json }
import sql { Row }
import server/db { Page, Tx }
import server/http { Created }
import server/row
import server/verbs { Verbs }
import ./access { Login, User }
import ./cold { Celsius }
import ./conditions { Conditions }
import ./forecasts
import ./inputs { Paging }
import ./outing { Tour }
import ./outing_view { OutingView }
import ./planner { Refusal }
import ./saved_outing { Plan, SavedOuting }
import ./sky { Skies }
import ./terrain { Minutes }
import ./turn_back/statements { read_cut_offs, read_turn_backs }

const max_outings_per_guide = 100
pub const max_notice = 366 * 24h

// With a time limit, the limit on CPU time is for each search, and not for all of a request's
// tries.
pub const search_options = http.Options { time_limit: 60s }

pub fn add_routes(edit router: http.Router<Login>) {
  router.with(search_options, group => {
    // The reply is made afresh, so a repeated request doesn't get an offer that has gone stale.
    group.change_then("POST /outings", add_outing, show_added)
  })

  // A full list of the longest ways back is 60 MB, and writing it could pass the usual CPU limit.
  router.with(http.Options { cpu: 2s }, group => {
    group.query("GET /outings", list_outings)
    group.query("GET /warnings", list_spoiled)
  })

  router.query("GET /outings/:id", show_outing)
  router.change_then("PUT /outings/:id/temperature", correct_temperature, find_view)
  router.change("DELETE /outings/:id", end_outing)
}

data Wish is Json {
  start_id: Int,
  tour_minutes: Minutes,
  celsius: Celsius,
  departs_at: Moment? = none,
  least_clear_minutes: Minutes = 15,
  group_limit_minutes: Minutes? = none,
}

fn add_outing(user: User, edit tx: Tx, wish: Wish) -> http.Noted<db.NoNote, Int> {
  // The planner is given what the guide asked for, and what has just been read.
  claim before planner.plan(shelter, limits, spots, tour, least_clear_minutes) {
    tour.minutes == wish.tour_minutes
      and tour.celsius == wish.celsius
      and tour.group_limit_minutes == wish.group_limit_minutes
      and (wish.departs_at is none or wish.departs_at == tour.departs_at)
      and least_clear_minutes == wish.least_clear_minutes
      and (any forecasts.spots_during(_, during, _) returned found {
        during == tour and found == spots
      })
      and any conditions.load(_) returned now {
        shelter == now.shelter
          and limits == now.limits
          and now.place_at.get(wish.start_id) == tour.start
      }
  }

  // Nothing but the planner's offer is saved, and the reply is made from that row.
  claim before save(_, _, plan) {
    any planner.plan(shelter, _, _, _, _) returned offer {
      plan == saved_outing.plan_of(offer, shelter.map, wish.least_clear_minutes)
    }
  }

  claim if succeeds {
    any save(_, _, _) returned id { result.reply == id }
  }

  time = Clock.now()
  departs_at = wish.departs_at else time
  error.check(
    time <= departs_at <= time + max_notice,
    "The departure has to be within the coming year. Leave it out to go now.",
    code: "bad_departure",
  )

  if count_outings(user, edit tx) >= max_outings_per_guide {
    fail error.conflict("End some of your outings first.", code: "too_many_outings")
  }

  now = conditions.load(edit tx)
  start = now.place_at.get(wish.start_id)
    else fail error.bad_request("The start isn't on the map.", code: "unknown_start")

  tour = Tour {
    start,
    departs_at,
    minutes: wish.tour_minutes,
    celsius: wish.celsius,
    group_limit_minutes: wish.group_limit_minutes,
  }

  spots = forecasts.spots_during(edit tx, tour, now.place_at)
  offer = planner.plan(
    now.shelter, now.limits, spots, tour, wish.least_clear_minutes,
  ) catch refusal {
    fail error_for(refusal)
  }

  plan = saved_outing.plan_of(offer, now.shelter.map, wish.least_clear_minutes)
  http.Noted { note: (), reply: save(edit tx, access.own_outings(user), plan) }
}

// This reads by an upsert, which only touches the guide's own row. To Postgres, a select reads a
// whole page or table, so guides who planned at once would conflict, and search again and again.
fn count_outings(guide: User, edit tx: Tx) -> Int {
  row.required(tx.execute_one<Int>("""
    insert into {access.own_tally(guide)} (outings) values (0)
    on conflict (guide_id) do update set outings = tally.outings returning outings
    """))
}

// Returns the new outing's id.
fn save(edit tx: Tx, own: sql.Writable<access.Outings>, plan: Plan) -> Int {
  row.required(tx.execute_one<Int>("""
    insert into {own} (
      start_id, spot_id, departs_at, tour_minutes, celsius, viewing_minutes, clear_minutes,
      least_clear_minutes, group_limit_minutes, trails_home)
    values (
      {plan.start_id}, {plan.spot_id}, {plan.departs_at}, {plan.tour_minutes}, {plan.celsius},
      {plan.viewing_minutes}, {plan.clear_minutes}, {plan.least_clear_minutes},
      {plan.group_limit_minutes}, {plan.trails_home}::bigint[])
    returning id
    """))
}

fn error_for(refusal: Refusal) -> error.Error {
  match refusal {
    :too_cold =>
      error.conflict("No limit is set for such cold, so nobody may go out.", code: "too_cold")
    :start_too_far_from_hut =>
      error.conflict("The start is too far from an open hut.", code: "start_too_far_from_hut")
    :no_clear_sky_in_reach => error.conflict(
      "No spot with enough clear sky can be reached safely in time.",
      code: "no_clear_sky_in_reach",
    )
  }
}

fn show_added(user: User, edit tx: Tx, id: Int) -> Created<OutingView>? {
  Created(try find_view(user, edit tx, id))
}

fn show_outing(user: User, edit tx: Tx, id: Int) -> OutingView {
  error.found(find_view(user, edit tx, id))
}

pub fn find_view(user: User, edit tx: Tx, id: Int) -> OutingView? {
  found = try tx.find<OutingRow>(access.visible_outings(user), id)
  saved = read_saved(user, edit tx, [found])
  OutingView(saved[0], conditions.load(edit tx), skies_for(edit tx, saved))
}

fn list_outings(user: User, edit tx: Tx, paging: Paging) -> Page<OutingView> {
  page = tx.page<OutingRow>(access.visible_outings(user), "id", paging.page())
  listed = read_saved(user, edit tx, page.items)
  (now, skies) = (conditions.load(edit tx), skies_for(edit tx, listed))
  Page { items: listed.map(saved => OutingView(saved, now, skies)), next: page.next }
}

data OutingRow is Row { id: Int, guide_id: Int, plan: Plan }

// Adds each outing's way back, and the place where it was cut off.
fn read_saved(user: User, edit tx: Tx, outings: [OutingRow]) -> List<SavedOuting> {
  ids = outings.map(each => each.id)
  (turn_backs, cut_offs) = (read_turn_backs(user, edit tx, ids), read_cut_offs(user, edit tx, ids))
  outings.map(each => SavedOuting {
    id: each.id,
    guide_id: each.guide_id,
    plan: each.plan,
    turn_back: turn_backs.first_where(found => found.outing_id == each.id)?.turn_back,
    cut_off_place_id: cut_offs.first_where(found => found.outing_id == each.id)?.place_id,
  })
}

fn skies_for(edit tx: Tx, outings: [SavedOuting]) -> Skies {
  forecasts.skies_over(edit tx, outings.map(saved => saved.plan.spot_id))
}

data Correction is Json { celsius: Celsius }

// It's taken however cold it is, since the group may already be out.
fn correct_temperature(
  guide: User,
  edit tx: Tx,
  id: Int,
  correction: Correction,
) -> http.Noted<db.NoNote, Int> {
  tx.must_change(
    "update {access.own_outings(guide)} set celsius = {correction.celsius} where id = {id}"
  )

  http.Noted { note: (), reply: id }
}

pub fn own_plan(guide: User, edit tx: Tx, id: Int) -> Plan {
  error.found(tx.find<OutingRow>(access.own_outings(guide), id)).plan
}

fn end_outing(guide: User, edit tx: Tx, id: Int) {
  tx.must_change("delete from {access.own_outings(guide)} where id = {id}")
}

data Spoiled is Json { outings: List<OutingView> }

// A guide's app polls this. It has no pages, so that no warning can be missed on a later one.
fn list_spoiled(guide: User, edit tx: Tx) -> Spoiled {
  rows = tx.all<OutingRow>("select * from {access.own_outings(guide)} order by id")
  own = read_saved(guide, edit tx, rows)
  Spoiled { outings: spoiled_among(own, conditions.load(edit tx), skies_for(edit tx, own)) }
}

fn spoiled_among(outings: [SavedOuting], now: Conditions, skies: Skies) -> List<OutingView> {
  claim every saved in outings {
    if OutingView(saved, now, skies) returns view {
      result.has(view) == view.is_spoiled(saved, now)
    }
  }

  claim every view in result {
    any saved in outings { OutingView(saved, now, skies) == view }
  }

  outings.map(saved => OutingView(saved, now, skies)).filter(view => not view.warnings.is_empty())
}
