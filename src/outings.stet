// Guides plan outings, and end them when the group is home. An outing never ends by the clock,
// since a group that's late is still out in the cold.
import error
import json { Json }
import sql { Row }
import server/db { Page, Tx }
import server/http { Created }
import server/row
import server/verbs { Verbs }
import ./access { Login, User }
import ./cold { Celsius }
import ./conditions { Conditions }
import ./forecasts
import ./inputs { Paging }
import ./outing { Tour }
import ./planner { Refusal }
import ./saved_outing { OutingView, Plan, SavedOuting }
import ./sky { Skies }
import ./terrain { Minutes }
import ./turn_back { TurnBack, turn_back_of }
import ./turn_back_route
import ./way_back { Goal }

const max_outings_per_guide = 100
const max_notice = 366 * 24h

pub fn add_routes(edit router: http.Router<Login>) {
  // With a time limit, the limit on CPU time is for each search, and not for all of a plan's tries.
  router.with(http.Options { time_limit: 60s }, group => {
    // The reply is made afresh, so a repeated request doesn't get an offer that has gone stale.
    group.change_then("POST /outings", add_outing, show_added)
    turn_back_route.add(edit group)
  })

  // A full list of the longest ways back is 60 MB, and writing it could pass the usual CPU limit.
  router.with(http.Options { cpu: 2s }, group => {
    group.query("GET /outings", list_outings)
    group.query("GET /warnings", list_spoiled)
  })

  router.query("GET /outings/:id", show_outing)
  router.change_then("PUT /outings/:id/temperature", correct_temperature, find_view)
  router.change("DELETE /outings/:id/turn-back", carry_on)
  router.change("DELETE /outings/:id", end_outing)
}

data Wish is Json {
  start_id: Int,
  tour_minutes: Minutes,
  celsius: Celsius,
  departs_at: Moment? = none,
  least_clear_minutes: Minutes = 15,
  group_limit_minutes: Minutes? = none,
}

fn add_outing(user: User, edit tx: Tx, wish: Wish) -> http.Noted<db.NoNote, Int> {
  // The planner is given what the guide asked for, and what has just been read.
  claim before planner.plan(shelter, limits, spots, tour, least_clear_minutes) {
    tour.minutes == wish.tour_minutes
      and tour.celsius == wish.celsius
      and tour.group_limit_minutes == wish.group_limit_minutes
      and (wish.departs_at is none or wish.departs_at == tour.departs_at)
      and least_clear_minutes == wish.least_clear_minutes
      and (any forecasts.spots_during(_, during, _) returned found {
        during == tour and found == spots
      })
      and any conditions.load(_) returned now {
        shelter == now.shelter
          and limits == now.limits
          and now.place_at.get(wish.start_id) == tour.start
      }
  }

  // Nothing but the planner's offer is saved, and the reply is made from that row.
  claim before save(_, _, plan) {
    any planner.plan(shelter, _, _, _, _) returned offer {
      plan == saved_outing.plan_of(offer, shelter.map, wish.least_clear_minutes)
    }
  }

  claim if succeeds {
    any save(_, _, _) returned id { result.reply == id }
  }

  time = Clock.now()
  departs_at = wish.departs_at else time
  error.check(
    time <= departs_at <= time + max_notice,
    "The departure has to be within the coming year. Leave it out to go now.",
    code: "bad_departure",
  )

  if count_outings(user, edit tx) >= max_outings_per_guide {
    fail error.conflict("End some of your outings first.", code: "too_many_outings")
  }

  now = conditions.load(edit tx)
  start = now.place_at.get(wish.start_id)
    else fail error.bad_request("The start isn't on the map.", code: "unknown_start")

  tour = Tour {
    start,
    departs_at,
    minutes: wish.tour_minutes,
    celsius: wish.celsius,
    group_limit_minutes: wish.group_limit_minutes,
  }

  spots = forecasts.spots_during(edit tx, tour, now.place_at)
  offer = planner.plan(
    now.shelter, now.limits, spots, tour, wish.least_clear_minutes,
  ) catch refusal {
    fail error_for(refusal)
  }

  plan = saved_outing.plan_of(offer, now.shelter.map, wish.least_clear_minutes)
  http.Noted { note: (), reply: save(edit tx, access.own_outings(user), plan) }
}

// This reads by an upsert, which only touches the guide's own row. To Postgres, a select reads a
// whole page or table, so guides who planned at once would conflict, and search again and again.
fn count_outings(guide: User, edit tx: Tx) -> Int {
  row.required(tx.execute_one<Int>("""
    insert into {access.own_tally(guide)} (outings) values (0)
    on conflict (guide_id) do update set outings = tally.outings returning outings
    """))
}

// Returns the new outing's id.
fn save(edit tx: Tx, own: sql.Writable<access.Outings>, plan: Plan) -> Int {
  row.required(tx.execute_one<Int>("""
    insert into {own} (
      start_id, spot_id, departs_at, tour_minutes, celsius, viewing_minutes, clear_minutes,
      least_clear_minutes, group_limit_minutes, trails_home)
    values (
      {plan.start_id}, {plan.spot_id}, {plan.departs_at}, {plan.tour_minutes}, {plan.celsius},
      {plan.viewing_minutes}, {plan.clear_minutes}, {plan.least_clear_minutes},
      {plan.group_limit_minutes}, {plan.trails_home}::bigint[])
    returning id
    """))
}

fn error_for(refusal: Refusal) -> error.Error {
  match refusal {
    :too_cold =>
      error.conflict("No limit is set for such cold, so nobody may go out.", code: "too_cold")
    :start_too_far_from_hut =>
      error.conflict("The start is too far from an open hut.", code: "start_too_far_from_hut")
    :no_clear_sky_in_reach => error.conflict(
      "No spot with enough clear sky can be reached safely in time.",
      code: "no_clear_sky_in_reach",
    )
  }
}

fn show_added(user: User, edit tx: Tx, id: Int) -> Created<OutingView>? {
  Created(try find_view(user, edit tx, id))
}

fn show_outing(user: User, edit tx: Tx, id: Int) -> OutingView {
  error.found(find_view(user, edit tx, id))
}

pub fn find_view(user: User, edit tx: Tx, id: Int) -> OutingView? {
  found = try tx.find<OutingRow>(access.visible_outings(user), id)
  saved = read_saved(user, edit tx, [found])
  saved[0].view(conditions.load(edit tx), skies_for(edit tx, saved))
}

fn list_outings(user: User, edit tx: Tx, paging: Paging) -> Page<OutingView> {
  page = tx.page<OutingRow>(access.visible_outings(user), "id", paging.page())
  listed = read_saved(user, edit tx, page.items)
  (now, skies) = (conditions.load(edit tx), skies_for(edit tx, listed))
  Page { items: listed.map(saved => saved.view(now, skies)), next: page.next }
}

data OutingRow is Row { id: Int, guide_id: Int, plan: Plan }
data TurnBackRow is Row { outing_id: Int, turn_back: TurnBack }
data CutOffRow is Row { outing_id: Int, place_id: Int }

// Adds each outing's way back, and the place where it was cut off.
fn read_saved(user: User, edit tx: Tx, outings: [OutingRow]) -> List<SavedOuting> {
  ids = outings.map(each => each.id)
  rows = tx.all<TurnBackRow>(
    "select * from {access.visible_turn_backs(user)} where outing_id = any({ids})"
  )

  cut_offs =
    tx.all<CutOffRow>("select * from {access.visible_cut_offs(user)} where outing_id = any({ids})")

  outings.map(each => SavedOuting {
    id: each.id,
    guide_id: each.guide_id,
    plan: each.plan,
    turn_back: rows.first_where(found => found.outing_id == each.id)?.turn_back,
    cut_off_place_id: cut_offs.first_where(found => found.outing_id == each.id)?.place_id,
  })
}

fn skies_for(edit tx: Tx, outings: [SavedOuting]) -> Skies {
  forecasts.skies_over(edit tx, outings.map(saved => saved.plan.spot_id))
}

data Correction is Json { celsius: Celsius }

// It's taken however cold it is, since the group may already be out.
fn correct_temperature(
  guide: User,
  edit tx: Tx,
  id: Int,
  correction: Correction,
) -> http.Noted<db.NoNote, Int> {
  tx.must_change(
    "update {access.own_outings(guide)} set celsius = {correction.celsius} where id = {id}"
  )

  http.Noted { note: (), reply: id }
}

pub data Retreat is Json { from_id: Int, leaves_at: Moment? = none, goal: Goal = :home }

// Returns false, and saves nothing, if the group is cut off.
pub fn turn_around(guide: User, edit tx: Tx, id: Int, retreat: Retreat) -> Bool {
  // The search is given what the guide asked for, and what has just been read.
  claim before way_back.find(shelter, limits, tour, from, wanted) {
    wanted == retreat.goal and any conditions.load(_) returned now {
      shelter == now.shelter
        and limits == now.limits
        and now.place_at.get(retreat.from_id) == from
        and any own_plan(_, _, outing_id) returned plan {
          outing_id == id and tour == plan.tour(now)
        }
    }
  }

  // Nothing but the way that it finds is saved, so the last one stays if the group is cut off.
  claim before save_turn_back(_, _, outing_id, new) {
    outing_id == id
      and (retreat.leaves_at is none or retreat.leaves_at == new.leaves_at)
      and any way_back.find(shelter, _, _, _, _) returned some(way) {
        new == turn_back_of(way, shelter.map, new.leaves_at)
      }
  }

  // A place where the group was cut off is forgotten just when it's given a way.
  claim before forget_cut_off(_, _, outing_id) { outing_id == id and save_turn_back returned _ }
  claim if succeeds {
    if result { forget_cut_off returned _ } else { way_back.find returned none }
  }

  plan = own_plan(guide, edit tx, id)
  now = conditions.load(edit tx)
  from = now.place_at.get(retreat.from_id)
    else fail error.bad_request("That place isn't on the map.", code: "unknown_place")

  // A group may have set out early, so it can always leave now.
  leaves_at = retreat.leaves_at else now.time
  error.check(
    min(plan.departs_at, now.time - 1h) <= leaves_at <= now.time + max_notice,
    "That's both before the departure and over an hour ago, or it's over a year from now.",
    code: "bad_time",
  )

  way = way_back.find(now.shelter, now.limits, plan.tour(now), from, retreat.goal) else return false
  save_turn_back(guide, edit tx, id, turn_back_of(way, now.shelter.map, leaves_at))
  forget_cut_off(guide, edit tx, id)
  true
}

fn save_turn_back(guide: User, edit tx: Tx, id: Int, new: TurnBack) {
  tx.execute("""
    insert into {access.own_turn_backs(guide).under_parent(id)}
      (goal, from_id, to_id, leaves_at, trail_ids)
    values ({new.goal}, {new.from_id}, {new.to_id}, {new.leaves_at}, {new.trail_ids}::bigint[])
    on conflict (outing_id) do update
    set goal = excluded.goal, from_id = excluded.from_id, to_id = excluded.to_id,
      leaves_at = excluded.leaves_at, trail_ids = excluded.trail_ids
    """)
}

pub fn save_cut_off(guide: User, edit tx: Tx, id: Int, place_id: Int) {
  tx.execute("""
    insert into {access.own_cut_offs(guide).under_parent(id)} (place_id) values ({place_id})
    on conflict (outing_id) do update set place_id = excluded.place_id
    """)
}

fn forget_cut_off(guide: User, edit tx: Tx, id: Int) {
  tx.execute("delete from {access.own_cut_offs(guide)} where outing_id = {id}")
}

// Takes back a turn-back, and a place where the group was cut off, if there is either.
fn carry_on(guide: User, edit tx: Tx, id: Int) {
  _ = own_plan(guide, edit tx, id)
  tx.execute("delete from {access.own_turn_backs(guide)} where outing_id = {id}")
  forget_cut_off(guide, edit tx, id)
}

fn own_plan(guide: User, edit tx: Tx, id: Int) -> Plan {
  error.found(tx.find<OutingRow>(access.own_outings(guide), id)).plan
}

fn end_outing(guide: User, edit tx: Tx, id: Int) {
  tx.must_change("delete from {access.own_outings(guide)} where id = {id}")
}

data Spoiled is Json { outings: List<OutingView> }

// A guide's app polls this. It has no pages, so that no warning can be missed on a later one.
fn list_spoiled(guide: User, edit tx: Tx) -> Spoiled {
  rows = tx.all<OutingRow>("select * from {access.own_outings(guide)} order by id")
  own = read_saved(guide, edit tx, rows)
  Spoiled { outings: spoiled_among(own, conditions.load(edit tx), skies_for(edit tx, own)) }
}

fn spoiled_among(outings: [SavedOuting], now: Conditions, skies: Skies) -> List<OutingView> {
  claim every saved in outings {
    if saved.view(now, skies) returns view { result.has(view) == view.is_spoiled(saved, now) }
  }

  claim every view in result {
    any saved in outings { saved.view(now, skies) == view }
  }

  outings.map(saved => saved.view(now, skies)).filter(view => not view.warnings.is_empty())
}
