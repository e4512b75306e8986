// Compares the server with the plain model, on random maps.
import json
import random
import server/scenarios { Reply, TestClient }
import /src/plain_model { Choice, World, random_world }
import /src/plain_service { Booking, Change, Region, Request, Sent, Site, Track, Turned, evening }
import ./helpers/replies { expect_refusal, warnings_for }
import ./helpers/requests {
  Wish, add_place, correct_place, correct_temperature, correct_trail, gap_between, place_body, plan,
  post_trail, report_hut, report_sky, report_trail, set_limits, take_back, turn_back,
}
import ./helpers/setup { add_account, manager, with_server }

with scenarios

// The times are minutes after `evening`.
fn report_gaps(id: Int, gaps: [(Int, Int)]) -> Reply {
  report_sky(
    id,
    gaps.map(((opens, closes)) => gap_between("{evening + opens * 1m}", "{evening + closes * 1m}")),
  )
}

// ## One offer on each map, and every closure

// The ids that the server gave to a world's places and trails. It takes no trail that's a loop.
data Mapped { places: List<Int>, trails: List<Int?> }

fn map_world(world: World, name: Str) -> Mapped {
  places = List.filled_by(world.places.size, at => {
    id = add_place("{name} {at}", has_hut: true, is_viewing_spot: true)
    _ = report_hut(id, world.places[at].has_open_hut)
    _ = report_gaps(id, world.places[at].gaps)

    // A refused name uses up an id, so that ids don't follow from positions.
    _ = manager().post("/places", place_body("{name} {at}"))
    id
  })

  trails = world.trails.map(trail => {
    if trail.ends.0 == trail.ends.1 { return none }
    id = post_trail(places[trail.ends.0], places[trail.ends.1], 1).int_at("id")
    _ = report_trail(id, trail.is_open, delay: trail.minutes - 1)
    some(id)
  })

  _ = set_limits([(-20, world.limit)])
  Mapped { places, trails }
}

// Follows one of an offer's ways from `from`, and returns the world's trails that it takes.
fn follow(offer: Reply, way: Str, from: Int, to: Int, world: World, ids: Mapped) -> List<Int> {
  var here = from, taken = List<Int>()
  for step in 0..offer.int_at("{way}.size") {
    at = ids.trails.find(offer.int_at("{way}.{step}.trail_id")) else panic("a mapped trail")
    ends = world.trails[at].ends
    expect here == ends.0 or here == ends.1
    expect offer.int_at("{way}.{step}.from_id") == ids.places[here]
    here = ends.0 + ends.1 - here
    expect offer.int_at("{way}.{step}.to_id") == ids.places[here]
    taken.push(at)
  }

  expect here == to
  taken
}

// Returns how many of the closures spoiled the outing.
fn compare_with_model(world: World, name: Str) -> Int {
  ids = map_world(world, name)
  offer = plan(manager(), Wish {
    start_id: ids.places[0],
    departs_at: "{evening}",
    tour_minutes: 40,
    celsius: -20,
    least_clear_minutes: 2,
  })

  best = world.best_outing(0, 40, 2) else {
    expect offer.status() == 409
    return 0
  }

  expect offer.int_at("spot_id") == ids.places[best.spot]
  expect offer.int_at("clear_minutes") == best.clear_minutes
  home = follow(offer, "way_home", best.spot, 0, world, ids)
  route = follow(offer, "way_out", 0, best.spot, world, ids) + home
  expect route.all(at => world.may_ride(world.trails[at]))
  expect route.sum(at => world.trails[at].minutes) + offer.int_at("viewing_minutes") == 40
  expect offer.text_at("turnaround_at")
    == "{evening + (40 - home.sum(at => world.trails[at].minutes)) * 1m}"

  // Each trail and each hut is closed in turn.
  var spoiled = 0
  for closing in 0..world.trails.size + world.places.size {
    var after = copy world
    if closing < world.trails.size {
      after.trails[closing].is_open = false
    } else {
      after.places[closing - world.trails.size].has_open_hut = false
    }

    report_changes(world, after, ids)
    is_sound = after.is_near_hut(0) and route.all(at => after.may_ride(after.trails[at]))
    expect warnings_for(manager(), offer.int_at("id")).is_empty() == is_sound
    if not is_sound { spoiled += 1 }
    report_changes(after, world, ids)
  }

  _ = manager().delete("/outings/{offer.int_at("id")}")
  spoiled
}

fn report_changes(before: World, after: World, ids: Mapped) {
  for at, place in after.places {
    if place != before.places[at] { _ = report_hut(ids.places[at], place.has_open_hut) }
  }

  for at, trail in after.trails {
    if trail != before.trails[at] and ids.trails[at] is some(id) {
      _ = report_trail(id, trail.is_open, delay: trail.minutes - 1)
    }
  }
}

fn needs_a_ride(world: World) -> Bool {
  world.best_outing(0, 40, 2) is some(best) and best.travel_minutes > 10
}

test "the server's offers and warnings agree with the plain model" {
  set_time_limit(120s)
  with_server(() => {
    var rng = random.new(2), spoiled = 0
    for round in 0..40 {
      // Most worlds call for no ride, so every other round draws until one does.
      var world = random_world(edit rng)
      while round % 2 == 0 and not needs_a_ride(world) { world = random_world(edit rng) }
      spoiled += compare_with_model(world, "World {round}")
    }

    expect spoiled > 20
  })
}

// ## A walk, as conditions change

fn make_change(edit region: Region, change: Change) {
  reply = match change {
    :hut(at, is_open) => report_hut(region.sites[at].id, is_open)
    :details(at, has_hut, is_viewing_spot) =>
      correct_place(region.sites[at].id, "Place {at}", has_hut, is_viewing_spot)
    :sky(at, gaps) => report_gaps(region.sites[at].id, gaps)
    :condition(at, is_open, delay) => report_trail(region.tracks[at].id, is_open, delay)
    :length(at, minutes) => correct_trail(region.tracks[at].id, "Track", minutes)
    :limits(bands) => set_limits(bands)
  }

  expect reply.status() == region.apply(change)
}

// Adds a place, and joins it to one or two of the others.
fn extend_map(edit region: Region, edit rng: random.Rng) {
  new = region.sites.size
  id = add_place("Place {new}", has_hut: true, is_viewing_spot: true)
  region.sites.push(Site { id, has_hut: true, is_viewing_spot: true })

  // A refused name uses up an id, so that ids don't follow from positions.
  _ = manager().post("/places", place_body("Place {new}"))
  for _ in 0..min(new, 1 + rng.below(2)) {
    (other, minutes) = (rng.below(new), 1 + rng.below(6))
    ends = if rng.below(2) == 0 { (new, other) } else { (other, new) }
    added = post_trail(region.sites[ends.0].id, region.sites[ends.1].id, minutes)
    region.tracks.push(Track { id: added.int_at("id"), ends, minutes })
    make_change(edit region, :condition(region.tracks.size - 1, true, 0))
  }
}

fn wish_for(request: Request, region: Region) -> Wish {
  Wish {
    start_id: region.sites[request.start].id,
    departs_at: "{evening + request.departs * 1m}",
    tour_minutes: request.minutes,
    celsius: request.celsius,
    least_clear_minutes: request.least_clear,
    group_limit_minutes: request.group_limit,
  }
}

// The model's best outing, or the code of its refusal.
type Answer = offer(Choice) | refusal(Text)

fn answer_to(request: Request, region: Region) -> Answer {
  world = region.world_for(request) else return :refusal("too_cold")
  if not world.is_near_hut(request.start) { return :refusal("start_too_far_from_hut") }
  best = world.best_outing(request.start, request.minutes, request.least_clear)
    else return :refusal("no_clear_sky_in_reach")
  :offer(best)
}

// Routes can tie, so the server's is taken once it's been found as good as the model's best.
fn expect_offer(
  reply: Reply,
  best: Choice,
  region: Region,
  request: Request,
  guide_id: Int,
) -> Booking {
  expect reply.status() == 201
  sent = json.decode_strict<Sent>(reply.body)
  booking = Booking {
    id: sent.id,
    guide_id,
    request,
    spot: best.spot,
    route: sent.way_out.filter_map(
      step => region.tracks.find_where(track => track.id == step.trail_id)
    ),
    viewing_minutes: request.minutes - best.travel_minutes,
    clear_minutes: best.clear_minutes,
  }

  expect sent == region.sent_for(booking)
  expect sent.warnings.is_empty() and sent.travel_minutes == best.travel_minutes
  expect sent.clear_minutes_now == sent.clear_minutes
  expect (sent.way_out.last()?.to_id else sent.start_id) == sent.spot_id
  booking
}

// Turns the group back from a random place, or sometimes takes that back, and returns what came of
// it. Ways can tie, so the server's is taken once it's been found sound.
fn turn_with_model(
  guide: TestClient,
  region: Region,
  edit booking: Booking,
  edit rng: random.Rng,
) -> Text {
  if (booking.turned is not none or booking.refused_at is not none) and rng.below(3) == 0 {
    expect take_back(guide, booking.id).status() == 204
    booking.turned = none
    if booking.refused_at.take() is not none { return "a cut_off that's taken back" }
    return "a turn-back that's taken back"
  }

  request = booking.request
  (from, wants_home) = (rng.below(region.sites.size), rng.below(3) > 0)
  drawn = 30 * rng.below(2 * request.minutes + 40) - 600
  leaves = if drawn < -450 { 10 * drawn } else { drawn }  // A few are over an hour early.
  leaves_at = "{evening + request.departs * 1m + leaves * 1s}"
  goal = if wants_home { "home" } else { "shelter" }
  reply = in_the_evening(
    region,
    () => turn_back(guide, region.sites[from].id, leaves_at, goal, booking.id),
  )
  if leaves < 0 and region.clock - (60 * request.departs + leaves) > 3600 {
    expect_refusal(reply, "bad_time", 400)
    return "refused as bad_time"
  }

  best = region.best_way_back(request, from, wants_home) else {
    expect_refusal(reply, "cut_off")
    booking.refused_at = from
    return "refused as cut_off"
  }

  sent = json.decode_strict<Sent>(reply.body)
  way = sent.turn_back else panic("it has turned back")
  route = way.legs.filter_map(step => region.tracks.find_where(track => track.id == step.trail_id))
  turned = Turned { is_home: best.is_home, from, to: best.to, route, leaves }
  booking.turned = turned
  booking.refused_at = none
  expect sent.normalized() == region.sent_for(booking) and way.minutes == best.minutes
  expect (way.legs.last()?.to_id else way.from_id) == way.to_id
  expect route.all(at => region.tracks[at].is_open)
  if best.is_home {
    of_offer = region.warnings_of_offer(booking, turned)
    expect sent.warnings.all(warning => warning.kind == "over_time" or of_offer.has(warning))
  }

  "a way with {min(route.size, 2)} trails, for {way.goal}"
}

fn sent_in(reply: Reply, list: Str) -> List<Sent> {
  json.decode_strict<List<Sent>>(reply.json_at(list)).map(sent => sent.normalized())
}

// Runs `f` at the model's time, and then puts the server's clock back to the morning, when outings
// are planned and reports are made.
fn in_the_evening<R>(region: Region, f: fn() -> R) -> R {
  ahead = evening + region.clock * 1s - Clock.now()
  scenarios.move_clock(ahead)
  outcome = f()
  scenarios.move_clock(0s - ahead)
  outcome
}

// Takes random steps on the server and the model, and after each compares every field of every
// outing. Returns the kinds of reply and warning that it saw.
fn walk_with_model(seed: Int, steps: Int) -> Set<Text> {
  guides = [add_account("aino", "guide"), add_account("eero", "guide")]
  var rng = random.new(seed), region = Region {}, bookings = List<Booking>(), seen = Set<Text>()
  var clock_rng = random.new(seed + 1)
  for _ in 0..4 { extend_map(edit region, edit rng) }
  make_change(edit region, :limits([(-20, 8)]))
  for _ in 0..15 { make_change(edit region, region.random_change(edit rng)) }

  for step in 0..steps {
    asker = rng.below(2)
    guide_id = asker + 2  // The admin is the first account.

    // Groups leave on the half minute, so a call's own milliseconds don't matter.
    region.clock = 30 * clock_rng.below(180) - 585
    if step % 20 == 19 and region.sites.size < 7 {
      extend_map(edit region, edit rng)
    } else if bookings.size > 5 {
      ended = bookings.remove(rng.below(bookings.size))
      expect guides[ended.guide_id - 2].delete("/outings/{ended.id}").status() == 204
    } else if rng.below(3) == 0 {
      request = region.random_request(edit rng)
      reply = plan(guides[asker], wish_for(request, region))
      match answer_to(request, region) {
        :offer(best) => {
          booking = expect_offer(reply, best, region, request, guide_id)
          seen.add("an offer with {min(booking.route.size, 2)} trails")
          bookings.push(booking)
        }
        :refusal(code) => {
          expect_refusal(reply, code)
          seen.add("refused as {code}")
        }
      }
    } else if not bookings.is_empty() and rng.below(8) == 0 {
      edit booking = bookings[rng.below(bookings.size)]
      celsius = -rng.below(45)
      reply = in_the_evening(region, () => correct_temperature(guides[asker], celsius, booking.id))
      if booking.guide_id == guide_id {
        booking.request.celsius = celsius
        expect json.decode_strict<Sent>(reply.body).normalized() == region.sent_for(booking)
        seen.add("a correction")
      } else {
        expect reply.status() == 404
      }
    } else if not bookings.is_empty() and rng.below(5) == 0 {
      edit booking = bookings[rng.below(bookings.size)]
      seen.add(turn_with_model(guides[booking.guide_id - 2], region, edit booking, edit rng))
    } else {
      make_change(edit region, region.random_change(edit rng))
    }

    expected = bookings.map(booking => region.sent_for(booking))
    (listed, spoiled) =
      in_the_evening(region, () => (manager().get("/outings"), guides[asker].get("/warnings")))
    expect sent_in(listed, "items") == expected
    expect sent_in(spoiled, "outings")
      == expected.filter(sent => sent.guide_id == guide_id and not sent.warnings.is_empty())
    for at, sent in expected {
      suffix: Text = if sent.turn_back is some(way) { ", for {way.goal}" } else { "" }
      of_way =
        bookings[at].turned.map(way => region.warnings_once_turned(bookings[at].request, way))
      seen.extend(sent.warnings.map(warning => {
        is_beside = of_way is some(own) and not own.has(warning)
        warning.kind + if is_beside { ", beside a way back" } else { suffix }
      }))

      if sent.group_limit_minutes is some(own) {
        seen.add(match sent.limit_minutes {
          none => "a group's limit, while it's too cold"
          some(limit) if limit < own => "a group's limit that's above the table's"
          some(_) => "a group's limit that applies{suffix}"
        })
      }
    }
  }

  seen
}

test "every outing and warning agrees with the plain model, as conditions change" {
  set_time_limit(5m)
  with_server(() => {
    // The walk has to meet all of these, or agreeing would show little.
    expect walk_with_model(seed: 5, steps: 1100).keys().sorted() == [
      "a correction",
      "a cut_off that's taken back",
      "a group's limit that applies",
      "a group's limit that applies, for home",
      "a group's limit that applies, for shelter",
      "a group's limit that's above the table's",
      "a group's limit, while it's too cold",
      "a turn-back that's taken back",
      "a way with 0 trails, for home",
      "a way with 0 trails, for shelter",
      "a way with 1 trails, for home",
      "a way with 1 trails, for shelter",
      "a way with 2 trails, for home",
      "a way with 2 trails, for shelter",
      "an offer with 0 trails",
      "an offer with 1 trails",
      "an offer with 2 trails",
      "cut_off",
      "cut_off, beside a way back",
      "hut_closed, for shelter",
      "no_time_at_spot",
      "over_time",
      "over_time, for home",
      "refused as bad_time",
      "refused as cut_off",
      "refused as no_clear_sky_in_reach",
      "refused as start_too_far_from_hut",
      "refused as too_cold",
      "start_too_far_from_hut",
      "start_too_far_from_hut, beside a way back",
      "start_too_far_from_hut, for home",
      "too_cold",
      "too_cold, for home",
      "too_cold, for shelter",
      "too_far_from_hut",
      "too_far_from_hut, beside a way back",
      "too_far_from_hut, for home",
      "too_far_from_hut, for shelter",
      "trail_closed",
      "trail_closed, beside a way back",
      "trail_closed, for home",
      "trail_closed, for shelter",
      "view_lost",
    ]
  })
}

test "short walks on other maps agree with the plain model too" (seed: u32) {
  set_time_limit(5m)
  with_server(() => { _ = walk_with_model(seed, steps: 35) })
}
