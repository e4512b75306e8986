# Aurora Trails Near Shelter

An HTTP service on Postgres that finds snowmobile outings to clear skies, on which guests are never
too far along the trails from a warm hut. Managers map the trails and set a limit for each
temperature. Wardens report huts, trail conditions and gaps in the clouds. Guides get a route, a
turnaround time, and a warning if a closure, a delay, the cold or the clouds spoil the outing. A
group that's already out can turn back, and is given a new way home or to the nearest hut. A guide
can also give a group a tighter limit of its own.

## Running it
Postgres 14 or later has to be installed. This starts a development database, unless DATABASE_URL
names one, and listens on 127.0.0.1:8080, unless HOST and PORT say otherwise.

    stet build
    export ADMIN_TOKEN=$(openssl rand -hex 16)    # the first manager's token
    kit/bin/with-database tmp/main &

Once it's listening, map a lodge and a fell, and plan two hours at -18 °C:

    api() { curl -sS -X "$1" "127.0.0.1:8080$2" -H "Authorization: Bearer $ADMIN_TOKEN" ${3:+--json} ${3:+"$3"}; echo; }
    api POST /places '{"name": "Lodge", "has_hut": true, "is_viewing_spot": false}'
    api POST /places '{"name": "Fell", "has_hut": false, "is_viewing_spot": true}'
    api POST /trails '{"name": "Fell track", "from_id": 1, "to_id": 2, "minutes": 25}'
    api PUT /limits '{"bands": [{"down_to_celsius": -20, "minutes": 30}, {"down_to_celsius": -30, "minutes": 15}]}'
    api PUT /places/1/hut '{"is_open": true}'
    api PUT /trails/1/condition '{"is_open": true}'
    api PUT /places/2/sky '{"gaps": [{"starts_at": "2027-01-01T00:00:00Z", "ends_at": "2099-01-01T00:00:00Z"}]}'
    api POST /outings '{"start_id": 1, "tour_minutes": 120, "celsius": -18}'

The offer has 50 minutes of travel and 70 of viewing. Close the hut, and it's spoiled:

    api PUT /places/1/hut '{"is_open": false}'
    api GET /warnings

### Upgrading
**Stop every old copy before upgrading.** One that's left running keeps serving the upgraded
database, and drops safety warnings. The new build migrates the database as it starts, and opens all
that older builds saved. From then on they refuse to start on it, so going back takes a backup.

## Routes
All but `/healthz` need a bearer token. A manager may do all that a warden may. "Anyone" is any
account. A list takes `limit` and `after`, which is the last page's `next`. A write may have an
`Idempotency-Key` header, so that it's safe to repeat.

`/healthz` gives 503 while the database refuses connections, or takes over 3 s to answer, and
otherwise 200. Each check briefly opens a connection of its own, so leave Postgres room for that.

| Route | Who | Body |
|-|-|-|
| `POST /accounts` | manager | `name`, and `role`: `guide`, `warden` or `manager` |
| `GET /accounts` | manager | |
| `POST /accounts/:id/token` | manager | None. Each call gives a new token, and ends the last. |
| `POST /places`, `PUT /places/:id` | manager | `name`, `has_hut`, `is_viewing_spot` |
| `POST /trails` | manager | `name`, `from_id`, `to_id`, `minutes` |
| `PUT /trails/:id` | manager | `name`, `minutes` |
| `PUT /limits` | manager | `bands`, each with `down_to_celsius` and `minutes` |
| `PUT /places/:id/hut` | warden | `is_open`, `made_at` (as it begins to arrive) |
| `PUT /trails/:id/condition` | warden | `is_open`, `delay_minutes` (0), `made_at` (as it begins to arrive) |
| `PUT /places/:id/sky` | warden | `gaps`, each with `starts_at` and `ends_at` |
| `GET /places`, `/trails`, `/limits`, `/places/:id/sky` | anyone | |
| `POST /outings` | anyone | `start_id`, `tour_minutes`, `celsius`, `departs_at` (now), `least_clear_minutes` (15), `group_limit_minutes` (none) |
| `GET /outings`, `/outings/:id` | its guide, or a manager | |
| `PUT /outings/:id/temperature` | its guide | `celsius`. The reply is the outing, judged at that temperature. |
| `PUT /outings/:id/turn-back` | its guide | `from_id`, `leaves_at` (now), `goal`: `home` (the default) or `shelter`. The reply is the outing. |
| `DELETE /outings/:id/turn-back` | its guide | None. It takes back the turn-back and the `cut_off`, if there are any. |
| `GET /warnings` | anyone | None. It lists the caller's own spoiled outings. |
| `DELETE /outings/:id` | its guide | None. It ends the outing, once the group is home. |

Account 1 is the admin, whose only token is ADMIN_TOKEN. To replace it, change that setting and
restart. Asking for a new one gets a 409 whose `code` is `token_is_a_setting`.

If there's no outing to offer, the reply is a 409 whose `code` is `too_cold`,
`start_too_far_from_hut` or `no_clear_sky_in_reach`. Before any search, a request can be refused
with a 400 for `bad_departure` or `unknown_start`, or a 409 for `too_many_outings`.

An outing's `clear_minutes` are as offered. Its `clear_minutes_now` are those between its current
`arrives_at` and `turnaround_at`, by the spot's current gaps, and are 0 if it's no longer a viewing
spot. Its `warnings` each have a `type`:

| Type | Meaning |
|-|-|
| `trail_closed` | The route's trail `trail_id` is closed. |
| `too_far_from_hut` | Part of the route's trail `trail_id` is beyond the limit. |
| `start_too_far_from_hut` | The start is beyond the limit. |
| `too_cold` | The limits no longer reach down to the outing's temperature. |
| `over_time` | The planned viewing would now overrun the tour by `minutes`. Keep to the new `turnaround_at`. |
| `view_lost` | `clear_minutes_now` is below the `least_clear_minutes` that the guide planned with. |
| `no_time_at_spot` | The ride there and back now takes the whole tour or more, so don't set out. |
| `hut_closed` | The way to shelter ends at `place_id`, which no longer has an open hut. |
| `cut_off` | The guide was refused a way from `place_id`, and no open trails lead from there to an open hut. |

### Reports that arrive late
A trail's or a hut's report may give `made_at`. If that's left out or in the future, the report was
made when its request began to arrive. One that says open gets a 409 for `stale_report`, and changes
nothing, if any report already taken for that trail or hut was made later. A closure is always
taken. `reported_at` is when the last report was saved.

**A report that's held up before it reaches the service can only be caught by its `made_at`,** so a
warden's app should always send that. The service first sees a request once all of its headers have
arrived, so that includes a delay in those, or in a proxy that waits for the whole request. Each
copy of the service goes by its own clock, so keep those in step.

### A group's own limit
`group_limit_minutes` is how far this group may be from an open hut, from 1 to 1,440. It's sent with
the outing as it was given, and can't be edited. `limit_minutes` is what the offer, the warnings and
turning back go by: the group's limit, or the table's for the current temperature if that's less.
Below the coldest band it's too cold for every group, and there's no `limit_minutes`.

### Turning back
The group is given the quickest way to the outing's start that stays within the limit, however long
that is. If there's none, or the guide asks for `shelter`, it's given the quickest way to the
nearest open hut, which may be beyond the limit. Before any search, a request can be refused with a
400 for `unknown_place` or `bad_time`, which changes nothing. A `leaves_at` is a bad time if it's
both before the departure and more than an hour ago, or if it's over 366 days ahead. Left out, it's
never refused.

If no open hut can be reached, the reply is a 409 for `cut_off`, and any earlier way stays. The
outing remembers that place, and has the warning `cut_off`, beside any others, whenever no open
trails lead from there to an open hut. A later `cut_off` replaces the place. Being given a way
forgets it, and so does `DELETE /outings/:id/turn-back`.

An outing that's been given a way has a `turn_back`, with the `goal` that was given, `from_id`,
`to_id`, `legs`, `minutes`, `leaves_at` and `arrives_at`. A way home also has `leave_by`, the latest
time to leave and be home as the tour ends. The outing's other fields are the record of the offer,
and its warnings are now about that way.

| Goal | Its warnings |
|-|-|
| Either | `trail_closed`, `too_far_from_hut` and `too_cold` |
| `home` | `start_too_far_from_hut`, and `over_time` with the `minutes` by which it arrives after the tour ends, rounded up |
| `shelter` | `hut_closed` |

The offered route is still watched until the clock reaches `leaves_at`, and throughout if that's
before `departs_at`. Meanwhile the outing also has that route's `trail_closed`, `too_far_from_hut`
and `start_too_far_from_hut`, with none listed twice.

## What's proved, and what's tested
These are proved for every map, forecast and table of limits.

**The offer**
- Its route joins the start and the spot along open trails, with no jumps. At every second of the
  ride, open trails lead to an open hut within the limit. Closed trails never count.
- Its clear minutes are the time during the stay that's inside a reported gap, rounded down, and are
  at least as many as the guide asked for. That's by the forecast when it's planned, and no later.
- No safe trip that views from one spot has more clear minutes, even by different ways out and home.
  A tie goes to the shorter ride, and then to the spot that the planner was given first.
- The planner refuses only if it's too cold, the start is too far from a hut, or no safe trip has
  enough clear minutes. The reason is the first of those that applies.
- The limit is that of the temperature's band, or the group's own if that's less. Below the coldest
  band there's none, and colder weather never allows more.

**What a guide is sent**
- The planner is given the guide's request and the map that was read. `POST /outings` passes only
  the planner's offer on to be saved.
- A saved outing is sent with the offer's start, spot, tour, group's limit, route, viewing minutes
  and clear minutes, whatever has been reported or corrected since. Its way out is its way home in
  reverse. Its limit and its warnings go by the temperature that's now saved with it.
- If nothing has changed since the offer, it has no warnings, its `clear_minutes_now` equals its
  `clear_minutes`, and its travel and viewing minutes add up to the tour's length. This assumes that
  planning and sending read the same sky for the tour, which is only tested.
- Its legs have their trails' current minutes, and the travel minutes and the arrival follow from
  them. A group that leaves the spot at the turnaround time is home as the tour ends.
- Its `clear_minutes_now` is the time from the arrival to the turnaround that's inside one of its
  spot's gaps, rounded down. It's 0 if a delay puts the turnaround at or before the arrival.

**Warnings, until the group turns back**
- An outing has a warning exactly when that warning is true, with its type, its trail and its
  minutes. A closed trail is only reported as closed.
- It has `view_lost` exactly when `clear_minutes_now` is below the least that the guide planned
  with. For an older outing that didn't save that, the least is 15, or its `clear_minutes` if fewer.
- It has `no_time_at_spot` exactly when its travel minutes are at least the tour's. So it's warned
  whenever the turnaround is at or before the arrival.
- The other warnings are about safety, and those two never hide one. It has none about safety
  exactly when the route is open, every point is within the limit, travel and viewing fit the tour,
  and it doesn't have `cut_off`.
- Of the outings that `GET /warnings` reads, it lists just those that have a warning.

**Turning back**
- The way starts where the guide said, and follows open trails with no jumps.
- If the guide asks for home, and any way to the start is within the limit at every second and at
  both ends, they're given such a way, and none is quicker.
- Otherwise the way ends at an open hut, and no open way to any open hut is quicker. A tie goes to
  the start, and then to the hut that the search was given first. The search finds no way only if no
  open trails lead to an open hut.
- The search is given the guide's request, and the outing and the map that were read. Only the way
  that it finds is passed on to be saved.
- A saved way is sent with the same goal, ends, legs and time of leaving, whatever has been reported
  or corrected since. Turning back changes nothing else that's sent but the warnings.
- Its legs have their trails' current minutes, and its `minutes` and `arrives_at` follow from them.
  Only a way home has a `leave_by`, and a group that leaves then is home as the tour ends. The times
  are proved for rides of up to 2,000 years.
- Apart from `cut_off`, the outing has a warning exactly when that's true of the way back, with its
  type, its trail or place and its minutes, or when it says that the offered route is closed or
  beyond the limit while that's still watched. `GET /warnings` lists it if it has any.
- It has none exactly when the way is open, every point is within the limit, it ends at home in time
  or at an open hut, a route that's still watched is open and within the limit, and it doesn't have
  `cut_off`.
- Until the clock reaches `leaves_at`, the outing has `trail_closed` for each closed trail of the
  offered route, and each warning that it's beyond the limit that it would have with no way back.
- If nothing has changed since a way home was found, that way's only possible warning is
  `over_time`. For a way to shelter, they're `too_far_from_hut` and `too_cold`.

**Being cut off**
- An outing that remembers a place has `cut_off` for it exactly while no open trails lead from there
  to an open hut, with or without a way back. So it has it whenever the search would refuse that
  place. Remembering the place and forgetting it are only tested.

**Reports that arrive late**
- Given the latest time at which a trail's or a hut's reports were made, one is refused exactly when
  it says open, and its `made_at` or the start of its request is before that. So a closure is never
  refused. That latest time never goes back, and a `made_at` in the future doesn't move it past the
  start of its request. Noting that start, and saving and reading the latest time, are only tested.

**A group's own limit**
- If nothing has changed since an offer or a way home was found, every point of it is within the
  group's limit, and within the table's too. A way to shelter may be beyond both.
- Whatever has been reported or corrected since, if any point of the route is beyond either limit,
  the outing has `too_far_from_hut`, `start_too_far_from_hut`, `trail_closed` or `too_cold`. Once the
  group has turned back, this is said of the way back's trails, and the start if it's going home.

All of this goes by the reports and by the times that the guide gave, and not by where the group is.
The clock only says when to stop watching the offered route. So a group that's overdue isn't warned
of that, and one that leaves later than it said is no longer warned about the offered route.

The proofs stop short of the SQL statements and of writing the JSON, and they don't rule out a 500.
They rely on the claims of Stet's libraries, such as its search for shortest paths.

These are checked as the service runs:
- The database refuses a commit that deletes a trail, moves its ends or changes anything of a saved
  outing but its temperature. The proofs that a guide is sent the offer and the way back rely on
  that.
- The database refuses to store a token for the admin.
- That the manager's table is in order, and that a spot's gaps don't overlap, is checked each time
  that they're saved, or read to plan or send an outing.

These are only tested:
- The statements that save reports, outings and ways back and read them again, and the lines that
  hand their rows to the proved functions. That includes adding a delay to a trail's minutes, finding
  the huts, the spots and their gaps in the order that they were mapped, reading no gaps for a place
  that's no longer a viewing spot, saving a corrected temperature, matching each outing with its way
  back and the place where it was cut off, and taking those back.
- The JSON, the `code` of each refusal, a request's defaults, the refusals before the search, such
  as `bad_time`, and that no warning is listed twice.
- For both, every field of the server's offers, ways back and warnings is compared with a plain
  model that tries every route, while delays, trails' minutes, limits, huts, spots, temperatures,
  the sky and the clock change, and the map grows. Half of those requests give the group a limit.
  Each of the two searches alone is compared with it on 20,000 maps.
- Who may do what. Each role tries each change to the map, the reports, the limits and the accounts.
  Another guide or a warden gets the same replies whether or not an outing is kept, except that ids
  count the outings that have been planned. Only its guide can correct an outing's temperature, turn
  it back or take that back.
- That each account has one working token, and that every route refuses one that's been ended, even
  while the request is on its way.
- Calls that race, slow reports that overlap, retries and crashes, and outings and reports that an
  older build saved.
- That a build with an older list of migrations doesn't start. Four real older builds were tried by
  hand.
- That `/healthz` fails and recovers with the database.
- The largest map that the quotas allow. On four cores a plan takes about 0.1 s there, and 100
  guides who ask at once all have theirs in about 4 s. By hand, that took up to 18 s if they sent
  idempotency keys and few others had that day. Turning back is quicker than a plan. A guide's 100
  outings, each with a way back past all 5,000 places, are listed in about half a second.

## The code
In src/, the rules use no database: terrain (quickest rides), shelter (acceptable trails), cold,
sky, outing, planner, way_back and warnings. trips and lemmas/ are only for proofs. conditions,
saved_outing and turn_back carry rows to the rules and back. accounts, places, trails, limits,
forecasts, outings and turn_back_route have the routes, reports finds the reports that are stale,
access says who may reach which rows, and database has the tables. NOTES.md has the smaller rules.
