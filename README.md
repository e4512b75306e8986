# Aurora Trails Near Shelter

Lapland guides take guests out on snowmobiles to see the northern lights through gaps in the clouds,
but the cold limits how far those guests may be from shelter. This HTTP service finds the outing
with the most clear sky on which they're never too far along the trails from a warm hut.

Managers map the trails and set a limit for each temperature. Wardens report which huts and trails
are open, and when the sky will be clear, since no weather service is called. A guide gives the
temperature, and gets a route and a turnaround time. If a closure, a delay, the cold or the clouds
then spoil the outing, it has warnings, which the guide's app has to poll for. A group that's
already out can turn back, and is given a new way home or to the nearest hut.

## Running it
You need Stet, Postgres 14 or later, and curl 7.82 or later. These commands build the service, start
it on a development database, and wait until it's ready. It listens on 127.0.0.1:8080 unless HOST
and PORT say otherwise, and you can name a database of your own in DATABASE_URL. ADMIN_TOKEN is the
first manager's token, and has to have at least 16 bytes.

```sh
stet build
export ADMIN_TOKEN=$(openssl rand -hex 16)
kit/bin/with-database tmp/main &
until curl -fs -o /dev/null 127.0.0.1:8080/healthz; do sleep 1; done
api() { curl -sS -X "$1" "127.0.0.1:8080$2" -H "Authorization: Bearer $ADMIN_TOKEN" ${3:+--json} ${3:+"$3"}; echo; }
```

In this example the manager acts as the warden and the guide too. It starts from an empty database,
so ids count from 1. First map three places and the trails between them, and allow 30 minutes from a
hut down to -20 °C. Each `POST` replies with its id, as in `{"id":1}`, and these `PUT`s have no
reply.

```sh
api POST /places '{"name": "Lodge", "has_hut": true, "is_viewing_spot": false}'
api POST /places '{"name": "Fell", "has_hut": false, "is_viewing_spot": true}'
api POST /places '{"name": "Cabin", "has_hut": true, "is_viewing_spot": false}'
api POST /trails '{"name": "Fell track", "from_id": 1, "to_id": 2, "minutes": 25}'
api POST /trails '{"name": "Ridge", "from_id": 2, "to_id": 3, "minutes": 10}'
api POST /trails '{"name": "River", "from_id": 3, "to_id": 1, "minutes": 30}'
api PUT /limits '{"bands": [{"down_to_celsius": -20, "minutes": 30}]}'
```

A new hut or trail is closed until someone reports it open. Report them all, and a clear sky over
Fell. Then plan two hours from Lodge at -18 °C, leaving now.

```sh
for id in 1 3; do api PUT /places/$id/hut '{"is_open": true}'; done
for id in 1 2 3; do api PUT /trails/$id/condition '{"is_open": true}'; done
api PUT /places/2/sky '{"gaps": [{"starts_at": "2027-01-01T00:00:00Z", "ends_at": "2099-01-01T00:00:00Z"}]}'
api POST /outings '{"start_id": 1, "tour_minutes": 120, "celsius": -18}'
```

The offer goes to Fell by the Fell track, and has 70 minutes of viewing. Your times will differ.

```json
{"id":1,"guide_id":1,"start_id":1,"spot_id":2,"celsius":-18,"limit_minutes":30,
 "tour_minutes":120,"travel_minutes":50,"viewing_minutes":70,"clear_minutes":70,"clear_minutes_now":70,
 "departs_at":"2027-01-09T18:00:00.000Z","arrives_at":"2027-01-09T18:25:00.000Z",
 "turnaround_at":"2027-01-09T19:35:00.000Z","ends_at":"2027-01-09T20:00:00.000Z",
 "way_out":[{"trail_id":1,"from_id":1,"to_id":2,"minutes":25}],
 "way_home":[{"trail_id":1,"from_id":2,"to_id":1,"minutes":25}],"warnings":[]}
```

Now the Fell track closes behind the group, and the guide's next poll lists the outing with a
warning. From here on, `…` stands for the fields that are shown above.

```sh
api PUT /trails/1/condition '{"is_open": false}'
api GET /warnings
```
```json
{"outings":[{…,"warnings":[{"type":"trail_closed","trail_id":1}]}]}
```

The guide turns back from Fell, and is sent home by Cabin. That way is safe, so the warning is gone.

```sh
api PUT /outings/1/turn-back '{"from_id": 2}'
```
```json
{…,"turn_back":{"goal":"home","from_id":2,"to_id":1,
 "legs":[{"trail_id":2,"from_id":2,"to_id":3,"minutes":10},{"trail_id":3,"from_id":3,"to_id":1,"minutes":30}],
 "minutes":40,"leaves_at":"2027-01-09T18:30:00.000Z","arrives_at":"2027-01-09T19:10:00.000Z",
 "leave_by":"2027-01-09T19:20:00.000Z"},"warnings":[]}
```

Once the group is home, the guide ends the outing, which has no reply. The last line stops the
service. Its database is kept, so the ids will be different if you run the example again.

```sh
api DELETE /outings/1
kill $!
```

### Upgrading
**Stop every old copy before upgrading.** One that's left running keeps serving the upgraded
database, and drops safety warnings. The new build migrates the database as it starts, and opens all
that older builds saved. From then on they refuse to start on it, so going back takes a backup.

## Routes
All but `/healthz` need a bearer token. A manager may do all that a warden may. "Anyone" is any
account. A list takes `limit` and `after`, which is the last page's `next`. A write may have an
`Idempotency-Key` header, so that it's safe to repeat.

`/healthz` gives 503 while the database refuses connections, or takes over 3 s to answer, and
otherwise 200. Each check briefly opens a connection of its own, so leave Postgres room for that.

| Route | Who | Body |
|-|-|-|
| `POST /accounts` | manager | `name`, and `role`: `guide`, `warden` or `manager` |
| `GET /accounts` | manager | |
| `POST /accounts/:id/token` | manager | None. Each call gives a new token, and ends the last. |
| `POST /places`, `PUT /places/:id` | manager | `name`, `has_hut`, `is_viewing_spot` |
| `POST /trails` | manager | `name`, `from_id`, `to_id`, `minutes` |
| `PUT /trails/:id` | manager | `name`, `minutes` |
| `PUT /limits` | manager | `bands`, each with `down_to_celsius` and `minutes` |
| `PUT /places/:id/hut` | warden | `is_open`, `made_at` (as it begins to arrive) |
| `PUT /trails/:id/condition` | warden | `is_open`, `delay_minutes` (0), `made_at` (as it begins to arrive) |
| `PUT /places/:id/sky` | warden | `gaps`, each with `starts_at` and `ends_at`. They mustn't overlap. |
| `GET /places`, `/trails`, `/limits`, `/places/:id/sky` | anyone | |
| `POST /outings` | anyone | `start_id`, `tour_minutes`, `celsius`, `departs_at` (now), `least_clear_minutes` (15), `group_limit_minutes` (none) |
| `GET /outings`, `/outings/:id` | its guide, or a manager | |
| `PUT /outings/:id/temperature` | its guide | `celsius`. The reply is the outing, judged at that temperature. |
| `PUT /outings/:id/turn-back` | its guide | `from_id`, `leaves_at` (now), `goal`: `home` (the default) or `shelter`. The reply is the outing. |
| `DELETE /outings/:id/turn-back` | its guide | None. It takes back the turn-back and the `cut_off`, if there are any. |
| `GET /warnings` | anyone | None. It lists the caller's own spoiled outings. |
| `DELETE /outings/:id` | its guide | None. It ends the outing, once the group is home. |

Account 1 is the admin, whose only token is ADMIN_TOKEN. To replace it, change that setting and
restart. Asking for a new one gets a 409 whose `code` is `token_is_a_setting`.

### Offers and warnings
If there's no outing to offer, the reply is a 409 whose `code` is the first that applies of
`too_cold`, `start_too_far_from_hut` and `no_clear_sky_in_reach`. Before any search, a request can
be refused with a 400 for `bad_departure` or `unknown_start`, or a 409 for `too_many_outings`.

An outing's route, `viewing_minutes` and `clear_minutes` stay as they were offered. Its travel
minutes, arrival, turnaround, limit and warnings follow the current reports and limits. Its
`clear_minutes_now` are those between its current `arrives_at` and `turnaround_at`, by the spot's
current gaps, and are 0 if it's no longer a viewing spot. Its `warnings` each have a `type`:

| Type | Meaning |
|-|-|
| `trail_closed` | The route's trail `trail_id` is closed. |
| `too_far_from_hut` | Part of the route's trail `trail_id` is beyond the limit. |
| `start_too_far_from_hut` | The start is beyond the limit. |
| `too_cold` | The limits no longer reach down to the outing's temperature. |
| `over_time` | The planned viewing would now overrun the tour by `minutes`. Keep to the new `turnaround_at`. |
| `view_lost` | `clear_minutes_now` is below the `least_clear_minutes` that the guide planned with. |
| `no_time_at_spot` | The ride there and back now takes the whole tour or more, so don't set out. |
| `hut_closed` | The way to shelter ends at `place_id`, which no longer has an open hut. |
| `cut_off` | The guide was refused a way from `place_id`, and no open trails lead from there to an open hut. |

### Reports that arrive late
A trail's or a hut's report may give `made_at`. If that's left out or in the future, the report was
made when its request began to arrive. One that says open gets a 409 for `stale_report`, and changes
nothing, if any report already taken for that trail or hut was made later. A closure is always
taken. `reported_at` is when the last report was saved.

**A report that's held up before it reaches the service can only be caught by its `made_at`,** so a
warden's app should always send that. The service first sees a request once all of its headers have
arrived, so that includes a delay in those, or in a proxy that waits for the whole request. Each
copy of the service goes by its own clock, so keep those in step.

### A group's own limit
`group_limit_minutes` is how far this group may be from an open hut, from 1 to 1,440. It's sent with
the outing as it was given, and can't be edited. `limit_minutes` is what the offer, the warnings and
turning back go by: the group's limit, or the table's for the current temperature if that's less.
Below the coldest band it's too cold for every group, and there's no `limit_minutes`.

### Turning back
The group is given the quickest way to the outing's start that stays within the limit, however long
that is. If there's none, if it's too cold for any limit, or if the guide asks for `shelter`, it's
given the quickest way to the nearest open hut, which may be beyond the limit. Of equally near huts
that's the outing's start, and otherwise the one that was mapped first. Its goal is `shelter` even
if it ends at the start.

Before any search, a request can be refused with a 400 for `unknown_place` or `bad_time`, which
changes nothing. A `leaves_at` is a bad time if it's both before the departure and more than an hour
ago, or if it's over 366 days ahead. Left out, it's never refused.

If no open hut can be reached, the reply is a 409 for `cut_off`, and any earlier way stays. The
outing remembers that place, and has the warning `cut_off`, beside any others, whenever no open
trails lead from there to an open hut. A later `cut_off` replaces the place. Being given a way
forgets it, and so does `DELETE /outings/:id/turn-back`.

An outing that's been given a way has a `turn_back`, with the `goal` that was given, `from_id`,
`to_id`, `legs`, `minutes`, `leaves_at` and `arrives_at`. A way home also has `leave_by`, the latest
time to leave and be home as the tour ends. The outing's other fields are the record of the offer,
and its warnings are now about that way.

| Goal | Its warnings |
|-|-|
| Either | `trail_closed`, `too_far_from_hut` and `too_cold` |
| `home` | `start_too_far_from_hut`, and `over_time` with the `minutes` by which it arrives after the tour ends, rounded up |
| `shelter` | `hut_closed` |

The offered route is still watched until the clock reaches `leaves_at`, and throughout if that's
before `departs_at`. Meanwhile the outing also has that route's `trail_closed`, `too_far_from_hut`
and `start_too_far_from_hut`, with none listed twice.

## What's proved, and what's tested
These are **proved** for every map, forecast and table of limits.
- **An offer is safe.** It follows open trails, and at every second of the ride, open trails lead to
  an open hut within both the table's limit and the group's. Travel and viewing fit the tour. Colder
  weather never allows more.
- **It's the best.** Its clear minutes are inside the reported gaps, and no safe trip that views
  from one spot has more, by the forecast when it's planned. If the planner refuses, its reason is
  true.
- **A way back is the quickest** safe way home, if the guide wants that and there is one, and
  otherwise the quickest open way to an open hut. The search finds none only if there is none.
- **A guide is sent what was found,** whatever has been reported since, at the trails' current
  minutes. A group that leaves at the turnaround time, or at `leave_by`, is home as the tour ends.
- **An outing has a warning exactly when that's true,** as the tables above give it. So a way back
  hides no closure on the offered route before `leaves_at`. Of the outings that `GET /warnings`
  reads, it lists just those with a warning. If nothing has changed, an offer has none.
- **A late report is refused** exactly when it says open and was made before the latest one.

The proofs have these **limits and assumptions.**
- They go by the reports and by the times that the guide gave, and not by where the group is. So a
  group that's overdue isn't warned of that, and one that leaves later than it said is no longer
  warned about the offered route. A way to shelter may be beyond both limits.
- They stop short of the SQL statements and of writing the JSON, and they don't rule out a 500. They
  rely on the claims of Stet's libraries, such as its search for shortest paths.
- That a fresh offer has no warnings assumes that planning and sending read the same sky. A way
  back's times are proved for rides of up to 2,000 years.
- Some rules are checked as the service runs. The database refuses to delete a trail, move its ends
  or change anything of a saved outing but its temperature, and the proofs of what's sent rely on
  that. It also refuses to store a token for the admin. The order of the table of limits, and that a
  spot's gaps don't overlap, are checked whenever they're saved, or read to plan or send an outing.

These are **only tested.**
- Saving rows, reading them and handing them to the proved functions. That includes adding delays,
  finding huts, spots and gaps in the order that breaks ties, saving a corrected temperature,
  matching a way back to its outing, remembering and forgetting where a group was cut off, and
  noting when a report began to arrive and keeping the latest time.
- The JSON, each refusal's `code`, defaults, the refusals before a search, and that no warning is
  listed twice. Every field of the server's outings is compared with a plain model that tries every
  route, as conditions change, and each search alone is compared with it on 20,000 maps.
- Who may do what, and that an ended token is refused, even in a request that's on its way. No reply
  tells another guide or a warden of an outing, except that ids count all that have been planned.
- Races, slow reports, retries, crashes, upgrades, that an older build doesn't start, and
  `/healthz`.
- The largest map that the quotas allow. On four cores a plan takes about 0.1 s there, and turning
  back takes less. 100 guides who ask at once all have their plans in about 4 s, but that can be
  18 s if they send idempotency keys. A guide's 100 outings with the longest ways back are listed in
  about half a second.

To check all of this, run `stet prove --thorough` and then `stet test --thorough --scripts`.

## The code
NOTES.md has the rules that must always hold, and the smaller ones that aren't given here.

| In src/ | What it has |
|-|-|
| main, access, database | Startup, who may reach which rows, and the tables |
| accounts, places, trails, limits, forecasts, outings | The handlers, with their statements |
| inputs, reports | Inputs that handlers share, and the rule for late reports |
| terrain, shelter, cold, sky, outing | The rules on plain values: quickest rides, acceptable trails, limits, clear minutes and routes |
| search, planner, trips | The search that offers and ways back share, the choice of an offer, and the trips that its proof sets it against |
| turn_back/ | Turning back: its handlers, statements, search (way_back), saved row and reply |
| conditions, saved_outing, saved_route | The current map, and saved outings and routes as they're found on it |
| warnings | Which warnings an outing gets, starting at `for_outing` |
| outing_view | An outing as it's sent. The rules and theorems about that are in outing_view/. |
| scenes/ | Tests of the whole server, with a file for each subject, and helpers/ for what they share |
| Other .tests files | Tests of the module beside them, and the plain model in plain_model and plain_service |

The scripts in test/ run the built program on the largest map, and while its database is down.
