# Aurora Trails Near Shelter

An HTTP service on Postgres that finds snowmobile outings to clear skies, on which guests are never
too far along the trails from a warm hut. Managers map the trails and set a limit for each
temperature. Wardens report huts, trail conditions and gaps in the clouds. Guides get a route, a
turnaround time, and a warning if a closure spoils the outing.

## Running it
Postgres 14 or later has to be installed. This starts a development database, unless DATABASE_URL
names one, and listens on 127.0.0.1:8080, unless HOST and PORT say otherwise.

    stet build
    export ADMIN_TOKEN=$(openssl rand -hex 16)    # the first manager's token
    kit/bin/with-database tmp/main &

Once it's listening, map a lodge and a fell, and plan two hours at -18 °C:

    api() { curl -sS -X "$1" "127.0.0.1:8080$2" -H "Authorization: Bearer $ADMIN_TOKEN" ${3:+--json} ${3:+"$3"}; echo; }
    api POST /places '{"name": "Lodge", "has_hut": true, "is_viewing_spot": false}'
    api POST /places '{"name": "Fell", "has_hut": false, "is_viewing_spot": true}'
    api POST /trails '{"name": "Fell track", "from_id": 1, "to_id": 2, "minutes": 25}'
    api PUT /limits '{"bands": [{"down_to_celsius": -20, "minutes": 30}, {"down_to_celsius": -30, "minutes": 15}]}'
    api PUT /places/1/hut '{"is_open": true}'
    api PUT /trails/1/condition '{"is_open": true}'
    api PUT /places/2/sky '{"gaps": [{"starts_at": "2027-01-01T00:00:00Z", "ends_at": "2099-01-01T00:00:00Z"}]}'
    api POST /outings '{"start_id": 1, "tour_minutes": 120, "celsius": -18}'

The offer has 50 minutes of travel and 70 of viewing. Close the hut, and it's spoiled:

    api PUT /places/1/hut '{"is_open": false}'
    api GET /warnings

## Routes
All but `/healthz` need a bearer token. A manager may do all that a warden may. "Anyone" is any
account. A list takes `limit` and `after`, which is the last page's `next`. A write may have an
`Idempotency-Key` header, so that it's safe to repeat.

| Route | Who | Body |
|-|-|-|
| `POST /accounts` | manager | `name`, and `role`: `guide`, `warden` or `manager` |
| `GET /accounts` | manager | |
| `POST /accounts/:id/token` | manager | None. Each call gives a new token, and ends the last. |
| `POST /places`, `PUT /places/:id` | manager | `name`, `has_hut`, `is_viewing_spot` |
| `POST /trails` | manager | `name`, `from_id`, `to_id`, `minutes` |
| `PUT /trails/:id` | manager | `name`, `minutes` |
| `PUT /limits` | manager | `bands`, each with `down_to_celsius` and `minutes` |
| `PUT /places/:id/hut` | warden | `is_open` |
| `PUT /trails/:id/condition` | warden | `is_open`, `delay_minutes` (0) |
| `PUT /places/:id/sky` | warden | `gaps`, each with `starts_at` and `ends_at` |
| `GET /places`, `/trails`, `/limits`, `/places/:id/sky` | anyone | |
| `POST /outings` | anyone | `start_id`, `tour_minutes`, `celsius`, `departs_at` (now), `least_clear_minutes` (15) |
| `GET /outings`, `/outings/:id` | its guide, or a manager | |
| `GET /warnings` | anyone | None. It lists the caller's own spoiled outings. |
| `DELETE /outings/:id` | its guide | None. It ends the outing, once the group is home. |

If there's no outing to offer, the reply is a 409 whose `code` is `too_cold`,
`start_too_far_from_hut` or `no_clear_sky_in_reach`. An outing's `warnings` each have a `type`:

| Type | Meaning |
|-|-|
| `trail_closed` | The route's trail `trail_id` is closed. |
| `too_far_from_hut` | Part of the route's trail `trail_id` is beyond the limit. |
| `start_too_far_from_hut` | The start is beyond the limit. |
| `too_cold` | The limits no longer reach down to the outing's temperature. |
| `over_time` | The planned viewing would now overrun the tour by `minutes`. Keep to the new `turnaround_at`. |

## What's proved, and what's tested
These are proved for every map and table of limits that the planner can be given:
- An offered route joins the start and the spot along open trails, with no jumps. At every second of
  the ride, open trails lead to an open hut within the limit. Closed trails never count.
- Travel and viewing minutes add up to no more than the tour's length, and a group that leaves at
  the turnaround time is home as the tour ends.
- An outing has no warnings exactly when its trails are open, every point is within the limit, and
  it fits the tour. A closed trail on the route is always named.
- The limit is that of the temperature's band, and colder weather never allows more. That the
  manager's table is in order is checked each time that it's saved or read.

These are only tested:
- That an outing is found whenever there is one, and that it has the most clear minutes. The planner
  is compared with a plain model that tries every route.
- Reading the map from the database, saving a route, and writing the replies. The server's offers
  and warnings are compared with the same model.
- Who may do what, calls that race, retries and crashes.
- The largest map that the quotas allow, on which a plan takes about 0.1 s.

## The code
In src/, the rules use no database: terrain (quickest rides), shelter (acceptable trails), cold,
sky, outing, planner and warnings. conditions and saved_outing carry rows to them and back. accounts,
places, trails, limits, forecasts and outings have the routes, access says who may reach which rows,
and database has the tables. NOTES.md has the open questions and the smaller rules.
