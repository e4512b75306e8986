# Notes

## Open questions
None.

## What must always hold
1. My guests are never too far from warmth. Every point on an offered route, including the middle
   of a trail, is within the limit of an open hut. A way to shelter isn't an offer.
2. We're home on time. Travel and viewing minutes add up to no more than the tour's length.
3. A closed trail never counts as a way to shelter, and I'm never sent along one.
4. If a closure spoils my outing, I'm warned the next time that I ask. Once I've turned back, that's
   if it spoils my way back, or the offered route while that's still watched.
5. Colder weather never lets us go farther from a hut.
6. Only wardens and managers report conditions, only managers set the limits, and no other guide
   sees or ends my outing.
7. I'm sent the outing that was offered, apart from a temperature that I've corrected. If we leave
   at its turnaround time, we're home as the tour ends.
8. I'm offered the safe outing with the most clear sky, and the sky is forecast to be clear in those
   minutes. If I'm refused, the reason is true.
9. Every warning is true, down to its trail and its minutes.
10. Once an account has a new token, its old one can do nothing, even in a request that was already
    on its way. Only a transaction that had begun may finish, as if it had come first.
11. My outing's limit and warnings go by the last temperature that I gave, and nobody else can
    change it.
12. Unless I've turned back, I'm warned exactly when the view is lost or there's no time at the
    spot, and that never hides a warning about safety.
13. A fresh offer has no warnings, and its `clear_minutes_now` equals its `clear_minutes`.
14. When I turn for home, I'm given the quickest safe way whenever there is one, and otherwise the
    quickest way to an open hut. It never uses a closed trail, and I'm refused as cut off only if I
    am.
15. Once I've turned back, I'm warned of exactly what's wrong with that way, beside any warnings by
    rules 19 and 20. If I leave at `leave_by`, I'm home as the tour ends.
16. Nobody else can turn my group back, and turning back never changes what was offered.
17. If I give my group a limit, I'm never offered a route, or a way home, that goes beyond it.
18. If a later report puts part of our route beyond my group's limit, I'm warned the next time that
    I ask.
19. Asking for a way back never hides a closure on my route before the time that I said we'd leave.
20. Once I've been refused as cut off, my outing says so while that's true, until I'm given a way or
    take it back.
21. A report that a trail or hut is open never undoes one that was made later.
22. An older build that would drop a warning doesn't start on an upgraded database.

## Other rules
- No weather service is called. Wardens enter the sky, and guides the temperature.
- Warnings aren't pushed, so a guide's app has to poll for them.
- A limit is minutes of riding, so a slow trail puts a hut farther away.
- Trails take the same time in both directions, and meet only at places.
- A new hut or trail is closed until someone reports it open.
- A report stands until the next that's taken, however old it is, and that one replaces it. So a
  trail's report without a delay clears its delay, and a sky report replaces all of the spot's gaps,
  which mustn't overlap. Outside its gaps a spot is cloudy.
- A `made_at` that's after its request began to arrive counts as in the future. A null is the same
  as giving none. A hut's 404 comes before `stale_report`, and a manager's correction isn't a
  report.
- Places and trails can be corrected or closed, but not deleted, and a trail's ends can't be moved.
- A band applies from its own temperature up to the next band's. Temperatures are whole degrees
  Celsius, so round down. Below the coldest band, or with no bands, nothing is offered.
- A table of limits that allows more minutes in colder weather is refused.
- A point that's exactly at the limit is within it.
- A group's own limit stays with its outing, can't be edited, and affects no other outing. One
  that's above the table's is taken and sent back as given, and applies whenever the table allows
  that much. A null is the same as giving none.
- An offer returns to its start, by the trails that it took out. The start has to be within the
  limit too. If it's a viewing spot, the offer may have no ride at all.
- The offer is the spot with the most clear minutes during the stay. A tie goes to the nearer spot,
  and then to the one that was mapped first.
- All of the tour that isn't riding is viewing, including any wait for the clouds to part. No spare
  time is kept, so a guide who wants some asks for a shorter tour.
- A departure can't be in the past, or more than 366 days ahead. It's planned on today's reports.
- A refusal gives the first reason that applies: the cold, then the start, and then the sky.
- An outing's route, `viewing_minutes` and `clear_minutes` stay as they were offered. Its travel
  minutes, arrival, turnaround, `clear_minutes_now`, limit and warnings follow the current reports
  and limits.
- A correction to the temperature is taken however cold it is, and may be warmer too.
- `clear_minutes_now` counts the whole stay, even a part that has passed. So a sky report that
  leaves out a gap that's over can lose the view for a group that has already seen it.
- The view is lost while `clear_minutes_now` is below the guide's `least_clear_minutes`. For an
  outing that was saved without that, it's 15, or the outing's `clear_minutes` if that's less.
- There's no time at the spot while `travel_minutes` are at least `tour_minutes`.
- A warning covers the whole route or way back, even a part that the group has passed. It goes away
  when its cause does.
- A new way back replaces the last at once, even if it leaves later. Until then it's the offered
  route that's watched beside it, and not the way that it replaced.
- A closed trail is only reported as closed, even if it's also too far from a hut. While it's too
  cold there's no limit, even for a group with its own, so nothing is reported as too far.
- A group may turn back from any mapped place, even before the outing departs.
- A way home is given however long it is, so `leave_by` may be past, or even before the departure.
  A group that's already at the start is only "home" if the start is within the limit.
- A way to shelter is given if the guide asks for it, if it's too cold for any limit, or if there's
  no safe way home. It may be beyond the limit. Of equally near huts it goes to the outing's start,
  and otherwise to the one that was mapped first. Its goal is `shelter` even if it ends at the start.
- A way back keeps its goal and its trails until the guide asks again. Its minutes, `arrives_at`
  and `leave_by` follow the current reports. A refusal leaves the last way in place.
- A refusal to turn back gives the first reason that applies: no such outing of the caller's, then
  the place, then the time, and then `cut_off`.
- A `cut_off` doesn't use up an idempotency key, so a repeat is searched for afresh.
- An outing is watched until its guide ends it, even after the tour's time is up. It's then deleted.
- Being overdue gives no warning, and a manager's `GET /warnings` lists only their own outings.
- A closed hut at home matters only through the limit, so a way home never has `hut_closed`.
- Outings are numbered from one counter, so a guide's own ids show how many others were planned.
- Whoever asks for an account's new token is the one who's sent it. So a manager can act as a guide
  that way, and the guide's own token then stops working.
- `/healthz` gives 503 within five seconds of the database refusing connections, and 200 again once
  that's back.
- A rush of plans may be slower if they have idempotency keys.
- The quotas are 5,000 places, 20,000 trails, 24 gaps for a spot and 100 outings for a guide. A tour,
  a limit, a trail and a delay are each at most 1,440 minutes.
