# Notes

## What must always hold
1. **My guests are never too far from warmth.** Every point on an offered route or a way home,
   including the middle of a trail, is within the limit of an open hut, and within my group's own
   limit if I gave one. Colder weather never lets us go farther. Only a way to shelter may be beyond
   the limit.
2. **We're home on time.** Travel and viewing minutes add up to no more than the tour's length. If
   we leave at the turnaround time, or at a way home's `leave_by`, we're home as the tour ends.
3. **A closed trail never counts** as a way to shelter, and I'm never sent along one.
4. **I'm offered the safe outing with the most clear sky,** and the sky is forecast to be clear in
   those minutes. A fresh offer has no warnings, and its `clear_minutes_now` equals its
   `clear_minutes`. If I'm refused, the reason is true.
5. **I'm sent the outing that was offered,** even once I've turned back, apart from a temperature
   that I've corrected. Its limit and its warnings go by the last temperature that I gave.
6. **When I turn for home, I'm given the quickest safe way** whenever there is one, and otherwise
   the quickest way to an open hut. I'm refused as cut off only if I am.
7. **Whenever I ask, I'm warned of exactly what's wrong,** down to its trail and its minutes. That's
   a closure, a point beyond either limit, the cold, lateness, a lost view or no time at the spot,
   and the last two never hide a warning about safety. Once I've turned back it's what's wrong with
   that way, but asking for one never hides that my offered route is closed or beyond the limit
   before the time that I said we'd leave. Once I've been refused as cut off, my outing also says so
   while that's true, until I'm given a way or take it back.
8. **Everyone keeps to their role.** Only wardens and managers report conditions, and only managers
   set the limits. No other guide sees or ends my outing, and nobody else can correct its
   temperature or turn my group back.
9. **Once an account has a new token, its old one can do nothing,** even in a request that was
   already on its way. Only a transaction that had begun may finish, as if it had come first.
10. **A report that a trail or a hut is open never undoes one that was made later.**
11. **An older build that would drop a warning doesn't start** on an upgraded database.

## Other rules

### The map and its reports
- Trails take the same time in both directions, and meet only at places.
- Places and trails can be corrected or closed, but not deleted.
- A report stands until the next that's taken, however old it is, and that one replaces it. So a
  trail's report without a delay clears its delay, and a sky report replaces all of the spot's gaps.
  Outside its gaps a spot is cloudy.
- A hut's 404 comes before `stale_report`, and a manager's correction isn't a report.
- A null `made_at` or `group_limit_minutes` is the same as giving none.
- The quotas are 5,000 places, 20,000 trails, 24 gaps for a spot and 100 outings for a guide. A
  tour, a limit, a trail and a delay are each at most 1,440 minutes.

### Limits
- A limit is minutes of riding, so a slow trail puts a hut farther away. A point that's exactly at
  the limit is within it.
- A band applies from its own temperature up to the next band's. Temperatures are whole degrees
  Celsius, so round down. With no bands, nothing is offered.
- A table of limits that allows more minutes in colder weather is refused.

### Offers
- An offer returns to its start, by the trails that it took out. If the start is a viewing spot, the
  offer may have no ride at all.
- Of spots with equally many clear minutes, the nearer is offered, and then the one that was mapped
  first.
- All of the tour that isn't riding is viewing, including any wait for the clouds to part. No spare
  time is kept, so a guide who wants some asks for a shorter tour.
- A departure can't be in the past, or more than 366 days ahead. It's planned on today's reports.
- A correction to the temperature is taken however cold it is, and may be warmer too.

### Warnings
- A warning covers the whole route or way back, even a part that the group has passed. It goes away
  when its cause does.
- A closed trail is only reported as closed, even if it's also too far from a hut. While it's too
  cold there's no limit, so nothing is reported as too far.
- `clear_minutes_now` counts the whole stay, even a part that has passed. So a sky report that
  leaves out a gap that's over can lose the view for a group that has already seen it.
- For an outing that an older build saved without `least_clear_minutes`, the view is lost below 15
  clear minutes, or below the outing's `clear_minutes` if that's less.
- An outing is watched until its guide ends it, even after the tour's time is up. It's then deleted.

### Turning back
- A group may turn back from any mapped place. One that's already at the start is only "home" if the
  start is within the limit.
- A way home's `leave_by` may be past, or even before the departure.
- A way back keeps its goal and its trails until the guide asks again. The new one replaces it at
  once, even if it leaves later. Until then it's the offered route that's watched beside it, and not
  the way that it replaced.
- A refusal gives the first reason that applies: no such outing of the caller's, then the place,
  then the time, and then `cut_off`.
- A `cut_off` doesn't use up an idempotency key, so a repeat is searched for afresh.

### Accounts
- Whoever asks for an account's new token is the one who's sent it. So a manager can act as a guide
  that way, and the guide's own token then stops working.
