# Notes

## Open questions
SPEC.md is a brief, so these were decided without the owner.

- **Where does the weather come from?** No weather service is named, so none is called. Wardens
  enter each viewing spot's gaps in the clouds, and a guide gives the coldest temperature that they
  expect on the tour. The service takes the guide's word for it, and it can't be changed later. So a
  cold snap gives no warning, and the guide has to plan again. Wardens could report it instead.
- **Should losing the view give a warning?** If a spot clouds over, or a manager says that it's no
  longer a viewing spot, its outings get no warning and still show the clear minutes that were
  offered. So to keep groups away from a place, close its trails. Each could be a new warning.
- **What if a delay leaves no time at the spot?** The warning is `over_time`, as for a short delay,
  and the turnaround is then before the arrival, or even before the departure. There could be a
  warning that says not to go.
- **Should a warning be pushed?** No channel is named, so a guide's app has to ask for its warnings.
- **Should a warden's report expire?** It stands until the next one, however old it is. So a hut
  that was reported open last winter still counts as shelter.
- **Is the limit a time or a distance?** It's minutes of riding, so a slow trail puts a hut farther
  away.
- **May a guide know how many outings others plan?** Outings are numbered from one counter, so the
  gaps between a guide's own ids show that. They show nothing else about those outings.
- **May a manager act as someone else?** Whoever asks for an account's new token is the one who's
  sent it. So a manager can end a guide's outing that way, and the guide's own token stops working.
- **Should `/healthz` fail while the database is down?** It stays at 200, and the other routes give
  503. So whatever watches it won't notice that guides can't get their warnings.

## What must always hold
1. My guests are never too far from warmth. Every point on an offered route, including the middle
   of a trail, is within the limit of an open hut.
2. We're home on time. Travel and viewing minutes add up to no more than the tour's length.
3. A closed trail never counts as a way to shelter, and I'm never sent along one.
4. If a closure spoils my outing, I'm warned the next time that I ask.
5. Colder weather never lets us go farther from a hut.
6. Only wardens and managers report conditions, only managers set the limits, and no other guide
   sees or ends my outing.
7. I'm sent the outing that was offered, and if we leave at its turnaround time, we're home as the
   tour ends.
8. I'm offered the safe outing with the most clear sky, and the sky is forecast to be clear in those
   minutes. If I'm refused, the reason is true.
9. Every warning is true, down to its trail and its minutes.
10. Once an account has a new token, its old one can do nothing, even in a request that was already
    on its way. Only a transaction that had begun may finish, as if it had come first.

## Other rules
- Trails take the same time in both directions, and meet only at places.
- A new hut or trail is closed until someone reports it open.
- A report replaces the last one. So a trail's report without a delay clears its delay, and a sky
  report replaces all of the spot's gaps, which mustn't overlap. Outside its gaps a spot is cloudy.
- Places and trails can be corrected or closed, but not deleted, and a trail's ends can't be moved.
- A band applies from its own temperature up to the next band's. Temperatures are whole degrees
  Celsius, so round down. Below the coldest band, or with no bands, nothing is offered.
- A table of limits that allows more minutes in colder weather is refused.
- A point that's exactly at the limit is within it.
- An outing returns to its start, by the trails that it took out. The start has to be within the
  limit too. If it's a viewing spot, the offer may have no ride at all.
- The offer is the spot with the most clear minutes during the stay. A tie goes to the nearer spot,
  and then to the one that was mapped first.
- All of the tour that isn't riding is viewing, including any wait for the clouds to part. No spare
  time is kept, so a guide who wants some asks for a shorter tour.
- A departure can't be in the past, or more than 366 days ahead. It's planned on today's reports.
- A refusal gives the first reason that applies: the cold, then the start, and then the sky.
- An outing's route, `viewing_minutes` and `clear_minutes` stay as they were offered. Its travel
  minutes, arrival, turnaround, limit and warnings follow the current reports and limits.
- A warning covers the whole route, even a part that the group has passed, and goes away when its
  cause does. A change in the clouds gives no warning.
- A closed trail is only reported as closed, even if it's also too far from a hut. While it's too
  cold there's no limit, so nothing is reported as too far.
- An outing is watched until its guide ends it, even after the tour's time is up. It's then deleted.
- The quotas are 5,000 places, 20,000 trails, 24 gaps for a spot and 100 outings for a guide. A tour,
  a limit, a trail and a delay are each at most 1,440 minutes.
