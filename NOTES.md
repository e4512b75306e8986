# Notes

## Open questions
SPEC.md is a brief, so these were decided without the owner.

- **Where does the weather come from?** No weather service is named, so none is called. Wardens
  enter each viewing spot's gaps in the clouds, and a guide gives the coldest temperature that they
  expect on the tour. The service takes the guide's word for it.
- **Should a warning be pushed?** No channel is named, so a guide's app has to ask for its warnings.
- **Should a warden's report expire?** It stands until the next one, however old it is.
- **Is the limit a time or a distance?** It's minutes of riding, so a slow trail puts a hut farther
  away.

## What must always hold
1. My guests are never too far from warmth. Every point on an offered route, including the middle
   of a trail, is within the limit of an open hut.
2. We're home on time. Travel and viewing minutes add up to no more than the tour's length.
3. A closed trail never counts as a way to shelter, and I'm never sent along one.
4. If a closure spoils my outing, I'm warned the next time that I ask.
5. Colder weather never lets us go farther from a hut.
6. Only wardens and managers report conditions, only managers set the limits, and no other guide
   sees or ends my outing.

## Other rules
- Trails take the same time in both directions, and meet only at places.
- A new hut or trail is closed until someone reports it open.
