# Reviews

## 2027-01-09, at 77135fb
**No bug was found.**

### What was tried
All of it was over HTTP, on the built server and Postgres.
- A separate model, on 60 random maps with 120 steps each, as huts, trails, skies, limits and
  temperatures changed. It agreed on about 1,900 plans and 800 turn-backs, refusals included, and on
  `GET /warnings` after every step.
- The edges of a group's limit, unknown and repeated fields, odd names, huge ids, bad pages, and
  gaps from the year 0 to 9999. None gave a 500, or a wrong answer.
- A stranger, another guide, a warden and a manager on a guide's outing. Repeated and reused
  idempotency keys, 30 at once with one key, and 130 plans against the quota of 100.
- A restart, and `kill -9` amid plans. After the retries, no outing was lost or doubled.
- The largest map, with up to 100 guides at once, on one copy and on two. Every request succeeded,
  and 100 plans took about 4 s. But under heavy mixed load the slowest plan took 43 s, and the
  slowest turn-back 18 s. That was 100 guides planning, turning back and ending outings with no
  pause, beside about 60 reports a second. At about one report a second, those were 6 s and 5 s.

### For the owner to decide
The program does what README.md and NOTES.md say in each of these, but each could hurt someone. The
examples use TICKET.md's map, and its plan from Lodge at 18:00.

1. **Asking for a way back ahead of time hides closures on the way out.** Before setting out, the
   guide asks for `shelter` from Fell at 19:30. Lodge–Lake then closes. `GET /warnings` is empty,
   though the group has yet to ride that trail. Should the offer's route be watched until
   `leaves_at`?
2. **A group that set out early is refused a way to shelter.** Before 18:00,
   `{"from_id": 4, "goal": "shelter"}` gets 400 `bad_time`. The guide has to send a `leaves_at` of
   18:00 or later. Should one that's left out always be taken?
3. **Nobody is told that a group is overdue, and managers aren't told of spoiled outings.** An
   outing that's still open after its tour's end has no warning. A manager's `GET /warnings` is
   empty while a guide's route is closed, so they'd have to read every page of `GET /outings`.
4. **A report that a trail is open also clears its delay.** With a delay of 20 on Lodge–Lake, the
   outing has `too_far_from_hut` and `over_time`. After `{"is_open": true}` it has neither, and the
   turnaround moves from 19:15 back to 19:35. Should a warden have to give the delay?
5. **Reports never expire.** With every hut's and trail's report dated a year back, the same outing
   is offered, and nothing in it says how old they are.
6. **A manager can act as a guide, and that stops the guide's warnings.** A manager asked for the
   guide's new token, and ended the guide's outing with it. The guide's own `GET /warnings` got 401.
7. **A group's limit above the table's isn't used,** though TICKET.md says "in place of the
   table's". With 18 at -25 °C, `limit_minutes` is 12. That's the safer reading, and it's the open
   question in NOTES.md.
