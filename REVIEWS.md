# Reviews

## 2027-01-09, at 77135fb
**No bug was found.**

### What was tried
All of it was over HTTP, on the built server and Postgres.
- A separate model, on 60 random maps with 120 steps each, as huts, trails, skies, limits and
  temperatures changed. It agreed on about 1,900 plans and 800 turn-backs, refusals included, and on
  `GET /warnings` after every step.
- The edges of a group's limit, unknown and repeated fields, odd names, huge ids, bad pages, and
  gaps from the year 0 to 9999. None gave a 500, or a wrong answer.
- A stranger, another guide, a warden and a manager on a guide's outing. Repeated and reused
  idempotency keys, 30 at once with one key, and 130 plans against the quota of 100.
- A restart, and `kill -9` amid plans. After the retries, no outing was lost or doubled.
- The largest map, with up to 100 guides at once, on one copy and on two. Every request succeeded,
  and 100 plans took about 4 s. But under heavy mixed load the slowest plan took 43 s, and the
  slowest turn-back 18 s. That was 100 guides planning, turning back and ending outings with no
  pause, beside about 60 reports a second. At about one report a second, those were 6 s and 5 s.

### For the owner to decide
The program does what README.md and NOTES.md say in each of these, but each could hurt someone. The
examples use TICKET.md's map, and its plan from Lodge at 18:00.

1. **Asking for a way back ahead of time hides closures on the way out.** Before setting out, the
   guide asks for `shelter` from Fell at 19:30. Lodge–Lake then closes. `GET /warnings` is empty,
   though the group has yet to ride that trail. Should the offer's route be watched until
   `leaves_at`?
2. **A group that set out early is refused a way to shelter.** Before 18:00,
   `{"from_id": 4, "goal": "shelter"}` gets 400 `bad_time`. The guide has to send a `leaves_at` of
   18:00 or later. Should one that's left out always be taken?
3. **Nobody is told that a group is overdue, and managers aren't told of spoiled outings.** An
   outing that's still open after its tour's end has no warning. A manager's `GET /warnings` is
   empty while a guide's route is closed, so they'd have to read every page of `GET /outings`.
4. **A report that a trail is open also clears its delay.** With a delay of 20 on Lodge–Lake, the
   outing has `too_far_from_hut` and `over_time`. After `{"is_open": true}` it has neither, and the
   turnaround moves from 19:15 back to 19:35. Should a warden have to give the delay?
5. **Reports never expire.** With every hut's and trail's report dated a year back, the same outing
   is offered, and nothing in it says how old they are.
6. **A manager can act as a guide, and that stops the guide's warnings.** A manager asked for the
   guide's new token, and ended the guide's outing with it. The guide's own `GET /warnings` got 401.
7. **A group's limit above the table's isn't used,** though TICKET.md says "in place of the
   table's". With 18 at -25 °C, `limit_minutes` is 12. That's the safer reading, and it's the open
   question in NOTES.md.

## 2027-01-09, at 00ad48d
**No bug was found in this build.** But an older build gives unsafe answers on its database, so read
case 8 before the next upgrade or rollback.

### What was tried
This looked where the review above didn't, over HTTP, on the built server and Postgres.
- Upgrades from three real older builds, with the old copy still serving, and going back to them.
  Saved outings and idempotency keys carried over. A dump and restore, and a new ADMIN_TOKEN.
- A database link that's cut at random, stalled or slow. No poll was wrongly empty, no acknowledged
  report was lost, and 600 plans that were retried with keys were each saved once. On a stalled
  link, calls got 503 within 12 s, and worked again when it was back.
- A key that's reused on another outing, trail, route or guide, or repeated after a refusal, the
  departure or the outing's end. Time zones, leap seconds and parts of a microsecond. An empty table
  of limits, and a rename to a name that's taken.
- The largest map, grown from four places through the API by parallel callers. Both quotas held
  exactly, paging gave each trail once, and a plan took under 0.1 s. Beside 400 polls at once, a
  closure took at most 1 s. Plans kept up while eight wardens replaced forecasts without a pause.
- A stranger's floods of `/healthz` and of bad tokens, and 300 stalled uploads. Guides were still
  served. So they were beside 60 lists of 36 MB at once, though the server then used 1 GB.

### For the owner to decide
These go on from the seven above, with the same map and plan.

8. **An older build serves the upgraded database, and drops safety warnings.** It does so whether it
   was left running or is started again, and its `/healthz` is 200. At startup it only logs that it
   lacks some steps and "serves anyway". src/database.stet names both harms below, but README.md
   and NOTES.md don't warn of them. Should such a build refuse to start, and should README.md say to
   stop every old copy first? See `stet doc MIGRATIONS`, on going back to an older build.
   - Plan with a group limit of 15, and give Cabin–Lodge a delay of 1. This build warns
     `too_far_from_hut`, and f56cc54 doesn't. Asked for home from Fell, f56cc54 sends the group by
     Lake–Fell, 17½ minutes from a hut, with no warning. That's against rules 17 and 18.
   - Plan with no group limit, turn back from Fell to `shelter`, and close Fell–Cabin. This build
     warns `trail_closed`, and 9fdf49e's `GET /warnings` is empty. That's against rule 4.
9. **A group that's cut off can look safe.** The guide has a way to shelter from Fell, but the group
   is at Lake, and both of Lake's trails close. Asking from Lake gets 409 `cut_off`, which leaves
   the last way in place. So the guide's `GET /warnings` is empty, and a manager who reads the
   outing sees no warning either. Should a `cut_off` be kept with the outing?
10. **A slow "open" report undoes a later closure.** One warden begins sending that Lake–Fell is
    open, over a slow link. A second later another closes it, and the guide is warned. Then the
    first report arrives. Both wardens get 204, the trail is open, and the warning is gone. An
    idempotency key doesn't prevent that, and `If-Match` and `If-Unmodified-Since` are ignored.
    Should a report say when it was made, or which one it replaces?
11. **Nobody is told that the hut at home has closed, if another is within the limit.** With a limit
    of 35, Lodge's hut closes. The outing has no warning, and turning back from Fell gives `home`,
    25 minutes to the closed hut, though Cabin is 10 away. Should that have `hut_closed`?
