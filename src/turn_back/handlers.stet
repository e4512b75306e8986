// A guide turns their group back, or takes that back. The group is given a *way back*, which is
// saved with the time that it leaves as the outing's *turn-back*. If no open hut can be reached,
// it's refused as *cut off*.
import error
import json { Json }
import server/db { Tx }
import server/http { MaybeStaff }
import server/repeats
import server/verbs { Verbs }
import ../access { Login, User }
import ../conditions
import ../outings { max_notice, own_plan }
import ./saved_turn_back { turn_back_of }
import ./statements { forget_cut_off, forget_turn_back, save_cut_off, save_turn_back }
import ./way_back { Goal }

pub fn add_routes(edit router: http.Router<Login>) {
  router.with(outings.search_options, group => group.writes(put_turn_back, turn_back))
  router.change("DELETE /outings/:id/turn-back", take_back)
}

data TurnBackRequest is Json { from_id: Int, leaves_at: Moment? = none, goal: Goal = :home }
type Outcome = given_a_way | cut_off | repeat

// Searches for a way back, and saves it as the outing's turn-back. It saves nothing if the group is
// cut off.
fn give_way_back(guide: User, edit tx: Tx, id: Int, request: TurnBackRequest) -> Outcome {
  // The search is given what the guide asked for, and what has just been read.
  claim before way_back.find(shelter, limits, tour, from, wanted) {
    wanted == request.goal and any conditions.load(_) returned now {
      shelter == now.shelter
        and limits == now.limits
        and now.place_at.get(request.from_id) == from
        and any own_plan(_, _, outing_id) returned plan {
          outing_id == id and tour == plan.tour(now)
        }
    }
  }

  // Nothing but the way that it finds is saved, so the last one stays if the group is cut off.
  claim before save_turn_back(_, _, outing_id, new) {
    outing_id == id
      and (request.leaves_at is none or request.leaves_at == new.leaves_at)
      and any way_back.find(shelter, _, _, _, _) returned some(way) {
        new == turn_back_of(way, shelter.map, new.leaves_at)
      }
  }

  // A place where the group was cut off is forgotten just when it's given a way.
  claim before forget_cut_off(_, _, outing_id) { outing_id == id and save_turn_back returned _ }
  claim if succeeds {
    if result is :given_a_way {
      forget_cut_off returned _
    } else {
      result is :cut_off and way_back.find returned none
    }
  }

  plan = own_plan(guide, edit tx, id)
  now = conditions.load(edit tx)
  from = now.place_at.get(request.from_id)
    else fail error.bad_request("That place isn't on the map.", code: "unknown_place")

  // A group may have set out early, so it can always leave now.
  leaves_at = request.leaves_at else now.time
  error.check(
    min(plan.departs_at, now.time - 1h) <= leaves_at <= now.time + max_notice,
    "That's both before the departure and over an hour ago, or it's over a year from now.",
    code: "bad_time",
  )

  way = way_back.find(now.shelter, now.limits, plan.tour(now), from, request.goal)
    else return :cut_off
  save_turn_back(guide, edit tx, id, turn_back_of(way, now.shelter.map, leaves_at))
  forget_cut_off(guide, edit tx, id)
  :given_a_way
}

// Forgets the turn-back, and the place where the group was cut off, if there is either.
fn take_back(guide: User, edit tx: Tx, id: Int) {
  _ = own_plan(guide, edit tx, id)
  forget_turn_back(guide, edit tx, id)
  forget_cut_off(guide, edit tx, id)
}

// ## The HTTP steps of turning back
// The library's `change_then` can't save anything for a refusal. So these are its steps, and one
// more, which remembers that a group is cut off.

type Call = http.Call<MaybeStaff<Login>>
data Inputs { id: Int, request: TurnBackRequest }

const put_turn_back = http.plan<http.Writes, Login, MaybeStaff<Login>>(
  "PUT /outings/:id/turn-back",
  User.checks,
  http.taken_by<Inputs>,
)

fn turn_back(call: Call) -> http.Response {
  key = repeats.key_sent(call)
  match db.transaction(tx => give_way_back_once(call, edit tx, key)) {
    :given_a_way => show(call)
    :repeat => show(call).as_repeat()
    :cut_off => {
      // This leaves the request's key free, so a guide who sends it again is answered afresh.
      db.beside_the_request(() => db.transaction(tx => {
        sent = call.inputs<Inputs>()
        save_cut_off(guide_of(call, edit tx), edit tx, sent.id, sent.request.from_id)
      }))

      fail error.conflict("No open trails lead from there to an open hut.", code: "cut_off")
    }
  }
}

fn guide_of(call: Call, edit tx: Tx) -> User { User.admit(call.verified(), (), edit tx) }

fn give_way_back_once(call: Call, edit tx: Tx, key: repeats.Key?) -> Outcome {
  guide = guide_of(call, edit tx)
  sent = call.inputs<Inputs>()
  match tx.claim_key(key) {
    :first | :lapsed => {}
    :same(_) => return :repeat
    :different(conflict) => fail conflict
    :running => fail repeats.still_running()
    :unsettled => fail repeats.unsettled()
  }

  outcome = give_way_back(guide, edit tx, sent.id, sent.request)
  if outcome is :given_a_way { tx.remember("{sent.id}") }
  outcome
}

// The way has been saved, even if the outing or the guide's token has been ended since.
fn show(call: Call) -> http.Response {
  id = call.inputs<Inputs>().id
  found = db.snapshot(
    tx => outings.find_view(guide_of(call, edit tx), edit tx, id)
  ) catch error.Error { status: 401, .. } {
    none
  }

  view = found else {
    http.add_response_header("x-already-done", "1")
    fail error.conflict(
      "this was done, and there's no longer anything to show for it",
      code: "already_done",
    )
  }

  http.json(200, json.encode(view))
}
