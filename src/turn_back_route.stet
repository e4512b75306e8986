// Serves PUT /outings/:id/turn-back. These are the steps of the library's `change_then`, which
// can't save anything for a refusal, and one more, which remembers that a group is cut off.
import error
import json
import server/db { Tx }
import server/http { MaybeStaff }
import server/repeats
import ./access { Login, User }
import ./outings { Retreat }

type Call = http.Call<MaybeStaff<Login>>
data Inputs { id: Int, retreat: Retreat }
type Outcome = given_a_way | cut_off | repeat

const route = http.plan<http.Writes, Login, MaybeStaff<Login>>(
  "PUT /outings/:id/turn-back",
  User.checks,
  http.taken_by<Inputs>,
)

pub fn add(edit router: http.Router<Login>) { router.writes(route, serve) }

fn serve(call: Call) -> http.Response {
  key = repeats.key_sent(call)
  match db.transaction(tx => turn_around_once(call, edit tx, key)) {
    :given_a_way => show(call)
    :repeat => show(call).as_repeat()
    :cut_off => {
      // This leaves the request's key free, so a guide who sends it again is answered afresh.
      db.beside_the_request(() => db.transaction(tx => {
        sent = call.inputs<Inputs>()
        outings.save_cut_off(guide_of(call, edit tx), edit tx, sent.id, sent.retreat.from_id)
      }))

      fail error.conflict("No open trails lead from there to an open hut.", code: "cut_off")
    }
  }
}

fn guide_of(call: Call, edit tx: Tx) -> User { User.admit(call.verified(), (), edit tx) }

fn turn_around_once(call: Call, edit tx: Tx, key: repeats.Key?) -> Outcome {
  guide = guide_of(call, edit tx)
  sent = call.inputs<Inputs>()
  match tx.claim_key(key) {
    :first | :lapsed => {}
    :same(_) => return :repeat
    :different(conflict) => fail conflict
    :running => fail repeats.still_running()
    :unsettled => fail repeats.unsettled()
  }

  if not outings.turn_around(guide, edit tx, sent.id, sent.retreat) { return :cut_off }
  tx.remember("{sent.id}")
  :given_a_way
}

// The way has been saved, even if the outing or the guide's token has been ended since.
fn show(call: Call) -> http.Response {
  id = call.inputs<Inputs>().id
  found = db.snapshot(
    tx => outings.find_view(guide_of(call, edit tx), edit tx, id)
  ) catch error.Error { status: 401, .. } {
    none
  }

  view = found else {
    http.add_response_header("x-already-done", "1")
    fail error.conflict(
      "this was done, and there's no longer anything to show for it",
      code: "already_done",
    )
  }

  http.json(200, json.encode(view))
}
