// What scenes expect of replies.
import json
import server/scenarios { Reply, TestClient }

pub fn expect_refusal(reply: Reply, code: Str, status: Int = 409) {
  expect reply.status() == status and reply.text_at("code") == code
}

// ## Offers and ways back

pub fn leg(trail_id: Int, from_id: Int, to_id: Int, minutes: Int) -> Text {
  ends = json.object().put("trail_id", trail_id).put("from_id", from_id).put("to_id", to_id)
  ends.put("minutes", minutes).finish()
}

// Expects a new outing with no warnings, and with this spot, way out and minutes.
pub fn expect_route(offer: Reply, spot_id: Int, trail_ids: [Int], travel: Int, clear: Int) {
  expect offer.status() == 201 and offer.int_at("spot_id") == spot_id
  legs = offer.int_at("way_out.size")
  expect List.filled_by(legs, at => offer.int_at("way_out.{at}.trail_id")) == trail_ids
  expect offer.int_at("travel_minutes") == travel and offer.int_at("clear_minutes") == clear
  expect warnings_in(offer).is_empty()
}

// Expects the outing's `limit_minutes` and `group_limit_minutes`, or that they're left out.
pub fn expect_limits(sent: Reply, limit: Int?, group: Int?) {
  for (field, expected) in [("limit_minutes", limit), ("group_limit_minutes", group)] {
    match expected {
      some(minutes) => expect sent.int_at(field) == minutes
      none => expect not sent.body.contains("\"{field}\"")
    }
  }
}

// Expects the outing's way back to have this goal, end, trails and minutes.
pub fn expect_way(sent: Reply, goal: Str, to_id: Int, trail_ids: [Int], minutes: Int) {
  expect sent.status() == 200 and sent.text_at("turn_back.goal") == goal
  expect sent.int_at("turn_back.to_id") == to_id and sent.int_at("turn_back.minutes") == minutes
  legs = sent.int_at("turn_back.legs.size")
  expect List.filled_by(legs, at => sent.int_at("turn_back.legs.{at}.trail_id")) == trail_ids
  expect sent.contains("leave_by") == (goal == "home")
}

// ## Warnings

// Each warning as its exact JSON.
pub fn trail_closed(id: Int) -> Text { warning_with("trail_closed", "trail_id", id) }
pub fn too_far_from_hut(id: Int) -> Text { warning_with("too_far_from_hut", "trail_id", id) }
pub fn hut_closed(id: Int) -> Text { warning_with("hut_closed", "place_id", id) }
pub fn cut_off(id: Int) -> Text { warning_with("cut_off", "place_id", id) }
pub fn over_time(minutes: Int) -> Text { warning_with("over_time", "minutes", minutes) }
pub const start_too_far_from_hut: Text = `{"type":"start_too_far_from_hut"}`
pub const too_cold: Text = `{"type":"too_cold"}`
pub const view_lost: Text = `{"type":"view_lost"}`
pub const no_time_at_spot: Text = `{"type":"no_time_at_spot"}`

fn warning_with(kind: Str, field: Str, value: Int) -> Text {
  json.object().put("type", kind).put(field, value).finish()
}

pub fn warnings_in(reply: Reply, path: Str = "warnings") -> List<Text> {
  List.filled_by(reply.int_at("{path}.size"), at => reply.json_at("{path}.{at}"))
}

// The outing's warnings now. It also expects the guide's `GET /warnings` to list that outing just
// if there are any, and to list no other.
pub fn warnings_for(guide: TestClient, id: Int = 1) -> List<Text> {
  sent = guide.get("/outings/{id}")
  found = warnings_in(sent)
  expect guide.get("/warnings").json_at("outings")
    == if found.is_empty() { "[]" } else { "[{sent.body}]" }
  found
}
