// The requests that scenes send. Unless a scene says who sends one, it's the first manager.
import json { Json }
import sql
import server/db
import server/scenarios { Reply, TestClient }
import ./ids { fell, lodge }
import ./setup { manager, today_at }

// ## The map and its reports

pub fn place_body(name: Str, has_hut: Bool = false, is_viewing_spot: Bool = false) -> Text {
  json.object()
    .put("name", name)
    .put("has_hut", has_hut)
    .put("is_viewing_spot", is_viewing_spot)
    .finish()
}

pub fn add_place(name: Str, has_hut: Bool = false, is_viewing_spot: Bool = false) -> Int {
  manager().post("/places", place_body(name, has_hut, is_viewing_spot)).int_at("id")
}

pub fn correct_place(
  id: Int,
  name: Str,
  has_hut: Bool = false,
  is_viewing_spot: Bool = false,
) -> Reply {
  manager().put("/places/{id}", place_body(name, has_hut, is_viewing_spot))
}

pub fn post_trail(from_id: Int, to_id: Int, minutes: Int) -> Reply {
  ends = json.object().put("from_id", from_id).put("to_id", to_id)
  manager().post("/trails", ends.put("name", "Track").put("minutes", minutes).finish())
}

pub fn correct_trail(id: Int, name: Str, minutes: Int, caller: TestClient = manager()) -> Reply {
  caller.put("/trails/{id}", json.object().put("name", name).put("minutes", minutes).finish())
}

data Report is Json { is_open: Bool, delay_minutes: Int? = none, made_at: Text? }

pub fn report_hut(
  id: Int,
  is_open: Bool,
  warden: TestClient = manager(),
  made_at: Text? = none,
) -> Reply {
  warden.put("/places/{id}/hut", json.encode(Report { is_open, made_at }))
}

pub fn report_trail(
  id: Int,
  is_open: Bool,
  delay: Int? = none,
  warden: TestClient = manager(),
  made_at: Text? = none,
) -> Reply {
  warden.put("/trails/{id}/condition", json.encode(Report {
    is_open,
    delay_minutes: delay,
    made_at,
  }))
}

pub fn gap(from: Str, until: Str) -> Text { gap_between(today_at(from), today_at(until)) }

pub fn gap_between(starts_at: Str, ends_at: Str) -> Text {
  json.object().put("starts_at", starts_at).put("ends_at", ends_at).finish()
}

pub fn sky_body(gaps: [Text]) -> Text { "\{\"gaps\":[{gaps.join(",")}]}" }

pub fn report_sky(id: Int, gaps: [Text], warden: TestClient = manager()) -> Reply {
  warden.put("/places/{id}/sky", sky_body(gaps))
}

// Each band is its coldest temperature and its minutes.
pub fn limits_body(bands: [(Int, Int)]) -> Text {
  items = bands.map(((celsius, minutes)) => {
    json.object().put("down_to_celsius", celsius).put("minutes", minutes).finish()
  })

  "\{\"bands\":[{items.join(",")}]}"
}

pub fn set_limits(bands: [(Int, Int)]) -> Reply { manager().put("/limits", limits_body(bands)) }

// ## Outings

// A request for an outing. The defaults suit every map but the valley.
pub data Wish is Json {
  start_id: Int = lodge,
  departs_at: Text = today_at("18:00"),
  tour_minutes: Int = 120,
  celsius: Int = -8,
  least_clear_minutes: Int? = none,
  group_limit_minutes: Int? = none,
}

pub fn plan(guide: TestClient, wish: Wish = Wish {}) -> Reply {
  guide.post("/outings", json.encode(wish))
}

pub fn correct_temperature(guide: TestClient, celsius: Int, id: Int = 1) -> Reply {
  guide.put("/outings/{id}/temperature", json.object().put("celsius", celsius).finish())
}

data Asked is Json { from_id: Int, leaves_at: Text?, goal: Text }

pub fn turn_back(
  guide: TestClient,
  from_id: Int = fell,
  leaves_at: Text? = today_at("19:00"),
  goal: Str = "home",
  id: Int = 1,
) -> Reply {
  guide.put("/outings/{id}/turn-back", json.encode(Asked { from_id, leaves_at, goal }))
}

pub fn take_back(guide: TestClient, id: Int = 1) -> Reply {
  guide.delete("/outings/{id}/turn-back")
}

// ## Behind the server's back

pub type OutingChange {}

pub fn update_outing(change: sql.Fragment<OutingChange>) {
  db.transaction(tx => tx.execute("update outing set celsius = -16, {change}"))
}
