// Mapping places and trails.
import server/scenarios
import ./helpers/ids { lodge_lake }
import ./helpers/maps { with_round_map }
import ./helpers/requests {
  add_place, correct_place, correct_trail, place_body, post_trail, report_hut, report_trail,
}
import ./helpers/setup { add_account, manager, with_server }

with scenarios

// ## Places

fn is_first_hut_open() -> Bool {
  manager().get("/places").json_at("items.0.is_hut_open") == "true"
}

test "a hut is closed until a warden reports it open" {
  with_server(() => {
    (warden, guide) = (add_account("ville", "warden"), add_account("aino", "guide"))
    (hut, fork) = (add_place("Kota", has_hut: true), add_place("Fork"))
    expect report_hut(hut, true, guide).status() == 403 and not is_first_hut_open()
    expect report_hut(hut, true, warden).status() == 204 and is_first_hut_open()
    expect report_hut(hut, false, warden).status() == 204 and not is_first_hut_open()
    expect report_hut(fork, true, warden).status() == 404
    expect warden.post("/places", place_body("Lake")).status() == 403
    expect manager().post("/places", place_body("Kota")).status() == 409
  })
}

test "renaming a place leaves its hut open, and removing the hut closes it" {
  with_server(() => {
    hut = add_place("Kota", has_hut: true)
    _ = report_hut(hut, true)
    expect correct_place(hut, "Laavu", has_hut: true).status() == 204
    expect is_first_hut_open() and manager().get("/places").text_at("items.0.name") == "Laavu"
    for has_hut in [false, true] {
      expect correct_place(hut, "Laavu", has_hut).status() == 204
      expect not is_first_hut_open()
    }

    expect correct_place(add_place("Fork"), "Laavu").status() == 409
  })
}

test "a place's name has from 1 to 100 characters, however many bytes those take" {
  with_server(() => {
    for (length, status) in [(100, 201), (101, 400), (0, 400)] {
      expect manager().post("/places", place_body("ä".repeat(length))).status() == status
    }
  })
}

// ## Trails

test "a trail joins two places, and takes from a minute to a day" {
  with_server(() => {
    (here, there) = (add_place("Lodge"), add_place("Lake"))
    for minutes in [1, 1440] { expect post_trail(here, there, minutes).status() == 201 }
    for minutes in [0, 1441] { expect post_trail(here, there, minutes).status() == 400 }
    for end in [here, 99] { expect post_trail(here, end, 10).status() == 400 }
    expect manager().get("/trails").int_at("items.size") == 2
  })
}

test "a trail is closed until it's reported open, and a correction keeps its condition" {
  with_server(() => {
    (warden, guide) = (add_account("ville", "warden"), add_account("aino", "guide"))
    id = post_trail(add_place("Lodge"), add_place("Lake"), 10).int_at("id")
    expect report_trail(id, true, 0, guide).status() == 403
    expect report_trail(id, true, -1, warden).status() == 400
    expect report_trail(99, true, 0, warden).status() == 404
    expect guide.get("/trails").json_at("items.0.is_open") == "false"

    expect report_trail(id, true, 5, warden).status() == 204
    expect correct_trail(id, "River", 12, warden).status() == 403
    expect correct_trail(id, "River", 12).status() == 204
    listed = guide.get("/trails")
    expect listed.json_at("items.0.is_open") == "true"
    expect listed.int_at("items.0.minutes") == 12 and listed.int_at("items.0.delay_minutes") == 5
  })
}

test "a delay is at most a day" {
  with_round_map(_ => {
    expect report_trail(lodge_lake, true, delay: 1440).status() == 204
    expect report_trail(lodge_lake, true, delay: 1441).status() == 400
  })
}
