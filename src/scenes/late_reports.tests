// Reports on trails and huts that arrive out of order.
import json
import sql
import tasks
import server/scenarios { Reply, TestClient, kill, start, wait }
import ./helpers/ids { cabin, lake, lake_fell, lodge, lodge_lake }
import ./helpers/maps { with_noon_outing, with_round_map }
import ./helpers/replies { expect_refusal, over_time, too_far_from_hut, warnings_for }
import ./helpers/requests {
  correct_place, correct_trail, post_trail, report_hut, report_trail, set_limits,
}
import ./helpers/setup { add_account, before_cut_offs, manager, set_clock, today_at, with_upgrade }

with scenarios

// What a report is about: the trail from the lake to the fell, or the cabin's hut.
type Subject = trail | hut

fn Subject.report(self, warden: TestClient, is_open: Bool, made_at: Text? = none) -> Reply {
  match self {
    :trail => report_trail(lake_fell, is_open, warden: warden, made_at: made_at)
    :hut => report_hut(cabin, is_open, warden, made_at)
  }
}

fn Subject.listing(self) -> Text {
  match self {
    :trail => manager().get("/trails").json_at("items.1")
    :hut => manager().get("/places").json_at("items.0")
  }
}

fn Subject.is_open(self) -> Bool {
  json.parse(@listing()).at(if self is :trail { "is_open" } else { "is_hut_open" }).bool()
}

test "a slow report that a trail or a hut is open doesn't undo a later closure" {
  with_noon_outing(guide => {
    (subject, slow) = (each(Subject.all), each(2s, 10s))
    (ville, kaisa) = (add_account("ville", "warden"), add_account("kaisa", "warden"))
    _ = set_limits([(-10, 20)])  // so that the route depends on the cabin's hut
    replies = tasks.map_index(2, at => {
      if at == 0 { return subject.report(ville.with_slow_body(slow), true) }
      wait(1s)
      subject.report(kaisa, false)
    })

    expect replies[1].status() == 204
    expect_refusal(replies[0], "stale_report")
    expect not subject.is_open() and not warnings_for(guide).is_empty()
    expect subject.report(ville, true).status() == 204
    expect subject.is_open() and warnings_for(guide).is_empty()
  })
}

test "an open report is judged by when it was made, and a closure is always taken" {
  with_noon_outing(_ => {
    (subject, ville) = (each(Subject.all), add_account("ville", "warden"))
    set_clock(today_at("18:20"))
    expect subject.report(ville, false, today_at("18:10")).status() == 204
    closed = subject.listing()
    expect closed.contains(`"reported_at":"2027-03-01T18:20:00`)
    expect_refusal(subject.report(ville, true, today_at("18:05")), "stale_report")
    expect subject.listing() == closed
    expect subject.report(ville, true, today_at("18:10")).status() == 204 and subject.is_open()

    expect subject.report(ville, false, today_at("18:00")).status() == 204
    kill()
    start([])
    expect_refusal(subject.report(ville, true, today_at("18:05")), "stale_report")
    expect not subject.is_open()

    for made_at in [
      "2099-01-01T00:00:00Z", "9999-12-31T23:59:59-23:00", "0000-01-01T00:00:00+23:00",
    ] {
      expect subject.report(ville, false, made_at).status() == 204 and not subject.is_open()
      expect subject.report(ville, true).status() == 204 and subject.is_open()
    }

    for made_at in ["soon", "", "2027-03-02"] {
      expect subject.report(ville, false, made_at).status() == 400 and subject.is_open()
    }
  })
}

test "a stale report doesn't clear a delay, and a null made_at is the same as none" {
  with_noon_outing(guide => {
    expect report_trail(lodge_lake, true, delay: 20).status() == 204
    expect_refusal(report_trail(lodge_lake, true, made_at: today_at("11:00")), "stale_report")
    expect warnings_for(guide) == [too_far_from_hut(lodge_lake), over_time(40)]

    undated = `{"is_open":true,"made_at":null}`
    expect manager().put("/trails/{lodge_lake}/condition", undated).status() == 204
    expect warnings_for(guide).is_empty()
  })
}

test "a manager's correction isn't a report, and doesn't forget one" {
  with_noon_outing(_ => {
    expect report_hut(cabin, false).status() == 204
    expect correct_place(cabin, "Cabin", has_hut: false).status() == 204
    expect report_hut(cabin, true, made_at: today_at("11:00")).status() == 404
    expect correct_place(cabin, "Cabin", has_hut: true).status() == 204
    expect_refusal(report_hut(cabin, true, made_at: today_at("11:00")), "stale_report")

    trail = post_trail(cabin, lake, 20).int_at("id")
    expect report_trail(trail, false, made_at: today_at("11:00")).status() == 204
    expect correct_trail(trail, "River", 12).status() == 204
    expect report_trail(trail, true, made_at: today_at("11:30")).status() == 204
  })
}

type Seconds = Int where 0 <= it <= 7

// Report n is begun n seconds into the test. It may say that it was made at another of those
// seconds, and its body takes `takes` seconds to arrive.
data Drawn { is_open: Bool, made: Seconds?, takes: Seconds }

test "in whatever order reports arrive, none that says open undoes a later one" (
  reports: [Drawn; 6],
  subject: Subject,
) {
  set_time_limit(120s)
  with_round_map(_ => {
    ville = add_account("ville", "warden")
    first = Clock.now() + 1s

    // The tenths keep any two from ending together, or a given time from tying with a beginning.
    begins = List.filled_by(6, at => first + at * 1s + 100ms)
    ends = List.filled_by(6, at => begins[at] + reports[at].takes * 1s + (at + 1) * 130ms)
    given = reports.map(report => report.made.map(seconds => first + seconds * 1s))
    replies = tasks.map_index(6, at => {
      wait(begins[at] - Clock.now())
      warden = ville.with_slow_body(ends[at] - begins[at])
      made_at: Text? = given[at].map(moment => "{moment}")
      subject.report(warden, reports[at].is_open, made_at)
    })

    var taken = List<Moment>(), is_open = true
    for at in List.filled_by(6, at => at).sorted_by(at => ends[at]) {
      made_at = if given[at] is some(said) and said < begins[at] { said } else { begins[at] }
      if reports[at].is_open and taken.any(other => other > made_at) {
        expect_refusal(replies[at], "stale_report")
      } else {
        expect replies[at].status() == 204
        taken.push(made_at)
        is_open = reports[at].is_open
      }
    }

    expect subject.is_open() == is_open
  })
}

test "reports that race are judged as if they'd come one at a time" {
  set_time_limit(120s)
  with_noon_outing(_ => {
    (subject, ville) = (each(Subject.all), add_account("ville", "warden"))
    set_clock(today_at("14:00"))
    replies = simulate(only: [], () => {
      tasks.map_index(2, at => subject.report(ville, at == 0, today_at("13:0{at}")))
    })

    expect replies[0].status() is 204 | 409 and replies[1].status() == 204
    expect not subject.is_open()
  })
}

test "a report from before an upgrade was made when it was saved" {
  rows: List<Sql> = [
    """
      insert into place (name, is_viewing_spot, has_hut, reported_at)
      values ('Cabin', false, true, '2027-03-01T07:00:00Z'), ('Lodge', false, true, null)
      """,
    """
      insert into trail (name, from_id, to_id, minutes, reported_at)
      values ('New', 1, 2, 25, null), ('Track', 1, 2, 25, '2027-03-01T07:00:00Z')
      """,
  ]

  with_upgrade(before_cut_offs, rows, () => {
    for subject in Subject.all {
      expect_refusal(subject.report(manager(), true, today_at("06:59")), "stale_report")
      expect subject.listing().contains(today_at("07:00"))
      expect subject.report(manager(), true, today_at("07:00")).status() == 204
    }

    // These two had no report.
    long_ago = "1999-01-01T00:00:00Z"
    expect report_trail(lodge_lake, true, made_at: long_ago).status() == 204
    expect report_hut(lodge, true, made_at: long_ago).status() == 204
  })
}

test "a repeated report is answered as it first was, and undoes nothing" {
  with_round_map(_ => {
    (subject, ville) = (each(Subject.all), add_account("ville", "warden"))
    retrying = ville.with_header("idempotency-key", "k")
    expect subject.report(retrying, true).status() == 204
    expect subject.report(ville, false).status() == 204
    expect subject.report(retrying, true).status() == 204 and not subject.is_open()
  })
}
