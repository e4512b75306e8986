// Starting the server, and its health.
import error
import tasks
import server/db { Schema }
import server/scenarios { anonymous, becomes_true, run_command, set_peer, wait }
import server/test_db
import /src/database
import /src/main
import ./helpers/setup {
  before_cut_offs, before_group_limits, before_places, before_temperature_corrections,
  before_turning_back, manager, with_server, with_upgrade,
}

with scenarios

// ## Settings

test "without an ADMIN_TOKEN of 16 bytes, the program exits and says why" {
  test_db.run(main.main, database.Migrations.steps, autostart: false, () => {
    ended = run_command(each("", "ADMIN_TOKEN={"x".repeat(15)}"))
    expect ended.exit_code == 2 and ended.stderr.contains("ADMIN_TOKEN")
  })
}

// ## Health

test "/healthz fails within five seconds of losing the database, and recovers with it" {
  with_server(() => {
    expect anonymous().get("/healthz").status() == 200
    set_peer("sql", each(:down, :drop, :stall))
    lost_at = Clock.monotonic()
    expect becomes_true(5s, () => anonymous().get("/healthz").status() == 503)
    expect Clock.monotonic() - lost_at <= 5s

    wait(10m)
    expect tasks.map_index(3, _ => anonymous().get("/healthz").status()) == [503, 503, 503]
    set_peer("sql", :ok)
    expect becomes_true(5s, () => anonymous().get("/healthz").status() == 200)
    expect manager().get("/warnings").status() == 200
  })
}

// ## Older builds

// The migrations of a build that had only the first n.
type Older<n> {}
Older<n> is Schema { steps = copy database.Migrations.steps[..n] }

// Whether a build with these migrations gets past them, on the scene's database.
fn starts<S: Schema>() -> Bool {
  with db.Pool = db.new_pool() {
    var opened = test_db.of_scene()
    opened.migrate<S>() catch error.Error { status: 500, .. } { return false }
  }

  true
}

test "no build that drops warnings starts on a database that this one has upgraded" {
  older_build = each(before_temperature_corrections, before_group_limits, before_cut_offs)
  with_upgrade(older_build, [], () => {
    expect starts<database.Migrations>()
    expect not starts<Older<before_cut_offs>>()  // It takes stale reports too.
    expect not starts<Older<before_group_limits>>()
    expect not starts<Older<before_turning_back>>()
    expect not starts<Older<before_places>>()
  })
}

// This covers steps that are yet to be written. If an older build is right without the last few,
// mark those as ignorable, and count them here.
const ignorable_at_end = 0

type OneShort {}

OneShort is Schema {
  steps = copy database.Migrations.steps[..database.Migrations.steps.size - ignorable_at_end - 1]
}

test "no build starts that lacks a step which it needs" {
  with_server(() => { expect not starts<OneShort>() })
}
