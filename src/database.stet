// The tables, and whether their database is up. Every statement is checked against them.
import tasks
import server/db
import server/db_rules
import server/idempotency_sql

// This makes a connection of its own. One from the server's pool could outlast a refusal of new
// ones, as in a shutdown that waits for its clients, and could be slow to get in a rush.
pub fn is_up(opened: db.Database) -> Bool {
  // A Db keeps the Pool that it was provided under, so it has to be provided again.
  with db.Pool = db.new_pool(), db.Db = opened {
    tasks.limit_waits(3s, () => db.one<Int>("select 1") is not none) catch _ { false }
  }
}

pub type Migrations {}

// At startup the server runs any of these that it hasn't run before. To change a table, add a step
// at the end, and never edit one that has run. Unless an older build is right without it, end it
// with `.block_rollback()`, or that build would start and serve as if it weren't there.
pub Migrations is db.Schema {
  steps = [
    // Another app has another id, so neither starts on the other's database. Only change it if you
    // copy this project to begin a new app.
    db.app_id("7d8bc850510a1d36"),
    idempotency_sql.create_table,
    db.step(
      "create_account",
      """
        create table account (
          id bigserial primary key,
          name text not null,
          role text not null check (role in ('guide', 'warden', 'manager')),
          token_hash bytea unique);
        insert into account (name, role) values ('admin', 'manager')
        """,
    ),
    db.step(
      "create_place",
      """
        create table place (
          id bigserial primary key,
          name text not null unique,
          is_viewing_spot boolean not null,
          has_hut boolean not null,
          is_hut_open boolean not null default false,
          reported_at timestamptz,
          constraint only_a_hut_is_open check (has_hut or not is_hut_open))
        """,
    ),
    db.step(
      "create_trail",
      """
        create table trail (
          id bigserial primary key,
          name text not null,
          from_id bigint not null references place,
          to_id bigint not null references place,
          minutes integer not null check (minutes between 1 and 1440),
          is_open boolean not null default false,
          delay_minutes integer not null default 0 check (delay_minutes between 0 and 1440),
          reported_at timestamptz,
          constraint joins_two_places check (from_id <> to_id))
        """,
    ),
    db.step(
      "create_band",
      """
        create table band (
          down_to_celsius integer primary key check (down_to_celsius between -100 and 100),
          minutes integer not null check (minutes between 1 and 1440))
        """,
    ),
    db.step(
      "create_gap",
      """
        create table gap (
          place_id bigint not null references place,
          starts_at timestamptz not null,
          ends_at timestamptz not null,
          primary key (place_id, starts_at),
          constraint ends_after_it_starts check (starts_at < ends_at))
        """,
    ),
    db.step(
      "create_outing",
      """
        create table outing (
          id bigserial primary key,
          guide_id bigint not null references account,
          start_id bigint not null references place,
          spot_id bigint not null references place,
          departs_at timestamptz not null,
          tour_minutes integer not null,
          celsius integer not null,
          viewing_minutes integer not null,
          clear_minutes integer not null,
          trails_home bigint[] not null);
        create index outing_by_guide on outing (guide_id, id)
        """,
    ),

    // outing_view.sends_the_offer relies on these three, since a saved route is only a list of
    // ids. A later step replaces the third.
    db_rules.on_update(
      "trail_keeps_its_ends",
      "trail",
      "new.id = old.id and new.from_id = old.from_id and new.to_id = old.to_id",
    ),
    db_rules.on_delete("trail_is_never_deleted", "trail", "false"),
    db_rules.on_update("outing_stays_as_offered", "outing", "false"),

    // The admin's only token is ADMIN_TOKEN, so that changing the setting is sure to end it.
    db.step(
      "admin_has_no_stored_token",
      """
        update account set token_hash = null where id = 1;
        alter table account
          add constraint admin_has_no_stored_token check (id <> 1 or token_hash is null)
        """,
    ).ignorable(),

    // How many outings each guide has. A trigger keeps it, so it's right whoever writes them.
    db.step(
      "create_tally",
      """
        create table tally (
          guide_id bigint primary key references account,
          outings integer not null);
        create function update_tally() returns trigger language plpgsql as $$
        begin
          insert into tally
          values (coalesce(new.guide_id, old.guide_id), case tg_op when 'INSERT' then 1 else -1 end)
          on conflict (guide_id) do update set outings = tally.outings + excluded.outings;
          return null;
        end $$;
        create trigger outing_is_tallied after insert or delete on outing
          for each row execute function update_tally();
        insert into tally select guide_id, count(*) from outing group by guide_id
        """,
    ).ignorable(),

    // A guide may correct an outing's temperature. A new column needs a rule of its own.
    db_rules.on_update(
      "outing_changes_only_in_celsius",
      "outing",
      """
        new.id = old.id and new.guide_id = old.guide_id
          and new.start_id = old.start_id and new.spot_id = old.spot_id
          and new.departs_at = old.departs_at and new.tour_minutes = old.tour_minutes
          and new.viewing_minutes = old.viewing_minutes and new.clear_minutes = old.clear_minutes
          and new.trails_home = old.trails_home
        """,
    ).ignorable(),
    db_rules.drop("outing_stays_as_offered").ignorable(),

    // It's null in an outing that an older build saved, even one that's still serving.
    db.step(
      "add_outing_least_clear_minutes",
      "alter table outing add column least_clear_minutes integer",
    ).ignorable(),
    db_rules.on_update(
      "outing_keeps_its_least_clear_minutes",
      "outing",
      "new.least_clear_minutes is not distinct from old.least_clear_minutes",
    ).ignorable(),

    // An older build wouldn't warn a group about its way back.
    db.step(
      "create_turn_back",
      """
        create table turn_back (
          outing_id bigint primary key references outing on delete cascade,
          goal text not null check (goal in ('home', 'shelter')),
          from_id bigint not null references place,
          to_id bigint not null references place,
          leaves_at timestamptz not null,
          trail_ids bigint[] not null)
        """,
    ).block_rollback(),

    // An older build would send a group beyond its own limit.
    db.step(
      "add_outing_group_limit_minutes",
      "alter table outing add column group_limit_minutes integer",
    ).block_rollback(),
    db_rules.on_update(
      "outing_keeps_its_group_limit_minutes",
      "outing",
      "new.group_limit_minutes is not distinct from old.group_limit_minutes",
    ).ignorable(),

    // Where a group was last refused as cut off. As a column of outing, it would make guides who
    // are cut off at the same time conflict, and search again.
    db.step(
      "create_cut_off",
      """
        create table cut_off (
          outing_id bigint primary key references outing on delete cascade,
          place_id bigint not null references place)
        """,
    ).block_rollback(),

    // When the latest of its reports was made, which needn't be the last that arrived.
    db.step(
      "add_trail_latest_made_at",
      """
        alter table trail add column latest_made_at timestamptz;
        update trail set latest_made_at = reported_at where reported_at is not null
        """,
    ).block_rollback(),
    db.step(
      "add_place_latest_made_at",
      """
        alter table place add column latest_made_at timestamptz;
        update place set latest_made_at = reported_at where reported_at is not null
        """,
    ).block_rollback(),
  ]
}
