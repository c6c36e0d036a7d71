// The tables.
import server/db
import server/idempotency_sql

pub type Migrations {}

// At startup the server runs any of these that it hasn't run before. To change a table, add a step
// at the end, and never edit one that has run.
pub Migrations is db.Schema {
  steps = [
    db.app_id("0ecac7df04d75bb6"),
    idempotency_sql.create_table,
    db.step(
      "create_account",
      """
        create table account (
          id bigserial primary key,
          name text not null,
          role text not null,
          token_hash bytea unique);
        insert into account (name, role) values ('admin', 'admin')
        """,
    ),
    db.step(
      "create_system",
      """
        create table system (
          id bigserial primary key,
          name text not null unique,
          epoch timestamptz not null)
        """,
    ),
    db.step(
      "create_body",
      """
        create table body (
          id bigserial primary key,
          system_id bigint not null references system,
          name text not null,
          kind text not null check (kind in ('central', 'planet', 'moon', 'spacecraft')),
          radius_km numeric(16, 3) not null check (radius_km > 0),
          unique (system_id, id),
          unique (system_id, name));
        create unique index one_central_body on body (system_id) where kind = 'central'
        """,
    ),
    // A body's first orbit has no starts_at, and each of the others is a transfer.
    db.step(
      "create_orbit",
      """
        create table orbit (
          system_id bigint not null,
          body_id bigint not null,
          starts_at timestamptz,
          parent_id bigint not null,
          radius_km numeric(16, 3) not null check (radius_km > 0),
          period_seconds bigint not null check (period_seconds > 0),
          angle_degrees numeric(9, 6) not null,
          is_clockwise boolean not null,
          foreign key (system_id, body_id) references body (system_id, id),
          foreign key (system_id, parent_id) references body (system_id, id),
          unique (system_id, body_id, starts_at));
        create unique index one_first_orbit on orbit (body_id) where starts_at is null;
        create index orbit_by_parent on orbit (system_id, parent_id)
        """,
    ),
    db.step(
      "create_show",
      """
        create table show (
          id bigserial primary key,
          system_id bigint not null references system,
          author_id bigint not null references account,
          title text not null,
          min_size_degrees numeric(9, 6) not null,
          unique (system_id, id));
        create table cue (
          system_id bigint not null,
          show_id bigint not null,
          number integer not null,
          at timestamptz not null,
          from_id bigint not null,
          target_id bigint not null check (target_id <> from_id),
          primary key (show_id, number),
          foreign key (system_id, show_id) references show (system_id, id) on delete cascade,
          foreign key (system_id, from_id) references body (system_id, id),
          foreign key (system_id, target_id) references body (system_id, id));
        create index cue_by_viewpoint on cue (system_id, from_id);
        create index cue_by_target on cue (system_id, target_id)
        """,
    ),
    // These are `not valid` so that a row which was saved before them can stay until it's replaced.
    db.step(
      "limit_years",
      """
        alter table system add constraint epoch_in_years
          check (epoch >= '0001-01-01 00:00Z BC' and epoch < '10000-01-01 00:00Z') not valid;
        alter table orbit add constraint transfer_in_years
          check (starts_at >= '0001-01-01 00:00Z BC' and starts_at < '10000-01-01 00:00Z') not valid;
        alter table cue add constraint cue_in_years
          check (at >= '0001-01-01 00:00Z BC' and at < '10000-01-01 00:00Z') not valid
        """,
    ).ignorable(),
    db.step(
      "add_cue_zoom",
      """
        alter table cue add column min_size_degrees numeric(9, 6)
          check (min_size_degrees between 0 and 360)
        """,
    ),
    // A cue with no hold may be one that was saved outside the years 0 to 9999.
    db.step(
      "add_cue_hold",
      """
        alter table cue add column hold_seconds integer not null default 0
          check (hold_seconds between 0 and 7200);
        alter table cue add constraint hold_in_years
          check (hold_seconds = 0 or at + hold_seconds * interval '1 second' < '10000-01-01 00:00Z')
        """,
    ),
    // Postgres looks for the cues that name each body that's deleted. With `system_id` first in
    // both indexes it could pick the wrong one, and read all of a system's cues for each body.
    db.step(
      "index_cue_from",
      "create index concurrently if not exists cue_by_from_id on cue (from_id, system_id)",
    ),
    db.step(
      "index_cue_target",
      "create index concurrently if not exists cue_by_target_id on cue (target_id, system_id)",
    ),
    db.step("drop_cue_by_viewpoint", "drop index concurrently if exists cue_by_viewpoint")
      .ignorable(),
    db.step("drop_cue_by_target", "drop index concurrently if exists cue_by_target").ignorable(),
    // This is for an author's quota, which would otherwise read all of a system's shows.
    db.step(
      "index_show_author",
      "create index concurrently if not exists show_by_author on show (author_id, system_id)",
    ),
  ]
}
