// The tables.
import server/db
import server/idempotency_sql

pub type Migrations {}

// At startup the server runs any of these that it hasn't run before. To change a table, add a step
// at the end, and never edit one that has run.
pub Migrations is db.Schema {
  steps = [
    db.app_id("0ecac7df04d75bb6"),
    idempotency_sql.create_table,
    db.step(
      "create_account",
      """
        create table account (
          id bigserial primary key,
          name text not null,
          role text not null,
          token_hash bytea unique);
        insert into account (name, role) values ('admin', 'admin')
        """,
    ),
    db.step(
      "create_system",
      """
        create table system (
          id bigserial primary key,
          name text not null unique,
          epoch timestamptz not null)
        """,
    ),
    db.step(
      "create_body",
      """
        create table body (
          id bigserial primary key,
          system_id bigint not null references system,
          name text not null,
          kind text not null check (kind in ('central', 'planet', 'moon', 'spacecraft')),
          radius_km numeric(16, 3) not null check (radius_km > 0),
          unique (system_id, id),
          unique (system_id, name));
        create unique index one_central_body on body (system_id) where kind = 'central'
        """,
    ),
  ]
}
