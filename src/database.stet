// The tables.
import server/db
import server/idempotency_sql

pub type Migrations {}

// At startup the server runs any of these that it hasn't run before. To change a table, add a step
// at the end, and never edit one that has run.
pub Migrations is db.Schema {
  steps = [
    db.app_id("244e0d1fe88f6055"),
    idempotency_sql.create_table,
    db.step("create_club", "create table club (id bigserial primary key, name text not null)"),
    db.step(
      "create_member",
      """
        create table member (
          id bigserial primary key,
          club_id bigint not null references club,
          name text not null,
          role text not null check (role in ('child', 'leader')),
          token_hash bytea unique,
          unique (club_id, id))
        """,
    ),
    db.step(
      "create_room",
      """
        create table room (
          id bigserial primary key,
          club_id bigint not null,
          owner_id bigint not null,
          name text not null,
          holds jsonb not null,
          is_shared boolean not null default false,
          foreign key (club_id, owner_id) references member (club_id, id),
          unique (club_id, id));
        create index room_by_owner on room (owner_id)
        """,
    ),
    db.step(
      "create_world",
      """
        create table world (
          id bigserial primary key,
          club_id bigint not null,
          owner_id bigint not null,
          name text not null,
          layout jsonb not null,
          foreign key (club_id, owner_id) references member (club_id, id),
          unique (club_id, owner_id, id))
        """,
    ),
  ]
}
