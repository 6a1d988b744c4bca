// The tables.
import server/db
import server/db_rules
import server/idempotency_sql

pub type Migrations {}

// At startup the server runs any of these that it hasn't run before. To change a table, add a step
// at the end, and never edit one that has run.
pub Migrations is db.Schema {
  steps = [
    db.app_id("244e0d1fe88f6055"),
    idempotency_sql.create_table,
    db.step("create_club", "create table club (id bigserial primary key, name text not null)"),
    db.step(
      "create_member",
      """
        create table member (
          id bigserial primary key,
          club_id bigint not null references club,
          name text not null,
          role text not null check (role in ('child', 'leader')),
          token_hash bytea unique,
          unique (club_id, id))
        """,
    ),
    db.step(
      "create_room",
      """
        create table room (
          id bigserial primary key,
          club_id bigint not null,
          owner_id bigint not null,
          name text not null,
          holds jsonb not null,
          is_shared boolean not null default false,
          foreign key (club_id, owner_id) references member (club_id, id),
          unique (club_id, id));
        create index room_by_owner on room (owner_id)
        """,
    ),
    db.step(
      "create_world",
      """
        create table world (
          id bigserial primary key,
          club_id bigint not null,
          owner_id bigint not null,
          name text not null,
          layout jsonb not null,
          foreign key (club_id, owner_id) references member (club_id, id),
          unique (club_id, owner_id, id))
        """,
    ),
    db.step(
      "create_publication",
      """
        create table publication (
          id bigint primary key,
          club_id bigint not null,
          owner_id bigint not null,
          name text not null,
          layout jsonb not null,
          foreign key (club_id, owner_id, id) references world (club_id, owner_id, id)
            on delete cascade,
          unique (club_id, id));
        create table link (
          club_id bigint not null,
          room_id bigint not null,
          world_id bigint not null,
          primary key (room_id, world_id),
          foreign key (club_id, room_id) references room (club_id, id),
          foreign key (club_id, world_id) references publication (club_id, id) on delete cascade);
        create index link_by_world on link (world_id)
        """,
    ),
    db.step(
      "create_refused_edit",
      """
        create table refused_edit (
          room_id bigint primary key,
          club_id bigint not null,
          name text not null,
          holds jsonb not null,
          foreign key (club_id, room_id) references room (club_id, id) on delete cascade);
        create index refused_edit_by_club on refused_edit (club_id, room_id)
        """,
    ),

    // An edit finds the worlds to check by their links, so a missing link would let it spoil one.
    // A spare link would keep a room in use. Earlier builds keep this rule too.
    db_rules.always(
      "links_match_layout",
      "publication",
      """
        array(select room_id from link where world_id = publication.id order by room_id)
          = array(select jsonb_array_elements_text(publication.layout -> 'rooms')::bigint order by 1)
        """,
    ).ignorable(),

    // An older build would edit a room and leave its row here, so an undo would go back too far.
    db.step(
      "create_earlier_room",
      """
        create table earlier_room (
          room_id bigint primary key references room on delete cascade,
          name text not null,
          holds jsonb not null)
        """,
    ).block_rollback(),
  ]
}
