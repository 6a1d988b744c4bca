// Reads and writes the database behind the server's back.
import sql
import server/db
import server/test_db
import /src/main
import ./service { Club, sign_in }

pub fn try_to_commit(statement: sql.Statement) -> Text {
  with db.Pool = db.new_pool(), db.Db = test_db.of_scene() {
    db.transaction(tx => tx.execute(statement)) catch e { return "{e}" }
  }

  "committed"
}

// Every row that a route can write, as its table, its values and its xmin. Postgres gives a row a
// new xmin whenever it's written, even with the values that it had. The server library's table of
// idempotency keys is left out, since it's swept whether or not a request comes.
pub fn row_versions() -> List<List<Text?>> {
  test_db.rows("""
    select 'club', club::text, xmin::text from club
    union select 'member', member::text, xmin::text from member
    union select 'room', room::text, xmin::text from room
    union select 'earlier_room', earlier_room::text, xmin::text from earlier_room
    union select 'refused_edit', refused_edit::text, xmin::text from refused_edit
    union select 'world', world::text, xmin::text from world
    union select 'publication', publication::text, xmin::text from publication
    union select 'link', link::text, xmin::text from link order by 1, 2
    """)
}

// The same without xmin, so that a save which changes nothing doesn't show.
pub fn all_rows(except: Str? = none) -> List<List<Text?>> {
  row_versions().filter(row => row[0] != except).map(row => copy row[..2])
}

// ## What earlier builds saved

// Runs a scene on a club that an earlier build saved, in a database that has only that build's
// `migrations`. Its members have to be the leader, Ann and Bo, in that order.
pub fn with_saved_club(migrations: [db.Step], rows: Sql, scene: fn(Club)) {
  test_db.run(main.main, migrations, inserts: [rows], () => {
    (leader, ann, bo) = (sign_in(1, 1, "leader"), sign_in(1, 2, "Ann"), sign_in(1, 3, "Bo"))
    scene(Club { id: 1, leader, ann, bo })
  })
}

// These rows were saved when `red` and `red key` were different keys.
pub const rows_with_both_spellings: Sql = """
  insert into club (name) values ('Owls');
  insert into member (club_id, name, role)
    values (1, 'Leader', 'leader'), (1, 'Ann', 'child'), (1, 'Bo', 'child');
  insert into room (club_id, owner_id, name, is_shared, holds) values
    (1, 3, 'Attic', true, '\{"keys": ["red", "red key"], "switches": [], "stars": 0}'),
    (1, 2, 'Hall', false, '\{"keys": [], "switches": [], "stars": 0}'),
    (1, 2, 'Vault', false, '\{"keys": [], "switches": [], "stars": 0}');
  insert into world (club_id, owner_id, name, layout) values (1, 2, 'Castle',
    '\{"rooms": [1, 2, 3], "start": 2, "treasure": 3, "doors": [
      \{"from": 2, "to": 1, "needs": \{"keys": [], "switches": [], "stars": 0}},
      \{"from": 2, "to": 3, "needs": \{"keys": ["red", "red key"], "switches": [], "stars": 0}}]}');
  insert into publication (id, club_id, owner_id, name, layout)
    select id, club_id, owner_id, name, layout from world;
  insert into link (club_id, room_id, world_id) select 1, id, 1 from room;
  insert into refused_edit (room_id, club_id, name, holds) values
    (1, 1, 'Attic', '\{"keys": ["red key"], "switches": ["moon", "moon  switch"], "stars": 0}')
  """

// These rows were saved when each apostrophe and each invisible character counted.
pub const rows_with_look_alikes: Sql = """
  insert into club (name) values ('Owls');
  insert into member (club_id, name, role)
    values (1, 'Leader', 'leader'), (1, 'Ann', 'child'), (1, 'Bo', 'child');
  insert into room (club_id, owner_id, name, is_shared, holds) values
    (1, 3, 'Attic', true, '\{"stet_version": 2, "keys": ["bo''s", "bo\u{2019}s", "\u{200b}"]}'),
    (1, 3, 'Attic', true, '\{"stet_version": 2, "keys": ["dragon''s"]}'),
    (1, 2, 'Hall', false, '\{"stet_version": 2}'),
    (1, 2, 'Vault', false, '\{"stet_version": 2}');
  insert into world (club_id, owner_id, name, layout) values
    (1, 2, 'Castle', '\{"rooms": [1, 3, 4], "start": 3, "treasure": 4, "doors": [
      \{"from": 3, "to": 1, "needs": \{"stet_version": 2}},
      \{"from": 3, "to": 4,
        "needs": \{"stet_version": 2, "keys": ["bo''s", "bo\u{2019}s", "\u{200b}"]}}]}'),
    (1, 2, 'Lair', '\{"rooms": [2, 3, 4], "start": 3, "treasure": 4, "doors": [
      \{"from": 3, "to": 2, "needs": \{"stet_version": 2}},
      \{"from": 3, "to": 4, "needs": \{"stet_version": 2, "keys": ["dragon''s"]}}]}');
  with published as (insert into publication select * from world returning id, layout)
    insert into link (club_id, room_id, world_id)
    select 1, jsonb_array_elements_text(layout -> 'rooms')::bigint, id from published;
  insert into refused_edit (room_id, club_id, name, holds) values
    (2, 1, 'Loft', '\{"stet_version": 2, "keys": ["dragon\u{2019}s"]}')
  """
