// Tests of the server as a whole. Each subject has its own in src/scenes.
import sql
import server/access_test { Customer }
import server/db { Schema }
import server/request_search
import server/scenarios { anonymous }
import server/test_db
import ./scenes/helpers/building {
  add_edited_attic, add_published, add_shared_room, add_world, build_around, nothing, red_key,
  repair, room_body, save_room, undo,
}
import ./scenes/helpers/service { add_club, fake_keys, with_server }

with scenarios
with Keys, KeyChecks = fake_keys()

// ## Starting

test "it won't start without an ADMIN_TOKEN that's hard to guess" {
  test_db.run(main, database.Migrations.steps, autostart: false, () => {
    _ = Keys.known.swap_remove("ADMIN_TOKEN")
    if each(false, true) { Keys.known["ADMIN_TOKEN"] = copy "short".bytes }
    ended = scenarios.run_command("")
    expect ended.exit_code == 2 and ended.stderr.contains("ADMIN_TOKEN")
  })
}

test "anyone may ask whether it's up" {
  with_server(() => { expect anonymous().get("/healthz").status() == 200 })
}

// ## Every route

fn set_up_club(name: Str) -> Customer {
  club = add_club(name)
  attic = add_shared_room(club.leader, "{name} attic", red_key)
  everything = `{"keys":["red"],"switches":["moon"],"stars":1}`
  _ = save_room(club.leader, attic, "{name} loft", everything)
  _ = undo(club.leader, add_edited_attic(club.leader))
  draft = add_world(club.leader, "{name} draft", attic)
  _ = club.leader.put(
    "/worlds/{draft}",
    build_around(club.leader, "{name} fort", attic, everything),
  )
  for maker in [club.leader, club.ann] { _ = add_published(maker, "{name} castle", attic) }
  _ = save_room(club.leader, attic, "{name} loft", nothing)
  _ = club.leader.post("/rooms/{attic}/preview", room_body("{name} loft", nothing))
  _ = repair(club.leader, add_world(club.leader, "{name} ruin", attic, `{"stars":2}`))
  _ = club.leader.post("/clubs/{club.id}/members", "\{\"name\":\"{name} Cy\",\"role\":\"child\"}")

  Customer {
    people: [club.leader, club.ann, club.bo],
    refused: [(club.ann, "GET /refused-edits/*"), (club.ann, "POST /rooms/:id/preview")],
  }
}

// The access test goes by an id's number, so it would take one club's room 13 for the other club's
// member 13.
fn with_ids_apart(scene: fn()) {
  inserts: Sql = """
    select setval('member_id_seq', 1000), setval('room_id_seq', 2000), setval('world_id_seq', 3000)
    """
  test_db.run(main, database.Migrations.steps, inserts: [inserts], scene)
}

// This finds each route by itself, including any that are added later.
test "each route keeps clubs apart" {
  set_time_limit(5m)
  access_test.run(with_ids_apart, set_up_club, [:untested("POST /clubs")])  // It's the operator's.
}

// Showing a published world panics if it can't be finished, so this also looks for one of those.
test "no series of requests gets a 500" (seed: request_search.Seed) {
  set_time_limit(5m)
  request_search.run(with_server, seed, set_up_club, requests: 400)
}
