// What's private. Each scene is played with and without its secret. The outsiders then try every
// route, and have to be sent the same bytes both times.
import keys
import server/scenarios { Reply, TestClient }
import server/two_worlds
import ./helpers/building {
  add_published, add_room, add_shared_room, add_world, build_around, nothing, publish, red_key,
  room_body, save_room, undo,
}
import ./helpers/service { add_club, fake_keys, with_server }

with scenarios
with Keys, keys.KeyChecks = fake_keys()

// Ids come from counters that all clubs share, so a gap shows that somebody added something
// (NOTES.md). The scene without the secret uses up as many ids, and leaves nothing behind.
fn use_up_ids(stranger: TestClient) -> Reply {
  side_room = add_room(stranger, "Shed")
  world = stranger.post("/worlds", build_around(stranger, "Scrap", side_room))
  expect stranger.delete("/worlds/{world.int_at("id")}").status() == 204
  for id in side_room..side_room + 3 { expect stranger.delete("/rooms/{id}").status() == 204 }
  world
}

test "no reply to a friend or a leader depends on a child's private rooms or drafts" {
  set_time_limit(5m)
  two_worlds.run(with_server, worlds => {
    (club, stranger) = (add_club("Owls"), add_club("Foxes").ann)
    attic = add_shared_room(club.ann, "Attic", red_key)
    castle = add_world(club.ann, "Castle", attic)
    den = attic + 3
    draft = worlds
      .secretly_either(
        owner: club.bo,
        outsiders: [club.ann, club.leader],
        () => {
          expect add_room(club.bo, "Den", red_key) == den
          expect save_room(club.bo, den, "Lair", red_key).status() == 200
          club.bo.post("/worlds", build_around(club.bo, "Fort", attic))
        },
        () => use_up_ids(stranger),
      )
      .int_at("id")

    // These need several inputs to agree, so the outsiders might not make them up.
    for friend in [club.ann, club.leader] {
      _ = friend.post("/worlds", build_around(friend, "Guess", den))
      _ = friend.put("/worlds/{draft}", build_around(friend, "Guess", attic))
      for world in [draft, castle] { _ = publish(friend, world) }
    }

    // Bo's draft needs the attic's key, and nobody may learn that by taking it away.
    for room in [den, attic] {
      _ = club.leader.post("/rooms/{room}/preview", room_body("Attic", nothing))
      _ = save_room(club.ann, room, "Attic", nothing)
      _ = undo(club.ann, room)
    }
  })
}

test "no reply to another club depends on what a club shares, publishes or is refused" {
  set_time_limit(5m)
  two_worlds.run(with_server, worlds => {
    (owls, foxes) = (add_club("Owls"), add_club("Foxes"))
    loft = add_shared_room(foxes.leader, "Loft", red_key)
    lair = add_published(foxes.leader, "Lair", loft)
    attic = loft + 3
    _ = worlds.secretly_either(
      owner: owls.leader,
      outsiders: [foxes.leader],
      () => {
        expect add_shared_room(owls.bo, "Attic", red_key) == attic
        castle = add_published(owls.ann, "Castle", attic)
        expect save_room(owls.bo, attic, "Attic", nothing).status() == 409
        owls.ann.get("/published/{castle}")
      },
      () => use_up_ids(owls.bo),
    )

    for room in [attic, loft] {
      guess = build_around(foxes.leader, "Guess", room)
      _ = foxes.leader.post("/worlds", guess)
      for world in [lair, lair + 1] { _ = foxes.leader.put("/worlds/{world}", guess) }
    }

    _ = foxes.leader.post("/rooms/{attic}/preview", room_body("Attic", nothing))
  })
}
