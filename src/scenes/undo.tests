// Undoing a room's latest edit.
import json
import keys
import random
import tasks
import server/db { Schema }
import server/scenarios { Reply, wait }
import server/test_db
import /src/database
import ./helpers/building {
  add_draft, add_edited_attic, add_published, add_room, add_shared_room, add_world, door, get_plan,
  has_nothing_to_undo, keys_named, lines_of, nothing, one_star, publish, red_key, repair, room_body,
  save_room, says, send_plan, shows_room, undo, undoes_to, with_castle, with_stars,
}
import ./helpers/races { Race }
import ./helpers/rows { all_rows, rows_with_both_spellings, rows_with_look_alikes, with_saved_club }
import ./helpers/service { add_club, fake_keys, is_refused, with_key, with_server }

with scenarios
with Keys, keys.KeyChecks = fake_keys()

test "an undo gives a room back its name and things, and there's no redo" {
  with_server(() => {
    ann = add_club().ann
    hall = add_room(ann, "Hall", `{"keys":["red"],"stars":2}`)
    expect has_nothing_to_undo(ann, hall)

    expect save_room(ann, hall, "Porch", `{"switches":["moon"]}`).status() == 200
    expect undo(ann, hall).body
      == `{"name":"Hall","holds":{"keys":["red"],"switches":[],"stars":2},"unpublished":[]}`
    expect has_nothing_to_undo(ann, hall)
    expect shows_room(ann.get("/rooms/{hall}"), "Hall", `{"keys":["red"],"stars":2}`)
  })
}

test "an undo goes back one step, even after a restart and a long wait" {
  with_server(() => {
    ann = add_club().ann
    hall = add_room(ann, "Hall", one_star)
    for count in [2, 3] {
      expect save_room(ann, hall, "Hall", with_stars(count)).status() == 200
    }

    scenarios.kill()
    wait(400 * 24h)
    scenarios.start([])
    expect undoes_to(ann, hall, "Hall", with_stars(2))

    expect save_room(ann, hall, "Hall", with_stars(5)).status() == 200
    expect undoes_to(ann, hall, "Hall", with_stars(2))
  })
}

test "a save that changes nothing, or makes no sense, isn't an edit to undo" {
  with_server(() => {
    ann = add_club().ann
    hall = add_room(ann, "Hall", one_star)
    expect save_room(ann, hall, "Hall", one_star).status() == 200
    expect has_nothing_to_undo(ann, hall)

    expect save_room(ann, hall, "Hall", keys_named(["red", "blue"])).status() == 200
    expect save_room(ann, hall, "Hall", keys_named(["Blue Key", "RED"])).status() == 200
    expect ann.get("/rooms/{hall}").json_at("holds.keys") == `["blue","red"]`
    expect save_room(ann, hall, "Attic", keys_named("a b c d e f g h i j k".words().list()))
        .status()
      == 400
    expect undoes_to(ann, hall, "Hall", one_star)

    expect save_room(ann, hall, "hall", one_star).status() == 200
    expect undoes_to(ann, hall, "Hall", one_star)
  })
}

test "only its maker undoes an edit to a room, and sharing is no part of it" {
  with_server(() => {
    (owls, foxes) = (add_club("Owls"), add_club("Foxes"))
    attic = add_room(owls.ann, "Attic", red_key)
    expect save_room(owls.ann, attic, "Attic", `{"keys":["blue"]}`).status() == 200
    expect owls.ann.put("/rooms/{attic}/shared", "").status() == 204
    for other in [owls.bo, owls.leader, foxes.bo] {
      refused = undo(other, attic)
      expect refused.status() == 404
        and refused.body == save_room(other, attic, "Attic", nothing).body
    }

    expect undoes_to(owls.ann, attic, "Attic", red_key)
    expect owls.ann.get("/rooms/{attic}").json_at("is_shared") == "true"
    expect shows_room(owls.bo.get("/rooms/{attic}"), "Attic", red_key)
    expect undo(owls.bo, attic).status() == 404

    expect save_room(owls.ann, attic, "Loft", nothing).status() == 200
    expect owls.ann.delete("/rooms/{attic}/shared").status() == 204
    expect undoes_to(owls.ann, attic, "Attic", red_key)
    expect owls.bo.get("/rooms/{attic}").status() == 404
  })
}

test "each room has its own edit to undo, which is deleted with it" {
  with_server(() => {
    ann = add_club().ann
    ids = ["Hall", "Shed", "Yard"].map(name => add_room(ann, name, one_star))
    for id in ids { expect save_room(ann, id, "Porch", nothing).status() == 200 }
    expect ann.delete("/rooms/{ids[2]}").status() == 204 and undo(ann, ids[2]).status() == 404
    expect undoes_to(ann, ids[0], "Hall", one_star) and undoes_to(ann, ids[1], "Shed", one_star)
    expect test_db.rows("select * from earlier_room").is_empty()
  })
}

test "a room from before undo existed has nothing to undo until it's really edited" {
  (step_count, rows, keys) = if each(true, false) {
    (8, rows_with_both_spellings, red_key)
  } else {
    (9, rows_with_look_alikes, `{"keys":["bo's","key"]}`)
  }

  with_saved_club(database.Migrations.steps[..step_count], rows, club => {
    (ann, bo) = (club.ann, club.bo)
    expect has_nothing_to_undo(bo, 1)
    if each(true, false) {
      expect save_room(bo, 1, "Attic", keys).status() == 200
      expect has_nothing_to_undo(bo, 1)
    }

    expect save_room(bo, 1, "Loft", keys).status() == 200
    expect undoes_to(bo, 1, "Attic", keys) and ann.get("/published/1").status() == 200
  })
}

// ## With published worlds

test "an undo that would spoil a friend's world is refused, and the leader can clear its way" {
  with_server(() => {
    club = add_club()
    attic = add_edited_attic(club.bo)
    (castle, _) = (add_published(club.ann, "Castle", attic), add_published(club.bo, "Fort", attic))
    before = all_rows(except: "refused_edit")
    refused = undo(club.bo, attic)
    expect is_refused(refused, 409, "would_spoil")
    expect all_rows(except: "refused_edit") == before

    seen = club.leader.get("/refused-edits/{attic}")
    expect seen.text_at("edited.name") == "Loft" and seen.int_at("edited.holds.stars") == 1
    expect seen.int_at("would_spoil.size") == 2 and seen.int_at("would_spoil.0.id") == castle

    _ = club.leader.delete("/published/{castle}")
    expect undoes_to(club.bo, attic, "Loft", one_star)
    expect club.leader.get("/refused-edits").int_at("items.size") == 0
  })
}

test "an undo that spoils only her own world unpublishes it" {
  with_server(() => {
    club = add_club()
    attic = add_edited_attic(club.bo)
    own = add_published(club.bo, "Fort", attic)
    castle = add_published(club.ann, "Castle", attic, nothing)
    undone = undo(club.bo, attic)
    expect shows_room(undone, "Loft", one_star)
    expect undone.int_at("unpublished.size") == 1 and undone.int_at("unpublished.0.id") == own
    expect club.bo.get("/published/{own}").status() == 404
    expect lines_of(club.bo.get("/published/{castle}"))[1] == "Go into Loft. Pick up 1 star."
  })
}

test "an undo doesn't publish the world that its edit unpublished" {
  with_server(() => {
    ann = add_club().ann
    attic = add_room(ann, "Attic", red_key)
    castle = add_published(ann, "Castle", attic)
    expect save_room(ann, attic, "Attic", nothing).int_at("unpublished.0.id") == castle
    expect undoes_to(ann, attic, "Attic", red_key)
    expect ann.get("/published/{castle}").status() == 404 and publish(ann, castle).status() == 200
  })
}

test "a refused edit leaves what there is to undo, and a refused undo doesn't forget that edit" {
  with_castle((club, attic, _) => {
    expect save_room(club.bo, attic, "Attic", nothing).status() == 409
    expect has_nothing_to_undo(club.bo, attic)
    expect club.leader.get("/refused-edits/{attic}").status() == 200

    expect save_room(club.bo, attic, "Loft", `{"keys":["red"],"stars":1}`).status() == 200
    expect save_room(club.bo, attic, "Attic", nothing).status() == 409
    expect undoes_to(club.bo, attic, "Attic", red_key)
  })
}

// ## After a repair

test "one undo takes out all that a repair put in a room" {
  with_server(() => {
    ann = add_club().ann
    hall = add_room(ann, "Hall", one_star)
    shed = add_room(ann, "Shed", keys_named("a b c d e f g h i j".words().list()))
    vault = add_room(ann, "Vault")
    doors = [door(hall, shed, with_stars(2)), door(shed, vault, red_key)]
    id = add_draft(ann, [hall, shed, vault], doors)
    expect says(get_plan(ann, id)) == ["Put 1 star in Hall.", "Put the red key in Hall."]

    _ = repair(ann, id)
    expect undoes_to(ann, hall, "Hall", one_star) and has_nothing_to_undo(ann, shed)
    expect ann.get("/worlds/{id}/check").json_at("can_finish") == "false"
  })
}

test "an undo leaves a repair's other changes, and the repair's retry doesn't redo it" {
  with_server(() => {
    ann = add_club().ann
    ids = ["Hall", "Shed", "Cave", "Vault"].map(name => add_room(ann, name))
    id = add_draft(ann, ids, [door(2, 3, red_key), door(3, 4, one_star)])
    (shown, keyed) = (get_plan(ann, id), with_key(ann))
    expect says(shown)
      == ["Add a door from Hall to Shed.", "Put the red key in Shed.", "Put 1 star in Cave."]

    expect send_plan(keyed, id, shown).status() == 200
    expect undoes_to(ann, 2, "Shed", nothing) and shows_room(ann.get("/rooms/3"), "Cave", one_star)
    expect ann.get("/worlds/{id}").int_at("layout.doors.size") == 3

    expect is_refused(send_plan(keyed, id, shown), 409, "already_done")
    expect has_nothing_to_undo(ann, 2) and undoes_to(ann, 3, "Cave", nothing)
  })
}

test "a repair's copy has nothing to undo, and its original keeps what it had to undo" {
  with_server(() => {
    club = add_club()
    attic = add_shared_room(club.bo, "Loft", one_star)
    expect save_room(club.bo, attic, "Attic", nothing).status() == 200
    vault = add_room(club.ann, "Vault")
    id = add_draft(club.ann, [attic, vault], [door(attic, vault, red_key)])
    copied = repair(club.ann, id).int_at("copies.0.id")
    expect has_nothing_to_undo(club.ann, copied)
    expect shows_room(club.ann.get("/rooms/{copied}"), "Attic", red_key)
    expect undoes_to(club.bo, attic, "Loft", one_star)
  })
}

// ## Several requests at once

test "of ten undos at once, one is done" {
  with_server(() => {
    ann = add_club().ann
    hall = add_room(ann, "Hall", one_star)
    expect save_room(ann, hall, "Hall", with_stars(2)).status() == 200
    replies = simulate(only: [], () => tasks.map_index(10, _ => undo(ann, hall)))
    refused = replies.filter(reply => reply.status() != 200)
    expect refused.size == 9
    expect refused.all(reply => is_refused(reply, 409, "nothing_to_undo"))
    expect shows_room(ann.get("/rooms/{hall}"), "Hall", one_star)
  })
}

test "when a world is published as an undo takes its key away, only one succeeds" {
  with_server(() => {
    club = add_club()
    attic = add_edited_attic(club.leader)
    (castle, ann_turn) = (add_world(club.ann, "Castle", attic), each(0, 1))
    statuses = each(Race.all).run(turn => {
      if turn == ann_turn { publish(club.ann, castle) } else { undo(club.leader, attic) }
    })

    expect statuses.sorted() == [200, 409]
    is_published = statuses[ann_turn] == 200
    expect club.bo.get("/published/{castle}").status() == if is_published { 200 } else { 404 }
    expect club.bo.get("/rooms/{attic}").text_at("name")
      == if is_published { "Attic" } else { "Loft" }
  })
}

// ## Drawn saves and undos

// Each bit of `look` says whether the room has a thing, or which name it has. Its things are typed
// in any order and spelling.
fn drawn_room(look: Int, edit rng: random.Rng) -> Text {
  var keys = List<Text>(), switches = List<Text>()
  if look & 1 != 0 { keys.push(["red", "RED", "red  key"][rng.below(3)]) }
  if look & 2 != 0 { keys.push(["bo's", "Bo\u{2019}s Key"][rng.below(2)]) }
  if look & 4 != 0 { switches.push(["red", "Red switch\u{200b}"][rng.below(2)]) }
  if look & 8 != 0 { switches.push("moon") }
  rng.shuffle(edit keys)
  rng.shuffle(edit switches)
  holds = json.object().put("keys", keys).put("switches", switches).put("stars", look & 16)
  room_body(if look & 32 != 0 { "Hall" } else { "hall" }, holds.finish())
}

test "whatever she saves and undoes, an undo gives what she saw before her last edit" (seed: u64) {
  set_time_limit(5m)
  with_server(() => {
    ann = add_club().ann
    var rng = random.new(seed)
    var look = rng.below(64), before_edit: (Int, Reply)? = none
    expect ann.post("/rooms", drawn_room(look, edit rng)).int_at("id") == 1
    for _ in 0..20 {
      seen = ann.get("/rooms/1")
      match rng.below(3) {
        0 => expect ann.put("/rooms/1", drawn_room(look, edit rng)).status() == 200
        1 => {
          before_edit = (look, seen)
          look ^= 1 << rng.below(6)
          expect ann.put("/rooms/1", drawn_room(look, edit rng)).status() == 200
        }
        else => if before_edit.take() is some((look_then, seen_then)) {
          expect shows_room(undo(ann, 1), seen_then.text_at("name"), seen_then.json_at("holds"))
          expect ann.get("/rooms/1").body == seen_then.body
          look = look_then
        } else {
          expect has_nothing_to_undo(ann, 1)
        }
      }
    }
  })
}
