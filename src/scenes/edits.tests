// Editing a room that's in published worlds, and what the leaders see of that.
import keys
import server/scenarios
import ./helpers/building {
  add_draft, add_published, add_room, add_shared_room, add_world, door, nothing, one_star, publish,
  red_key, room_body, save_room, with_castle,
}
import ./helpers/races { Race }
import ./helpers/service { add_club, fake_keys, is_refused, with_server }

with scenarios
with Keys, keys.KeyChecks = fake_keys()

test "an edit that would spoil a friend's published world is refused, and changes no world" {
  with_castle((club, attic, castle) => {
    own = add_published(club.bo, "Fort", attic)
    before = club.ann.get("/published/{castle}").body
    refused = save_room(club.bo, attic, "Attic", `{"keys":["blue"]}`)
    expect is_refused(refused, 409, "would_spoil")
    expect club.ann.get("/published/{castle}").body == before
    expect club.ann.get("/published/{own}").status() == 200
  })
}

test "a harmless edit shows in the published walkthrough" {
  with_castle((club, attic, castle) => {
    expect save_room(club.bo, attic, "Attic", `{"keys":["red"],"stars":2}`).json_at("unpublished")
      == "[]"
    expect club.ann.get("/published/{castle}").text_at("walkthrough.1.say")
      == "Go into Attic. Pick up the red key and 2 stars."
  })
}

test "an edit that spoils only the editor's own world unpublishes it, and a draft isn't protected" {
  with_castle((club, attic, castle) => {
    _ = save_room(club.bo, attic, "Attic", `{"keys":["red"],"stars":1}`)
    own = add_published(club.bo, "Fort", attic, one_star)
    _ = add_world(club.ann, "Draft", attic, one_star)
    edited = save_room(club.bo, attic, "Attic", red_key)
    expect edited.int_at("unpublished.size") == 1 and edited.int_at("unpublished.0.id") == own
    expect edited.text_at("unpublished.0.hint").contains("needs 1 star")
    expect club.bo.get("/published/{own}").status() == 404
    expect club.bo.get("/worlds/{own}").status() == 200
    expect club.bo.get("/published/{castle}").status() == 200
  })
}

test "when two friends each remove one of a world's two stars at once, the last one stays" {
  with_server(() => {
    club = add_club()
    friends = [club.bo, club.leader]
    expect friends.map(friend => add_shared_room(friend, "Attic", one_star)) == [1, 2]
    expect add_room(club.ann, "Vault") == 3
    castle = add_draft(club.ann, [1, 2, 3], [door(1, 2), door(2, 3, one_star)])
    expect publish(club.ann, castle).status() == 200

    statuses = each(Race.all).run(turn => save_room(friends[turn], turn + 1, "Attic", nothing))
    expect statuses.sorted() == [200, 409]
    expect club.ann.get("/published/{castle}").status() == 200
  })
}

// ## Leaders

test "a leader sees exactly the published worlds that an edit would spoil" {
  with_castle((club, attic, castle) => {
    fort = add_published(club.bo, "Fort", attic)
    _ = add_published(club.ann, "Needs no key", attic, nothing)
    _ = add_published(club.ann, "Has another key", add_room(club.ann, "Den", red_key))
    _ = add_world(club.ann, "Draft", attic)

    (path, emptied) = ("/rooms/{attic}/preview", room_body("Attic", nothing))
    seen = club.leader.post(path, emptied)
    expect seen.int_at("would_spoil.size") == 2 and seen.json_at("is_allowed") == "false"
    expect seen.int_at("would_spoil.0.id") == castle and seen.int_at("would_spoil.1.id") == fort
    expect seen.text_at("would_spoil.0.hint").contains("This world has no red key.")
    expect club.leader.post(path, room_body("Loft", red_key)).json_at("would_spoil") == "[]"
    expect club.bo.get("/rooms/{attic}").text_at("name") == "Attic"

    expect club.bo.post(path, emptied).status() == 403
    expect add_club("Foxes").leader.post(path, emptied).status() == 404
    expect club.leader.post("/rooms/{add_room(club.bo, "Den")}/preview", emptied).status() == 404
  })
}

test "a refused edit is shown to the leader, who can clear its way" {
  with_castle((club, attic, castle) => {
    for holds in [nothing, one_star] {
      expect save_room(club.bo, attic, "Attic", holds).status() == 409
    }

    listed = club.leader.get("/refused-edits")
    expect listed.int_at("items.size") == 1 and listed.int_at("items.0.holds.stars") == 1
    path = "/refused-edits/{attic}"
    expect club.leader.get(path).int_at("would_spoil.0.id") == castle
    expect club.bo.get("/refused-edits").status() == 403 and club.bo.get(path).status() == 403
    other = add_club("Foxes").leader
    expect other.get("/refused-edits").int_at("items.size") == 0 and other.get(path).status() == 404

    _ = club.leader.delete("/published/{castle}")
    expect club.leader.get(path).json_at("is_allowed") == "true"
    expect save_room(club.bo, attic, "Attic", one_star).status() == 200
    expect club.leader.get(path).status() == 404
  })
}

test "a refused edit is forgotten once its room is private or gone" {
  with_castle((club, attic, castle) => {
    _ = save_room(club.bo, attic, "Attic", nothing)
    _ = club.ann.delete("/published/{castle}")
    expect club.bo.delete(each("/rooms/{attic}/shared", "/rooms/{attic}")).status() == 204
    expect club.leader.get("/refused-edits").int_at("items.size") == 0
  })
}
