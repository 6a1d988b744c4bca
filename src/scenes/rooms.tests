// Making, sharing and deleting rooms.
import json
import keys
import server/scenarios
import ./helpers/building {
  add_published, add_room, build_around, nothing, room_body, save_room, with_castle,
}
import ./helpers/service { add_club, fake_keys, is_refused, with_server }

with scenarios
with Keys, keys.KeyChecks = fake_keys()

test "a room is private until it's shared, and then the club can see it but not change it" {
  with_server(() => {
    (owls, foxes) = (add_club("Owls"), add_club("Foxes"))
    path = "/rooms/{add_room(owls.ann, "Attic", `{"keys":[" Red"],"stars":2}`)}"
    expect owls.ann.get(path).json_at("holds") == `{"keys":["red"],"switches":[],"stars":2}`
    expect owls.bo.get(path).status() == 404 and owls.leader.get(path).status() == 404
    expect owls.bo.put("{path}/shared", "").status() == 404
    expect foxes.leader.put("{path}/shared", "").status() == 404

    expect owls.ann.put("{path}/shared", "").status() == 204
    expect owls.bo.get("/rooms").text_at("items.0.name") == "Attic"
    expect foxes.bo.get(path).status() == 404 and foxes.bo.get("/rooms").int_at("items.size") == 0
    expect owls.bo.put(path, room_body("Mine", nothing)).status() == 404
    expect owls.bo.delete(path).status() == 404 and owls.bo.delete("{path}/shared").status() == 404

    expect owls.ann.delete("{path}/shared").status() == 204
    expect owls.bo.get(path).status() == 404
    expect owls.ann.delete(path).status() == 204
    expect owls.ann.get(path).status() == 404
  })
}

test "a room that makes no sense is refused" {
  with_server(() => {
    ann = add_club().ann
    for holds in [`{"stars":-1}`, `{"stars":10001}`, `{"keys":["a","A"]}`, `{"keys":["\u0000"]}`] {
      expect ann.post("/rooms", room_body("Attic", holds)).status() == 400
    }
  })
}

test "a room stays, and stays shared, while a friend's published world has it" {
  with_castle((club, attic, castle) => {
    // It's the published layout that counts, and not the draft's.
    _ = club.ann.put(
      "/worlds/{castle}",
      build_around(club.ann, "Castle", add_room(club.ann, "Den")),
    )
    expect save_room(club.bo, attic, "Attic", nothing).status() == 409
    expect is_refused(club.bo.delete("/rooms/{attic}"), 409, "in_use")
    expect is_refused(club.bo.delete("/rooms/{attic}/shared"), 409, "in_use")

    own = add_published(club.bo, "Fort", attic)
    _ = club.ann.delete("/published/{castle}")
    expect club.bo.delete("/rooms/{attic}/shared").status() == 204
    expect is_refused(club.bo.delete("/rooms/{attic}"), 409, "in_use")
    _ = club.bo.delete("/published/{own}")
    expect club.bo.delete("/rooms/{attic}").status() == 204
  })
}

test "rooms are listed a page at a time" {
  with_server(() => {
    ann = add_club().ann
    for name in ["Hall", "Shed", "Yard"] { _ = add_room(ann, name) }
    first = ann.get("/rooms?limit=2")
    expect first.int_at("items.size") == 2
    expect first.text_at("items.0.name") == "Hall" and first.text_at("items.1.name") == "Shed"

    last = ann.get("/rooms?limit=2&after={first.text_at("next")}")
    expect last.int_at("items.size") == 1 and last.text_at("items.0.name") == "Yard"
    expect json.parse(last.body).at("next").opt_text() is none
    for query in ["limit=0", "limit=101", "after=x"] {
      expect ann.get("/rooms?{query}").status() == 400
    }
  })
}
