// Building a world, and checking it.
import keys
import server/scenarios
import ./helpers/building {
  add_draft, add_room, add_shared_room, add_world, build_around, door, draft_body, get_plan,
  publish, save_room, with_layout,
}
import ./helpers/service { add_club, fake_keys, is_refused, with_server }

with scenarios
with Keys, keys.KeyChecks = fake_keys()

test "a check gives a hint or a walkthrough, by a friend's room as it is now" {
  with_server(() => {
    club = add_club()
    attic = add_shared_room(club.bo, "Attic")
    path = "/worlds/{add_world(club.ann, "Castle", attic)}/check"
    stuck = club.ann.get(path)
    expect stuck.json_at("can_finish") == "false"
    expect stuck.text_at("blockage.hint").contains("This world has no red key.")
    expect stuck.text_at("blockage.locks.0.missing.keys.0") == "red"

    _ = save_room(club.bo, attic, "Attic", `{"keys":["RED"]}`)
    finished = club.ann.get(path)
    expect finished.json_at("can_finish") == "true" and finished.int_at("walkthrough.size") == 3
    expect finished.text_at("walkthrough.1.say") == "Go into Attic. Pick up the red key."

    _ = club.bo.delete("/rooms/{attic}/shared")
    expect is_refused(club.ann.get(path), 409, "room_unavailable")
  })
}

test "a world can't link a private room, another club's or one that isn't there" {
  with_server(() => {
    (owls, foxes) = (add_club("Owls"), add_club("Foxes"))
    id = add_world(owls.ann, "Castle", add_room(owls.ann, "Attic"))
    for room in [add_room(owls.bo, "Den"), add_shared_room(foxes.bo, "Den"), 999] {
      body = build_around(owls.ann, "Fort", room)
      expect is_refused(owls.ann.post("/worlds", body), 409, "room_unavailable")
      expect is_refused(owls.ann.put("/worlds/{id}", body), 409, "room_unavailable")
    }

    expect owls.ann.get("/worlds").json_at("items") == "[\{\"id\":{id},\"name\":\"Castle\"}]"
  })
}

test "a layout lists each of its rooms once" {
  with_server(() => {
    ann = add_club().ann
    expect add_room(ann, "Hall") == 1 and add_room(ann, "Vault") == 2
    for layout in [
      `{"rooms":[1,1],"start":1,"treasure":1,"doors":[]}`,
      `{"rooms":[],"start":1,"treasure":1,"doors":[]}`,
      `{"rooms":[1],"start":1,"treasure":2,"doors":[]}`,
      `{"rooms":[1],"start":1,"treasure":1,"doors":[{"from":1,"to":2}]}`,
    ] {
      expect ann.post("/worlds", with_layout("Castle", layout)).status() == 400
    }
  })
}

test "only its maker sees or changes a draft" {
  with_server(() => {
    club = add_club()
    attic = add_shared_room(club.bo, "Attic")
    path = "/worlds/{add_world(club.ann, "Castle", attic)}"
    for other in [club.bo, club.leader] {
      expect other.get(path).status() == 404 and other.get("{path}/check").status() == 404
      expect other.put(path, build_around(other, "Mine", attic)).status() == 404
      expect other.delete(path).status() == 404
    }

    expect club.ann.put(path, build_around(club.ann, "Fort", attic)).status() == 204
    expect club.ann.get(path).text_at("name") == "Fort"
    expect club.ann.delete(path).status() == 204 and club.ann.get(path).status() == 404
  })
}

test "a draft whose room is gone is still shown, and its published world stays" {
  with_server(() => {
    club = add_club()
    (ann, hall, vault) = (club.ann, add_room(club.ann, "Hall"), add_room(club.ann, "Vault"))
    (castle, den) = (add_draft(ann, [hall, vault], [door(hall, vault)]), add_room(ann, "Den"))
    (path, with_den) = ("/worlds/{castle}", draft_body([hall, den], [door(hall, den)]))
    expect publish(ann, castle).status() == 200 and ann.put(path, with_den).status() == 204
    expect ann.delete("/rooms/{den}").status() == 204

    expect ann.get(path).status() == 200
    for refused in [ann.get("{path}/check"), get_plan(ann, castle), publish(ann, castle)] {
      expect is_refused(refused, 409, "room_unavailable")
    }

    seen = club.bo.get("/published/{castle}")
    expect seen.int_at("rooms.size") == 2
    expect seen.text_at("rooms.0.name") == "Hall" and seen.text_at("rooms.1.name") == "Vault"
    expect club.bo.put(path, with_den).status() == 404
  })
}
