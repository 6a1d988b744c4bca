// Showing a plan for a draft, and carrying it out.
import json
import keys
import random
import server/scenarios { Reply, TestClient, anonymous }
import server/test_db
import /src/layout { Layout }
import /src/samples
import /src/world { Door, Room, Things }
import ./helpers/building {
  add_borrowed_world, add_draft, add_room, add_shared_room, bos_doors, door, draft_body, get_plan,
  nothing, one_star, publish, red_key, repair, save_room, says, send_plan, with_layout,
}
import ./helpers/races { Race }
import ./helpers/rows { all_rows, try_to_commit }
import ./helpers/service { Club, add_club, fake_keys, is_refused, operator, with_server }

with scenarios
with Keys, keys.KeyChecks = fake_keys()

// Ann's hall is room 1, Bo's attic is room 2, and her vault is room 3.
fn add_locked_vault(club: Club) -> Int {
  hall = add_room(club.ann, "Hall", one_star)
  (attic, vault) = (add_shared_room(club.bo, "Attic"), add_room(club.ann, "Vault", red_key))
  doors = [door(hall, attic), door(hall, vault, `{"keys":["red"],"stars":3}`)]
  add_draft(club.ann, [hall, attic, vault], doors)
}

fn holds_of(viewer: TestClient, id: Int) -> Text { viewer.get("/rooms/{id}").json_at("holds") }

// ## Showing a plan

test "asking for a plan changes nothing" {
  with_server(() => {
    club = add_club()
    id = add_locked_vault(club)
    before = all_rows()
    shown = get_plan(club.ann, id)
    expect shown.json_at("changes")
      == `[{"kind":"put","door":1,"room":1,"things":{"keys":["red"],"switches":[],"stars":2},`
        + `"copy":false,"say":"Put the red key and 2 stars in Hall."}]`
    expect 1 <= shown.text_at("plan").char_count() <= 100
    expect all_rows() == before
  })
}

test "a plan differs just when its changes do" {
  with_server(() => {
    club = add_club()
    id = add_borrowed_world(club.ann, club.bo)
    first = get_plan(club.ann, id)
    _ = club.ann.put("/worlds/{id}", draft_body([1, 2, 3], bos_doors(), "Fort"))
    _ = save_room(club.bo, 1, "Attic", `{"keys":["tin"],"stars":1}`)
    _ = save_room(club.bo, 2, "Roof", nothing)
    expect get_plan(club.ann, id).body == first.body

    for (name, holds) in [("Garret", one_star), ("Attic", nothing)] {
      _ = save_room(club.bo, 1, name, holds)
      expect get_plan(club.ann, id).text_at("plan") != first.text_at("plan")
    }

    _ = save_room(club.bo, 1, "Attic", one_star)
    expect get_plan(club.ann, id).body == first.body
  })
}

test "a plan doesn't give away that a friend's draft has a room" {
  with_server(() => {
    club = add_club()
    id = add_locked_vault(club)
    before = get_plan(club.ann, id).body
    _ = club.ann.put("/rooms/1/shared", "")
    _ = add_draft(club.bo, [1], [])
    expect club.ann.delete("/rooms/1/shared").status() == 204
    expect get_plan(club.ann, id).body == before
  })
}

// ## Carrying it out

test "a plan puts things in her own room, takes nothing away and publishes nothing" {
  with_server(() => {
    club = add_club()
    id = add_locked_vault(club)
    expect repair(club.ann, id).json_at("copies") == "[]"
    expect holds_of(club.ann, 1) == `{"keys":["red"],"switches":[],"stars":3}`
    expect holds_of(club.ann, 3) == `{"keys":["red"],"switches":[],"stars":0}`
    expect club.ann.get("/published/{id}").status() == 404
    expect publish(club.ann, id).status() == 200

    before = all_rows()
    expect get_plan(club.ann, id).json_at("changes") == "[]"
    expect repair(club.ann, id).json_at("copies") == "[]" and all_rows() == before
  })
}

test "a plan copies a friend's room once, and the copy takes its place" {
  with_server(() => {
    club = add_club()
    id = add_borrowed_world(club.ann, club.bo)
    expect get_plan(club.ann, id).json_at("changes")
      == `[{"kind":"put","door":0,"room":1,"things":{"keys":["red"],"switches":[],"stars":0},`
        + `"copy":true,"say":"Make your own copy of Attic. Put the red key in it."},`
        + `{"kind":"put","door":1,"room":1,"things":{"keys":[],"switches":[],"stars":1},`
        + `"copy":false,"say":"Put 1 star in Attic."}]`

    expect repair(club.ann, id).json_at("copies") == `[{"of":1,"id":4}]`
    expect club.ann.get("/rooms/4").body
      == `{"id":4,"owner_id":2,"name":"Attic",`
        + `"holds":{"keys":["red"],"switches":[],"stars":2},"is_shared":false}`
    expect club.bo.get("/rooms/4").status() == 404
    expect holds_of(club.bo, 1) == `{"keys":[],"switches":[],"stars":1}`

    draft = club.ann.get("/worlds/{id}")
    expect draft.json_at("layout.rooms") == "[4,2,3]" and draft.int_at("layout.start") == 4
    expect draft.int_at("layout.doors.0.from") == 4 and draft.text_at("name") == "Castle"
  })
}

type OtherUse = shared | in_another_draft | published_earlier

test "a plan leaves her own room alone if it's used elsewhere" {
  with_server(() => {
    club = add_club()
    (ann, id) = (club.ann, add_locked_vault(club))
    match each(OtherUse.all) {
      :shared => expect ann.put("/rooms/1/shared", "").status() == 204
      :in_another_draft => expect add_draft(ann, [1], []) == 2
      :published_earlier => {
        locked = with_layout("Castle", ann.get("/worlds/{id}").json_at("layout"))
        _ = ann.put("/worlds/{id}", draft_body([1, 2, 3], [door(1, 2), door(1, 3)]))
        expect publish(ann, id).status() == 200 and ann.put("/worlds/{id}", locked).status() == 204
      }
    }

    shown = get_plan(ann, id)
    expect says(shown) == ["Make your own copy of Attic. Put the red key and 2 stars in it."]
    expect shown.int_at("changes.0.door") == 1 and shown.int_at("changes.0.room") == 2
    expect shown.json_at("changes.0.copy") == "true"

    others = ["/rooms/1", "/rooms/2", "/worlds/2", "/published/{id}"]
    before = others.map(path => ann.get(path).body)
    expect repair(ann, id).json_at("copies") == `[{"of":2,"id":4}]`
    expect others.map(path => ann.get(path).body) == before
  })
}

test "a plan adds its door at the end, unless there are 500" {
  with_server(() => {
    ann = add_club().ann
    ids = ["Hall", "Shed", "Yard", "Cave", "Vault"].map(name => add_room(ann, name))
    doors: List<Text> = [door(1, 3), door(1, 2), door(4, 5, red_key)]
    id = add_draft(ann, ids, doors)
    shown = get_plan(ann, id)
    expect says(shown) == ["Add a door from Shed to Cave.", "Put the red key in Cave."]

    _ = ann.put("/worlds/{id}", draft_body(ids, doors + List.filled(497, door(1, 3))))
    before = all_rows()
    for refused in [get_plan(ann, id), send_plan(ann, id, shown)] {
      expect is_refused(refused, 409, "too_many")
    }

    expect all_rows() == before
    spare = each(0, 496)
    _ = ann.put("/worlds/{id}", draft_body(ids, doors + List.filled(spare, door(1, 3))))
    _ = repair(ann, id)
    expect ann.get("/worlds/{id}").json_at("layout.doors.{3 + spare}")
      == `{"from":2,"to":4,"needs":{"keys":[],"switches":[],"stars":0}}`
  })
}

test "a plan eases a door if no room has space" {
  with_server(() => {
    ann = add_club().ann
    hall = add_room(ann, "Hall", `{"keys":["a","b","c","d","e","f","g","h","i","j"],"stars":1}`)
    vault = add_room(ann, "Vault")
    id = add_draft(ann, [hall, vault], [door(vault, hall, `{"keys":["a","red"],"stars":3}`)])
    before = holds_of(ann, hall)
    expect says(get_plan(ann, id))
      == ["Take the red key and 2 stars off the door from Hall to Vault."]

    _ = repair(ann, id)
    expect ann.get("/worlds/{id}").json_at("layout.doors")
      == `[{"from":2,"to":1,"needs":{"keys":["a"],"switches":[],"stars":1}}]`
    expect holds_of(ann, hall) == before
  })
}

// ## Refusals

test "a plan is carried out only while it's the one that she'd be given" {
  with_server(() => {
    club = add_club()
    (ann, id) = (club.ann, add_borrowed_world(club.ann, club.bo))
    stale = get_plan(ann, id)
    _ = save_room(club.bo, 1, "Attic", `{"stars":2}`)
    before = all_rows()
    refused = send_plan(ann, id, stale)
    expect is_refused(refused, 409, "plan_changed")
    expect all_rows() == before

    fresh = get_plan(ann, id)
    expect fresh.int_at("changes.size") == 1
    expect send_plan(ann, add_draft(ann, [1, 2, 3], bos_doors()), fresh).status() == 409
    _ = ann.put("/worlds/{id}", draft_body([1, 2, 3], bos_doors(), "Fort"))
    expect send_plan(ann, id, fresh).status() == 200
    expect is_refused(send_plan(ann, id, fresh), 409, "plan_changed")
    expect ann.get("/rooms").int_at("items.size") == 4
    expect ann.get("/worlds/{id}").text_at("name") == "Fort"
  })
}

test "a plan isn't carried out on a room that has come to be used elsewhere" {
  with_server(() => {
    club = add_club()
    id = add_locked_vault(club)
    shown = get_plan(club.ann, id)
    match each(OtherUse.all) {
      :shared => _ = club.ann.put("/rooms/1/shared", "")
      :in_another_draft => _ = add_draft(club.ann, [1], [])
      :published_earlier => {
        other = add_draft(club.ann, [1], [])
        _ = publish(club.ann, other)
        _ = club.ann.put("/worlds/{other}", draft_body([2], []))
      }
    }

    before = all_rows()
    expect is_refused(send_plan(club.ann, id, shown), 409, "plan_changed") and all_rows() == before
  })
}

test "both routes for a plan refuse what a check does, and then a body with no plan" {
  with_server(() => {
    club = add_club()
    id = add_borrowed_world(club.ann, club.bo)
    (path, shown) = ("/worlds/{id}/repair", get_plan(club.ann, id))
    for body in ["", `{}`, `{"plan":null}`, `{"plan":1}`] {
      expect club.ann.post(path, body).status() == 400
    }

    _ = club.bo.delete("/rooms/2/shared")
    before = all_rows()
    for (sender, status) in [
      (club.bo, 404),
      (club.leader, 404),
      (operator(), 403),
      (anonymous(), 401),
      (club.ann, 409),
    ] {
      checked = sender.get("/worlds/{id}/check")
      for refused in [get_plan(sender, id), send_plan(sender, id, shown), sender.post(path, `{}`)] {
        expect refused.status() == status and refused.body == checked.body
      }
    }

    expect all_rows() == before
  })
}

fn give_ann_rooms(count: Int) {
  expect try_to_commit("""
    insert into room (club_id, owner_id, name, holds)
    select 1, 2, 'Den', '\{}' from generate_series(1, {count}::int)
    """)
    == "committed"
}

test "with 2,000 rooms she's shown a plan that copies one, but can't carry it out" {
  with_server(() => {
    club = add_club()
    id = add_borrowed_world(club.ann, club.bo)
    (shown, is_full) = (get_plan(club.ann, id), each(false, true))
    give_ann_rooms(if is_full { 1999 } else { 1998 })
    before = all_rows()
    expect get_plan(club.ann, id).body == shown.body
    reply = send_plan(club.ann, id, shown)
    if is_full {
      expect is_refused(reply, 409, "too_many") and all_rows() == before
    } else {
      expect reply.status() == 200
    }
  })
}

test "if a plan's last copy is one too many, none of its changes are made" {
  with_server(() => {
    club = add_club()
    ids = [add_room(club.ann, "Hall"), add_shared_room(club.bo, "Attic")]
    more = [add_shared_room(club.bo, "Loft"), add_room(club.ann, "Vault")]
    doors = List.filled_by(3, at => {
      names = List.filled_by(10, number => "{at} {number}")
      door(at + 1, at + 2, json.object().put("keys", names).finish())
    })

    id = add_draft(club.ann, ids[..] + more, doors)
    give_ann_rooms(1997)
    before = all_rows()
    expect is_refused(send_plan(club.ann, id, get_plan(club.ann, id)), 409, "too_many")
    expect all_rows() == before

    _ = club.ann.delete("/rooms/5")
    copies = repair(club.ann, id)
    expect copies.int_at("copies.0.of") == 2 and copies.int_at("copies.1.of") == 3
  })
}

// ## Two requests at once

test "a plan that's sent twice at once makes one copy" {
  with_server(() => {
    club = add_club()
    id = add_borrowed_world(club.ann, club.bo)
    shown = get_plan(club.ann, id)
    expect Race.in_any_order.run(_ => send_plan(club.ann, id, shown)).sorted() == [200, 409]
    expect club.ann.get("/rooms").int_at("items.size") == 4
  })
}

test "when a friend empties a room as a plan copies it, the copy is as shown or isn't made" {
  with_server(() => {
    club = add_club()
    id = add_borrowed_world(club.ann, club.leader)
    (shown, ann_turn) = (get_plan(club.ann, id), each(0, 1))
    statuses = each(Race.all).run(turn => {
      if turn == ann_turn {
        send_plan(club.ann, id, shown)
      } else {
        save_room(club.leader, 1, "Attic", nothing)
      }
    })

    expect statuses[1 - ann_turn] == 200
    expect holds_of(club.ann, 1) == `{"keys":[],"switches":[],"stars":0}`
    if statuses[ann_turn] == 200 {
      expect holds_of(club.ann, 4) == `{"keys":["red"],"switches":[],"stars":2}`
      expect publish(club.ann, id).status() == 200
    } else {
      expect statuses[ann_turn] == 409 and club.ann.get("/rooms/4").status() == 404
    }
  })
}

// ## Drawn plans

// Makes the changes that a reply shows, to the rooms and doors that other replies show.
fn apply_shown(shown: Reply, edit holds: Map<Int, Things>, edit doors: List<Door>) -> List<Int> {
  var copied = List<Int>()
  for at in 0..shown.int_at("changes.size") {
    change = "changes.{at}"
    if shown.text_at("{change}.kind") == "join" {
      doors.push(Door { from: shown.int_at("{change}.from"), to: shown.int_at("{change}.to") })
      continue
    }

    things = json.decode<Things>(shown.json_at("{change}.things"))
    if shown.text_at("{change}.kind") == "ease" {
      edit needs = doors[shown.int_at("{change}.door")].needs
      needs = needs.minus(things)
      continue
    }

    id = shown.int_at("{change}.room")
    holds[id] = holds[id].plus(things)
    if shown.json_at("{change}.copy") == "true" { copied.push(id) }
  }

  copied
}

// Returns true if it's a room that a repair may not change. Room 1 has to be a spare one of Ann's.
fn add_drawn_room(club: Club, edit rng: random.Rng, room: Room) -> Bool {
  use = rng.below(6)
  maker = if use == 0 { club.bo } else { club.ann }
  id = maker.post("/rooms", json.encode(room)).int_at("id")
  match use {
    0 | 1 => expect maker.put("/rooms/{id}/shared", "").status() == 204
    2 => _ = add_draft(maker, [id], [])
    3 => {
      other = add_draft(maker, [id], [])
      expect publish(maker, other).status() == 200
      expect maker.put("/worlds/{other}", draft_body([1], [])).status() == 204
    }
    else => return false
  }

  true
}

// Every published world, every other draft, and these rooms.
fn rows_beside(world_id: Int, room_ids: [Int]) -> List<List<Text?>> {
  all_rooms = test_db.rows("select id, room::text from room order by id")
  all_drafts = test_db.rows("select id, world::text from world order by id")
  all_rooms.filter(row => room_ids.any(id => row[0] == "{id}"))
    + all_drafts.filter(row => row[0] != "{world_id}")
    + test_db.rows("select publication::text from publication order by id")
}

// The proofs stop at the SQL and the JSON, so this goes through both.
test "carrying out a drawn plan makes the changes that were shown, and no others" (seed: u64) {
  set_time_limit(5m)
  with_server(() => {
    club = add_club()
    var rng = random.new(seed), holds = Map<Int, Things>(), protected = List<Int>()
    (ann, drawn) = (club.ann, samples.broken_world(edit rng))
    _ = add_room(ann, "Spare")
    for at, room in drawn.rooms {
      holds[at + 2] = room.holds
      if add_drawn_room(club, edit rng, room) { protected.push(at + 2) }
    }

    between = holds.keys().filter(id => id != drawn.start + 2 and id != drawn.treasure + 2)
    ids = [drawn.start + 2] + between + [drawn.treasure + 2]
    var doors = drawn.doors.map(way => Door { ..way, from: way.from + 2, to: way.to + 2 })
    id = add_draft(ann, ids, doors.map(way => json.encode(way)))

    before = rows_beside(id, protected)
    copied = apply_shown(get_plan(ann, id), edit holds, edit doors)
    done = repair(ann, id)
    expect rows_beside(id, protected) == before and copied.all(room => protected.has(room))

    var now = Map.of(ids, room => (room, room))
    for at, room in copied {
      expect done.int_at("copies.{at}.of") == room
      now[room] = done.int_at("copies.{at}.id")
    }

    expect done.int_at("copies.size") == copied.size
    expect ann.get("/rooms").int_at("items.size") == 9 + copied.size
    for room, things in holds {
      saved = ann.get("/rooms/{now[room]}")
      expect json.decode<Things>(saved.json_at("holds")) == things
      expect saved.text_at("name") == "Room {room - 2}"
    }

    expect json.decode<Layout>(ann.get("/worlds/{id}").json_at("layout")) == Layout {
      rooms: ids.map(room => now[room]),
      start: now[ids[0]],
      treasure: ids[7],
      doors: doors.map(way => Door { ..way, from: now[way.from], to: now[way.to] }),
    }

    expect publish(ann, id).status() == 200
  })
}
