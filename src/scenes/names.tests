// Which names are the same key or switch.
import keys
import server/db { Schema }
import server/scenarios { Reply }
import /src/database
import ./helpers/building {
  add_draft, add_published, add_room, add_shared_room, add_world, build_around, door,
  fetching_the_red_key, keys_named, lines_of, nothing, publish, red_key, room_body, save_room,
  with_castle, with_layout,
}
import ./helpers/rows { rows_with_both_spellings, rows_with_look_alikes, with_saved_club }
import ./helpers/service { Club, add_club, fake_keys, is_refused, with_server }

with scenarios
with Keys, keys.KeyChecks = fake_keys()

// Checks a world of Ann's whose side room is Bo's.
fn check_with(club: Club, holds: Str, needs: Str) -> Reply {
  id = add_world(club.ann, "Castle", add_shared_room(club.bo, "Attic", holds), needs)
  club.ann.get("/worlds/{id}/check")
}

fn key_opens(club: Club, held: Str, needed: Str) -> Bool {
  check_with(club, keys_named([held]), keys_named([needed])).json_at("can_finish") == "true"
}

// ## Names that match

test "the key named red opens the door that needs the Red Key" {
  with_server(() => {
    club = add_club()
    attic = add_shared_room(club.bo, "Attic", red_key)
    id = add_world(club.ann, "Castle", attic, `{"keys":["Red Key"]}`)
    checked = club.ann.get("/worlds/{id}/check")
    expect checked.json_at("can_finish") == "true" and lines_of(checked) == fetching_the_red_key
    published = publish(club.ann, id)
    expect published.status() == 200 and lines_of(published) == fetching_the_red_key
  })
}

test "a switch's last word is optional too, and two spaces count as one" {
  with_server(() => {
    holds = `{"switches":["moon switch"],"keys":["big  red"]}`
    checked = check_with(add_club(), holds, `{"switches":["moon"],"keys":["big red key"]}`)
    expect checked.json_at("can_finish") == "true"
    expect lines_of(checked)[1] == "Go into Attic. Pick up the big red key. Press the moon switch."
  })
}

test "the dragon's key from a tablet opens the dragon's door" {
  with_server(() => {
    club = add_club()
    for apostrophe in "\u{2019}\u{2018}\u{2bc}\u{60}\u{b4}".chars {
      (curled, plain) = (keys_named(["Dragon{apostrophe}s"]), keys_named(["dragon's key"]))
      for (holds, needs) in [(curled, plain), (plain, curled)] {
        id = add_world(club.ann, "Castle", add_shared_room(club.bo, "Attic", holds), needs)
        expect club.ann.get("/worlds/{id}/check").json_at("can_finish") == "true"
        published = publish(club.ann, id)
        expect published.status() == 200
        expect lines_of(published)
          == fetching_the_red_key.map(say => say.replace("red", "dragon's"))
      }
    }
  })
}

test "a heart matches in either style, and so do double quotes" {
  with_server(() => {
    holds = `{"keys":["\u2764\ufe0f"],"switches":["\u201cmoon\u201d"]}`
    needs = `{"keys":["\u2764"],"switches":["\"moon\" switch"]}`
    expect check_with(add_club(), holds, needs).json_at("can_finish") == "true"
  })
}

test "an invisible character is ignored before a name's words are found" {
  with_server(() => {
    club = add_club()
    checked = check_with(club, keys_named(["red key\u{200b}"]), keys_named(["\u{feff}red"]))
    expect checked.json_at("can_finish") == "true" and lines_of(checked) == fetching_the_red_key
    expect key_opens(club, "big \u{200b} red", "big red")
    expect not key_opens(club, "big\u{200b}red", "big red")
    expect key_opens(club, "big\u{200b}red", "bigred")
  })
}

test "spelling a key another way spoils no world" {
  with_castle((club, attic, castle) => {
    respelled = `{"keys":["red key"]}`
    seen = club.leader.post("/rooms/{attic}/preview", room_body("Attic", respelled))
    expect seen.json_at("would_spoil") == "[]" and seen.json_at("is_allowed") == "true"
    expect save_room(club.bo, attic, "Attic", respelled).status() == 200
    expect lines_of(club.ann.get("/published/{castle}")) == fetching_the_red_key

    refused = save_room(club.bo, attic, "Attic", `{"keys":["blue key"]}`)
    expect is_refused(refused, 409, "would_spoil")
  })
}

test "curling a key's apostrophe spoils no world, and a room's name keeps its own" {
  with_server(() => {
    club = add_club()
    (plain, curled) = (keys_named(["dragon's"]), keys_named(["dragon\u{2019}s"]))
    attic = add_shared_room(club.bo, "Attic", plain)
    _ = add_published(club.ann, "Castle", attic, plain)
    seen = club.leader.post("/rooms/{attic}/preview", room_body("Attic", curled))
    expect seen.json_at("would_spoil") == "[]" and seen.json_at("is_allowed") == "true"
    expect save_room(club.bo, attic, "Bo\u{2019}s Attic", curled).status() == 200
    expect club.bo.get("/rooms/{attic}").text_at("name") == "Bo\u{2019}s Attic"

    refused = save_room(club.bo, attic, "Attic", keys_named(["dragons"]))
    expect is_refused(refused, 409, "would_spoil")
  })
}

test "a hint finds a key that's spelled another way" {
  with_server(() => {
    club = add_club()
    expect add_shared_room(club.bo, "Attic", `{"keys":["red key"]}`) == 1
    expect add_room(club.ann, "Hall") == 2 and add_room(club.ann, "Vault") == 3
    id = add_draft(club.ann, [2, 1, 3], [door(3, 1), door(2, 3, red_key)])

    hint = club.ann.get("/worlds/{id}/check").text_at("blockage.hint")
    expect hint.contains("The red key is in Attic.") and not hint.contains("This world has no")
  })
}

// ## Names that don't

test "nothing looser opens a door" {
  with_server(() => {
    club = add_club()
    for (holds, needs) in [
      (red_key, `{"switches":["red"]}`),
      (red_key, `{"keys":["redkey"]}`),
      (red_key, `{"keys":["red keys"]}`),
      (red_key, `{"keys":["red key key"]}`),
      (`{"keys":["mon"]}`, `{"keys":["monkey"]}`),
    ] {
      expect check_with(club, holds, needs).json_at("can_finish") == "false"
    }
  })
}

test "apostrophes, accents and joiners still count" {
  with_server(() => {
    (club, pirate_flag) = (add_club(), "\u{1f3f4}\u{200d}\u{2620}\u{fe0f}")
    expect not key_opens(club, "dragon's", "dragons")
    expect not key_opens(club, "café", "cafe")
    expect not key_opens(club, pirate_flag, "\u{1f3f4}\u{2620}")
    expect key_opens(club, pirate_flag, "\u{1f3f4}\u{200d}\u{2620}")
  })
}

test "case goes by Unicode's default rule, and not by Turkish" {
  with_server(() => {
    club = add_club()
    expect key_opens(club, "INCI", "inci")
    expect not key_opens(club, "İnci", "inci") and not key_opens(club, "İnci", "Inci")
    expect not key_opens(club, "IŞIK", "ışık") and not key_opens(club, "işik", "ışık")
  })
}

// ## What a request may list

test "no request may list the same key or switch twice, or one with nothing left of its name" {
  with_castle((club, attic, castle) => {
    for things in [
      `{"keys":["red","red key"]}`,
      `{"switches":["moon","moon switch"]}`,
      `{"stet_version":1,"keys":["red","red key"]}`,
      `{"keys":["bo's","bo\u2019s"]}`,
      `{"stet_version":2,"keys":["bo's","bo\u2019s"]}`,
      `{"keys":["\u200b"]}`,
      `{"switches":["\ufe0f \u2060"]}`,
    ] {
      (room, world) = (room_body("Attic", things), build_around(club.ann, "Fort", attic, things))
      expect club.bo.post("/rooms", room).status() == 400
      expect club.bo.put("/rooms/{attic}", room).status() == 400
      expect club.leader.post("/rooms/{attic}/preview", room).status() == 400
      expect club.ann.post("/worlds", world).status() == 400
      expect club.ann.put("/worlds/{castle}", world).status() == 400
    }
  })
}

test "a room can be saved again with what was read from it" {
  with_server(() => {
    ann = add_club().ann
    for holds in [
      `{"keys":["red key"],"switches":["red switch"]}`,
      `{"keys":["key"]}`,
      `{"keys":["abcdefghijklmnopqrstuvwxyzabcd"]}`,
      `{"keys":["red","red key key","key key"]}`,
      `{"keys":["bo's"],"switches":["bo\u2019s"]}`,
    ] {
      added = ann.post("/rooms", room_body("Attic", holds))
      expect added.status() == 201
      id = added.int_at("id")
      read_back = ann.get("/rooms/{id}").json_at("holds")
      expect save_room(ann, id, "Attic", read_back).status() == 200
      expect ann.get("/rooms/{id}").json_at("holds") == read_back
    }
  })
}

// ## Names that earlier builds saved

test "what was saved with two spellings of a name has that thing once" {
  // The database is as that build left it, so the server also has to add the later rules to it.
  with_saved_club(database.Migrations.steps[..8], rows_with_both_spellings, club => {
    (leader, ann, bo) = (club.leader, club.ann, club.bo)
    (room, draft) = (bo.get("/rooms/1"), ann.get("/worlds/1"))
    expect room.status() == 200 and room.int_at("holds.keys.size") == 1
    expect bo.get("/rooms").json_at("items.0.holds") == room.json_at("holds")
    expect draft.status() == 200 and draft.int_at("layout.doors.1.needs.keys.size") == 1
    for path in ["/published/1", "/worlds/1/check"] {
      expect ann.get(path).status() == 200 and lines_of(ann.get(path)) == fetching_the_red_key
    }

    expect leader.get("/refused-edits").int_at("items.0.holds.switches.size") == 1
    expect leader.get("/refused-edits/1").json_at("is_allowed") == "true"

    expect save_room(bo, 1, "Attic", nothing).status() == 409
    expect save_room(bo, 1, "Attic", room.json_at("holds")).status() == 200
    expect lines_of(ann.get("/published/1")) == fetching_the_red_key
    sent_back = with_layout("Castle", draft.json_at("layout"))
    expect ann.put("/worlds/1", sent_back).status() == 204
    expect lines_of(publish(ann, 1)) == fetching_the_red_key
  })
}

test "what was saved with names that look alike, or can't be seen, has each thing once" {
  with_saved_club(database.Migrations.steps, rows_with_look_alikes, club => {
    (room, draft) = (club.bo.get("/rooms/1"), club.ann.get("/worlds/1"))
    published = club.ann.get("/published/1")
    expect room.status() == 200 and draft.status() == 200 and published.status() == 200
    expect room.json_at("holds.keys") == `["bo's","key"]`
    expect draft.json_at("layout.doors.1.needs") == room.json_at("holds")
    expect lines_of(published)[2].ends_with("You found the treasure!")

    expect save_room(club.bo, 1, "Attic", room.json_at("holds")).status() == 200
    sent_back = with_layout("Castle", draft.json_at("layout"))
    expect club.ann.put("/worlds/1", sent_back).status() == 204
    expect lines_of(publish(club.ann, 1)) == lines_of(published)
  })
}

test "an edit that was refused for its apostrophe is allowed, once it's sent again" {
  with_saved_club(database.Migrations.steps, rows_with_look_alikes, club => {
    seen = club.leader.get("/refused-edits/2")
    expect seen.json_at("would_spoil") == "[]" and seen.json_at("is_allowed") == "true"
    expect club.bo.get("/rooms/2").text_at("name") == "Attic"
    expect save_room(club.bo, 2, "Loft", keys_named(["dragon\u{2019}s"])).status() == 200
    expect club.bo.get("/rooms/2").text_at("name") == "Loft"
  })
}
