// Requests that are sent again with their Idempotency-Key.
import keys
import random
import tasks
import server/scenarios { Reply, TestClient, wait }
import ./helpers/building {
  add_borrowed_world, add_draft, add_edited_attic, add_published, add_room, add_shared_room,
  add_world, bos_doors, consent, door, draft_body, fetching_the_red_key, get_plan,
  has_nothing_to_undo, keys_named, lines_of, nothing, one_star, publish, red_key, repair, room_body,
  save_room, send_plan, shows_room, undo, undoes_to, with_castle, with_stars,
}
import ./helpers/requests { Request, every_change }
import ./helpers/rows { all_rows, row_versions, try_to_commit }
import ./helpers/service { Club, add_club, fake_keys, is_refused, sign_in, with_key, with_server }
import ./helpers/slots { Design, Slot, fill_slots }

with scenarios
with Keys, keys.KeyChecks = fake_keys()

// ## Adding a room

// This runs many times, and loses a different reply each time.
test "a retry doesn't add a room twice" {
  with_server(() => {
    ann = with_key(add_club().ann)
    _ = simulate(only: [:lost_reply], () => ann.post("/rooms", room_body("Attic", red_key)))
    expect ann.post("/rooms", room_body("Attic", red_key)).status() == 201
    expect ann.get("/rooms").int_at("items.size") == 1
  })
}

// ## Publishing

test "a resent publish shows no newer work, and doesn't bring a world back" {
  with_server(() => {
    club = add_club()
    (ann, keyed) = (club.ann, with_key(club.ann))
    (hall, vault) = (add_room(ann, "Hall"), add_room(ann, "Vault"))
    castle = add_draft(ann, [hall, vault], [door(hall, vault)])
    first = publish(keyed, castle)
    expect first.status() == 200

    with_diary = draft_body([hall, add_room(ann, "My diary"), vault], [door(hall, vault)])
    expect ann.put("/worlds/{castle}", with_diary).status() == 204
    again = publish(keyed, castle)
    expect again.status() == 200 and again.body == first.body
    seen = club.bo.get("/published/{castle}")
    expect seen.int_at("rooms.size") == 2 and not seen.contains("My diary")

    expect club.leader.delete("/published/{castle}").status() == 204
    expect is_refused(publish(keyed, castle), 409, "already_done")
    expect club.bo.get("/published/{castle}").status() == 404

    expect publish(ann, castle).status() == 200
    expect club.bo.get("/published/{castle}").int_at("rooms.size") == 3
  })
}

test "a resent publish tells the world as it's published now, whatever has become of its draft" {
  with_server(() => {
    ann = add_club().ann
    (attic, den) = (add_room(ann, "Attic", red_key), add_room(ann, "Den"))
    castle = add_world(ann, "Castle", attic)
    expect publish(with_key(ann), castle).status() == 200

    expect save_room(ann, attic, "Loft", red_key).status() == 200
    expect ann.put("/worlds/{castle}", draft_body([den], [])).status() == 204
    expect ann.delete("/rooms/{den}").status() == 204
    expect lines_of(publish(with_key(ann), castle))
      == fetching_the_red_key.map(say => say.replace("Attic", "Loft"))

    expect ann.delete("/worlds/{castle}").status() == 204
    expect is_refused(publish(with_key(ann), castle), 409, "already_done")
  })
}

test "a publish's key is used up only once it's done, and is for one member and one world" {
  with_server(() => {
    club = add_club()
    (ann, keyed) = (club.ann, with_key(club.ann))
    (hall, vault) = (add_room(ann, "Hall"), add_room(ann, "Vault"))
    castle = add_draft(ann, [hall, vault], [door(hall, vault, red_key)])
    expect is_refused(publish(keyed, castle), 409, "cannot_be_finished")
    expect save_room(ann, hall, "Hall", red_key).status() == 200
    expect publish(keyed, castle).status() == 200
    expect club.bo.get("/published/{castle}").status() == 200

    fort = add_draft(ann, [hall], [])
    expect is_refused(publish(keyed, fort), 409, "key_reused")
    expect club.bo.get("/published/{fort}").status() == 404

    hut = add_draft(club.bo, [add_room(club.bo, "Den")], [])
    expect publish(with_key(club.bo), hut).status() == 200
    expect ann.get("/published/{hut}").status() == 200
  })
}

// ## Edits and undos

test "a resent undo gets its first reply and leaves newer work, even after a restart" {
  with_server(() => {
    ann = add_club().ann
    (hall, gold) = (add_room(ann, "Hall", one_star), `{"keys":["gold"],"stars":1}`)
    expect save_room(ann, hall, "Hall", with_stars(2)).status() == 200
    first = undo(with_key(ann), hall)
    expect shows_room(first, "Hall", one_star)

    expect save_room(ann, hall, "Hall", gold).status() == 200
    scenarios.kill()
    scenarios.start([])
    again = undo(with_key(ann), hall)
    expect again.status() == 200 and again.body == first.body
    expect shows_room(ann.get("/rooms/{hall}"), "Hall", gold)
    expect undoes_to(ann, hall, "Hall", one_star)
  })
}

test "a resent edit gets its first reply, and doesn't bring back a slip that she undid" {
  with_server(() => {
    ann = add_club().ann
    attic = add_room(ann, "Attic", red_key)
    castle = add_published(ann, "Castle", attic)
    first = save_room(with_key(ann), attic, "Attic", nothing)
    expect first.int_at("unpublished.0.id") == castle
    expect undo(ann, attic).status() == 200 and publish(ann, castle).status() == 200

    again = save_room(with_key(ann), attic, "Attic", nothing)
    expect again.status() == 200 and again.body == first.body
    expect shows_room(ann.get("/rooms/{attic}"), "Attic", red_key)
    expect ann.get("/published/{castle}").status() == 200 and has_nothing_to_undo(ann, attic)
    expect is_refused(save_room(with_key(ann), attic, "Attic", with_stars(5)), 409, "key_reused")
  })
}

test "a resent edit that was refused is refused again, and leaves the leader the later one" {
  with_castle((club, attic, castle) => {
    first = save_room(with_key(club.bo), attic, "Attic", nothing)
    expect is_refused(first, 409, "would_spoil")
    expect is_refused(save_room(club.bo, attic, "Attic", `{"keys":["blue"]}`), 409, "would_spoil")
    expect club.leader.delete("/published/{castle}").status() == 204

    again = save_room(with_key(club.bo), attic, "Attic", nothing)
    expect again.status() == 409 and again.body == first.body
    expect is_refused(save_room(with_key(club.bo), attic, "Attic", one_star), 409, "key_reused")
    expect shows_room(club.bo.get("/rooms/{attic}"), "Attic", red_key)
    expect club.leader.get("/refused-edits/{attic}").text_at("edited.holds.keys.0") == "blue"
    expect save_room(club.bo, attic, "Attic", nothing).status() == 200
  })
}

test "an edit's or an undo's key is left unused by any refusal but would_spoil" {
  with_server(() => {
    club = add_club()
    (hall, keyed) = (add_room(club.ann, "Hall", one_star), with_key(club.ann))
    expect is_refused(undo(keyed, hall), 409, "nothing_to_undo")
    expect undo(keyed, 99).status() == 404
      and save_room(keyed, 99, "Attic", nothing).status() == 404
    expect save_room(keyed, hall, "Attic", with_stars(-1)).status() == 400
    expect is_refused(save_room(with_key(club.ann, " "), hall, "Attic", nothing), 400, "odd_key")

    expect save_room(keyed, hall, "Porch", nothing).status() == 200
    expect shows_room(club.ann.get("/rooms/{hall}"), "Porch", nothing)
    expect shows_room(undo(keyed, hall), "Hall", one_star)
    expect shows_room(club.ann.get("/rooms/{hall}"), "Hall", one_star)
  })
}

// This runs many times, and loses a different reply each time.
test "an undo that's retried, with or without a key, goes back one step" {
  with_server(() => {
    ann = add_club().ann
    hall = add_room(ann, "Hall", one_star)
    for count in [2, 3] {
      expect save_room(ann, hall, "Hall", with_stars(count)).status() == 200
    }

    has_key = each(true, false)
    sender = if has_key { with_key(ann) } else { ann }
    _ = simulate(only: [:lost_reply], () => undo(sender, hall))
    again = undo(sender, hall)
    if has_key { expect shows_room(again, "Hall", with_stars(2)) }
    expect shows_room(ann.get("/rooms/{hall}"), "Hall", with_stars(2))
    expect has_nothing_to_undo(ann, hall)
  })
}

test "an undo that's sent several times at once with its key is done once, and all are told so" {
  with_server(() => {
    ann = add_club().ann
    attic = add_edited_attic(ann)
    replies = simulate(only: [], () => tasks.map_index(3, _ => undo(with_key(ann), attic)))
    expect replies.all(reply => shows_room(reply, "Loft", one_star))
    expect shows_room(ann.get("/rooms/{attic}"), "Loft", one_star)
  })
}

test "an edit is the same request in any spelling but not in any order, even once its room is gone" {
  with_server(() => {
    ann = add_club().ann
    (hall, keyed, red_blue) = (add_room(ann, "Hall"), with_key(ann), keys_named(["red", "blue"]))
    first = save_room(keyed, hall, "Hall", red_blue)
    respelled = save_room(keyed, hall, "Hall", keys_named(["Red Key", "BLUE"]))
    expect first.status() == 200 and respelled.status() == 200 and respelled.body == first.body
    expect is_refused(
      save_room(keyed, hall, "Hall", keys_named(["blue", "red"])),
      409,
      "key_reused",
    )
    expect save_room(keyed, hall, "Hall", with_stars(-1)).status() == 400

    expect ann.delete("/rooms/{hall}").status() == 204
    again = save_room(keyed, hall, "Hall", red_blue)
    expect again.status() == 200 and again.body == first.body
  })
}

// ## Repairs

// Her hall is empty, and its door to her vault needs the red key. Returns the world and the vault.
fn add_keyless_castle(maker: TestClient) -> (Int, Int) {
  (hall, vault) = (add_room(maker, "Hall"), add_room(maker, "Vault"))
  (add_draft(maker, [hall, vault], [door(hall, vault, red_key)]), vault)
}

test "only a repair takes an empty key" {
  with_server(() => {
    ann = add_club().ann
    ((castle, _), keyed) = (add_keyless_castle(ann), with_key(ann, " "))
    expect is_refused(publish(keyed, castle), 400, "odd_key")
    expect is_refused(keyed.post("/rooms", room_body("Den", nothing)), 400, "odd_key")

    shown = get_plan(ann, castle)
    (first, again) = (send_plan(keyed, castle, shown), send_plan(keyed, castle, shown))
    expect first.status() == 200 and again.status() == 200 and again.body == first.body
  })
}

test "a refused repair leaves its key unused, and a repeat is refused whatever a check is" {
  with_server(() => {
    ann = add_club().ann
    ((castle, vault), keyed) = (add_keyless_castle(ann), with_key(ann))
    expect is_refused(keyed.post("/worlds/{castle}/repair", `{"plan":"old"}`), 409, "plan_changed")
    shown = get_plan(ann, castle)
    expect send_plan(keyed, castle, shown).status() == 200

    expect ann.delete("/rooms/{vault}").status() == 204
    expect is_refused(send_plan(keyed, castle, shown), 409, "room_unavailable")
    expect ann.delete("/worlds/{castle}").status() == 204
    expect send_plan(keyed, castle, shown).status() == 404
  })
}

// This runs many times, and loses a different reply each time.
test "a plan that's retried with its key is told of the one copy that it made" {
  with_server(() => {
    club = add_club()
    id = add_borrowed_world(club.ann, club.bo)
    (shown, ann) = (get_plan(club.ann, id), with_key(club.ann))
    _ = simulate(only: [:lost_reply], () => send_plan(ann, id, shown))
    again = send_plan(ann, id, shown)
    expect again.status() == 200 and again.int_at("copies.size") == 1
    expect again.int_at("copies.0.id") == ann.get("/worlds/{id}").int_at("layout.start")
    expect again.json_at("walkthrough") == ann.get("/worlds/{id}/check").json_at("walkthrough")
    expect club.ann.get("/rooms").int_at("items.size") == 4
  })
}

test "a plan's key is for one member and one request, and its retry changes nothing" {
  with_server(() => {
    club = add_club()
    id = add_borrowed_world(club.ann, club.bo)
    (shown, ann) = (get_plan(club.ann, id), with_key(club.ann))
    expect send_plan(ann, id, shown).status() == 200
    expect is_refused(send_plan(ann, id, get_plan(ann, id)), 409, "key_reused")
    _ = repair(with_key(club.bo), add_draft(club.bo, [1, 2], []))

    _ = club.ann.put("/worlds/{id}", draft_body([1, 2, 3], bos_doors()))
    before = all_rows()
    expect is_refused(send_plan(ann, id, shown), 409, "already_done") and all_rows() == before
  })
}

// ## Every route

test "a key is for one member, one route and one room, and lasts a day" {
  with_server(() => {
    club = add_club()
    for maker in [club.ann, club.bo] {
      keyed = with_key(maker)
      (hall, shed) = (add_room(keyed, "Hall"), add_room(maker, "Shed"))
      expect save_room(keyed, hall, "Attic", one_star).status() == 200
      expect shows_room(undo(keyed, hall), "Hall", nothing)
      castle = add_draft(maker, [hall, shed], [])
      _ = repair(keyed, castle)
      expect publish(keyed, castle).status() == 200
      for other in [save_room(keyed, shed, "Attic", one_star), undo(keyed, shed)] {
        expect is_refused(other, 409, "key_reused")
      }
    }

    scenarios.move_clock(24h + 1m)
    expect save_room(with_key(club.ann), 1, "Attic", one_star).status() == 200
    expect shows_room(club.ann.get("/rooms/1"), "Attic", one_star)
  })
}

// Replacing a token is the one change that's made each time.
test "no route writes again for a repeat that day, even after a restart and a new token" {
  with_server(() => {
    club = add_club()
    changes = every_change(club)[..].filter(change => not change.path.ends_with("/token"))
    keys = List.filled_by(changes.size, at => "k{at}")
    firsts = List.filled_by(changes.size, at => changes[at].send(with_key(club.leader, keys[at])))
    leader = sign_in(club.id, 1, "the leader again")
    scenarios.kill()
    wait(23h)
    scenarios.start([])

    before = row_versions()
    for at, change in changes {
      again = change.send(with_key(leader, keys[at]))
      expect again.status() < 300 and again.body == firsts[at].body
      expect row_versions() == before
    }
  })
}

fn drawn_change(slot: Slot, edit rng: random.Rng) -> Request {
  (room, world) = ("/rooms/{slot + 1}", "/worlds/{slot + 1}")
  match rng.below(10) {
    0..=2 => Request {
      method: "PUT",
      path: room,
      body: room_body("Attic", with_stars(rng.below(2))),
    }
    3 | 4 => Request { method: "POST", path: "{room}/undo" }
    5 | 6 => Request { method: "POST", path: "{world}/publish" }
    7 => Request { method: "DELETE", path: "/published/{slot + 1}" }
    8 => Request { method: ["PUT", "DELETE"][rng.below(2)], path: "{room}/shared" }
    else => {
      design = Design { rooms: [Slot(rng.below(4))], needs: 1 }
      Request { method: "PUT", path: world, body: design.body(slot) }
    }
  }
}

data Sent { sender: TestClient, request: Request, reply: Reply }

fn Sent.check_repeat(self) {
  before = row_versions()
  again = @request.send(@sender)
  expect row_versions() == before
  if @request.path.strip_suffix("/publish") is some(world) {
    now = @sender.get(world.replace("worlds", "published"))
    if now.status() == 404 {
      expect is_refused(again, 409, "already_done")
    } else {
      expect again.status() == 200 and again.json_at("walkthrough") == now.json_at("walkthrough")
    }
  } else {
    expect again.status() == @reply.status() and again.body == @reply.body
  }
}

test "whatever has happened since, a repeat changes nothing and gets its reply" (seed: u64) {
  set_time_limit(5m)
  with_server(() => {
    club = add_club()
    makers = fill_slots(club, world => Design { rooms: [Slot(1 - world % 2)], needs: 1 })
    expect publish(club.ann, 1).status() == 200
    var rng = random.new(seed), done = List<Sent>()
    for _ in 0..25 {
      // A refusal that leaves its key unused hands it on to the next request.
      slot = Slot(rng.below(4))
      (sender, request) = (with_key(makers[slot], "k{done.size}"), drawn_change(slot, edit rng))
      reply = request.send(sender)
      expect not reply.contains("key_reused") and not reply.contains("already_done")
      if reply.status() < 300 or reply.contains("would_spoil") {
        done.push(Sent { sender, request, reply })
      }

      if rng.choice(done) is some(earlier) { earlier.check_repeat() }
    }
  })
}

// ## Keys that an earlier build saved

// Sets up Ann's publish, edit, undo and repair, and an edit that's refused, each in rooms and
// worlds of its own. The edit unpublishes a world, and the repair copies a room.
fn one_of_each(club: Club) -> [Request; 5] {
  (ann, emptied) = (club.ann, room_body("Den", nothing))
  (den, attic) = (add_room(ann, "Den", red_key), add_shared_room(ann, "Attic", red_key))
  _ = add_published(ann, "Lair", den)
  _ = add_published(club.bo, "Fort", attic)
  castle = add_world(ann, "Castle", add_room(ann, "Shed", red_key))
  (cave, vault) = (add_shared_room(club.bo, "Cave"), add_room(ann, "Vault"))
  ruin = add_draft(ann, [cave, vault], [door(cave, vault, red_key)])
  [
    Request { method: "POST", path: "/worlds/{castle}/publish" },
    Request { method: "PUT", path: "/rooms/{den}", body: emptied },
    Request { method: "POST", path: "/rooms/{add_edited_attic(ann)}/undo" },
    Request { method: "POST", path: "/worlds/{ruin}/repair", body: consent(get_plan(ann, ruin)) },
    Request { method: "PUT", path: "/rooms/{attic}", body: emptied },
  ]
}

// The server library's rows for those requests, as an earlier build saved them under the keys k0 to
// k4. A key lasts across a deploy, so whose it is, what's compared and what's kept mustn't change.
const saved_keys: Str = embed "saved_keys.json"

test "a repeat of what an earlier build did gets its first reply, and changes nothing" {
  with_server(() => {
    club = add_club()
    requests = one_of_each(club)
    firsts = requests.map(request => request.send(club.ann))
    expect firsts.map(reply => reply.status()) == [200, 200, 200, 200, 409]
    expect try_to_commit("""
      insert into acted_once
      select * from json_populate_recordset(null::acted_once, {saved_keys}::text::json)
      """)
      == "committed"

    before = row_versions()
    for at, request in requests {
      again = request.send(with_key(club.ann, "k{at}"))
      expect again.status() == firsts[at].status() and again.body == firsts[at].body
      expect row_versions() == before
    }
  })
}
