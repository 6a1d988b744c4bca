// The requests that children build with, and the rooms and worlds that several subjects start from.
import json
import server/scenarios { Reply, TestClient }
import /src/world { Things }
import ./rows { all_rows }
import ./service { Club, add_club, is_refused, with_server }

// ## What a room holds, or a door needs

pub const red_key: Str = `{"keys":["red"]}`
pub const one_star: Str = `{"stars":1}`
pub const nothing: Str = `{}`

pub fn with_stars(count: Int) -> Text { json.object().put("stars", count).finish() }

pub fn keys_named(names: [Str]) -> Text { json.object().put("keys", names).finish() }

// ## Rooms

pub fn room_body(name: Str, holds: Str) -> Text {
  "\{\"name\":{json.quote(name)},\"holds\":{holds}}"
}

pub fn add_room(maker: TestClient, name: Str, holds: Str = nothing) -> Int {
  maker.post("/rooms", room_body(name, holds)).int_at("id")
}

pub fn add_shared_room(maker: TestClient, name: Str, holds: Str = nothing) -> Int {
  id = add_room(maker, name, holds)
  expect maker.put("/rooms/{id}/shared", "").status() == 204
  id
}

pub fn save_room(maker: TestClient, id: Int, name: Str, holds: Str) -> Reply {
  maker.put("/rooms/{id}", room_body(name, holds))
}

pub fn shows_room(reply: Reply, name: Str, holds: Str) -> Bool {
  reply.status() == 200
    and reply.text_at("name") == name
    and json.decode<Things>(reply.json_at("holds")) == json.decode<Things>(holds)
}

// ## Undo

pub fn undo(maker: TestClient, id: Int) -> Reply { maker.post("/rooms/{id}/undo", "") }

pub fn has_nothing_to_undo(maker: TestClient, id: Int) -> Bool {
  before = all_rows()
  refused = undo(maker, id)
  is_refused(refused, 409, "nothing_to_undo")
    and refused.text_at("error") == "There's nothing to undo in this room."
    and all_rows() == before
}

// Checks the reply to an undo, how the room then reads, and that a second undo changes nothing.
pub fn undoes_to(maker: TestClient, id: Int, name: Str, holds: Str) -> Bool {
  shows_room(undo(maker, id), name, holds)
    and shows_room(maker.get("/rooms/{id}"), name, holds)
    and has_nothing_to_undo(maker, id)
}

// The last edit of this shared room gave it the red key.
pub fn add_edited_attic(maker: TestClient) -> Int {
  attic = add_shared_room(maker, "Loft", one_star)
  expect save_room(maker, attic, "Attic", red_key).status() == 200
  attic
}

// ## Drafts

pub fn door(from: Int, to: Int, needs: Str? = none) -> Text {
  ends = "\"from\":{from},\"to\":{to}"
  if needs is some(things) { "\{{ends},\"needs\":{things}}" } else { "\{{ends}}" }
}

// The first room is the start, and the last has the treasure.
pub fn draft_body(rooms: [Int], doors: [Text], name: Str = "Castle") -> Text {
  with_layout(name, """
    \{"rooms": {json.encode(rooms)}, "start": {rooms[0]}, "treasure": {rooms[rooms.size - 1]},
      "doors": [{doors.join(",")}]}
    """)
}

// For a layout that was read from a reply, or that makes no sense.
pub fn with_layout(name: Str, layout: Str) -> Text {
  "\{\"name\":{json.quote(name)},\"layout\":{layout}}"
}

pub fn add_draft(maker: TestClient, rooms: [Int], doors: [Text]) -> Int {
  maker.post("/worlds", draft_body(rooms, doors)).int_at("id")
}

// Adds a hall and a vault for the maker, and returns the body of a draft in which the hall has an
// open door to `side_room`, and a locked one to the vault.
pub fn build_around(maker: TestClient, name: Str, side_room: Int, needs: Str = red_key) -> Text {
  (hall, vault) = (add_room(maker, "Hall"), add_room(maker, "Vault"))
  draft_body([hall, side_room, vault], [door(hall, side_room), door(hall, vault, needs)], name)
}

pub fn add_world(maker: TestClient, name: Str, side_room: Int, needs: Str = red_key) -> Int {
  maker.post("/worlds", build_around(maker, name, side_room, needs)).int_at("id")
}

pub const fetching_the_red_key: List<Text> = [
  "Start in Hall.",
  "Go into Attic. Pick up the red key.",
  "Go back to Hall. The door opens with the red key. Go into Vault. You found the treasure!",
]

pub fn lines_of(reply: Reply) -> List<Text> {
  List.filled_by(reply.int_at("walkthrough.size"), at => reply.text_at("walkthrough.{at}.say"))
}

// ## Publishing

pub fn publish(maker: TestClient, id: Int) -> Reply { maker.post("/worlds/{id}/publish", "") }

pub fn add_published(maker: TestClient, name: Str, side_room: Int, needs: Str = red_key) -> Int {
  id = add_world(maker, name, side_room, needs)
  expect publish(maker, id).status() == 200
  id
}

// Bo's attic has the key that Ann's published castle needs.
pub fn with_castle(scene: fn(Club, Int, Int)) {
  with_server(() => {
    club = add_club()
    attic = add_shared_room(club.bo, "Attic", red_key)
    scene(club, attic, add_published(club.ann, "Castle", attic))
  })
}

// ## Repairs

pub fn get_plan(maker: TestClient, id: Int) -> Reply { maker.get("/worlds/{id}/repair") }

pub fn says(shown: Reply) -> List<Text> {
  List.filled_by(shown.int_at("changes.size"), at => shown.text_at("changes.{at}.say"))
}

pub fn consent(shown: Reply) -> Text { json.object().text("plan", shown.text_at("plan")).finish() }

pub fn send_plan(maker: TestClient, id: Int, shown: Reply) -> Reply {
  maker.post("/worlds/{id}/repair", consent(shown))
}

pub fn repair(maker: TestClient, id: Int) -> Reply {
  done = send_plan(maker, id, get_plan(maker, id))
  expect done.status() == 200
  expect done.json_at("walkthrough") == maker.get("/worlds/{id}/check").json_at("walkthrough")
  done
}

pub fn bos_doors() -> List<Text> { [door(1, 2, red_key), door(2, 3, `{"stars":2}`)] }

// The attic and the loft, which are rooms 1 and 2, are the friend's. Ann's vault is room 3.
pub fn add_borrowed_world(ann: TestClient, friend: TestClient) -> Int {
  attic = add_shared_room(friend, "Attic", one_star)
  add_draft(ann, [attic, add_shared_room(friend, "Loft"), add_room(ann, "Vault")], bos_doors())
}
