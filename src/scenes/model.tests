// Publishing, editing and undoing, against a plain model. The proofs stop at the SQL, so this goes
// through it.
import keys
import random
import server/scenarios { Reply, TestClient }
import ./helpers/building { has_nothing_to_undo, publish, room_body, save_room, undo, with_stars }
import ./helpers/service { add_club, fake_keys, is_refused, with_server }
import ./helpers/slots { Design, Slot, fill_slots, has_same_maker }

with scenarios
with Keys, keys.KeyChecks = fake_keys()

data Model {
  stars: [Int; 4] = [1; 4],
  stars_before_edit: [Int?; 4] = [none, none, none, none],
  is_shared: [Bool; 4] = [true; 4],
  published: [Design?; 4] = [none, none, none, none],
}

fn Model.can_finish(self, design: Design) -> Bool {
  design.rooms.sum(room => @stars[room]) >= design.needs
}

fn Model.worlds_where(self, is_wanted: fn(Design) -> Bool) -> List<Slot> {
  var worlds = List<Slot>()
  for world, design in @published {
    if design is some(found) and is_wanted(found) { worlds.push(world) }
  }

  worlds
}

fn slots_in(reply: Reply, list: Str) -> List<Int> {
  List.filled_by(reply.int_at("{list}.size"), at => reply.int_at("{list}.{at}.id") - 1)
}

fn Model.publish_design(edit self, maker: TestClient, world: Slot, design: Design) {
  drafted = maker.put("/worlds/{world + 1}", design.body(world))
  if design.rooms.any(room => not @is_shared[room] and not has_same_maker(room, world)) {
    expect is_refused(drafted, 409, "room_unavailable")
    return
  }

  expect publish(maker, world + 1).status() == if @can_finish(design) { 200 } else { 409 }
  if @can_finish(design) { @published[world] = design }
}

// `send` is an edit or an undo that should leave the room with these stars. Returns true if it did.
fn Model.change_stars(
  edit self,
  leader: TestClient,
  room: Slot,
  stars: Int,
  send: fn() -> Reply,
) -> Bool {
  var after = copy self
  after.stars[room] = stars
  spoiled = after.worlds_where(design => not after.can_finish(design))
  is_allowed = spoiled.all(world => has_same_maker(world, room))

  seen = leader.post("/rooms/{room + 1}/preview", room_body("Attic", with_stars(stars)))
  if @is_shared[room] {
    expect slots_in(seen, "would_spoil") == spoiled and seen.json_at("is_allowed") == "{is_allowed}"
  } else {
    expect seen.status() == 404
  }

  edited = send()
  expect leader.get("/refused-edits/{room + 1}").status() == if is_allowed { 404 } else { 200 }
  if not is_allowed {
    expect is_refused(edited, 409, "would_spoil")
    return false
  }

  expect slots_in(edited, "unpublished") == spoiled
  @stars[room] = stars
  for world in spoiled { @published[world] = none }
  true
}

fn Model.set_stars(edit self, maker: TestClient, leader: TestClient, room: Slot, stars: Int) {
  before = @stars[room]
  is_saved =
    @change_stars(leader, room, stars, () => save_room(maker, room + 1, "Attic", with_stars(stars)))
  if is_saved and stars != before { @stars_before_edit[room] = before }
}

fn Model.undo_stars(edit self, maker: TestClient, leader: TestClient, room: Slot) {
  stars = @stars_before_edit[room] else {
    expect has_nothing_to_undo(maker, room + 1)
    return
  }

  if @change_stars(leader, room, stars, () => undo(maker, room + 1)) {
    @stars_before_edit[room] = none
  }
}

fn Model.switch_sharing(edit self, maker: TestClient, room: Slot) {
  path = "/rooms/{room + 1}/shared"
  reply = if @is_shared[room] { maker.delete(path) } else { maker.put(path, "") }
  users = @worlds_where(design => design.rooms.has(room))
  is_allowed = users.all(world => has_same_maker(world, room))
  expect reply.status() == if is_allowed { 204 } else { 409 }
  if is_allowed { @is_shared[room] = not @is_shared[room] }
}

test "publishing and editing agree with a plain model" (seed: u64) {
  set_time_limit(5m)
  with_server(() => {
    club = add_club()
    makers = fill_slots(club, _ => Design { rooms: [0], needs: 0 })
    var model = Model {}, rng = random.new(seed)
    for _ in 0..39 {
      slot = rng.below(4)
      match rng.below(13) {
        0..=3 => {
          rooms = Set.of([Slot(rng.below(4)), Slot(rng.below(4))]).keys()
          model.publish_design(makers[slot], slot, Design { rooms, needs: 1 + rng.below(2) })
        }
        4..=7 => model.set_stars(makers[slot], club.leader, slot, max(rng.below(4) - 1, 0))
        8 => model.switch_sharing(makers[slot], slot)
        9..=11 => model.undo_stars(makers[slot], club.leader, slot)
        else => {
          status = makers[slot].delete("/published/{slot + 1}").status()
          expect status == if model.published[slot] is none { 404 } else { 204 }
          model.published[slot] = none
        }
      }

      expect makers[slot].get("/rooms/{slot + 1}").int_at("holds.stars") == model.stars[slot]
      expect slots_in(club.leader.get("/published"), "items") == model.worlds_where(_ => true)
    }

    // Showing a world fails if it can't be finished.
    for world in model.worlds_where(_ => true) {
      expect club.leader.get("/published/{world + 1}").status() == 200
    }
  })
}
