import ./samples { Sketch, door, key, room, stars, switch, world_of }
import ./walkthrough
import ./world { Door, Room }

fn blockage_of(world: World) -> Blockage? {
  :stuck(progress) = explore.explore(world) else return none
  explain(world, progress)
}

// Returns the hint without its first sentence, which is always the same.
fn reason(rooms: [Room], doors: [Door]) -> Text? {
  blockage = try blockage_of(world_of(rooms, doors))
  try blockage.hint.strip_prefix("The treasure is in Vault, but you can't get there yet. ")
}

test "a treasure with no door" {
  expect reason([room("Hall"), room("Attic"), room("Vault")], [door(0, 1, key("red"))])
    == "No doors join Vault to the start. Try adding a door!"
}

test "a key that's nowhere" {
  expect reason([room("Hall"), room("Vault")], [door(1, 0, key("red"))])
    == "The door from Hall to Vault needs the red key. "
      + "This world has no red key. Try adding one to a room that you can reach!"
}

test "a key behind its own door" {
  rooms = [room("Hall"), room("Attic", key("red")), room("Vault")]
  expect reason(rooms, [door(0, 2, key("red")), door(2, 1)])
    == "The door from Hall to Vault needs the red key. The red key is in Attic. "
      + "That's behind the door from Hall to Vault too! Try moving it to a room that you can reach."
}

test "a hint passes over a lock that doesn't matter, and follows the one that does" {
  rooms = [room("Hall"), room("Shed"), room("Attic", key("red")), room("Cave", switch("moon"))]
  doors = [door(0, 1, key("tin")), door(0, 2, switch("moon")), door(0, 4, key("red"))]
  expect reason(rooms + [room("Vault")], doors)
    == "The door from Hall to Vault needs the red key. The red key is in Attic. "
      + "The door from Hall to Attic needs the moon switch. The moon switch is in Cave. "
      + "No doors join Cave to the start. Try adding a door!"
}

test "too few stars in the whole world" {
  rooms = [room("Hall"), room("Attic", stars(2)), room("Vault")]
  expect reason(rooms, [door(0, 1), door(1, 0), door(0, 2, stars(4))])
    == "The door from Hall to Vault needs 4 stars, and you can collect 2. "
      + "Each star counts once, and this world has 2 stars. "
      + "Try adding 2 stars to a room that you can reach!"
}

test "enough stars, but out of reach" {
  expect reason([room("Hall", stars(1)), room("Vault", stars(1))], [door(0, 1, stars(2))])
    == "The door from Hall to Vault needs 2 stars, and you can collect 1. Another star is in Vault. "
      + "That's behind the door from Hall to Vault too! Try moving it to a room that you can reach."
}

test "a long chain of locks is cut short" {
  rooms = List.filled_by(5, id => room("Room {id}", key("{id}")))
  doors = List.filled_by(5, id => door(0, id + 1, key("tin")))
  chain = [door(0, 5, key("1")), door(0, 1, key("2")), door(0, 2, key("3")), door(0, 3, key("4"))]
  expect reason(rooms + [room("Vault")], chain + doors) is some(story)
    and story.ends_with(
      "The 3 key is in Room 3. Another locked door is in the way. Try making a door easier to open!"
    )
}

test "a world that's given all that its locks are missing gets past them" (sketch: Sketch) {
  world = sketch.world()
  blockage = blockage_of(world) else return
  for lock in blockage.locks {
    expect lock.missing != Things {}
    expect blockage.reached.has(lock.from) and not blockage.reached.has(lock.to)

    var rooms = world.rooms
    rooms[6] = room("Gift", lock.missing)
    doors = world.doors + [door(world.start, 6)]
    expect blockage_of(World { rooms, doors, start: world.start, treasure: lock.to }) is none
  }
}

test "a hint only says what's true of the world" (sketch: Sketch) {
  world = sketch.world()
  blockage = blockage_of(world) else return
  unlocked = world.doors.map(way => door(way.from, way.to))
  for id, place in world.rooms {
    if blockage.hint.contains(" is in {place.name}") { expect not blockage.reached.has(id) }
    if blockage.hint.contains("No doors join {place.name}") {
      expect blockage_of(World { ..world, doors: unlocked, treasure: id }) is not none
    }

    for color in ["red", "blue"] {
      has_key = place.holds.keys == key(color).keys
      has_switch = place.holds.switches == switch(color).switches
      if blockage.hint.contains("{color} key is in {place.name}") { expect has_key }
      if blockage.hint.contains("{color} switch is in {place.name}") { expect has_switch }
      if blockage.hint.contains("no {color} key") { expect not has_key }
      if blockage.hint.contains("no {color} switch") { expect not has_switch }
    }
  }
}

// This goes by the words alone, as a child does.
test "a hint never denies a thing that a room says to pick up or press" (sketch: Sketch) {
  world = sketch.world()
  for way in world.doors {
    // With only this door in front of the treasure, the hint has to be about what it needs.
    doors: List<Door> = [door(world.start, world.treasure, way.needs)]
    for asked in [copy world, World { ..world, doors }] {
      blockage = blockage_of(asked) else continue
      denial = blockage.hint.cut_text("This world has no ").1 else continue
      denied = denial.cut('.').0
      for id, _ in world.rooms {
        said = walkthrough.tell(World { ..world, start: id }, [])[0].say
        expect not said.contains("the {denied}.") and not said.contains("the {denied} and")
      }
    }
  }
}
