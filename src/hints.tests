import random
import ./samples { Sketch, door, key, room, stars, switch, world_of }
import ./walkthrough
import ./world { Door, Room, Things }

fn blockage_of(world: World) -> Blockage? {
  :stuck(progress) = explore.explore(world) else return none
  explain(world, progress)
}

// Returns the hint without its first sentence, which is always the same.
fn reason(rooms: [Room], doors: [Door]) -> Text? {
  blockage = try blockage_of(world_of(rooms, doors))
  try blockage.hint.strip_prefix("The treasure is in Vault, but you can't get there yet. ")
}

test "a treasure with no door" {
  expect reason([room("Hall"), room("Attic"), room("Vault")], [door(0, 1, key("red"))])
    == "No doors join Vault to the start. Try adding a door!"
}

test "a key that's nowhere" {
  expect reason([room("Hall"), room("Vault")], [door(1, 0, key("red"))])
    == "The door from Hall to Vault needs the red key. "
      + "This world has no red key. Try adding one to a room that you can reach!"
}

test "a key behind its own door" {
  rooms = [room("Hall"), room("Attic", key("red")), room("Vault")]
  expect reason(rooms, [door(0, 2, key("red")), door(2, 1)])
    == "The door from Hall to Vault needs the red key. The red key is in Attic. "
      + "That's behind the door from Hall to Vault too! Try moving it to a room that you can reach."
}

test "a hint passes over a lock that doesn't matter, and follows the one that does" {
  rooms = [room("Hall"), room("Shed"), room("Attic", key("red")), room("Cave", switch("moon"))]
  doors = [door(0, 1, key("tin")), door(0, 2, switch("moon")), door(0, 4, key("red"))]
  expect reason(rooms + [room("Vault")], doors)
    == "The door from Hall to Vault needs the red key. The red key is in Attic. "
      + "The door from Hall to Attic needs the moon switch. The moon switch is in Cave. "
      + "No doors join Cave to the start. Try adding a door!"
}

test "too few stars in the whole world" {
  rooms = [room("Hall"), room("Attic", stars(2)), room("Vault")]
  expect reason(rooms, [door(0, 1), door(1, 0), door(0, 2, stars(4))])
    == "The door from Hall to Vault needs 4 stars, and you can collect 2. "
      + "Each star counts once, and this world has 2 stars. "
      + "Try adding 2 stars to a room that you can reach!"
}

test "enough stars, but out of reach" {
  expect reason([room("Hall", stars(1)), room("Vault", stars(1))], [door(0, 1, stars(2))])
    == "The door from Hall to Vault needs 2 stars, and you can collect 1. Another star is in Vault. "
      + "That's behind the door from Hall to Vault too! Try moving it to a room that you can reach."
}

test "a long chain of locks is cut short" {
  rooms = List.filled_by(5, id => room("Room {id}", key("{id}")))
  doors = List.filled_by(5, id => door(0, id + 1, key("tin")))
  chain = [door(0, 5, key("1")), door(0, 1, key("2")), door(0, 2, key("3")), door(0, 3, key("4"))]
  expect reason(rooms + [room("Vault")], chain + doors) is some(story)
    and story.ends_with(
      "The 3 key is in Room 3. Another locked door is in the way. Try making a door easier to open!"
    )
}

test "a world that's given all that its locks are missing gets past them" (sketch: Sketch) {
  world = sketch.world()
  blockage = blockage_of(world) else return
  for lock in blockage.locks {
    expect lock.missing != Things {}
    expect blockage.reached.has(lock.from) and not blockage.reached.has(lock.to)

    var rooms = world.rooms
    rooms[6] = room("Gift", lock.missing)
    doors = world.doors + [door(world.start, 6)]
    expect blockage_of(World { rooms, doors, start: world.start, treasure: lock.to }) is none
  }
}

test "a hint only says what's true of the world" (sketch: Sketch) {
  world = sketch.world()
  blockage = blockage_of(world) else return
  unlocked = world.doors.map(way => door(way.from, way.to))
  for id, place in world.rooms {
    if blockage.hint.contains(" is in {place.name}") { expect not blockage.reached.has(id) }
    if blockage.hint.contains("No doors join {place.name}") {
      expect blockage_of(World { ..world, doors: unlocked, treasure: id }) is not none
    }

    for color in ["red", "blue"] {
      has_key = place.holds.keys == key(color).keys
      has_switch = place.holds.switches == switch(color).switches
      if blockage.hint.contains("{color} key is in {place.name}") { expect has_key }
      if blockage.hint.contains("{color} switch is in {place.name}") { expect has_switch }
      if blockage.hint.contains("no {color} key") { expect not has_key }
      if blockage.hint.contains("no {color} switch") { expect not has_switch }
    }
  }
}

// This goes by the words alone, as a child does.
test "a hint never denies a thing that a room says to pick up or press" (sketch: Sketch) {
  world = sketch.world()
  for way in world.doors {
    // With only this door in front of the treasure, the hint has to be about what it needs.
    doors: List<Door> = [door(world.start, world.treasure, way.needs)]
    for asked in [copy world, World { ..world, doors }] {
      blockage = blockage_of(asked) else continue
      denial = blockage.hint.cut_text("This world has no ").1 else continue
      denied = denial.cut('.').0
      for id, _ in world.rooms {
        said = walkthrough.tell(World { ..world, start: id }, [])[0].say
        expect not said.contains("the {denied}.") and not said.contains("the {denied} and")
      }
    }
  }
}

// ## Every sentence of a hint

// What a player can get in a world. It's found by asking for each room in turn.
data Survey { world: World, reached: Set<Int>, held: List<Things> }

fn Survey.of(world: World) -> Survey {
  reached = world.rooms.keys().filter(id => {
    explore.explore(World { ..world, treasure: id }) is :finished(_)
  })

  Survey { world, reached: Set.of(reached), held: reached.map(id => copy world.room(id).holds) }
}

// True if doors, locked or not, lead from one room to the other without entering any of `avoided`.
fn Survey.joins(self, from: Int, to: Int, avoided: Set<Int>) -> Bool {
  doors = @world.doors
    .filter(way => not avoided.has(way.from) and not avoided.has(way.to))
    .map(way => door(way.from, way.to))
  explore.explore(World { rooms: @world.rooms, doors, start: from, treasure: to }) is :finished(_)
}

// True if `story` is a true account of why `goal` is out of reach, after telling of these doors.
fn Survey.bears_out(self, story: Str, goal: Int, told: [Int]) -> Bool {
  if @reached.has(goal) { return false }
  if story == "No doors join Room {goal} to the start. Try adding a door!" {
    return not @joins(@world.start, goal, Set())
  }

  for at, way in @world.doors {
    for (from, to) in [(way.from, way.to), (way.to, way.from)] {
      if not @reached.has(from) or not @joins(to, goal, @reached) { continue }
      named = "door from Room {from} to Room {to}"
      is_true = if told.has(at) {
        story == "That's behind the {named} too! Try moving it to a room that you can reach."
      } else if told.size == 3 {
        story == "Another locked door is in the way. Try making a door easier to open!"
      } else {
        story.strip_prefix("The {named} needs ") is some(rest)
          and @bears_out_need(rest, way.needs, told + [at])
      }

      if is_true { return true }
    }
  }

  false
}

fn said_for(things: Things) -> List<Text> {
  things.keys.map(name => copy name.said) + things.switches.map(name => copy name.said)
}

fn counted(count: Int) -> Text {
  if count == 1 { "1 star" } else { "{count} stars" }
}

// The same, for the rest of a story from the words for what a door needs.
fn Survey.bears_out_need(self, story: Str, needs: Things, told: [Int]) -> Bool {
  for thing in said_for(needs) {
    if @held.any(holds => said_for(holds).has(thing)) { continue }
    rest = story.strip_prefix("the {thing}. ") else continue
    places = @world.rooms.keys().filter(id => said_for(@world.room(id).holds).has(thing))
    if places.is_empty() {
      return rest == "This world has no {thing}. Try adding one to a room that you can reach!"
    }

    return @bears_out_place(rest, "The {thing}", places, told)
  }

  collected = @held.sum(holds => holds.stars)
  in_world = @world.rooms.values().sum(place => place.holds.stars)
  if needs.stars <= collected { return false }
  rest = story.strip_prefix("{counted(needs.stars)}, and you can collect {collected}. ")
    else return false
  if in_world < needs.stars {
    return rest
      == "Each star counts once, and this world has {counted(in_world)}. "
        + "Try adding {counted(needs.stars - collected)} to a room that you can reach!"
  }

  places = @world.rooms.keys().filter(id => @world.room(id).holds.stars > 0)
  @bears_out_place(rest, "Another star", places, told)
}

fn Survey.bears_out_place(self, story: Str, subject: Str, places: [Int], told: [Int]) -> Bool {
  places.any(id => {
    story.strip_prefix("{subject} is in Room {id}. ") is some(rest) and @bears_out(rest, id, told)
  })
}

// Returns the world's hint, if it has one.
fn checked_hint(world: World) -> Text? {
  hint = (try blockage_of(world)).hint
  opening = "The treasure is in Room {world.treasure}, but you can't get there yet. "
  expect hint.strip_prefix(opening) is some(story)
    and Survey.of(world).bears_out(story, world.treasure, [])
  hint
}

test "each sentence of a hint is true, with its numbers" (sketch: Sketch, seed: u64) {
  var rng = random.new(seed)
  _ = checked_hint(sketch.world())
  _ = checked_hint(samples.tangled_world(edit rng))
}

test "every kind of sentence is checked, in many worlds" {
  var rng = random.new(1), hints = List<Text>()
  for _ in 0..10_000 {
    if checked_hint(samples.tangled_world(edit rng)) is some(hint) { hints.push(hint) }
  }

  for kind in [
    "No doors join",
    "key is in",
    "switch is in",
    "Another star is in",
    "This world has no",
    "Each star counts once",
    "That's behind",
    "Another locked door",
  ] {
    expect hints.count(hint => hint.contains(kind)) >= 5
  }
}
