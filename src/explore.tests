import ./samples { Sketch, door, key, room, stars, switch, world_of }

// Each step's round, and the room that it enters.
fn route(world: World) -> List<(Int, Int)>? {
  :finished(steps) = explore(world) else return none
  steps.map(step => (step.round, step.to))
}

test "a key is fetched before its door is opened" {
  rooms = [room("Hall"), room("Attic", key("red")), room("Vault")]
  expect route(world_of(rooms, [door(0, 2, key("red")), door(0, 1)])) == [(1, 1), (2, 2)]
}

test "a door works both ways, and a key isn't used up" {
  rooms = [room("Hall", key("red")), room("Attic"), room("Vault")]
  doors = [door(1, 0, key("red")), door(2, 1, key("red"))]
  expect route(world_of(rooms, doors)) == [(1, 1), (2, 2)]
}

test "a key behind its own door is no help" {
  expect route(world_of([room("Hall"), room("Vault", key("red"))], [door(0, 1, key("red"))]))
    is none
}

test "a switch isn't a key of the same name" {
  rooms = [room("Hall", switch("red")), room("Vault")]
  expect route(world_of(rooms, [door(0, 1, key("red"))])) is none
  expect route(world_of(rooms, [door(0, 1, switch("red"))])) == [(1, 1)]
}

test "a star counts once, however many paths reach it" {
  rooms = [room("Hall"), room("Left"), room("Right"), room("Tower", stars(1)), room("Vault")]
  paths = [door(0, 1), door(0, 2), door(1, 3), door(2, 3), door(3, 2), door(3, 0, stars(1))]
  expect route(world_of(rooms, paths + [door(0, 4, stars(2))])) is none
  expect route(world_of(rooms, paths + [door(0, 4, stars(1))])) == [(1, 1), (1, 2), (2, 3), (3, 4)]
}

test "a walkthrough ends at the treasure, even if that's the start" {
  expect route(world_of([room("Hall")], [])) == []
  rooms = [room("Hall"), room("Attic"), room("Vault")]
  expect route(world_of(rooms, [door(0, 2), door(0, 1)])) == [(1, 2)]
}

// A player who really walks from room to room, and tries every door in every state.
fn can_wander_to_treasure(world: World) -> Bool {
  var states: List<(Int, List<Int>)> = [(world.start, [world.start])], next = 0
  while next < states.size {
    (here, been) = copy states[next]
    next += 1
    if here == world.treasure { return true }

    held = been.filter_map(id => world.rooms.get(id)?.holds)
    for way in world.doors {
      is_open = way.needs.stars <= held.sum(things => things.stars)
        and way.needs.keys.all(label => held.any(things => things.keys.has(label)))
        and way.needs.switches.all(label => held.any(things => things.switches.has(label)))
      for (from, to) in [(way.from, way.to), (way.to, way.from)] {
        if from != here or not is_open { continue }
        states.push_unique((to, if been.has(to) { copy been } else { (been + [to]).sorted() }))
      }
    }
  }

  false
}

test "exploring agrees with a player who tries everything" (sketch: Sketch) {
  world = sketch.world()
  expect (explore(world) is :finished(_)) == can_wander_to_treasure(world)
}
