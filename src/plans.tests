import json
import random
import ./changes { Ease, Join, Put }
import ./names { KeyName }
import ./samples { door, key, room, stars, switch, world_of }
import ./world { Things }

fn keys(names: Str) -> Things {
  Things { keys: names.words().map(name => KeyName.read(name) else panic("a bad name")) }
}

fn plan_copying(world: World, protected: [Int] = []) -> Plan {
  free = Set.of(world.rooms.keys().filter(id => not protected.has(id)))
  plan(world, free, () => {}) else panic("this world has space for a door")
}

// Each change's door and words.
fn Plan.told(self) -> List<(Int, Text)> {
  @changes.map(change => match change {
    :join(join) => (join.door, join.say)
    :put(put) => (put.door, put.say)
    :ease(ease) => (ease.door, ease.say)
  })
}

test "a world that can be finished needs no changes" {
  expect plan_copying(world_of([room("Hall"), room("Vault")], [door(0, 1)])).changes.is_empty()
  expect plan_copying(world_of([room("Hall")], [])).changes.is_empty()
}

test "what's missing goes in a room that needs no copy, or else in a copy of the latest" {
  rooms = [room("Hall", stars(1)), room("Attic"), room("Vault", key("red"))]
  world = world_of(rooms, [door(0, 1), door(0, 2, Things { ..key("red"), stars: 3 })])
  expect plan_copying(world).told() == [(1, "Put the red key and 2 stars in Attic.")]
  expect plan_copying(world, [0, 1]).told()
    == [(1, "Make your own copy of Attic. Put the red key and 2 stars in it.")]

  found = plan_copying(world, [1])
  expect json.encode(found.changes)
    == `[{"kind":"put","door":1,"room":0,"things":{"keys":["red"],"switches":[],"stars":2},`
      + `"copy":false,"say":"Put the red key and 2 stars in Hall."}]`
  expect found.repaired.room(0).holds == Things { ..key("red"), stars: 3 }
  expect found.repaired.room(2).holds == key("red")
}

test "a room is copied once, and then is preferred to a later one that needs a copy" {
  rooms = [room("Attic", stars(1)), room("Loft"), room("Vault")]
  world = world_of(rooms, [door(0, 1, key("red")), door(1, 2, stars(2))])
  expect plan_copying(world, [0, 1]).told()
    == [(0, "Make your own copy of Attic. Put the red key in it."), (1, "Put 1 star in Attic.")]
}

test "the lock that's picked has the fewest shut doors behind it, and then is missing least" {
  rooms = [room("Hall"), room("Shed"), room("Cave", key("blue")), room("Vault")]
  blue_and_moon = Things { ..key("blue"), switches: switch("moon").switches }
  doors = [door(0, 1, key("tin")), door(0, 2, key("red")), door(2, 3, blue_and_moon)]
  expect plan_copying(world_of(rooms, doors)).told()
    == [(1, "Put the red key in Hall."), (2, "Put the moon switch in Cave.")]

  gold_and_star = Things { ..key("gold"), stars: 1 }
  more = [door(0, 3, stars(5)), door(0, 3, stars(2)), door(0, 3, gold_and_star)]
  expect plan_copying(world_of(rooms, doors[..] + more)).told() == [(4, "Put 2 stars in Hall.")]
}

test "a join goes from the latest room to the one that's farthest from the treasure" {
  rooms = [room("Hall"), room("Shed"), room("Yard"), room("Cave"), room("Vault")]
  doors = [door(0, 2), door(0, 1), door(3, 4, key("red"))]
  found = plan_copying(world_of(rooms, doors))
  expect found.told() == [(3, "Add a door from Shed to Cave."), (2, "Put the red key in Cave.")]
  expect json.encode(found.changes[0])
    == `{"kind":"join","door":3,"from":1,"to":3,"say":"Add a door from Shed to Cave."}`

  expect plan(world_of(rooms, doors + List.filled(496, door(0, 2))), Set(), () => {}) is not none
  expect plan(world_of(rooms, doors + List.filled(497, door(0, 2))), Set(), () => {}) is none
  expect plan_copying(world_of(rooms, [])).told() == [(0, "Add a door from Hall to Vault.")]
}

test "a door is eased if no room has space for all that it's missing" {
  hall = room("Hall", Things { ..keys("a b c d e f g h i j"), stars: 1 })
  world = world_of([hall, room("Vault")], [door(1, 0, Things { ..keys("a red"), stars: 3 })])
  found = plan_copying(world)
  expect json.encode(found.changes)
    == `[{"kind":"ease","door":0,"things":{"keys":["red"],"switches":[],"stars":2},`
      + `"say":"Take the red key and 2 stars off the door from Hall to Vault."}]`
  expect found.repaired.doors == [door(1, 0, Things { ..key("a"), stars: 1 })]
  expect found.repaired.room(0) == hall
}

test "rounds are counted again after each change" {
  // Once Hall has the red key, Shed is entered in round 1, and Yard still in round 2.
  rooms = [room("Hall"), room("Porch"), room("Yard"), room("Shed"), room("Vault")]
  doors = [door(0, 1), door(1, 2), door(0, 3, key("red")), door(3, 4, key("blue"))]
  expect plan_copying(world_of(rooms, doors), [1, 2]).told()
    == [(2, "Put the red key in Hall."), (3, "Put the blue key in Shed.")]

  full_hall = room("Hall", keys("a b c d e f g h i"))
  expect plan_copying(world_of([full_hall] + rooms[1..], doors), [1, 2, 3]).told()
    == [(2, "Put the red key in Hall."), (3, "Make your own copy of Yard. Put the blue key in it.")]
}

// ## Against a plain model
// This follows README.md's rules for a repair, and shares nothing with the planner or with
// exploring.

// The round in which each room is entered, and all that those rooms hold.
data Visit { rounds: Map<Int, Int>, held: List<Things> }

fn Visit.missing(self, needs: Things) -> Things {
  Things {
    keys: needs.keys.filter(name => not @held.any(things => things.keys.has(name))),
    switches: needs.switches.filter(name => not @held.any(things => things.switches.has(name))),
    stars: max(needs.stars - @held.sum(things => things.stars), 0),
  }
}

fn both_ways(way: Door) -> [(Int, Int); 2] { [(way.from, way.to), (way.to, way.from)] }

fn visit(world: World) -> Visit {
  var seen = Visit { rounds: Map.of_pairs([(world.start, 0)]), held: [] }
  for round in 1..=world.rooms.size {
    earlier = seen.rounds.keys()
    seen.held = earlier.map(id => world.room(id).holds)
    for way in world.doors {
      if seen.missing(way.needs) != Things {} { continue }
      for (from, to) in both_ways(way) {
        if earlier.has(from) and not earlier.has(to) { seen.rounds[to] = round }
      }
    }
  }

  seen
}

fn cheapest_ways(world: World, cost: fn(Door) -> Int) -> Map<Int, Int> {
  var costs = Map.of_pairs([(world.treasure, 0)])
  for _ in 0..world.rooms.size {
    for way in world.doors {
      for (from, to) in both_ways(way) {
        total = cost(way) + (costs.get(from) else continue)
        costs[to] = min(total, costs.get(to) else total)
      }
    }
  }

  costs
}

// The room with the highest score, and of those the one with the lowest id.
fn highest(scores: Map<Int, Int>) -> Int? { try scores.keys().max_by(id => (scores[id], -id)) }

// Makes the next change to a stuck world, and returns it without its words.
fn model_change(edit world: World, edit protected: List<Int>) -> Change {
  (seen, distances) = (visit(world), cheapest_ways(world, _ => 1))
  var rooms = world.rooms, doors = world.doors
  if not distances.has(world.start) {
    (some(from), some(to)) = (highest(seen.rounds), highest(distances)) else panic("no rooms")
    world = World { ..world, doors: doors + [door(from, to)] }
    return :join(Join { door: doors.size, from, to, say: "" })
  }

  shut = cheapest_ways(world, way => if seen.missing(way.needs) == Things {} { 0 } else { 1 })
  var locks = List<(Int, Int, Int)>()
  for at, way in doors {
    lacks = seen.missing(way.needs)
    for (from, to) in both_ways(way) {
      if seen.rounds.has(from) and not seen.rounds.has(to) {
        locks.push((shut[to], lacks.keys.size + lacks.switches.size + lacks.stars, at))
      }
    }
  }

  at = locks.sorted()[0].2
  (needs, things) = (copy doors[at].needs, seen.missing(doors[at].needs))
  var spacious = seen.rounds
  spacious.retain((id, _) => {
    holds = world.room(id).holds
    (holds.keys + things.keys).size <= 10
      and (holds.switches + things.switches).size <= 10
      and holds.stars + things.stars <= 10_000
  })

  var without_copy = copy spacious
  without_copy.retain((id, _) => not protected.has(id))
  id = highest(without_copy) else highest(spacious) else {
    doors[at].needs = Things {
      keys: needs.keys.filter(name => seen.held.any(held => held.keys.has(name))),
      switches: needs.switches.filter(name => seen.held.any(held => held.switches.has(name))),
      stars: min(needs.stars, seen.held.sum(held => held.stars)),
    }

    world = World { ..world, doors }
    return :ease(Ease { door: at, things, say: "" })
  }

  holds = world.room(id).holds
  rooms[id] = room(world.room(id).name, Things {
    keys: holds.keys + things.keys,
    switches: holds.switches + things.switches,
    stars: holds.stars + things.stars,
  })

  world = World { ..world, rooms }
  makes_copy = protected.has(id)
  protected.retain(other => other != id)
  :put(Put { door: at, room: id, things, makes_copy, say: "" })
}

fn without_words(change: Change) -> Change {
  match change {
    :join(join) => :join(Join { ..join, say: "" })
    :put(put) => :put(Put { ..put, say: "" })
    :ease(ease) => :ease(Ease { ..ease, say: "" })
  }
}

test "a plan agrees with a plain model" (seed: u64) {
  var rng = random.new(seed)
  for _ in 0..20 {
    var world = samples.broken_world(edit rng)
    var protected = world.rooms.keys().filter(_ => rng.below(2) == 0)
    found = plan_copying(world, protected)
    for change in found.changes {
      expect not visit(world).rounds.has(world.treasure)
      expect without_words(change) == model_change(edit world, edit protected)
    }

    expect found.repaired == world and visit(world).rounds.has(world.treasure)
  }
}

test "the drawn worlds need every kind of change, and often several" {
  var rng = random.new(1), sentences = List<Text>(), long_plans = 0
  for _ in 0..200 {
    told = plan_copying(samples.broken_world(edit rng), [0, 2, 4, 6]).told()
    sentences.append(told.map(((_, say)) => say))
    if told.size >= 3 { long_plans += 1 }
  }

  expect long_plans >= 20
  for verb in ["Add", "Put", "Make", "Take"] {
    expect sentences.count(say => say.starts_with(verb)) >= 20
  }
}
