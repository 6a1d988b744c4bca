// The changes that a repair is made of: what each says to a child, and what it does to a world.
import json { Json }
import ./border { Lock }
import ./hints
import ./names { KeyName, SwitchName }
import ./words
import ./world { Door, Room, Things, World }

// Adds a door that needs nothing. `door` is the position that it gets, after all the others.
pub data Join { door: Int, from: Int, to: Int, say: Text }

// Adds what a door is missing to a room. A copy goes by its original's id.
pub data Put { door: Int, room: Int, things: Things, makes_copy: Bool, say: Text }
pub Put is Json { makes_copy as "copy" }

// Takes what a door is missing off its needs.
pub data Ease { door: Int, things: Things, say: Text }

pub type Change = join(Join) | put(Put) | ease(Ease)
pub Change is Json { tag = :member("kind") }

pub fn join(world: World, from: Int, to: Int) -> Change {
  say = "Add a door from {world.room(from).name} to {world.room(to).name}."
  :join(Join { door: world.doors.size, from, to, say })
}

pub fn put(world: World, lock: Lock, room: Int, makes_copy: Bool) -> Change {
  (name, missing) = (world.room(room).name, what_is_missing(lock))
  say = if makes_copy {
    "Make your own copy of {name}. Put {missing} in it."
  } else {
    "Put {missing} in {name}."
  }

  :put(Put { door: lock.door, room, things: lock.missing, makes_copy, say })
}

pub fn ease(world: World, lock: Lock) -> Change {
  say = "Take {what_is_missing(lock)} off the {words.door_of(world, lock)}."
  :ease(Ease { door: lock.door, things: lock.missing, say })
}

fn what_is_missing(lock: Lock) -> Text {
  words.listed(words.phrases(lock.missing)) else panic("a lock is missing something")
}

pub fn Change.made_to(self, take world: World) -> World {
  proved require if self is :join(added) { added.door == world.doors.size }
  claim @turns(old world, result)

  match self {
    :join(added) => added.made_to(world)
    :put(added) => added.made_to(world)
    :ease(taken) => taken.made_to(world)
  }
}

fn Join.made_to(self, take world: World) -> World {
  claim if @door == old world.doors.size { @turns(old world, result) }

  // This is `Things {}`, written so that the prover can see that it lists no name twice.
  needs = Things { keys: Set<KeyName>().keys(), switches: Set<SwitchName>().keys() }
  World { ..world, doors: world.doors + [Door { from: @from, to: @to, needs }] }
}

fn Put.made_to(self, take world: World) -> World {
  claim @turns(old world, result)

  room = copy world.room(@room)
  holds = room.holds.plus(@things)
  prove is_with(holds, room.holds, @things)
  var rooms = take world.rooms
  rooms[@room] = Room { name: room.name, holds }
  World { ..world, rooms }
}

fn Ease.made_to(self, take world: World) -> World {
  claim @turns(old world, result)

  door = world.doors[@door]
  needs = door.needs.minus(@things)
  var doors = take world.doors
  doors[@door] = Door { from: door.from, to: door.to, needs }
  World { ..world, doors }
}

// ## What a change means
// These are for claims, and share no code with what they judge.

spec fn is_nothing(things: Things) -> Bool {
  things.keys.is_empty() and things.switches.is_empty() and things.stars == 0
}

spec fn is_with(after: Things, before: Things, added: Things) -> Bool {
  after.stars == before.stars + added.stars
    and (every key: KeyName {
      after.keys.has(key) == (before.keys.has(key) or added.keys.has(key))
    })
    and (every switch: SwitchName {
      after.switches.has(switch) == (before.switches.has(switch) or added.switches.has(switch))
    })
}

spec fn is_without(after: Things, before: Things, taken: Things) -> Bool {
  after.stars == before.stars - taken.stars
    and (every key: KeyName {
      after.keys.has(key) == (before.keys.has(key) and not taken.keys.has(key))
    })
    and (every switch: SwitchName {
      after.switches.has(switch) == (before.switches.has(switch) and not taken.switches.has(switch))
    })
}

spec fn has_same_ends(before: World, after: World) -> Bool {
  after.start == before.start and after.treasure == before.treasure
}

// True if the two worlds differ by this change, and by nothing else.
pub spec fn Change.turns(self, before: World, after: World) -> Bool {
  match self {
    :join(added) => added.turns(before, after)
    :put(added) => added.turns(before, after)
    :ease(taken) => taken.turns(before, after)
  }
}

spec fn Join.turns(self, before: World, after: World) -> Bool {
  has_same_ends(before, after)
    and identical(after.rooms, before.rooms)
    and @door == before.doors.size
    and after.doors.size == before.doors.size + 1
    and (every at, door in before.doors { after.doors[at] == door })
    and after.doors[@door].from == @from
    and after.doors[@door].to == @to
    and is_nothing(after.doors[@door].needs)
}

spec fn Put.turns(self, before: World, after: World) -> Bool {
  was = before.rooms.get(@room) else return false
  now = after.rooms.get(@room) else return false
  has_same_ends(before, after)
    and after.doors == before.doors
    and after.rooms.keys() == before.rooms.keys()
    and (every id: Int { id == @room or after.rooms.get(id) == before.rooms.get(id) })
    and now.name == was.name
    and is_with(now.holds, was.holds, @things)
}

spec fn Ease.turns(self, before: World, after: World) -> Bool {
  was = before.doors.get(@door) else return false
  now = after.doors.get(@door) else return false
  has_same_ends(before, after)
    and identical(after.rooms, before.rooms)
    and after.doors.size == before.doors.size
    and (every at, door in before.doors { at == @door or after.doors[at] == door })
    and now.from == was.from
    and now.to == was.to
    and is_without(now.needs, was.needs, @things)
}

// True if making these changes in order, and no others, turns one world into the other.
pub spec fn turn(changes: [Change], before: World, after: World) -> Bool {
  last = changes.last() else return identical(before, after)
  any between: World {
    turn(changes[..changes.size - 1], before, between) and last.turns(between, after)
  }
}

pub spec fn Change.puts_in(self, room_id: Int) -> Bool {
  self is :put(added) and added.room == room_id
}

// True if each room that isn't `free` is copied by its first put, and no put copies any other.
pub spec fn copy_all_but(changes: [Change], free: Set<Int>) -> Bool {
  every at, change in changes {
    if change is :put(added) {
      added.makes_copy
        == (not free.has(added.room) and every i in 0..at { not changes[i].puts_in(added.room) })
    }
  }
}
