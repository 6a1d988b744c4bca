// The changes that a repair is made of: what each says to a child, and what it does to a world.
import json { Json }
import ./border { Lock }
import ./hints
import ./words
import ./world { Door, Room, Things, World }

// Adds a door that needs nothing. `door` is the position that it gets, after all the others.
pub data Join { door: Int, from: Int, to: Int, say: Text }

// Adds what a door is missing to a room. A copy goes by its original's id.
pub data Put { door: Int, room: Int, things: Things, makes_copy: Bool, say: Text }
pub Put is Json { makes_copy as "copy" }

// Takes what a door is missing off its needs.
pub data Ease { door: Int, things: Things, say: Text }

pub type Change = join(Join) | put(Put) | ease(Ease)
pub Change is Json { tag = :member("kind") }

pub fn join(world: World, from: Int, to: Int) -> Change {
  say = "Add a door from {world.room(from).name} to {world.room(to).name}."
  :join(Join { door: world.doors.size, from, to, say })
}

pub fn put(world: World, lock: Lock, room: Int, makes_copy: Bool) -> Change {
  (name, missing) = (world.room(room).name, what_is_missing(lock))
  say = if makes_copy {
    "Make your own copy of {name}. Put {missing} in it."
  } else {
    "Put {missing} in {name}."
  }

  :put(Put { door: lock.door, room, things: lock.missing, makes_copy, say })
}

pub fn ease(world: World, lock: Lock) -> Change {
  say = "Take {what_is_missing(lock)} off the {hints.door_of(world, lock)}."
  :ease(Ease { door: lock.door, things: lock.missing, say })
}

fn what_is_missing(lock: Lock) -> Text {
  words.listed(words.phrases(lock.missing)) else panic("a lock is missing something")
}

pub fn Change.made_to(self, take world: World) -> World {
  var rooms = take world.rooms, doors = take world.doors
  match self {
    :join(added) => doors.push(Door { from: added.from, to: added.to })
    :put(added) => {
      room = rooms[added.room]
      rooms[added.room] = Room { name: room.name, holds: room.holds.plus(added.things) }
    }
    :ease(taken) => doors[taken.door].needs = doors[taken.door].needs.minus(taken.things)
  }

  World { rooms, doors, start: world.start, treasure: world.treasure }
}
