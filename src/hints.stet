// Explains, in a child's words, why the treasure can't be reached.
import json { Json }
import ./border { Lock }
import ./explore { Progress }
import ./play
import ./words
import ./world { Things, World }

// A longer story would be hard for a child to follow.
const max_locks_in_hint = 3

pub data Blockage is Json { hint: Text, reached: List<Int>, locks: List<Lock> }

pub fn explain(world: World, stuck: Progress) -> Blockage {
  proved require stuck.is_final(world)

  // A blockage lists exactly the rooms that can be reached, and the locks around them.
  claim every id: Int { result.reached.has(id) == play.can_reach(world, id) }
  claim border.are_the_locks(world, result.locks)

  locks = border.find_locks(world, stuck)
  Blockage { hint: hint(world, stuck, locks), reached: stuck.entered.keys(), locks }
}

// Follows the trouble back from the treasure: to the lock in front of it, to the room with what
// that lock needs, to the lock in front of that room, and so on. It ends with something to try.
fn hint(world: World, stuck: Progress, locks: [Lock]) -> Text {
  behind = border.locks_by_room(world, stuck, locks)
  var goal = world.treasure, told = List<Int>()
  var story = "The treasure is in {world.room(goal).name}, but you can't get there yet."
  loop {
    goal_name = world.room(goal).name
    lock_at = behind.get(goal)
      else return "{story} No doors join {goal_name} to the start. Try adding a door!"

    lock = locks[lock_at]
    door = "door from {world.room(lock.from).name} to {world.room(lock.to).name}"
    if told.has(lock_at) {
      return "{story} That's behind the {door} too! Try moving it to a room that you can reach."
    }

    if told.size == max_locks_in_hint {
      return "{story} Another locked door is in the way. Try making a door easier to open!"
    }

    told.push(lock_at)
    lack = first_lack(world, stuck, lock)
    story += " The {door} needs {lack.needed}."
    goal = lack.found_in else return "{story} {lack.if_nowhere}"
    story += " {lack.subject} is in {world.room(goal).name}."
  }
}

// One thing that a lock is missing, the words for it, and a room out of reach that would help.
data Lack { needed: Text, subject: Text, found_in: Int?, if_nowhere: Text }

fn first_lack(world: World, stuck: Progress, lock: Lock) -> Lack {
  if lock.missing.keys.first() is some(key) {
    return lack_of(key.said, room_with(world, stuck, holds => holds.keys.has(key)))
  }

  if lock.missing.switches.first() is some(switch) {
    found_in = room_with(world, stuck, holds => holds.switches.has(switch))
    return lack_of(switch.said, found_in)
  }

  needed = world.doors[lock.door].needs.stars
  in_world = world.rooms.values().sum(room => room.holds.stars)
  Lack {
    needed: "{words.stars(needed)}, and you can collect {stuck.stars}",
    subject: "Another star",
    found_in: if in_world >= needed {
      room_with(world, stuck, holds => holds.stars > 0)
    } else {
      none
    },
    if_nowhere: "Each star counts once, and this world has {words.stars(in_world)}. "
      + "Try adding {words.stars(lock.missing.stars)} to a room that you can reach!",
  }
}

fn lack_of(thing: Str, found_in: Int?) -> Lack {
  Lack {
    needed: "the {thing}",
    subject: "The {thing}",
    found_in,
    if_nowhere: "This world has no {thing}. Try adding one to a room that you can reach!",
  }
}

fn room_with(world: World, stuck: Progress, is_wanted: fn(Things) -> Bool) -> Int? {
  for id, room in world.rooms {
    if not stuck.entered.has(id) and is_wanted(room.holds) { return id }
  }

  none
}
