// What a hint says, before it's put into words. It follows the trouble back from the treasure: to
// the lock in front of it, to the room with what that lock needs, to the lock in front of that
// room, and so on.
import ./border { Lock }
import ./explore { Progress }
import ./names { KeyName, SwitchName }
import ./play
import ./ways
import ./world { Room, Things, World }

// A longer story would be hard for a child to follow.
const max_clues = 3

pub data StarCounts { needed: Int, collected: Int, missing: Int, in_world: Int }

// One thing that a lock is missing.
pub type Lack = key(KeyName) | switch(SwitchName) | stars(StarCounts)

// A lock, a thing that it's missing, and a room out of reach that has one.
pub data Clue { lock: Lock, lack: Lack, found_in: Int }

// Why the last clue's room can't be reached, or the treasure's if there are no clues.
pub type Ending =
  | no_doors(room: Int)
  | same_lock(Lock)  // It's behind the lock of one of the clues.
  | another_lock
  | not_in_world(Lock, Lack)

pub data Trail { clues: List<Clue>, ending: Ending }

// ## When a trail is true
// These go by the world and the rules of play alone, and not by what exploring found.

// True if the lock's door needs this, and no way of playing gets it.
spec fn Lack.is_true(self, world: World, lock: Lock) -> Bool {
  door = world.doors.get(lock.door) else return false
  match self {
    :key(key) => door.needs.keys.has(key) and not play.can_get_key(world, key)
    :switch(switch) => door.needs.switches.has(switch) and not play.can_get_switch(world, switch)
    :stars(counts) => counts.needed == door.needs.stars
      and play.is_most_stars(world, counts.collected)
      and counts.missing > 0
      and counts.collected + counts.missing == counts.needed
      and counts.in_world == world.rooms.values().sum(room => room.holds.stars)
  }
}

spec fn Lack.is_in(self, room: Room) -> Bool {
  match self {
    :key(key) => room.holds.keys.has(key)
    :switch(switch) => room.holds.switches.has(switch)
    :stars(_) => room.holds.stars > 0
  }
}

// True if a player who could enter every room would still be without it.
spec fn Lack.is_not_in_world(self, world: World) -> Bool {
  if self is :stars(counts) { return counts.in_world < counts.needed }
  every _, room in world.rooms { not @is_in(room) }
}

spec fn is_in_front_of(world: World, lock: Lock, room_id: Int) -> Bool {
  lock.is_true(world) and ways.lies_beyond(world, lock.to, room_id)
}

// True if the clue says why `goal` can't be reached.
spec fn Clue.is_true(self, world: World, goal: Int) -> Bool {
  is_in_front_of(world, @lock, goal)
    and @lack.is_true(world, @lock)
    and world.rooms.get(@found_in) is some(room)
    and @lack.is_in(room)
    and not play.can_reach(world, @found_in)
}

// The room that's still to be explained after this many clues.
spec fn goal_after(world: World, clues: [Clue], count: Int) -> Int {
  clue = clues.get(count - 1) else return world.treasure
  clue.found_in
}

spec fn is_told(clues: [Clue], lock: Lock) -> Bool {
  any clue in clues { clue.lock.door == lock.door }
}

spec fn Ending.is_true(self, world: World, clues: [Clue]) -> Bool {
  goal = goal_after(world, clues, clues.size)
  match self {
    :no_doors(room) => room == goal and not ways.is_joined_to_start(world, goal)
    :same_lock(lock) => is_in_front_of(world, lock, goal) and is_told(clues, lock)
    :another_lock => clues.size == 3 and any lock: Lock {
      is_in_front_of(world, lock, goal) and not is_told(clues, lock)
    }
    :not_in_world(lock, lack) => is_in_front_of(world, lock, goal)
      and lack.is_true(world, lock)
      and lack.is_not_in_world(world)
  }
}

pub spec fn Trail.is_true(self, world: World) -> Bool {
  (every i, clue in @clues { clue.is_true(world, goal_after(world, @clues, i)) })
    and @ending.is_true(world, @clues)
}

// ## Following it

pub fn follow(world: World, stuck: Progress, locks: [Lock]) -> Trail {
  proved require stuck.is_final(world) and border.are_the_locks(world, locks)
  claim result.is_true(world)

  // It tells what at most three locks need.
  claim result.clues.size + (if result.ending is :not_in_world(_, _) { 1 } else { 0 }) <= 3

  behind = border.locks_by_room(world, stuck, locks)
  var goal = world.treasure, clues = List<Clue>()
  loop {
    invariant goal == goal_after(world, clues, clues.size) and not stuck.entered.has(goal)
    invariant every i, clue in clues { clue.is_true(world, goal_after(world, clues, i)) }

    lock_at = behind.get(goal) else return Trail { clues, ending: :no_doors(goal) }
    lock = locks[lock_at]
    if clues.any(clue => clue.lock.door == lock.door) {
      return Trail { clues, ending: :same_lock(lock) }
    }

    if clues.size == max_clues { return Trail { clues, ending: :another_lock } }
    lack = first_lack(world, stuck, lock)
    proof out_of_reach_or_nowhere(world, stuck, lock, lack)
    goal = room_with(world, stuck, lack)
      else return Trail { clues, ending: :not_in_world(lock, lack) }
    clues.push(Clue { lock, lack, found_in: goal })
  }
}

fn first_lack(world: World, stuck: Progress, lock: Lock) -> Lack {
  proved require stuck.is_final(world) and lock.is_true(world)
  claim result.is_true(world, lock)

  if lock.missing.keys.first() is some(key) { return :key(key) }
  if lock.missing.switches.first() is some(switch) { return :switch(switch) }
  :stars(StarCounts {
    needed: world.doors[lock.door].needs.stars,
    collected: stuck.stars,
    missing: lock.missing.stars,
    in_world: world.rooms.values().sum(room => room.holds.stars),
  })
}

// Returns a room out of reach that would help. Another star is no help if there are too few in all.
fn room_with(world: World, stuck: Progress, lack: Lack) -> Int? {
  claim if result is some(id) {
    not stuck.entered.has(id) and world.rooms.get(id) is some(room) and lack.is_in(room)
  }

  claim if result is none {
    (lack is :stars(counts) and counts.in_world < counts.needed)
      or every id, room in world.rooms { stuck.entered.has(id) or not lack.is_in(room) }
  }

  if lack is :stars(counts) and counts.in_world < counts.needed { return none }
  for id, room in world.rooms {
    if not stuck.entered.has(id) and would_help(room.holds, lack) { return id }
  }

  none
}

fn would_help(holds: Things, lack: Lack) -> Bool {
  match lack {
    :key(key) => holds.keys.has(key)
    :switch(switch) => holds.switches.has(switch)
    :stars(_) => holds.stars > 0
  }
}

// What's missing isn't in the rooms within reach, so if no other room has it, the world is short.
proof fn out_of_reach_or_nowhere(world: World, stuck: Progress, lock: Lock, lack: Lack) {
  require stuck.is_final(world), lack.is_true(world, lock)
  claim lack.is_not_in_world(world)
    or any id, room in world.rooms { not stuck.entered.has(id) and lack.is_in(room) }

  if lack is :stars(counts)
      and every id, room in world.rooms { stuck.entered.has(id) or room.holds.stars == 0 } {
    play.every_star_is_collected(world, stuck.steps)
  }
}
