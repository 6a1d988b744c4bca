// What a hint says, before it's put into words. It follows the trouble back from the treasure: to
// the lock in front of it, to the room with what that lock needs, to the lock in front of that
// room, and so on.
import ./border { Lock }
import ./explore { Progress }
import ./names { KeyName, SwitchName }
import ./world { Things, World }

// A longer story would be hard for a child to follow.
const max_clues = 3

pub data StarCounts { needed: Int, collected: Int, missing: Int, in_world: Int }

// One thing that a lock is missing.
pub type Lack = key(KeyName) | switch(SwitchName) | stars(StarCounts)

// A lock, a thing that it's missing, and a room out of reach that has one.
pub data Clue { lock: Lock, lack: Lack, found_in: Int }

// Why the last clue's room can't be reached, or the treasure's if there are no clues.
pub type Ending =
  | no_doors(room: Int)
  | same_lock(Lock)  // It's behind the lock of one of the clues.
  | another_lock
  | not_in_world(Lock, Lack)

pub data Trail { clues: List<Clue>, ending: Ending }

pub fn follow(world: World, stuck: Progress, locks: [Lock]) -> Trail {
  proved require stuck.is_final(world) and border.are_the_locks(world, locks)

  behind = border.locks_by_room(world, stuck, locks)
  var goal = world.treasure, clues = List<Clue>()
  loop {
    lock_at = behind.get(goal) else return Trail { clues, ending: :no_doors(goal) }
    lock = locks[lock_at]
    if clues.any(clue => clue.lock.door == lock.door) {
      return Trail { clues, ending: :same_lock(lock) }
    }

    if clues.size == max_clues { return Trail { clues, ending: :another_lock } }
    lack = first_lack(world, stuck, lock)
    goal = room_with(world, stuck, lack)
      else return Trail { clues, ending: :not_in_world(lock, lack) }
    clues.push(Clue { lock, lack, found_in: goal })
  }
}

fn first_lack(world: World, stuck: Progress, lock: Lock) -> Lack {
  if lock.missing.keys.first() is some(key) { return :key(key) }
  if lock.missing.switches.first() is some(switch) { return :switch(switch) }
  :stars(StarCounts {
    needed: world.doors[lock.door].needs.stars,
    collected: stuck.stars,
    missing: lock.missing.stars,
    in_world: world.rooms.values().sum(room => room.holds.stars),
  })
}

// Returns a room out of reach that would help. Another star is no help if there are too few in all.
fn room_with(world: World, stuck: Progress, lack: Lack) -> Int? {
  if lack is :stars(counts) and counts.in_world < counts.needed { return none }
  for id, room in world.rooms {
    if not stuck.entered.has(id) and would_help(room.holds, lack) { return id }
  }

  none
}

fn would_help(holds: Things, lack: Lack) -> Bool {
  match lack {
    :key(key) => holds.keys.has(key)
    :switch(switch) => holds.switches.has(switch)
    :stars(_) => holds.stars > 0
  }
}
