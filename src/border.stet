// The locked doors between the rooms that a player can reach and those that they can't.
import json { Json }
import ./explore { Progress }
import ./names { KeyName, SwitchName }
import ./play
import ./ways
import ./world { Things, World }

// A door that stays shut. The player can reach `from`, and not `to`.
pub data Lock is Json { door: Int, from: Int, to: Int, missing: Things }

// True if `missing` is just the part of `needs` that no way of playing gets.
spec fn is_what_lacks(world: World, needs: Things, missing: Things) -> Bool {
  (every key: KeyName {
    missing.keys.has(key) == (needs.keys.has(key) and not play.can_get_key(world, key))
  })
    and (every switch: SwitchName {
      missing.switches.has(switch)
        == (needs.switches.has(switch) and not play.can_get_switch(world, switch))
    })
    and any most: Int {
      play.is_most_stars(world, most) and missing.stars == max(needs.stars - most, 0)
    }
}

pub spec fn Lock.is_true(self, world: World) -> Bool {
  door = world.doors.get(@door) else return false
  play.joins(door, @from, @to)
    and play.can_reach(world, @from)
    and not play.can_reach(world, @to)
    and is_what_lacks(world, door.needs, @missing)
    and (not @missing.keys.is_empty() or not @missing.switches.is_empty() or @missing.stars > 0)
}

// True if these are all of the doors that have just one side within reach, and no others.
pub spec fn are_the_locks(world: World, locks: [Lock]) -> Bool {
  (every lock in locks { lock.is_true(world) }) and every at, door in world.doors {
    play.can_reach(world, door.from) == play.can_reach(world, door.to)
      or any lock in locks { lock.door == at }
  }
}

pub fn find_locks(world: World, stuck: Progress) -> List<Lock> {
  proved require stuck.is_final(world)
  claim are_the_locks(world, result)

  var locks = List<Lock>()
  for at, door in world.doors {
    invariant every lock in locks { lock.is_true(world) }
    invariant every i in 0..at {
      stuck.entered.has(world.doors[i].from) == stuck.entered.has(world.doors[i].to)
        or any lock in locks { lock.door == i }
    }

    (from, to) = door.way_out_of(stuck.entered) else continue
    missing = Things {
      keys: door.needs.keys.filter(key => not stuck.keys.has(key)),
      switches: door.needs.switches.filter(switch => not stuck.switches.has(switch)),
      stars: max(door.needs.stars - stuck.stars, 0),
    }

    locks.push(Lock { door: at, from, to, missing })
  }

  locks
}

// Gives each room that's out of reach the position of a lock that it lies behind. A room is left
// out if no doors join it to the start.
pub fn locks_by_room(world: World, stuck: Progress, locks: [Lock]) -> Map<Int, Int> {
  proved require stuck.is_final(world) and are_the_locks(world, locks)
  claim every id, at in result { is_behind(world, locks, at, id) }
  claim every id: Int {
    if ways.is_joined_to_start(world, id) { stuck.entered.has(id) or result.has(id) }
  }

  var behind = Map<Int, Int>(), waiting = Deque<(Int, Int)>()
  for at, lock in locks {
    invariant waiting.size == at
    invariant every i in 0..at { waiting.items()[i] == (locks[i].to, i) }

    proof ways.entrance_lies_beyond(world, lock.to)
    waiting.push_back((lock.to, at))
  }

  while waiting.pop_front() is some((room_id, lock_at)) {
    // Each room is queued with a lock that it lies behind.
    invariant every item in waiting.items() {
      stuck.entered.has(item.0) or is_behind(world, locks, item.1, item.0)
    }

    // No neighbor is forgotten, so once nothing is waiting, no door leads to any other room.
    invariant every door in world.doors {
      (not (stuck.entered.has(door.from) or behind.has(door.from))
          or is_noted(stuck, behind, waiting, door.to))
        and (not (stuck.entered.has(door.to) or behind.has(door.to))
          or is_noted(stuck, behind, waiting, door.from))
    }

    if stuck.entered.has(room_id) or behind.has(room_id) { continue }
    behind[room_id] = lock_at
    spec earlier = waiting.items()
    for at, door in world.doors {
      invariant earlier.is_prefix_of(waiting.items())

      invariant every i in 0..at {
        (world.doors[i].from != room_id or is_noted(stuck, behind, waiting, world.doors[i].to))
          and (world.doors[i].to != room_id
            or is_noted(stuck, behind, waiting, world.doors[i].from))
      }

      if door.from == room_id {
        proof ways.neighbor_lies_beyond(world, locks[lock_at].to, room_id, door, door.to)
        waiting.push_back((door.to, lock_at))
      }

      if door.to == room_id {
        proof ways.neighbor_lies_beyond(world, locks[lock_at].to, room_id, door, door.from)
        waiting.push_back((door.from, lock_at))
      }
    }
  }

  proof ways.no_way_out(world, stuck.entered, behind)
  behind
}

pub spec fn is_behind(world: World, locks: [Lock], lock_at: Int, room_id: Int) -> Bool {
  locks.get(lock_at) is some(lock) and ways.lies_beyond(world, lock.to, room_id)
}

// True if the search has come to this room, or is going to.
spec fn is_noted(
  stuck: Progress,
  behind: Map<Int, Int>,
  waiting: Deque<(Int, Int)>,
  room_id: Int,
) -> Bool {
  stuck.entered.has(room_id)
    or behind.has(room_id)
    or any item in waiting.items() { item.0 == room_id }
}
