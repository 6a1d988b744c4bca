// Works out the changes that make a world possible to finish.
import ./border { Lock }
import ./changes { Change }
import ./explore { Progress }
import ./headway
import ./layout
import ./play
import ./world { Door, World }

// `repaired` is the world as the changes leave it, in which a copy goes by its original's id.
pub data Plan { changes: List<Change>, repaired: World }

// Every room needs a copy before it's changed, except those that are `free`. Returns none if the
// world needs another door, and already has as many as it may. Each change takes about as long as
// a check, and `pause` is called after it.
pub fn plan<E>(world: World, free: Set<Int>, pause: fn() fails E) -> Plan? {
  // The changes that she's shown, and no others, leave her world possible to finish.
  claim if succeeds and result is some(found) {
    changes.turn(found.changes, world, found.repaired) and play.can_be_finished(found.repaired)
  }

  // A world that can be finished is left alone, and no other is.
  claim if succeeds {
    play.can_be_finished(world) == (result is some(found) and found.changes.is_empty())
  }

  claim if succeeds and result is some(found) { changes.copy_all_but(found.changes, free) }

  // Apart from a new door, there's at most one change for each room that she couldn't reach.
  claim if succeeds and result is some(found) {
    found.changes.size
        <= headway.rooms_out_of_reach(world) + found.repaired.doors.size - world.doors.size
      and found.repaired.doors.size <= max(world.doors.size, layout.max_doors)
  }

  var repaired = world, made = List<Change>(), changeable = free

  // It's explored from the start each time, since a change can bring a room into an earlier round.
  while explore.explore(repaired) is :stuck(stuck) {
    invariant changes.turn(made, world, repaired) and changes.copy_all_but(made, free)
    invariant made.is_empty() or not play.can_be_finished(world)
    invariant every id: Int {
      changeable.has(id) == (free.has(id) or any change in made { change.puts_in(id) })
    }

    // Each change gains a room or adds a door, and both run out, so the loop ends. It can't claim
    // `terminates`, since `pause` waits.
    invariant made.size + headway.rooms_out_of_reach(repaired)
      <= headway.rooms_out_of_reach(world) + repaired.doors.size - world.doors.size

    // The bound above grows with each join, so this says that joins run out too.
    invariant repaired.doors.size <= max(world.doors.size, layout.max_doors)

    change = next_change(repaired, stuck, changeable)
    if change is :join(_) and repaired.doors.size >= layout.max_doors { return none }
    if change is :put(put) { changeable.add(put.room) }
    spec before = repaired
    repaired = change.made_to(repaired)
    proof headway.gains_a_room(before, repaired, stuck, change)
    made.push(change)
    pause()
  }

  Plan { changes: made, repaired }
}

fn next_change(world: World, stuck: Progress, free: Set<Int>) -> Change {
  proved require stuck.is_final(world)
  claim if result is :join(join) { join.door == world.doors.size }
  claim if result is :put(put) { put.makes_copy == not free.has(put.room) }
  claim result is :join(_) or headway.opens_a_lock(result, world, stuck)
  claim terminates

  reached = latest_first(world, stuck)
  lock = best_lock(world, stuck)
    else return changes.join(world, reached[0], farthest_from_treasure(world))

  past_lock(world, lock, reached, free)
}

fn past_lock(world: World, lock: Lock, reached: [Int], free: Set<Int>) -> Change {
  claim match result {
    :join(_) => false
    :put(put) => put.things == lock.missing
      and reached.has(put.room)
      and put.makes_copy == not free.has(put.room)
    :ease(ease) => ease.things == lock.missing and ease.door == lock.door
  }

  room = reached.first_where(id => free.has(id) and has_space(world, id, lock))
    else reached.first_where(id => has_space(world, id, lock))
    else return changes.ease(world, lock)

  changes.put(world, lock, room, makes_copy: not free.has(room))
}

fn has_space(world: World, room_id: Int, lock: Lock) -> Bool {
  world.room(room_id).holds.has_space_for(lock.missing)
}

// The rooms that were reached. Those of one round are in the order of their ids.
fn latest_first(world: World, stuck: Progress) -> List<Int> {
  proved require stuck.is_final(world)
  claim every id in result { stuck.entered.has(id) }

  steps = stuck.steps.sorted_by(step => (-step.round, step.to))
  steps.map(step => step.to) + [world.start]
}

// Returns none if no lock is on a way to the treasure, which means that no doors lead there.
fn best_lock(world: World, stuck: Progress) -> Lock? {
  proved require stuck.is_final(world)
  claim if result is some(lock) { lock.is_true(world) }

  shut_doors = doors_to_treasure(world, door => not stuck.has_all(door.needs))
  border.find_locks(world, stuck)
    .filter(lock => shut_doors.has(lock.to))
    .min_by(lock => (shut_doors[lock.to], lock.missing.count(), lock.door))
}

fn farthest_from_treasure(world: World) -> Int {
  var farthest = world.treasure, most = 0
  for id, count in doors_to_treasure(world, _ => true) {
    if count > most or (count == most and id < farthest) { (farthest, most) = (id, count) }
  }

  farthest
}

// Gives each room that's joined to the treasure's the fewest doors that count on any way there.
fn doors_to_treasure(world: World, counts: fn(Door) -> Bool) -> Map<Int, Int> {
  var exits = Map<Int, List<(Int, Bool)>>()
  for door in world.doors {
    is_counted = counts(door)
    exits.get_or_insert(door.from, []).push((door.to, is_counted))
    exits.get_or_insert(door.to, []).push((door.from, is_counted))
  }

  // The queue stays in order of its counts, so a room first leaves it with its lowest.
  var fewest = Map<Int, Int>(), waiting = Deque<(Int, Int)>()
  waiting.push_back((world.treasure, 0))
  while waiting.pop_front() is some((id, count)) {
    decreases (exits.size, waiting.size)

    if fewest.has(id) { continue }
    fewest[id] = count
    for (next, is_counted) in exits.swap_remove(id) else continue {
      if is_counted {
        waiting.push_back((next, count + 1))
      } else {
        waiting.push_front((next, count))
      }
    }
  }

  fewest
}
