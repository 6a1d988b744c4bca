// Works out the changes that make a world possible to finish.
import ./border { Lock }
import ./changes { Change }
import ./explore { Progress }
import ./layout
import ./play
import ./world { Door, World }

// `repaired` is the world as the changes leave it, in which a copy goes by its original's id.
pub data Plan { changes: List<Change>, repaired: World }

// Every room needs a copy before it's changed, except those that are `free`. Returns none if the
// world needs another door, and already has as many as it may. Each change takes about as long as
// a check, and `pause` is called after it.
pub fn plan<E>(world: World, free: Set<Int>, pause: fn() fails E) -> Plan? {
  // The changes that she's shown, and no others, leave her world possible to finish.
  claim if succeeds and result is some(found) {
    changes.turn(found.changes, world, found.repaired) and play.can_be_finished(found.repaired)
  }

  // A world that can be finished is left alone, and no other is.
  claim if succeeds {
    play.can_be_finished(world) == (result is some(found) and found.changes.is_empty())
  }

  claim if succeeds and result is some(found) { changes.copy_all_but(found.changes, free) }

  var repaired = world, made = List<Change>(), changeable = free

  // It's explored from the start each time, since a change can bring a room into an earlier round.
  while explore.explore(repaired) is :stuck(stuck) {
    invariant changes.turn(made, world, repaired) and changes.copy_all_but(made, free)
    invariant made.is_empty() or not play.can_be_finished(world)
    invariant every id: Int {
      changeable.has(id) == (free.has(id) or any change in made { change.puts_in(id) })
    }

    change = next_change(repaired, stuck, changeable)
    if change is :join(_) and repaired.doors.size >= layout.max_doors { return none }
    if change is :put(put) { changeable.add(put.room) }
    repaired = change.made_to(repaired)
    made.push(change)
    pause()
  }

  Plan { changes: made, repaired }
}

fn next_change(world: World, stuck: Progress, free: Set<Int>) -> Change {
  proved require stuck.is_final(world)
  claim if result is :join(join) { join.door == world.doors.size }
  claim if result is :put(put) { put.makes_copy == not free.has(put.room) }

  reached = latest_first(world, stuck)
  lock = best_lock(world, stuck)
    else return changes.join(world, reached[0], farthest_from_treasure(world))

  spacious = reached.filter(id => world.room(id).holds.has_space_for(lock.missing))
  room = spacious.first_where(id => free.has(id))
    else spacious.first()
    else return changes.ease(world, lock)

  changes.put(world, lock, room, makes_copy: not free.has(room))
}

// The rooms that were reached. Those of one round are in the order of their ids.
fn latest_first(world: World, stuck: Progress) -> List<Int> {
  steps = stuck.steps.sorted_by(step => (-step.round, step.to))
  steps.map(step => step.to) + [world.start]
}

// Returns none if no lock is on a way to the treasure, which means that no doors lead there.
fn best_lock(world: World, stuck: Progress) -> Lock? {
  proved require stuck.is_final(world)

  shut_doors = doors_to_treasure(world, door => not stuck.has_all(door.needs))
  border.find_locks(world, stuck)
    .filter(lock => shut_doors.has(lock.to))
    .min_by(lock => (shut_doors[lock.to], lock.missing.count(), lock.door))
}

fn farthest_from_treasure(world: World) -> Int {
  var farthest = world.treasure, most = 0
  for id, count in doors_to_treasure(world, _ => true) {
    if count > most or (count == most and id < farthest) { (farthest, most) = (id, count) }
  }

  farthest
}

// Gives each room that's joined to the treasure's the fewest doors that count on any way there.
fn doors_to_treasure(world: World, counts: fn(Door) -> Bool) -> Map<Int, Int> {
  var exits = Map<Int, List<(Int, Bool)>>()
  for door in world.doors {
    is_counted = counts(door)
    exits.get_or_insert(door.from, []).push((door.to, is_counted))
    exits.get_or_insert(door.to, []).push((door.from, is_counted))
  }

  // The queue stays in order of its counts, so a room first leaves it with its lowest.
  var fewest = Map<Int, Int>(), waiting = Deque<(Int, Int)>()
  waiting.push_back((world.treasure, 0))
  while waiting.pop_front() is some((id, count)) {
    if fewest.has(id) { continue }
    fewest[id] = count
    for (next, is_counted) in exits.get(id) else continue {
      if is_counted {
        waiting.push_back((next, count + 1))
      } else {
        waiting.push_front((next, count))
      }
    }
  }

  fewest
}
