// Why planning ends: no change takes a room out of reach, and a put or an ease brings a new one
// within it. These are only for proofs.
import ./border { Lock }
import ./changes { Change }
import ./explore { Progress }
import ./names { KeyName, SwitchName }
import ./play { Step, can_reach, has_collected, is_playable, stars_collected, stars_taken_from }
import ./world { Things, World }

pub spec fn rooms_out_of_reach(world: World) -> Int {
  claim result >= 0

  world.rooms.keys().sum(id => if can_reach(world, id) { 0 } else { 1 })
}

// True if the change puts what the lock is missing within reach, or takes it off the door.
pub spec fn makes_up_for(change: Change, lock: Lock, stuck: Progress) -> Bool {
  match change {
    :join(_) => false
    :put(added) => added.things == lock.missing and stuck.entered.has(added.room)
    :ease(taken) => taken.things == lock.missing and taken.door == lock.door
  }
}

pub spec fn opens_a_lock(change: Change, world: World, stuck: Progress) -> Bool {
  any lock: Lock { lock.is_true(world) and makes_up_for(change, lock, stuck) }
}

spec fn is_part_of(part: Things, whole: Things) -> Bool {
  part.stars <= whole.stars
    and (every key in part.keys { whole.keys.has(key) })
    and (every switch in part.switches { whole.switches.has(switch) })
}

// True if no room holds less than it did, and no door needs more.
spec fn is_no_harder(after: World, before: World) -> Bool {
  after.start == before.start
    and after.rooms.keys() == before.rooms.keys()
    and after.doors.size >= before.doors.size
    and (every id, room in before.rooms {
      after.rooms.get(id) is some(now) and is_part_of(room.holds, now.holds)
    })
    and every at, door in before.doors {
      after.doors[at].from == door.from
        and after.doors[at].to == door.to
        and is_part_of(after.doors[at].needs, door.needs)
    }
}

proof fn collects_no_less(before: World, after: World, steps: [Step]) {
  require is_no_harder(after, before)
  claim stars_collected(before, steps) <= stars_collected(after, steps)
  claim every key: KeyName {
    if play.has_key(before, steps, key) { play.has_key(after, steps, key) }
  }

  claim every switch: SwitchName {
    if play.has_switch(before, steps, switch) { play.has_switch(after, steps, switch) }
  }

  sum_le(
    before.rooms.keys(),
    id => stars_taken_from(before, steps, id),
    id => stars_taken_from(after, steps, id),
  )
}

proof fn stays_playable(before: World, after: World, steps: [Step]) {
  require is_no_harder(after, before)
  claim if is_playable(before, steps) { is_playable(after, steps) }

  if is_playable(before, steps) and not steps.is_empty() {
    earlier = steps[..steps.size - 1]
    stays_playable(before, after, earlier)
    collects_no_less(before, after, earlier)
  }
}

proof fn change_is_no_harder(before: World, after: World, change: Change) {
  require change.turns(before, after)
  claim is_no_harder(after, before)
}

proof fn lock_opens(before: World, after: World, stuck: Progress, lock: Lock, change: Change) {
  require stuck.is_final(before), lock.is_true(before), is_no_harder(after, before)
  require change.turns(before, after), makes_up_for(change, lock, stuck)
  claim after.doors.get(lock.door) is some(door) and has_collected(after, stuck.steps, door.needs)

  collects_no_less(before, after, stuck.steps)
  prove lock.missing.stars == max(before.doors[lock.door].needs.stars - stuck.stars, 0)
  ids = before.rooms.keys()
  if change is :put(added) and ids.find(added.room) is some(at) {
    sum_differs_at(
      ids,
      at,
      id => stars_taken_from(before, stuck.steps, id),
      id => stars_taken_from(after, stuck.steps, id),
    )
  }
}

proof fn reaches_far_side(before: World, after: World, stuck: Progress, lock: Lock) {
  require stuck.is_final(before), lock.is_true(before), is_no_harder(after, before)
  require after.doors.get(lock.door) is some(door) and has_collected(after, stuck.steps, door.needs)
  require stuck.steps.size <= after.rooms.size
  claim can_reach(after, lock.to)

  stays_playable(before, after, stuck.steps)
  step = Step { round: 0, door: lock.door, from: lock.from, to: lock.to }
  step_reaches(after, stuck.steps, step)
}

proof fn step_reaches(world: World, steps: [Step], step: Step) {
  require is_playable(world, steps), play.can_take(world, steps, step)
  require steps.size <= world.rooms.size
  claim can_reach(world, step.to)

  longer = steps + [step]
  prove longer[..longer.size - 1] == steps
}

pub proof fn gains_a_room(before: World, after: World, stuck: Progress, change: Change) {
  require stuck.is_final(before), stuck.steps.size <= before.rooms.size, change.turns(before, after)
  claim rooms_out_of_reach(after) <= rooms_out_of_reach(before)
  claim if opens_a_lock(change, before, stuck) {
    rooms_out_of_reach(after) < rooms_out_of_reach(before)
  }

  change_is_no_harder(before, after, change)
  stays_playable(before, after, stuck.steps)
  prove every id: Int {
    if can_reach(before, id) { can_reach(after, id) }
  }

  prove every lock: Lock {
    if lock.is_true(before) and makes_up_for(change, lock, stuck) {
      rooms_out_of_reach(after) < rooms_out_of_reach(before)
    }
  } by {
    lock_opens(before, after, stuck, lock, change)
    reaches_far_side(before, after, stuck, lock)
    fewer_out_of_reach(before, after, lock.to)
  }
}

proof fn fewer_out_of_reach(before: World, after: World, gained: Int) {
  require after.rooms.keys() == before.rooms.keys(), before.rooms.has(gained)
  require can_reach(after, gained), not can_reach(before, gained)
  require every id: Int {
    if can_reach(before, id) { can_reach(after, id) }
  }

  claim rooms_out_of_reach(after) < rooms_out_of_reach(before)
}
