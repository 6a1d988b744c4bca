// The rules of play, as slow and obvious definitions. The claims about exploring and editing are
// stated in these terms, and they share no code with what they judge.
import ./names { KeyName, SwitchName }
import ./world { Door, Things, World }

// Going through the world's door at position `door`, from one room into another. The round only
// groups the steps for a reader, and no rule looks at it.
pub data Step { round: Int, door: Int, from: Int, to: Int }

pub spec fn has_entered(world: World, steps: [Step], room_id: Int) -> Bool {
  room_id == world.start or any step in steps { step.to == room_id }
}

pub spec fn has_key(world: World, steps: [Step], key: KeyName) -> Bool {
  any id, room in world.rooms { has_entered(world, steps, id) and room.holds.keys.has(key) }
}

pub spec fn has_switch(world: World, steps: [Step], switch: SwitchName) -> Bool {
  any id, room in world.rooms {
    has_entered(world, steps, id) and room.holds.switches.has(switch)
  }
}

pub spec fn stars_taken_from(world: World, steps: [Step], room_id: Int) -> Int {
  room = world.rooms.get(room_id) else return 0
  if has_entered(world, steps, room_id) { room.holds.stars } else { 0 }
}

// This adds up rooms and not steps, so a star counts once, however often its room is entered.
pub spec fn stars_collected(world: World, steps: [Step]) -> Int {
  world.rooms.keys().sum(id => stars_taken_from(world, steps, id))
}

pub spec fn has_collected(world: World, steps: [Step], needs: Things) -> Bool {
  needs.stars <= stars_collected(world, steps)
    and (every key in needs.keys { has_key(world, steps, key) })
    and (every switch in needs.switches { has_switch(world, steps, switch) })
}

pub spec fn joins(door: Door, one: Int, other: Int) -> Bool {
  (door.from == one and door.to == other) or (door.to == one and door.from == other)
}

// A step may begin in any room that was entered earlier. Doors work both ways and nothing is used
// up, so the player can always walk back there.
pub spec fn can_take(world: World, earlier: [Step], step: Step) -> Bool {
  door = world.doors.get(step.door) else return false
  joins(door, step.from, step.to)
    and has_entered(world, earlier, step.from)
    and has_collected(world, earlier, door.needs)
}

pub spec fn is_playable(world: World, steps: [Step]) -> Bool {
  last = steps.last() else return true
  earlier = steps[..steps.size - 1]
  is_playable(world, earlier) and can_take(world, earlier, last)
}

pub spec fn is_walkthrough(world: World, steps: [Step]) -> Bool {
  is_playable(world, steps) and has_entered(world, steps, world.treasure)
}

pub spec fn repeats_no_room(world: World, steps: [Step]) -> Bool {
  every i, step in steps {
    step.to != world.start and every j in 0..i { steps[j].to != step.to }
  }
}

pub spec fn can_be_finished(world: World) -> Bool {
  any steps: [Step] { is_walkthrough(world, steps) }
}

// ## What a player could get, by any way of playing

pub spec fn can_reach(world: World, room_id: Int) -> Bool {
  any steps: [Step] {
    is_playable(world, steps) and has_entered(world, steps, room_id)
  }
}

pub spec fn can_get_key(world: World, key: KeyName) -> Bool {
  any id, room in world.rooms { can_reach(world, id) and room.holds.keys.has(key) }
}

pub spec fn can_get_switch(world: World, switch: SwitchName) -> Bool {
  any id, room in world.rooms { can_reach(world, id) and room.holds.switches.has(switch) }
}

// True if some way of playing collects this many stars, and none collects more.
pub spec fn is_most_stars(world: World, count: Int) -> Bool {
  (any steps: [Step] {
    is_playable(world, steps) and stars_collected(world, steps) == count
  })
    and (every steps: [Step] {
      if is_playable(world, steps) { stars_collected(world, steps) <= count }
    })
}

// ## What follows from the rules

pub proof fn stars_at_start(world: World) {
  claim world.rooms.get(world.start) is some(room)
    and stars_collected(world, []) == room.holds.stars
}

pub proof fn new_room_adds_its_stars(world: World, steps: [Step], step: Step) {
  require not has_entered(world, steps, step.to)
  claim if world.rooms.get(step.to) is some(room) {
    stars_collected(world, steps + [step]) == stars_collected(world, steps) + room.holds.stars
  }

  ids = world.rooms.keys()
  if ids.find(step.to) is some(at) {
    sum_differs_at(
      ids,
      at,
      id => stars_taken_from(world, steps + [step], id),
      id => stars_taken_from(world, steps, id),
    )
  }
}

// True if `more` enters every room that `fewer` does.
pub spec fn is_within(world: World, fewer: [Step], more: [Step]) -> Bool {
  every step in fewer { has_entered(world, more, step.to) }
}

// Entering more rooms never shuts a door.
pub proof fn step_stays_possible(world: World, fewer: [Step], more: [Step], step: Step) {
  require is_within(world, fewer, more), can_take(world, fewer, step)
  claim can_take(world, more, step)

  sum_le(
    world.rooms.keys(),
    id => stars_taken_from(world, fewer, id),
    id => stars_taken_from(world, more, id),
  )
}

// True if this door can be opened, and there's a new room on its other side.
pub spec fn leads_on(world: World, steps: [Step], door: Door) -> Bool {
  has_entered(world, steps, door.from) != has_entered(world, steps, door.to)
    and has_collected(world, steps, door.needs)
}

pub spec fn is_dead_end(world: World, steps: [Step]) -> Bool {
  every door in world.doors { not leads_on(world, steps, door) }
}

// No other way of playing enters a room that a dead end left out.
proof fn nothing_passes_a_dead_end(world: World, dead_end: [Step], other: [Step]) {
  require is_dead_end(world, dead_end)
  claim if is_playable(world, other) { is_within(world, other, dead_end) }

  if is_playable(world, other) and other.last() is some(last) {
    earlier = other[..other.size - 1]
    nothing_passes_a_dead_end(world, dead_end, earlier)
    step_stays_possible(world, earlier, dead_end, last)
  }
}

pub proof fn dead_end_is_final(world: World, dead_end: [Step]) {
  require is_dead_end(world, dead_end), not has_entered(world, dead_end, world.treasure)
  claim not can_be_finished(world)

  prove every other: [Step] { not is_walkthrough(world, other) } by {
    nothing_passes_a_dead_end(world, dead_end, other)
  }
}

pub proof fn dead_end_gets_everything(world: World, dead_end: [Step]) {
  require is_playable(world, dead_end), is_dead_end(world, dead_end)
  claim every id: Int { has_entered(world, dead_end, id) == can_reach(world, id) }
  claim is_most_stars(world, stars_collected(world, dead_end))

  prove every other: [Step] {
    if is_playable(world, other) {
      is_within(world, other, dead_end)
        and stars_collected(world, other) <= stars_collected(world, dead_end)
    }
  } by {
    nothing_passes_a_dead_end(world, dead_end, other)
    sum_le(
      world.rooms.keys(),
      id => stars_taken_from(world, other, id),
      id => stars_taken_from(world, dead_end, id),
    )
  }
}

pub proof fn every_star_is_collected(world: World, steps: [Step]) {
  require every id, room in world.rooms { has_entered(world, steps, id) or room.holds.stars == 0 }
  claim stars_collected(world, steps) == world.rooms.values().sum(room => room.holds.stars)
}

pub proof fn steps_are_few(world: World, steps: [Step]) {
  require repeats_no_room(world, steps), every step in steps { world.rooms.has(step.to) }
  claim steps.size <= world.rooms.size

  pigeonhole(steps, step => step.to, world.rooms.keys())
}
