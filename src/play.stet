// The rules of play, as slow and obvious definitions. The claims about exploring and editing are
// stated in these terms, and they share no code with what they judge.
import ./names { Label }
import ./world { Things, World }

// Going through the world's door at position `door`, from one room into another. The round only
// groups the steps for a reader, and no rule looks at it.
pub data Step { round: Int, door: Int, from: Int, to: Int }

pub spec fn has_entered(world: World, steps: [Step], room_id: Int) -> Bool {
  room_id == world.start or any step in steps { step.to == room_id }
}

pub spec fn has_key(world: World, steps: [Step], key: Label) -> Bool {
  any id, room in world.rooms { has_entered(world, steps, id) and room.holds.keys.has(key) }
}

pub spec fn has_switch(world: World, steps: [Step], switch: Label) -> Bool {
  any id, room in world.rooms {
    has_entered(world, steps, id) and room.holds.switches.has(switch)
  }
}

pub spec fn stars_taken_from(world: World, steps: [Step], room_id: Int) -> Int {
  room = world.rooms.get(room_id) else return 0
  if has_entered(world, steps, room_id) { room.holds.stars } else { 0 }
}

// This adds up rooms and not steps, so a star counts once, however often its room is entered.
pub spec fn stars_collected(world: World, steps: [Step]) -> Int {
  world.rooms.keys().sum(id => stars_taken_from(world, steps, id))
}

pub spec fn has_collected(world: World, steps: [Step], needs: Things) -> Bool {
  needs.stars <= stars_collected(world, steps)
    and (every key in needs.keys { has_key(world, steps, key) })
    and (every switch in needs.switches { has_switch(world, steps, switch) })
}

// A step may begin in any room that was entered earlier. Doors work both ways and nothing is used
// up, so the player can always walk back there.
pub spec fn can_take(world: World, earlier: [Step], step: Step) -> Bool {
  door = world.doors.get(step.door) else return false
  ((door.from == step.from and door.to == step.to)
      or (door.to == step.from and door.from == step.to))
    and has_entered(world, earlier, step.from)
    and has_collected(world, earlier, door.needs)
}

pub spec fn is_playable(world: World, steps: [Step]) -> Bool {
  last = steps.last() else return true
  earlier = steps[..steps.size - 1]
  is_playable(world, earlier) and can_take(world, earlier, last)
}

pub spec fn is_walkthrough(world: World, steps: [Step]) -> Bool {
  is_playable(world, steps) and has_entered(world, steps, world.treasure)
}
