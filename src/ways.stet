// Which rooms the doors join, whether or not they open. Like the rules of play, these definitions
// are only for claims.
import ./play { joins }
import ./world { Door, World }

pub spec data Way { rooms: List<Int> }

// True if the way goes from one room to the other, with a door between each room and the next.
spec fn Way.leads(self, world: World, from: Int, to: Int) -> Bool {
  @rooms.first() == from and @rooms.last() == to and every i in 1..@rooms.size {
    any door in world.doors { joins(door, @rooms[i - 1], @rooms[i]) }
  }
}

pub spec fn is_joined_to_start(world: World, room_id: Int) -> Bool {
  any way: Way { way.leads(world, world.start, room_id) }
}

// True if there's a way from `entrance` to the room that's all out of reach.
pub spec fn lies_beyond(world: World, entrance: Int, room_id: Int) -> Bool {
  any way: Way {
    way.leads(world, entrance, room_id) and way.is_out_of_reach(world)
  }
}

spec fn Way.is_out_of_reach(self, world: World) -> Bool {
  every id in @rooms { not play.can_reach(world, id) }
}

// ## What follows from those

pub proof fn entrance_lies_beyond(world: World, entrance: Int) {
  claim if not play.can_reach(world, entrance) { lies_beyond(world, entrance, entrance) }

  way = Way { rooms: [entrance] }
  prove way.leads(world, entrance, entrance)
}

pub proof fn neighbor_lies_beyond(
  world: World,
  entrance: Int,
  room_id: Int,
  door: Door,
  next: Int,
) {
  require world.doors.has(door), joins(door, room_id, next), lies_beyond(world, entrance, room_id)
  claim play.can_reach(world, next) or lies_beyond(world, entrance, next)

  prove every way: Way {
    if way.leads(world, entrance, room_id)
        and way.is_out_of_reach(world)
        and not play.can_reach(world, next) {
      lies_beyond(world, entrance, next)
    }
  } by {
    longer = Way { rooms: way.rooms + [next] }
    prove longer.leads(world, entrance, next)
    prove longer.is_out_of_reach(world)
  }
}

// If no door leads out of some rooms that include the start, no others are joined to it.
pub proof fn no_way_out(world: World, reached: Set<Int>, others: Map<Int, Int>) {
  require reached.has(world.start)
  require every door in world.doors {
    (reached.has(door.from) or others.has(door.from))
      == (reached.has(door.to) or others.has(door.to))
  }

  claim every id: Int {
    if is_joined_to_start(world, id) { reached.has(id) or others.has(id) }
  }

  prove every way: Way {
    every id: Int {
      if way.leads(world, world.start, id) { reached.has(id) or others.has(id) }
    }
  } by {
    if way.rooms.last() is some(last) and way.leads(world, world.start, last) {
      prove every i in 0..way.rooms.size { reached.has(way.rooms[i]) or others.has(way.rooms[i]) }
    }
  }
}
