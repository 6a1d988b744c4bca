// A world as it's sent and stored. It names its rooms by id, so it always has them as they are now.
import error
import json { Json }
import sql { Row }
import server/db { Tx }
import ./access { Rooms }
import ./rooms { RoomRow }
import ./world { Door, World }

const max_rooms = 200
pub const max_doors = 500

type RoomIds = List<Int>
  where it.size <= max_rooms and Set.of(it).size == it.size,
    "must have at most 200 rooms, and none twice"

type Doors = List<Door> where it.size <= max_doors, "must have at most 500 doors"

pub data Layout { rooms: RoomIds, start: Int, treasure: Int, doors: Doors }
  where names_only(rooms, start, treasure, doors),
    "must list in `rooms` the start, the treasure's room and both sides of each door"

// It's marked as saved so that the needs of an older row's doors are upgraded.
pub Layout is Json { is_saved = true }

fn names_only(rooms: [Int], start: Int, treasure: Int, doors: [Door]) -> Bool {
  listed = Set.of(rooms)
  listed.has(start)
    and listed.has(treasure)
    and doors.all(door => listed.has(door.from) and listed.has(door.to))
}

pub fn Layout.of(world: World) -> Layout {
  claim result.doors == world.doors
  claim result.start == world.start and result.treasure == world.treasure
  claim every id: Int { result.rooms.has(id) == world.rooms.has(id) }

  Layout {
    rooms: world.rooms.keys(),
    start: world.start,
    treasure: world.treasure,
    doors: world.doors,
  }
}

// Has each room that's a key of `new_ids` give its place to that key's value.
pub fn Layout.replacing(self, new_ids: Map<Int, Int>) -> Layout {
  Layout {
    rooms: @rooms.map(id => new_ids.get(id) else id),
    start: new_ids.get(@start) else @start,
    treasure: new_ids.get(@treasure) else @treasure,
    doors: @doors.map(door => Door {
      from: new_ids.get(door.from) else door.from,
      to: new_ids.get(door.to) else door.to,
      needs: door.needs,
    }),
  }
}

data RoomWithId is Row { id: Int, stored: RoomRow }

// Fails with 409 if one of the layout's rooms isn't among `allowed`.
pub fn Layout.load(self, edit tx: Tx, allowed: sql.Rows<Rooms>) -> World {
  claim if succeeds {
    result.doors == @doors and result.start == @start and result.treasure == @treasure
  }

  claim if succeeds {
    every id in @rooms { result.rooms.has(id) }
  }

  rows =
    tx.all<RoomWithId>("select id, name, holds from {allowed} where id = any({@rooms}) order by id")

  rooms = Map.of(rows, row => (row.id, row.stored.room()))
  for id in @rooms {
    if not rooms.has(id) {
      fail error.conflict(
        "Room {id} is gone, or isn't shared with you. Try taking it out of your world!",
        code: "room_unavailable",
      )
    }
  }

  World { rooms, doors: @doors, start: @start, treasure: @treasure }
}
