// Which published worlds an edit to a room would spoil, and whether it may be saved.
import json { Json }
import server/db { Tx }
import server/http
import ./access { Member }
import ./explore
import ./hints
import ./names { Name }
import ./play
import ./publishing
import ./world { Room, World }

// For a route that calls `find`, which may explore hundreds of worlds.
pub const route_options = http.Options { time_limit: 60s }

// A published world that couldn't be finished after an edit, and why not.
pub data Spoiled is Json { id: Int, owner_id: Int, name: Name, hint: Text }

pub fn with_edit(world: World, room_id: Int, edited: Room) -> World {
  claim result.doors == world.doors
  claim result.start == world.start and result.treasure == world.treasure
  claim every id: Int {
    result.rooms.get(id) == if id == room_id { some(edited) } else { world.rooms.get(id) }
  }

  var rooms = world.rooms
  rooms[room_id] = edited
  World { ..world, rooms }
}

fn hint_if_stuck(world: World) -> Text? {
  claim (result is none) == play.can_be_finished(world)

  :stuck(progress) = explore.explore(world) else return none
  hints.explain(world, progress).hint
}

// The worlds are loaded one at a time, so a popular room takes no more memory than any other.
pub fn find(edit tx: Tx, me: Member, room_id: Int, edited: Room) -> List<Spoiled> {
  // The worlds that are loaded are those that the database links to this room, and no others.
  claim if succeeds {
    any linked_worlds(_, _, asked) returned ids {
      asked == room_id
        and (every id in ids {
          any publishing.load(_, _, _) returned found { found.id == id }
        })
        and (every publishing.load(_, _, _) returned found { ids.has(found.id) })
    }
  }

  // It only fails if it can't read them.
  claim if fails { linked_worlds failed _ or publishing.load failed _ }

  // Of the worlds that are loaded, each that the edit spoils is listed.
  claim if succeeds {
    every publishing.load(_, _, _) returned found {
      play.can_be_finished(with_edit(found.world, room_id, edited))
        or any world in result { world.id == found.id and world.owner_id == found.owner_id }
    }
  }

  // No world is listed unless the edit really spoils it.
  claim if succeeds {
    every world in result {
      any publishing.load(_, _, _) returned found {
        found.id == world.id
          and found.owner_id == world.owner_id
          and not play.can_be_finished(with_edit(found.world, room_id, edited))
      }
    }
  }

  world_ids = linked_worlds(edit tx, me, room_id)
  var spoiled = List<Spoiled>()
  for at, id in world_ids {
    invariant every i in 0..at {
      any publishing.load(_, _, _) returned found { found.id == world_ids[i] }
    }

    invariant every publishing.load(_, _, _) returned found { world_ids.has(found.id) }

    found = publishing.load(edit tx, me, id)
    hint = hint_if_stuck(with_edit(found.world, room_id, edited)) else continue
    spoiled.push(Spoiled { id: found.id, owner_id: found.owner_id, name: found.name, hint })
  }

  spoiled
}

// The rule links_match_layout makes these exactly the published worlds that have the room.
fn linked_worlds(edit tx: Tx, me: Member, room_id: Int) -> List<Int> {
  tx.all<Int>("select world_id from {access.links(me)} where room_id = {room_id} order by world_id")
}

pub fn harms_a_friend(spoiled: [Spoiled], editor_id: Int) -> Bool {
  spoiled.any(world => world.owner_id != editor_id)
}
