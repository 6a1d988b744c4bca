// Small worlds for tests.
import ./names { Label, Name }
import ./world { Door, Labels, Room, Stars, Things, World }

fn labels(names: [Str]) -> Labels {
  names.map(name => Label.read(name) else panic("a bad label"))
}

pub fn key(name: Str) -> Things { Things { keys: labels([name]) } }
pub fn switch(name: Str) -> Things { Things { switches: labels([name]) } }
pub fn stars(count: Stars) -> Things { Things { stars: count } }

pub fn room(name: Str, holds: Things = Things {}) -> Room { Room { name: Name(name), holds } }
pub fn door(from: Int, to: Int, needs: Things = Things {}) -> Door { Door { from, to, needs } }

// The rooms are numbered from 0. The first is the start, and the last has the treasure.
pub fn world_of(rooms: [Room], doors: [Door]) -> World {
  var numbered = Map<Int, Room>()
  for id, each_room in rooms { numbered[id] = each_room }
  World { rooms: numbered, doors: copy doors, start: 0, treasure: rooms.size - 1 }
}

// For generated worlds, which have few rooms and colors so that they often overlap.
pub type Color = red | blue
pub type Few = Int where 0 <= it <= 3
pub type RoomNumber = Int where 0 <= it <= 5
pub data FewThings { key: Color?, switch: Color?, stars: Few }
pub data Sketch { rooms: [FewThings; 6], doors: List<(RoomNumber, RoomNumber, FewThings?)> }

fn colored(color: Color?) -> Labels {
  if color is some(it_is) { labels([it_is.name]) } else { [] }
}

pub fn FewThings.things(self) -> Things {
  Things { keys: colored(@key), switches: colored(@switch), stars: @stars }
}

pub fn Sketch.world(self) -> World {
  world_of(
    List.filled_by(6, id => room("Room {id}", @rooms[id].things())),
    @doors.map(((from, to, needs)) => door(from, to, needs?.things() else Things {})),
  )
}
