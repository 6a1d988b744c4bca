// Small worlds for tests.
import ./names { Kind, Name, Named }
import ./world { Door, Names, Room, Stars, Things, World }

fn just<K: Kind>(name: Str) -> Names<K> { [Named<K>.read(name) else panic("a bad name")] }

pub fn key(name: Str) -> Things { Things { keys: just(name) } }
pub fn switch(name: Str) -> Things { Things { switches: just(name) } }
pub fn stars(count: Stars) -> Things { Things { stars: count } }

pub fn room(name: Str, holds: Things = Things {}) -> Room { Room { name: Name(name), holds } }
pub fn door(from: Int, to: Int, needs: Things = Things {}) -> Door { Door { from, to, needs } }

// The rooms are numbered from 0. The first is the start, and the last has the treasure.
pub fn world_of(rooms: [Room], doors: [Door]) -> World {
  var numbered = Map<Int, Room>()
  for id, each_room in rooms { numbered[id] = each_room }
  World { rooms: numbered, doors: copy doors, start: 0, treasure: rooms.size - 1 }
}

// For generated worlds, which have few rooms and colors so that they often overlap.
pub type Color = red | blue
pub type Spelling = short | with_noun | shouted | with_odd_spaces
pub type Few = Int where 0 <= it <= 3
pub type RoomNumber = Int where 0 <= it <= 5
pub data FewThings { key: (Color, Spelling)?, switch: (Color, Spelling)?, stars: Few }
pub data Sketch { rooms: [FewThings; 6], doors: List<(RoomNumber, RoomNumber, FewThings?)> }

fn spelled<K: Kind>(thing: (Color, Spelling)?) -> Names<K> {
  (color, spelling) = thing else return []
  typed = match spelling {
    :short => "{color.name}"
    :with_noun => "{color.name} {K.noun}"
    :shouted => "{color.name}  {K.noun}".upper_ascii()
    :with_odd_spaces => " {color.name}\u{a0}{K.noun}\u{3000}"
  }

  just(typed)
}

pub fn FewThings.things(self) -> Things {
  Things { keys: spelled(@key), switches: spelled(@switch), stars: @stars }
}

pub fn Sketch.world(self) -> World {
  world_of(
    List.filled_by(6, id => room("Room {id}", @rooms[id].things())),
    @doors.map(((from, to, needs)) => door(from, to, needs?.things() else Things {})),
  )
}
