// Small worlds for tests.
import random
import ./names { Kind, Name, Named }
import ./world { Door, Names, Room, Stars, Things, World }

fn just<K: Kind>(name: Str) -> Names<K> { [Named<K>.read(name) else panic("a bad name")] }

pub fn key(name: Str) -> Things { Things { keys: just(name) } }
pub fn switch(name: Str) -> Things { Things { switches: just(name) } }
pub fn stars(count: Stars) -> Things { Things { stars: count } }

pub fn room(name: Str, holds: Things = Things {}) -> Room { Room { name: Name(name), holds } }
pub fn door(from: Int, to: Int, needs: Things = Things {}) -> Door { Door { from, to, needs } }

// The rooms are numbered from 0. The first is the start, and the last has the treasure.
pub fn world_of(rooms: [Room], doors: [Door]) -> World {
  var numbered = Map<Int, Room>()
  for id, each_room in rooms { numbered[id] = each_room }
  World { rooms: numbered, doors: copy doors, start: 0, treasure: rooms.size - 1 }
}

// For generated worlds, which have few rooms and colors so that they often overlap.
pub type Color = red | blue
pub type Spelling = short | with_noun | shouted | with_odd_spaces
pub type Few = Int where 0 <= it <= 3
pub type RoomNumber = Int where 0 <= it <= 5
pub data FewThings { key: (Color, Spelling)?, switch: (Color, Spelling)?, stars: Few }
pub data Sketch { rooms: [FewThings; 6], doors: List<(RoomNumber, RoomNumber, FewThings?)> }

fn spelled<K: Kind>(thing: (Color, Spelling)?) -> Names<K> {
  (color, spelling) = thing else return []
  typed = match spelling {
    :short => "{color.name}"
    :with_noun => "{color.name} {K.noun}"
    :shouted => "{color.name}  {K.noun}".upper_ascii()
    :with_odd_spaces => " {color.name}\u{a0}{K.noun}\u{3000}"
  }

  just(typed)
}

pub fn FewThings.things(self) -> Things {
  Things { keys: spelled(@key), switches: spelled(@switch), stars: @stars }
}

pub fn Sketch.world(self) -> World {
  world_of(
    List.filled_by(6, id => room("Room {id}", @rooms[id].things())),
    @doors.map(((from, to, needs)) => door(from, to, needs?.things() else Things {})),
  )
}

// A Sketch seldom has a chain of locks, or a door that needs two keys. These worlds often do.
pub fn tangled_world(edit rng: random.Rng) -> World {
  rooms =
    List.filled_by(7, id => room("Room {id}", some_things(edit rng, one_in: 7, most_stars: 2)))
  doors = List.filled_by(4 + rng.below(8), _ => {
    (from, to) = (rng.below(2) * rng.below(7), rng.below(7))
    needs = some_things(edit rng, one_in: 5, most_stars: 8)
    if rng.below(2) == 0 { door(from, to, needs) } else { door(to, from, needs) }
  })

  world_of(rooms, doors)
}

fn some_things(edit rng: random.Rng, one_in: Int, most_stars: Stars) -> Things {
  Things {
    keys: some_names(edit rng, one_in),
    switches: some_names(edit rng, one_in),
    stars: if rng.below(2) == 0 { rng.below(most_stars + 1) } else { 0 },
  }
}

fn some_names<K: Kind>(edit rng: random.Rng, one_in: Int) -> Names<K> {
  var names = List<Named<K>>()
  for color in ["red", "blue", "green"] {
    if rng.below(one_in) == 0 { names.append(just<K>(color)) }
  }

  names
}

// These worlds often need several changes. Their rooms are in a drawn order, mostly in a row, and
// may have space for few more things or none.
pub fn broken_world(edit rng: random.Rng) -> World {
  rooms = List.filled_by(8, id => {
    holds = some_things(edit rng, one_in: 9, most_stars: 2)
    (keys, switches) = (with_clutter(edit rng, holds.keys), with_clutter(edit rng, holds.switches))
    room("Room {id}", Things { keys, switches, stars: holds.stars })
  })

  var row = List.filled_by(8, id => id)
  rng.shuffle(edit row)
  doors = List.filled_by(7 + rng.below(4), at => {
    is_in_row = at < 7 and rng.below(6) > 0
    (from, to) = if is_in_row { (row[at], row[at + 1]) } else { (rng.below(8), rng.below(8)) }
    needs = if rng.below(4) == 0 { Things {} } else { some_things(edit rng, 4, most_stars: 8) }
    if rng.below(2) == 0 { door(from, to, needs) } else { door(to, from, needs) }
  })

  World { ..world_of(rooms, doors), start: row[0], treasure: row[7] }
}

fn with_clutter<K: Kind>(edit rng: random.Rng, names: Names<K>) -> Names<K> {
  var all = copy names
  size = [0, 9, 10][rng.below(3)]
  while all.size < size { all.append(just<K>("spare {all.size}")) }
  all
}
