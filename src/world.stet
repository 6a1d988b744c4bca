// What a world is made of.
import json { Json }
import ./names { Kind, Label, Name, Named, OfKey, OfSwitch }

const max_labels = 10
const max_stars = 10_000

pub type Stars = Int where 0 <= it <= max_stars

pub type Names<K: Kind> = List<Named<K>>
  where it.size <= max_labels and Set.of(it).size == it.size,
    "must have at most 10 names, and none twice"

// What a room holds, or what a door needs. A door needs all of it, and uses none of it up.
pub data Things { keys: Names<OfKey> = [], switches: Names<OfSwitch> = [], stars: Stars = 0 }

// Only a column's JSON has versions. Inside a request or a reply, it's always the latest.
pub Things is Json {
  is_saved = true
  version = 3
  fn upgrade(take old: ThingsV2) -> Things {
    Things { keys: once_each(old.keys), switches: once_each(old.switches), stars: old.stars }
  }
}

// Rows that were saved in these forms may list one thing under two labels, or have a label of only
// ignored characters, which a request may not.
data ThingsV2 { keys: Labels = [], switches: Labels = [], stars: Stars = 0 }

pub ThingsV2 is Json {
  version = 2

  // A spare noun has to go before any character is ignored. Otherwise "red key\u{200b}" would stop
  // opening a published door that needs "red key\u{200b} key".
  fn upgrade(take old: ThingsV1) -> ThingsV2 {
    ThingsV2 {
      keys: Set.of(old.keys.map(label => label.shortened<OfKey>())).keys(),
      switches: Set.of(old.switches.map(label => label.shortened<OfSwitch>())).keys(),
      stars: old.stars,
    }
  }
}

data ThingsV1 { keys: Labels = [], switches: Labels = [], stars: Stars = 0 }
pub ThingsV1 is Json

type Labels = List<Label> where it.size <= max_labels and Set.of(it).size == it.size

fn once_each<K: Kind>(labels: Labels) -> Names<K> {
  Set.of(labels.map(label => label.named<K>())).keys()
}

// Each key, switch and star counts as one.
pub fn Things.count(self) -> Int { @keys.size + @switches.size + @stars }

pub fn Things.has_space_for(self, more: Things) -> Bool {
  @keys.size + more.keys.size <= max_labels
    and @switches.size + more.switches.size <= max_labels
    and @stars + more.stars <= max_stars
}

// There has to be space for `more`, and none of its keys or switches may be here already.
pub fn Things.plus(self, more: Things) -> Things {
  Things {
    keys: @keys + more.keys,
    switches: @switches + more.switches,
    stars: @stars + more.stars,
  }
}

pub fn Things.minus(self, part: Things) -> Things {
  Things {
    keys: @keys.filter(key => not part.keys.has(key)),
    switches: @switches.filter(switch => not part.switches.has(switch)),
    stars: @stars - part.stars,
  }
}

pub data Room is Json { name: Name, holds: Things }

// Unlike `==`, this ignores the order of the keys and of the switches.
pub fn Room.is_same_as(self, other: Room) -> Bool {
  claim result
    == (@name == other.name
      and @holds.stars == other.holds.stars
      and (every key: Named<OfKey> { @holds.keys.has(key) == other.holds.keys.has(key) })
      and every switch: Named<OfSwitch> {
        @holds.switches.has(switch) == other.holds.switches.has(switch)
      })

  @name == other.name
    and Set.of(@holds.keys) == Set.of(other.holds.keys)
    and Set.of(@holds.switches) == Set.of(other.holds.switches)
    and @holds.stars == other.holds.stars
}

// `from` and `to` are ids of rooms. A door works both ways, so their order doesn't matter.
pub data Door is Json { from: Int, to: Int, needs: Things = Things {} }

// If just one side of the door is among these rooms, returns that side and then the other.
pub fn Door.way_out_of(self, rooms: Set<Int>) -> (Int, Int)? {
  if rooms.has(@from) == rooms.has(@to) { return none }
  if rooms.has(@from) { (@from, @to) } else { (@to, @from) }
}

// The player begins in the room `start`, and finishes by entering the room `treasure`.
pub data World { rooms: Map<Int, Room>, doors: List<Door>, start: Int, treasure: Int }
  where rooms.has(start)
    and rooms.has(treasure)
    and doors.all(door => rooms.has(door.from) and rooms.has(door.to))

pub fn World.room(self, id: Int) -> read Room {
  @rooms.get(id) else panic("a world has every room that it names")
}

expect json.decode<Things>(`{"keys":["Red"]}`) == json.decode<Things>(`{"keys":["red"],"stars":0}`)
expect json.try_decode<Things>(each(`{"keys":["Red","red"]}`, `{"stars":-1}`)) is none
