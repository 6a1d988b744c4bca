// Phrases that walkthroughs, hints and the changes of a repair share.
import ./border { Lock }
import ./world { Things, World }

pub fn stars(count: Int) -> Text { count.with_noun("star", "stars") }

// Returns a phrase for each key and switch, and one for all of the stars.
pub fn phrases(things: Things) -> List<Text> {
  var found = things.keys.map(key => "the {key.said}")
  found.append(things.switches.map(switch => "the {switch.said}"))
  if things.stars > 0 { found.push(stars(things.stars)) }
  found
}

pub fn door_of(world: World, lock: Lock) -> Text {
  "door from {world.room(lock.from).name} to {world.room(lock.to).name}"
}

pub fn listed(items: [Text]) -> Text? {
  last = try items.last()
  if items.size == 1 { last } else { "{items[..items.size - 1].join(", ")} and {last}" }
}

expect listed([]) is none
expect listed(["a"]) == "a" and listed(["a", "b", "c"]) == "a, b and c"
expect phrases(Things { stars: 1 }) == ["1 star"]
