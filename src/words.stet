// Phrases that walkthroughs and hints share.
import ./names { Label }
import ./world { Things }

// A key that's labeled "big key" isn't called "the big key key".
pub fn named(label: Label, noun: Str) -> Text {
  if "{label}".words().last() == noun { "{label}" } else { "{label} {noun}" }
}

pub fn stars(count: Int) -> Text { count.with_noun("star", "stars") }

// Returns a phrase for each key and switch, and one for all of the stars.
pub fn phrases(things: Things) -> List<Text> {
  var found = things.keys.map(key => "the {named(key, "key")}")
  found.append(things.switches.map(switch => "the {named(switch, "switch")}"))
  if things.stars > 0 { found.push(stars(things.stars)) }
  found
}

pub fn listed(items: [Text]) -> Text? {
  last = try items.last()
  if items.size == 1 { last } else { "{items[..items.size - 1].join(", ")} and {last}" }
}

expect listed([]) is none
expect listed(["a"]) == "a" and listed(["a", "b", "c"]) == "a, b and c"
expect phrases(Things { stars: 1 }) == ["1 star"]
expect Label.read("Big Key").map(label => named(label, "key")) == "big key"
