// When two names are the same key or switch. These go by what's sent and what's said.
import sim
import unicode
import ./explore
import ./hints
import ./samples { door, room, world_of }
import ./words

table Noun | field: Str {
  key      | "keys"
  switch   | "switches"
}

fn listing(kind: Noun, names: [Text]) -> Text { json.object().put(kind.field, names).finish() }
fn sent(kind: Noun, names: [Text]) -> Things? { in_request(listing(kind, names)) }

// On its own, the JSON of Things is read as a saved row.
fn in_request(holds: Str) -> Things? {
  json.try_decode<Room>("\{\"name\":\"Hall\",\"holds\":{holds}}")?.holds
}

fn opens(holds: Things, needs: Things) -> Bool {
  explore.explore(world_of([room("Hall", holds), room("Vault")], [door(0, 1, needs)]))
    is :finished(_)
}

table Gap  | typed: Str {
  one      | " "
  two      | "  "
  no_break | "\u{a0}"
  mixed    | " \u{3000}\u{2003}"
}

data Typing { gap: Gap, is_upper: Bool, is_padded: Bool }

fn Typing.of(self, name: [Str]) -> Text {
  var typed = name.join(@gap.typed)
  if @is_padded { typed = " {typed}\u{a0}" }
  if @is_upper { typed.upper_ascii() } else { typed }
}

// Each name is a list of words.
fn few_names() -> List<List<Str>> {
  var names = List<List<Str>>()
  for first in ["red", "key", "switch", "redkey"] {
    names.push([first])
    for second in ["key", "switch", "keys"] {
      names.push([first, second])
      for third in ["key", "switch"] { names.push([first, second, third]) }
    }
  }

  names
}

fn in_full(kind: Noun, name: [Str]) -> List<Str> {
  if name.last() == kind.name { copy name } else { name + [kind.name] }
}

test "two names are one thing just if they have the same words in full" (
  one: Typing,
  other: Typing,
) {
  (held_kind, needed_kind) = (sim.one_of(Noun.all), sim.one_of(Noun.all))
  names = few_names()
  held = sim.one_of(names)
  holds = sent(held_kind, [one.of(held)]) else panic("a name was refused")
  for needed in names {
    needs = sent(needed_kind, [other.of(needed)]) else panic("a name was refused")
    is_same = held_kind == needed_kind and in_full(held_kind, held) == in_full(needed_kind, needed)
    expect opens(holds, needs) == is_same
    expect (words.phrases(holds) == words.phrases(needs)) == is_same
    if held_kind == needed_kind {
      expect (sent(held_kind, [one.of(held), other.of(needed)]) is none) == is_same
    }
  }
}

test "a child can copy a name from what a room says, whatever it is" (kind: Noun, typed: Text) {
  holds = sent(kind, [typed]) else return
  said = words.phrases(holds)[0].trim_prefix("the ")
  if said.char_count() <= 30 {
    expect sent(kind, [said]) is some(needs) and opens(holds, needs)
  }
}

fn reads_back(holds: Things) -> Bool {
  hall = room("Hall", holds)
  json.try_decode<Room>(json.encode(hall)) == hall
    and json.decode_saved<Things>(json.encode(holds)) == holds
}

test "a name can be sent back or saved, and means the same" (kind: Noun, typed: Text, how: Typing) {
  for name in few_names().map(name => how.of(name)) + [typed, "{typed} {kind.name}"] {
    holds = sent(kind, [name]) else continue
    expect reads_back(holds)
  }
}

test "a row of version 1 has each thing once, and opens every door that it did" (
  kind: Noun,
  typings: [Typing; 10],
) {
  names = few_names()
  drawn = typings.map(how => (sim.one_of(names), how))
  labels =
    Set.of(drawn.map(((name, how)) => "{Label.read(how.of(name)) else panic("a bad label")}"))
  holds = json.decode_saved<Things>(listing(kind, labels.keys()))

  expected = Set.of(drawn.map(((name, _)) => "the {in_full(kind, name).join(" ")}"))
  expect words.phrases(holds) == expected.keys()
  for label in labels {
    expect opens(holds, json.decode_saved<Things>(listing(kind, [label])))
  }
}

// ## Names that look alike

const invisibles: Str = "\u{ad}\u{200b}\u{2060}\u{feff}\u{fe0e}\u{fe0f}"
const apostrophes: Str = "'\u{2018}\u{2019}\u{2bc}\u{60}\u{b4}"
const quotes: Str = "\"\u{201c}\u{201d}"

// Types the same name as any keyboard might, with invisible characters pasted anywhere in it.
fn retyped(name: Str) -> Text {
  var typed = maybe_invisible()
  for c in name.chars {
    typed.push_char(match c {
      '\'' => sim.one_of(apostrophes.char_list())
      '"' => sim.one_of(quotes.char_list())
      else => c
    })

    typed += maybe_invisible()
  }

  typed
}

fn maybe_invisible() -> Text {
  if Sim.below(4) == 0 { "{sim.one_of(invisibles.char_list())}" } else { "" }
}

// Some of these are respelled when case is ignored, or combine with what's before them.
fn awkward_name() -> Text {
  pieces = "Red| key| switch| |\u{a0}|'|\"|\u{200d}|❤|e|\u{301}|\u{323}|ǖ|ß|ŉ|ᾳ|\u{1ffd}"
  List.filled_by(Sim.below(13), _ => sim.one_of(pieces.split('|').list())).join("")
}

test "a name is the same thing however it's typed, and no hint denies it" (kind: Noun) {
  for name in few_names().map(name => name.join(" ")) + List.filled_by(20, _ => awkward_name()) {
    (held, needed) = (retyped(name), retyped(name))
    holds = sent(kind, [held]) else continue
    needs = sent(kind, [needed]) else continue
    locked_in = world_of([room("Hall"), room("Vault", holds)], [door(0, 1, needs)])
    :stuck(progress) = explore.explore(locked_in) else panic("the hall is empty")
    expect hints.explain(locked_in, progress).hint.contains("{kind.name} is in Vault.")
    expect opens(holds, needs) and sent(kind, [name]) == holds
    expect sent(kind, [held, needed]) is none
  }
}

fn is_unseen(name: Str) -> Bool { name.chars.all(c => c.is_space() or invisibles.chars.has(c)) }

test "a name is accepted just if it fits and something is left, and can be sent back" (kind: Noun) {
  for _ in 0..20 {
    name = retyped(awkward_name())
    fits = unicode.name_key(name).char_count() <= 30
    expect (sent(kind, [name]) is not none) == (fits and not is_unseen(name))
    if sent(kind, [name]) is some(holds) { expect reads_back(holds) }
  }
}

test "an ignored character counts toward the 30, but isn't sent back" {
  expect sent(:key, ["a".repeat(30) + "\u{200b}"]) is none
  expect sent(:key, ["a".repeat(27) + "ǖ\u{200b}\u{323}"]) is some(holds) and reads_back(holds)
}

test "every other character still counts" {
  // Ignoring case turns each of these into one of the apostrophes, and ŉ into ʼn.
  respelled = "\u{1fef}\u{1ffd}ŉ"
  expect Named<OfKey>.read(respelled)?.said == "'''n key"

  listed = Set.of("{invisibles}{apostrophes}{quotes}{respelled}".char_list())
  for code in 0..0x110000 {
    c = Char.of(u32(code)) else continue
    if listed.has(c) or c.is_space() or c.is_unsafe_to_print() { continue }
    expect Named<OfKey>.read("a{c}b")?.said == unicode.name_key("a{c}b key")
  }
}

fn saved(version: Int, kind: Noun, names: [Text]) -> Things {
  row = json.object().put("stet_version", version).put(kind.field, names).finish()
  json.decode_saved<Things>(if version == 1 { listing(kind, names) } else { row })
}

test "a saved name opens every door that it did, and can be sent back" (kind: Noun) {
  for name in few_names().map(name => name.join(" ")) + ["", " ", awkward_name()] {
    label = "{Label.read(retyped(name)) else continue}"

    // Version 1 saved the label, and version 2 saved the fewest words that meant the same.
    full = in_full(kind, unicode.words(label))
    fewer = full[..max(full.size - 1, 1)]
    shortest = if in_full(kind, fewer) == full { fewer.join(" ") } else { full.join(" ") }

    holds = saved(2, kind, [shortest])
    expect saved(1, kind, [label]) == holds and reads_back(holds)
    expect sent(kind, [if is_unseen(shortest) { kind.name } else { shortest }]) == holds
  }
}

test "two labels that were one key stay one, though they'd now be typed as two" {
  labels: List<Text> = ["red key\u{200b}", "red key\u{200b} key"]
  expect saved(1, :key, labels) == sent(:key, ["red"])
  expect sent(:key, labels)?.keys.size == 2
}

fn hall_with(holds: Str) -> Room { json.decode<Room>("\{\"name\":\"Hall\",\"holds\":{holds}}") }

test "two rooms are the same if only the order or the spelling of their things differs" {
  hall = hall_with(`{"keys":["red","bo's"],"switches":["moon","sun"],"stars":1}`)
  respelled = `{"keys":["Bo\u2019s Key","RED"],"switches":["sun switch","moon"],"stars":1}`
  expect hall.is_same_as(hall_with(respelled))

  for other in [
    Room { ..hall, name: "hall" },
    hall_with(`{"keys":["red"],"switches":["moon","sun"],"stars":1}`),
    hall_with(`{"keys":["red","bos"],"switches":["moon","sun"],"stars":1}`),
    hall_with(`{"keys":["red","bo's"],"switches":["moon"],"stars":1}`),
    hall_with(`{"keys":["moon","sun"],"switches":["red","bo's"],"stars":1}`),
    hall_with(`{"keys":["red","bo's"],"switches":["moon","sun"],"stars":2}`),
  ] {
    expect not hall.is_same_as(other) and not other.is_same_as(hall)
  }
}
