// When two names are the same key or switch. These go by what's sent and what's said.
import sim
import ./explore
import ./samples { door, room, world_of }
import ./words

table Noun | field: Str {
  key      | "keys"
  switch   | "switches"
}

fn listing(kind: Noun, names: [Text]) -> Text { json.object().put(kind.field, names).finish() }
fn sent(kind: Noun, names: [Text]) -> Things? { in_request(listing(kind, names)) }

// On its own, the JSON of Things is read as a saved row.
fn in_request(holds: Str) -> Things? {
  json.try_decode<Room>("\{\"name\":\"Hall\",\"holds\":{holds}}")?.holds
}

fn opens(holds: Things, needs: Things) -> Bool {
  explore.explore(world_of([room("Hall", holds), room("Vault")], [door(0, 1, needs)]))
    is :finished(_)
}

table Gap  | typed: Str {
  one      | " "
  two      | "  "
  no_break | "\u{a0}"
  mixed    | " \u{3000}\u{2003}"
}

data Typing { gap: Gap, is_upper: Bool, is_padded: Bool }

fn Typing.of(self, name: [Str]) -> Text {
  var typed = name.join(@gap.typed)
  if @is_padded { typed = " {typed}\u{a0}" }
  if @is_upper { typed.upper_ascii() } else { typed }
}

// Each name is a list of words.
fn few_names() -> List<List<Str>> {
  var names = List<List<Str>>()
  for first in ["red", "key", "switch", "redkey"] {
    names.push([first])
    for second in ["key", "switch", "keys"] {
      names.push([first, second])
      for third in ["key", "switch"] { names.push([first, second, third]) }
    }
  }

  names
}

fn in_full(kind: Noun, name: [Str]) -> List<Str> {
  if name.last() == kind.name { copy name } else { name + [kind.name] }
}

test "two names are one thing just if they have the same words in full" (
  one: Typing,
  other: Typing,
) {
  (held_kind, needed_kind) = (sim.one_of(Noun.all), sim.one_of(Noun.all))
  names = few_names()
  held = sim.one_of(names)
  holds = sent(held_kind, [one.of(held)]) else panic("a name was refused")
  for needed in names {
    needs = sent(needed_kind, [other.of(needed)]) else panic("a name was refused")
    is_same = held_kind == needed_kind and in_full(held_kind, held) == in_full(needed_kind, needed)
    expect opens(holds, needs) == is_same
    expect (words.phrases(holds) == words.phrases(needs)) == is_same
    if held_kind == needed_kind {
      expect (sent(held_kind, [one.of(held), other.of(needed)]) is none) == is_same
    }
  }
}

test "a child can copy a name from what a room says, whatever it is" (kind: Noun, typed: Text) {
  holds = sent(kind, [typed]) else return
  said = words.phrases(holds)[0].trim_prefix("the ")
  if said.char_count() <= 30 {
    expect sent(kind, [said]) is some(needs) and opens(holds, needs)
  }
}

test "a name can be sent back or saved, and means the same" (kind: Noun, typed: Text, how: Typing) {
  for name in few_names().map(name => how.of(name)) + [typed, "{typed} {kind.name}"] {
    holds = sent(kind, [name]) else continue
    hall = room("Hall", holds)
    expect json.try_decode<Room>(json.encode(hall)) == hall
    expect json.decode_saved<Things>(json.encode(holds)) == holds
  }
}

test "a row of version 1 has each thing once, and opens every door that it did" (
  kind: Noun,
  typings: [Typing; 10],
) {
  names = few_names()
  drawn = typings.map(how => (sim.one_of(names), how))
  labels =
    Set.of(drawn.map(((name, how)) => "{Label.read(how.of(name)) else panic("a bad label")}"))
  holds = json.decode_saved<Things>(listing(kind, labels.keys()))

  expected = Set.of(drawn.map(((name, _)) => "the {in_full(kind, name).join(" ")}"))
  expect words.phrases(holds) == expected.keys()
  for label in labels {
    expect opens(holds, json.decode_saved<Things>(listing(kind, [label])))
  }
}
