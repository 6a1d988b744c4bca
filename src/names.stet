// The names that people give to things.
import unicode

pub fn is_one_line(text: Str) -> Bool {
  not unicode.trim(text).is_empty() and not text.chars.any(c => c.is_unsafe_to_print())
}

// The name of a club, a member, a room or a world.
pub type Name = Text
  where it.char_count() <= 60 and is_one_line(it), "must be one line of 1 to 60 characters"

expect Name.of("Zoë's Attic") is not none
expect Name.of(each("", "  ", "two\nlines", "a".repeat(61))) is none

// Which key or switch this is, such as "red". It's kept in lower case, so that the "Red" key opens
// the door that needs the "red" one.
pub type Label { folded: Text }

pub Label is Shown, FromText {
  misfit = "must be one line of 1 to 30 characters"

  fn text(self) -> Text { @folded }

  fn read(text: Str) -> Label? {
    folded = unicode.name_key(text)
    if folded.char_count() <= 30 and is_one_line(folded) { Label { folded } } else { none }
  }
}

expect Label.read(" Red ") == Label.read("red") and Label.read("red") != Label.read("blue")
expect Label.read(each("", " ", "a\tb", "a".repeat(31))) is none

test "a label reads back as it was stored" (typed: Text) {
  if Label.read(typed) is some(label) { expect Label.read("{label}") == label }
}
