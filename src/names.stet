// The names that people give to things.
import unicode

pub fn is_one_line(text: Str) -> Bool {
  not unicode.trim(text).is_empty() and not text.chars.any(c => c.is_unsafe_to_print())
}

// The name of a club, a member, a room or a world.
pub type Name = Text
  where it.char_count() <= 60 and is_one_line(it), "must be one line of 1 to 60 characters"

expect Name.of("Zoë's Attic") is not none
expect Name.of(each("", "  ", "two\nlines", "a".repeat(61))) is none

// What was typed for a key or a switch, in lower case. Several labels can name the same thing, so
// only a Named says which thing it is.
pub type Label { folded: Text }

pub Label is Shown, FromText {
  misfit = "must be one line of 1 to 30 characters"

  fn text(self) -> Text { @folded }

  fn read(text: Str) -> Label? {
    folded = unicode.name_key(text)
    if folded.char_count() <= 30 and is_one_line(folded) { Label { folded } } else { none }
  }
}

expect Label.read(" Red ") == Label.read("red") and Label.read("red") != Label.read("blue")
expect Label.read(each("", " ", "a\tb", "a".repeat(31))) is none

test "a label reads back as it was stored" (typed: Text) {
  if Label.read(typed) is some(label) { expect Label.read("{label}") == label }
}

// Keys and switches are named in the same way, but have different types, so one is never the other.
pub trait Kind { const noun: Str }

pub type OfKey {}
pub OfKey is Kind { noun = "key" }

pub type OfSwitch {}
pub OfSwitch is Kind { noun = "switch" }

// Which key or switch this is. It's nothing but the words that the service says for it, such as
// "big red key", so two that are said alike are the same thing.
pub type Named<K: Kind> { pub readonly said: Text }

pub type KeyName = Named<OfKey>
pub type SwitchName = Named<OfSwitch>

pub fn Label.named<K: Kind>(self) -> Named<K> {
  var words = unicode.words(@folded)
  if words.last() != K.noun { words.push(K.noun) }
  Named { said: words.join(" ") }
}

pub Named<K: Kind> is Shown, FromText {
  misfit = Label.misfit

  // This is the shortest spelling, so it's sure to fit in a Label when it's sent back. The noun is
  // left off only if reading would add it again, which it wouldn't for "key" or "red key key".
  fn text(self) -> Text {
    (short, _) = @said.cut_last(' ')
    if short.words().last() == K.noun { @said } else { short }
  }

  fn read(text: Str) -> Named<K>? { Label.read(text).map(label => label.named<K>()) }
}

expect KeyName.read(each("Big Key", "big", "big  key"))?.said == "big key"
