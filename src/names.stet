// The names that people give to things.
import unicode

pub fn is_one_line(text: Str) -> Bool {
  not unicode.trim(text).is_empty() and not text.chars.any(c => c.is_unsafe_to_print())
}

// The name of a club, a member, a room or a world.
pub type Name = Text
  where it.char_count() <= 60 and is_one_line(it), "must be one line of 1 to 60 characters"

expect Name.of("Zoë's Attic") is not none
expect Name.of(each("", "  ", "two\nlines", "a".repeat(61))) is none

// What was typed for a key or a switch, in lower case. Several labels can name the same thing, so
// only a Named says which thing it is.
pub type Label { folded: Text }

pub Label is Shown, FromText {
  misfit = "must be one line of 1 to 30 characters"

  fn text(self) -> Text { @folded }

  fn read(text: Str) -> Label? {
    folded = unicode.name_key(text)
    if folded.char_count() <= 30 and is_one_line(folded) { Label { folded } } else { none }
  }
}

expect Label.read(" Red ") == Label.read("red") and Label.read("red") != Label.read("blue")
expect Label.read(each("", " ", "a\tb", "a".repeat(31))) is none

test "a label reads back as it was stored" (typed: Text) {
  if Label.read(typed) is some(label) { expect Label.read("{label}") == label }
}

// Keys and switches are named in the same way, but have different types, so one is never the other.
pub trait Kind { const noun: Str }

pub type OfKey {}
pub OfKey is Kind { noun = "key" }

pub type OfSwitch {}
pub OfSwitch is Kind { noun = "switch" }

// Which key or switch this is. It's nothing but the words that the service says for it, such as
// "big red key", so two that are said alike are the same thing.
pub type Named<K: Kind> { pub readonly said: Text }

pub type KeyName = Named<OfKey>
pub type SwitchName = Named<OfSwitch>

// What a character counts as in the name of a key or a switch, or none if it's ignored.
table counts_as(c: Char) -> Char? {
  '\u{ad}' or '\u{200b}' or '\u{2060}' or '\u{feff}' or '\u{fe0e}' or '\u{fe0f}' => none
  '\u{2018}' or '\u{2019}' or '\u{2bc}' or '\u{60}' or '\u{b4}' => '\''
  '\u{201c}' or '\u{201d}' => '"'
  else                     => c
}

fn plain(text: Str) -> Text {
  var kept = ""
  for c in text.chars {
    if counts_as(c) is some(counted) { kept.push_char(counted) }
  }

  kept
}

// `typed` is the text that this label was read from.
fn Label.made_plain(self, typed: Str) -> Text {
  // An edit may read millions of names, and most needn't be folded again.
  if @folded.chars.all(c => counts_as(c) == c) { return @folded }

  // It's made plain first, since an ignored character may part a letter from its accent, and again
  // afterwards, since ignoring case can give an apostrophe, as it does for ŉ.
  plain(unicode.name_key(plain(typed)))
}

fn in_full<K: Kind>(folded: Str) -> Text {
  var words = unicode.words(folded)
  if words.last() != K.noun { words.push(K.noun) }
  words.join(" ")
}

// Leaves off the noun if reading would add it again, which it wouldn't for "key" or "red key key".
fn shortest<K: Kind>(said: Str) -> Text {
  (short, _) = said.cut_last(' ')
  if short.words().last() == K.noun { said } else { short }
}

// For a saved label. If nothing is left of it, it's the key named "key", or likewise for a switch.
pub fn Label.named<K: Kind>(self) -> Named<K> { Named { said: in_full<K>(@made_plain(@folded)) } }

// Merges its spaces and drops a spare noun, but leaves its other characters as they are.
pub fn Label.shortened<K: Kind>(self) -> Label {
  Label { folded: shortest<K>(in_full<K>(@folded)) }
}

pub Named<K: Kind> is Shown, FromText {
  misfit = Label.misfit

  // The shortest spelling is sure to fit in a Label when it's sent back.
  fn text(self) -> Text { shortest<K>(@said) }

  fn read(text: Str) -> Named<K>? {
    label = try Label.read(text)
    folded = label.made_plain(text)
    if folded.is_empty() { none } else { Named { said: in_full<K>(folded) } }
  }
}

expect KeyName.read(each("Big Key", "big", "big  key"))?.said == "big key"
