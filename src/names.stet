// The names that people give to things.
import unicode

pub fn is_one_line(text: Str) -> Bool {
  not unicode.trim(text).is_empty() and not text.chars.any(c => c.is_unsafe_to_print())
}

// The name of a club, a member, a room or a world.
pub type Name = Text
  where it.char_count() <= 60 and is_one_line(it), "must be one line of 1 to 60 characters"

expect Name.of("Zoë's Attic") is not none
expect Name.of(each("", "  ", "two\nlines", "a".repeat(61))) is none
