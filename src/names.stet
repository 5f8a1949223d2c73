// The names that an office gives, and which of their characters count.
import unicode

pub type Name = Text where it.chars.any(character => is_visible(character)), "can't be blank"

// The name without its spacing and invisible characters, which an export may add or lose.
pub fn visible_part(name: Str) -> Text {
  var visible = ""
  for character in name.chars {
    if is_visible(character) { visible.push_char(character) }
  }

  visible
}

// The first two names that differ in nothing but spacing and invisible characters, if any do.
pub fn first_duplicates(names: [Name]) -> (Name, Name)? {
  var seen_at = Map<Text, Size>()
  for at, name in names {
    earliest = seen_at.get_or_insert(visible_part(name), at)
    if earliest < at { return (names[earliest], name) }
  }

  none
}

fn is_visible(character: Char) -> Bool {
  not character.is_space()
    and unicode.category(character) is not :control
    and not unicode.is_default_ignorable(character)
}
