// The names that an office gives, and which of their characters count.
import unicode

pub type Name = Text where it.chars.any(character => is_visible(character)), "can't be blank"

// The name without its spacing and invisible characters, which an export may add or lose.
pub fn visible_part(name: Str) -> Text {
  var visible = ""
  for character in name.chars {
    if is_visible(character) { visible.push_char(character) }
  }

  visible
}

fn is_visible(character: Char) -> Bool {
  not character.is_space()
    and unicode.category(character) is not :control
    and not unicode.is_default_ignorable(character)
}
