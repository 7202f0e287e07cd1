// Decides when two spellings are the same member's name.
import unicode

const visible_ascii = ascii_set_where(byte => byte is '!'..='~')

// Two names match if they have the same key. One that was pasted in may have marks that don't show,
// or another kind of apostrophe or space, and is still the same member's.
pub fn key_of(name: Str) -> Text {
  if name.skip(0, visible_ascii) == name.size { return name.lower_ascii() }

  var plain = ""
  for character in name.chars {
    match unicode.category(character) {
      :control => {}
      :space_separator => plain.push(' ')
      _ if character is '‘' | '’' => plain.push('\'')
      else => if not unicode.is_default_ignorable(character) { plain.push_char(character) }
    }
  }

  unicode.name_key(plain)
}
