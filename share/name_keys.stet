// Work is handed to people by name, so names are compared by how they read on a screen.
import unicode

// Two names have the same key if they differ only in case, spacing or invisible characters.
pub fn of(name: Str) -> Text {
  var visible = ""
  for character in name.chars {
    if not is_invisible(character) { visible.push_char(character) }
  }

  unicode.name_key(single_spaced(unicode.nfkc(visible)))
}

// Has one plain space between words, and none around them.
pub fn single_spaced(text: Str) -> Text { unicode.words(text).join(" ") }

fn is_invisible(character: Char) -> Bool {
  is_control = character is '\u{0}'..='\u{1f}' | '\u{7f}'..='\u{9f}'
  unicode.is_default_ignorable(character) or (is_control and not character.is_space())
}
