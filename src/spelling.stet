// Tells names apart as a reader would, since a page doesn't show every character.
import unicode

// Two names have the same key if they differ only in case, spacing or invisible characters.
pub fn key(name: Str) -> Text {
  var shown = ""
  for letter in name.chars {
    if not is_invisible(letter) { shown.push_char(letter) }
  }

  unicode.name_key(unicode.words(shown).join(" "))
}

fn is_invisible(letter: Char) -> Bool {
  is_control = unicode.category(letter) is :control and not letter.is_space()
  is_control or unicode.is_default_ignorable(letter)
}
