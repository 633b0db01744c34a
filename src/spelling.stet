// Tells names apart as a reader would, since a page doesn't show every character.
import calls
import unicode

// Unicode counts this Braille pattern as a symbol, but it's drawn as a space.
const blank_cell: Char = '\u{2800}'

// Refuses a new or changed name that can't be read, or that reads like another. `clash` is given
// the name's key, and if that's taken returns the words to refuse it with. They go at the form's
// `field`.
pub fn check_new(name: Str, clash: fn(Text) -> Text?, field: Str? = none) {
  reason = flaw(name) else clash(key(name)) else return
  fail calls.invalid(reason, field: field)
}

// Two names have the same key if they differ only in case, spacing or invisible characters.
pub fn key(name: Str) -> Text {
  var shown = ""
  for letter in name.chars {
    if not is_invisible(letter) {
      shown.push_char(if letter == blank_cell { ' ' } else { letter })
    }
  }

  unicode.name_key(unicode.words(shown).join(" "))
}

// Says why a reader couldn't trust what they see of a name, or returns none if they could.
pub fn flaw(name: Str) -> Text? {
  for letter in name.chars {
    if sets_direction(letter) {
      return "That name has an invisible character that sets the direction of text. Type it again without it."
    }
  }

  if key(name).is_empty() { "That name has nothing visible in it." } else { none }
}

// Unicode's Bidi_Control. Hebrew and Arabic run from right to left without these.
fn sets_direction(letter: Char) -> Bool {
  letter is '\u{61c}' | '\u{200e}' | '\u{200f}' | '\u{202a}'..='\u{202e}' | '\u{2066}'..='\u{2069}'
}

fn is_invisible(letter: Char) -> Bool {
  is_control = unicode.category(letter) is :control and not letter.is_space()
  is_control or unicode.is_default_ignorable(letter)
}
