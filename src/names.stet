// What a goat may be called, and when two spellings are the same name.
import unicode
import ./prose
import ./strays
import ./words

const max_name_letters = 12
const max_marks_per_letter = 4

// Names are only compared by their keys. A spelling is first put as it would be shown, since that
// can change its key: ışıl is shown as Işıl, and I pairs with i. A shown name stays as it is.
pub fn key(spelling: Str) -> Text { unicode.name_key(prose.capitalized(unicode.trim(spelling))) }

const kids_keys = strays.names.map(name => key(name))

pub type BadName = not_one_word | reserved | kids_name

pub fn parse(line: Str) -> Text fails BadName {
  // This is checked before it's capitalized, which would turn one mark into a letter.
  composed = unicode.nfc(unicode.trim(line))
  if not is_one_word(composed) { fail :not_one_word }

  name = prose.capitalized(composed)
  own_key = key(name)
  if words.has_meaning(own_key) { fail :reserved }
  if kids_keys.has(own_key) { fail :kids_name }
  name
}

// Everyone sees a name, so it mustn't be able to hide, or to control a terminal.
fn is_one_word(text: Str) -> Bool {
  var letters = 0, marks_left = 0
  for c in text.chars {
    if is_visible_letter(c) {
      letters += 1
      marks_left = max_marks_per_letter
    } else if is_visible_mark(c) and marks_left > 0 {
      marks_left -= 1
    } else {
      return false
    }
  }

  1 <= letters <= max_name_letters
}

fn is_visible_letter(c: Char) -> Bool {
  unicode.is_letter(c) and unicode.char_width(c) > 0 and not unicode.is_default_ignorable(c)
}

// Most marks are drawn on their letter, so they show though they take no room.
fn is_visible_mark(c: Char) -> Bool {
  unicode.category(c) is :nonspacing_mark | :spacing_mark and not unicode.is_default_ignorable(c)
}

pub fn bad_name_text(problem: BadName) -> Text {
  match problem {
    :not_one_word => "A goat's name is one word, of up to {max_name_letters} letters."
    :reserved => "That word already means something on this train."
    :kids_name => "One of the stray kids already answers to that."
  }
}
