// Reads what players type: their commands, and their names.
import unicode
import ./floor { Side }
import ./prose
import ./strays

// A name in a command is a key from `goat_key`.
pub type Command =
  | help
  | quit
  | again(company: Company?)
  | depart
  | wake(tag: Text?)
  | look(name: Text?)
  | shuffle(side: Side?)
  | lean(name: Text?)
  | tuck(name: Text?)
  | tuck_shivering
  | swap(name: Text?)
  | stand
  | take_wind(name: Text?)
  | shelter
  | bleat

// Whom a player asks to ride `with`. A name is a key here too.
pub type Company = friends | player(name: Text)

pub const help = """
    look, look NAME              see the wagon, or someone's coat
    left, right, forward, back   shuffle a step
    lean NAME                    go and rest your chin on someone
    tuck, tuck NAME              tuck in a shivering kid
    swap NAME                    swap places with a neighbour, if they agree
    stand                        let go of everyone
    windward                     take a turn in the wind, to shelter others
    shelter                      get behind someone, out of the wind
    bleat                        say how you feel
    depart                       set off, if your wagon is waiting
    again                        after dawn, ride another night
    again with NAME              after dawn, join a friend who is aboard
    again with friends           after dawn, start a wagon for friends
    NAME with THEIR-NAME         when asked your name, join a friend
    NAME with friends            when asked your name, start a wagon for friends
    help, quit
  """

// These are skipped, so that "lean on Bo" and "take a turn on the windward side" both work.
const small_words = ["a", "against", "at", "go", "in", "on", "the", "to", "up"]

const end_marks = ascii_set(".!")

table side_named(word: Str) -> Side? {
  "forward" or "forwards" or "ahead" or "front" => :front
  "back" or "backward" or "backwards" or "behind" => :back
  "left"  => :left
  "right" => :right
  else    => none
}

// Returns the `unicode.name_key` of the name that a player who typed this would be shown by. That
// isn't always the word's own key, since ı becomes I, whose key is i.
fn goat_key(word: Str) -> Text { unicode.name_key(prose.capitalized(unicode.trim(word))) }

fn owner_named(whose: Str) -> Str? { whose.strip_suffix("'s") else whose.strip_suffix("’s") }

pub fn parse_command(line: Str) -> Command? {
  (first_part, company) = cut_company(line)
  if company is not none and parse_phrase(first_part) is some(:again(_)) { return :again(company) }
  parse_phrase(line)
}

fn parse_phrase(line: Str) -> Command? {
  key = unicode.name_key(line)
  typed = key.trim_chars(end_marks).words().list()

  // "Go" is a small word, and "let" without it is a name.
  if typed is ["let", "go"] { return :stand }
  phrase = typed.filter(word => not small_words.has(word))
  match phrase {
    ["help"] | ["?"] => :help
    ["quit"] | ["bye"] | ["sleep"] => :quit
    ["again"] | ["ride", "again"] => :again(none)
    ["depart"] => :depart
    ["wake"] => :wake(none)
    ["wake", tag] => :wake(tag)
    ["look"] | ["look", "around"] | ["l"] => :look(none)
    ["coat"] | ["look", "my", "coat"] => :look("me")
    ["look" | "l", name] => :look(goat_key(name))
    ["look" | "l", whose, "coat"] => :look(goat_key(try owner_named(whose)))
    ["lean"] | ["lean", "neighbour" | "neighbor"] => :lean(none)
    ["lean", "my", "neighbour" | "neighbor"] => :lean(none)
    ["lean", name] => :lean(goat_key(name))
    ["tuck"] => :tuck(none)
    ["tuck", "shivering", "kid"] => :tuck_shivering
    ["tuck", name] => :tuck(goat_key(name))
    ["swap", "places", "with", ..] => parse_swap(phrase[3..])
    ["swap", "with", ..] => parse_swap(phrase[2..])
    ["swap", ..] => parse_swap(phrase[1..])
    ["stand"] => :stand
    ["windward"] | ["windward", "side"] => :take_wind(none)
    ["take", ..] if is_turn_in_wind(phrase[1..]) => :take_wind(none)
    ["take", .., "for" | "off", name] if is_turn_in_wind(phrase[1..phrase.size - 2]) => {
      :take_wind(goat_key(name))
    }
    ["shelter"] | ["take", "shelter"] | ["get", "out", "of", "wind"] => :shelter
    ["bleat"] | ["baa"] | ["maa"] => :bleat
    ["shuffle"] | ["shuffle", "about"] => :shuffle(none)
    ["shuffle" | "move" | "step", word] | [word] => :shuffle(try side_named(word))
    else => none
  }
}

fn parse_swap(whom: [Str]) -> Command? {
  match whom {
    [] | ["neighbour" | "neighbor"] | ["my", "neighbour" | "neighbor"] => :swap(none)
    [name] => :swap(goat_key(name))
    else => none
  }
}

// Whether these words, after "take", mean `windward`.
fn is_turn_in_wind(phrase: [Str]) -> Bool {
  match phrase {
    ["wind" | "windward"] | ["windward", "side"] => true
    ["turn"] | ["turn", "wind" | "windward"] | ["turn", "windward", "side"] => true
    else => false
  }
}

// Splits a line such as "Bo with Ada" into what comes before "with", and the company it asks for.
pub fn cut_company(line: Str) -> (Text, Company?) {
  typed = line.words().list()
  for at in 1..typed.size - 1 {
    if unicode.name_key(typed[at]) != "with" { continue }
    whom = unicode.name_key(typed[at + 1..].join(" ").trim_chars(end_marks))
    return (
      typed[..at].join(" "),
      if whom == "friends" { :friends } else { :player(goat_key(whom)) },
    )
  }

  (line, none)
}

const max_name_letters = 12
const max_marks_per_letter = 4

// The story and the commands use these words, so they'd be confusing as names.
const reserved_names = [
  "around", "friends", "herder", "kid", "me", "myself", "neighbor", "neighbour", "with", "you",
]

pub type BadName = not_one_word | reserved | kids_name

pub fn parse_name(line: Str) -> Text fails BadName {
  // This is checked before it's capitalized, which would turn one mark into a letter.
  composed = unicode.nfc(unicode.trim(line))
  if not is_one_word(composed) { fail :not_one_word }

  name = prose.capitalized(composed)
  key = unicode.name_key(name)
  if small_words.has(key) or reserved_names.has(key) or parse_command(key) is not none {
    fail :reserved
  }

  if strays.names.any(kid => unicode.name_key(kid) == key) { fail :kids_name }
  name
}

// Everyone sees a name, so it mustn't be able to hide, or to control a terminal.
fn is_one_word(text: Str) -> Bool {
  var letters = 0, marks_left = 0
  for c in text.chars {
    if is_visible_letter(c) {
      letters += 1
      marks_left = max_marks_per_letter
    } else if is_visible_mark(c) and marks_left > 0 {
      marks_left -= 1
    } else {
      return false
    }
  }

  1 <= letters <= max_name_letters
}

fn is_visible_letter(c: Char) -> Bool {
  unicode.is_letter(c) and unicode.char_width(c) > 0 and not unicode.is_default_ignorable(c)
}

// Most marks are drawn on their letter, so they show though they take no room.
fn is_visible_mark(c: Char) -> Bool {
  unicode.category(c) is :nonspacing_mark | :spacing_mark and not unicode.is_default_ignorable(c)
}

pub fn bad_name_text(problem: BadName) -> Text {
  match problem {
    :not_one_word => "A goat's name is one word, of up to {max_name_letters} letters."
    :reserved => "That word already means something on this train."
    :kids_name => "One of the stray kids already answers to that."
  }
}
