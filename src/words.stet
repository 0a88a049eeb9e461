// Reads the lines that players type.
import unicode
import ./floor { Side }
import ./names
import ./whom { Whom }

pub type Command =
  | help
  | quit
  | again(ride_with: RideWith?)
  | depart
  | wake(tag: Text?)
  | look(Whom?)
  | shuffle(side: Side?)
  | lean(Whom)
  | tuck(Whom)
  | swap(Whom)
  | stand
  | take_wind(Whom?)
  | shelter
  | bleat

// Whom a player asks to ride `with`. The name is a key from `names.key`.
pub type RideWith = friends | player(name: Text)

pub const help = """
    look, look NAME              see the wagon, or someone's coat
    left, right, forward, back   shuffle a step
    lean NAME                    go and rest your chin on someone
    tuck, tuck NAME              tuck in a shivering kid
    swap NAME                    swap places with a neighbour, if they agree
    stand                        let go of everyone
    windward                     take a turn in the wind, to shelter others
    shelter                      get behind someone, out of the wind
    bleat                        say how you feel
    depart                       set off, if your wagon is waiting
    again                        after dawn, ride another night
    again with NAME              after dawn, join a friend who is aboard
    again with friends           after dawn, start a wagon for friends
    NAME with THEIR-NAME         when asked your name, join a friend
    NAME with friends            when asked your name, start a wagon for friends
    help, quit
  """

// These are skipped, so that "lean on Bo" and "take a turn on the windward side" both work.
const small_words = ["a", "against", "at", "go", "in", "on", "the", "to", "up"]

const end_marks = ascii_set(".!")

table side_named(word: Str) -> Side? {
  "forward" or "forwards" or "ahead" or "front" => :front
  "back" or "backward" or "backwards" or "behind" => :back
  "left"  => :left
  "right" => :right
  else    => none
}

// Evens out case and accents, so that words can be compared. Only `names.key` makes a name's key.
fn folded(text: Str) -> Text { unicode.name_key(text) }

pub fn parse_command(line: Str) -> Command? {
  (first_part, ride_with) = cut_ride_with(line)
  if ride_with is not none and parse_phrase(first_part) is some(:again(_)) {
    return :again(ride_with)
  }

  parse_phrase(line)
}

fn parse_phrase(line: Str) -> Command? {
  text = folded(line)
  typed = text.trim_chars(end_marks).words().list()

  // "Go" is a small word, and "let" without it is a name.
  if typed is ["let", "go"] { return :stand }
  phrase = typed.filter(word => not small_words.has(word))
  match phrase {
    ["help"] | ["?"] => :help
    ["quit"] | ["bye"] | ["sleep"] => :quit
    ["again"] | ["ride", "again"] => :again(none)
    ["depart"] => :depart
    ["wake"] => :wake(none)
    ["wake", tag] => :wake(tag)
    ["look"] | ["look", "around"] | ["l"] => :look(none)
    ["coat"] | ["look", "my", "coat"] => :look(Whom.me)
    ["look" | "l", word] => :look(whom.of_word(word))
    ["look" | "l", whose, "coat"] => :look(try whom.of_owner(whose))
    ["lean", ..] => :lean(try whom.of_neighbour(phrase[1..]))
    ["tuck", ..] => :tuck(try whom.of_kid(phrase[1..]))
    ["swap", "places", "with", ..] => :swap(try whom.of_neighbour(phrase[3..]))
    ["swap", "with", ..] => :swap(try whom.of_neighbour(phrase[2..]))
    ["swap", ..] => :swap(try whom.of_neighbour(phrase[1..]))
    ["stand"] => :stand
    ["windward"] | ["windward", "side"] => :take_wind(none)
    ["take", ..] if is_turn_in_wind(phrase[1..]) => :take_wind(none)
    ["take", .., "for" | "off", word] if is_turn_in_wind(phrase[1..phrase.size - 2]) => {
      :take_wind(whom.of_word(word))
    }
    ["shelter"] | ["take", "shelter"] | ["get", "out", "of", "wind"] => :shelter
    ["bleat"] | ["baa"] | ["maa"] => :bleat
    ["shuffle"] | ["shuffle", "about"] => :shuffle(none)
    ["shuffle" | "move" | "step", word] | [word] => :shuffle(try side_named(word))
    else => none
  }
}

// Whether these words, after "take", mean `windward`.
fn is_turn_in_wind(phrase: [Str]) -> Bool {
  match phrase {
    ["wind" | "windward"] | ["windward", "side"] => true
    ["turn"] | ["turn", "wind" | "windward"] | ["turn", "windward", "side"] => true
    else => false
  }
}

// Splits a line such as "Bo with Ada" into what comes before "with", and whom it asks to ride with.
pub fn cut_ride_with(line: Str) -> (Text, RideWith?) {
  typed = line.words().list()
  for at in 1..typed.size - 1 {
    if folded(typed[at]) != "with" { continue }
    rest = folded(typed[at + 1..].join(" ").trim_chars(end_marks))
    return (
      typed[..at].join(" "),
      if rest == "friends" { :friends } else { :player(names.key(rest)) },
    )
  }

  (line, none)
}

// These could be mistaken for names: the first three in a command, and the last in the story.
const other_words = ["around", "friends", "with", "you"]

// Whether a word, in lower case, already means something by itself.
pub fn has_meaning(word: Str) -> Bool {
  small_words.has(word)
    or other_words.has(word)
    or whom.is_stand_in(word)
    or parse_command(word) is not none
}
