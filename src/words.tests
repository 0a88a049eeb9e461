test "commands can be terse or in plain English" {
  expect parse_command(each("lean bo", "Lean on Bo.", "  lean against BO ")) == :lean(:called("bo"))
  expect parse_command(each("windward", "take a turn on the windward side")) == :take_wind(none)
  expect parse_command(each("take a turn", "take a turn in the wind", "take the wind"))
    == :take_wind(none)
  expect parse_command(each("left", "shuffle left", "go to the left")) == :shuffle(:left)
  expect parse_command(each("tuck in Fig", "tuck fig in")) == :tuck(:called("fig"))
  expect parse_command("tuck") == :tuck(:kid)
  expect parse_command("tuck in {each("a", "the")} shivering kid") == :tuck(:shivering_kid)
  expect parse_command("lean") == :lean(:neighbour)
  expect parse_command(each("", "the", "butt bo", "lean bo cy")) is none
}

test "the game's own phrases are commands" {
  expect parse_command("Lean on {each("a", "my")} {each("neighbour", "neighbor")}.")
    == :lean(:neighbour)
  expect parse_command(each("shuffle", "shuffle about")) == :shuffle(none)
  expect parse_command(each("let go", "Let go!")) == :stand
  expect parse_command("get out of the wind") == :shelter
}

test "a word that stands for a goat means the same in every command, and can't be a name" {
  (word, meant) =
    each(("me", Whom.me), ("Myself", Whom.me), ("kid", Whom.kid), ("herder", Whom.herder))
  expect parse_command("look at {word}") == :look(meant)
  expect parse_command("look at {word}'s coat") == :look(meant)
  expect parse_command("lean on {word}") == :lean(meant)
  expect parse_command("tuck in {word}") == :tuck(meant)
  expect parse_command("swap with {word}") == :swap(meant)
  expect parse_command("take the wind for {word}") == :take_wind(meant)
  expect names.parse(word) fails :reserved
}

expect names.parse(each("Around", "Friends", "With", "You")) fails :reserved

test "a word that's only part of a phrase is no command, and can be a name" {
  word = each("Let", "Get", "My", "About", "Out", "Of")
  expect parse_command(word) is none and names.parse(word) == word
  expect parse_command("lean on {word}") == :lean(:called(word.lower_ascii()))
}

const ways_to_take_wind = [
  "take the wind",
  "take to windward",
  "take the windward side",
  "take a turn",
  "take a turn in the wind",
  "take a turn to windward",
  "take a turn on the windward side",
]

test "each way to take the wind can be for a friend, and has no other ending" {
  phrase = each(ways_to_take_wind)
  expect parse_command(phrase) == :take_wind(none)
  link = each("for", "off")
  for name in ["Bo", "For", "Off", "Side", "Turn", "Wind"] {
    expect parse_command("{phrase} {link} {name}.") == :take_wind(:called(name.lower_ascii()))
  }

  for ending in ["Bo", "for", "off", "from Bo", "for Bo and Cy", "side side", "now for Bo"] {
    expect parse_command("{phrase} {ending}") is none
  }
}

expect parse_command(each("take the wind side", "take for Bo", "windward for Bo")) is none

test "a goat is sent to the place that its player named, or else nowhere" {
  verb = each("", "go", "move", "shuffle", "take", "take a step", "take a turn")
  (place, meant) = each(
    ("to windward", Command.take_wind(none)),
    ("on the windward side", Command.take_wind(none)),
    ("in the wind", Command.take_wind(none)),
    ("in the shelter", Command.shelter),
    ("out of the wind", Command.shelter),
    ("on the leeward side", Command.shelter),
    ("to the left", Command.shuffle(:left)),
    ("to the right", Command.shuffle(:right)),
    ("at the front", Command.shuffle(:front)),
    ("at the back", Command.shuffle(:back)),
  )
  if parse_command("{verb} {place}") is some(command) { expect command == meant }
}

test "a name can be followed by a friend's, in any case" {
  expect cut_ride_with(each("bo with Ada", " bo  WITH ada ", "bo with ADA."))
    == ("bo", :player("ada"))
  expect cut_ride_with(each("Ada with friends", "Ada With FRIENDS!")) == ("Ada", :friends)
  expect cut_ride_with("With with Ada") == ("With", :player("ada"))
  for line in ["", "Bo", "with", "Bo with", "with Ada", "Bo without Ada"] {
    expect cut_ride_with(line) == (line, none)
  }
}

test "again can be followed by with, just as a name can" {
  expect parse_command(each("again", "ride again")) == :again(none)
  expect parse_command(each("again with Ada", "Ride again WITH ada!")) == :again(:player("ada"))
  expect parse_command("Again with Friends.") == :again(:friends)
  expect parse_command(each("again with", "Bo with Ada", "depart with Ada")) is none
}

test "swap can be written in three ways, with a name or without" {
  verb = each("swap", "Swap with", "swap places WITH")
  name = each("Bo", "Places")
  expect parse_command("{verb} {name}.") == :swap(:called(name.lower_ascii()))
  expect parse_command(verb) == :swap(:neighbour)
}

// Whether each line that can name a goat gives this key for it.
fn is_named_by(spelling: Str, key: Str) -> Bool {
  cut_ride_with("Bo with {spelling}").1 == :player(key)
    and parse_command("again with {spelling}") == :again(:player(key))
    and parse_command("look {spelling}") == :look(:called(key))
    and parse_command("look at {spelling}'s coat") == :look(:called(key))
    and parse_command("look at {spelling}’s coat") == :look(:called(key))
    and parse_command("lean on {spelling}") == :lean(:called(key))
    and parse_command("tuck in {spelling}") == :tuck(:called(key))
    and parse_command("swap {spelling}") == :swap(:called(key))
    and parse_command("swap with {spelling}") == :swap(:called(key))
    and parse_command("swap places with {spelling}") == :swap(:called(key))
    and parse_command("take the wind for {spelling}") == :take_wind(:called(key))
}

test "any name that's accepted is found by each line that can name a goat" (typed: Text) {
  shown = names.parse(typed) catch _ { return }
  key = unicode.name_key(shown)
  expect is_named_by(shown, key)
  expect cut_ride_with("{shown} with {typed}") == (shown, :player(key))
}

test "whatever letter with a case begins a name, it's found as it was typed and as it's shown" {
  set_time_limit(120s)
  mark = each("", "\u{301}", "\u{307}", "\u{345}")
  var lost = List<Text>()
  for code in 0..0x11_0000 {
    c = Char.of(u32(code)) else continue
    if not unicode.is_letter(c) { continue }
    if unicode.title_char(c) == c and unicode.name_key("{c}") == "{c}" { continue }
    typed = "{c}{mark}qq"
    shown = names.parse(typed)
    key = unicode.name_key(shown)
    expect names.key(shown) == key
    if not is_named_by(typed, key) or not is_named_by(shown, key) { lost.push(typed) }
  }

  expect lost == []
}

test "a name is found with the unusual space that its player typed beside it" {
  typed = each("\u{a0}ada", "ada\u{3000}", "\u{a0}ışıl")
  expect is_named_by(typed, unicode.name_key(names.parse(typed)))
}
