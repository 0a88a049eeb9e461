test "commands can be terse or in plain English" {
  expect parse_command(each("lean bo", "Lean on Bo.", "  lean against BO ")) == :lean("bo")
  expect parse_command(each("windward", "take a turn on the windward side")) == :take_wind(none)
  expect parse_command(each("take a turn", "take a turn in the wind", "take the wind"))
    == :take_wind(none)
  expect parse_command(each("left", "shuffle left", "go to the left")) == :shuffle(:left)
  expect parse_command(each("tuck in Fig", "tuck fig in")) == :tuck("fig")
  expect parse_command("tuck") == :tuck(none)
  expect parse_command("tuck in {each("a", "the")} shivering kid") == :tuck_shivering
  expect parse_command("lean") == :lean(none)
  expect parse_command(each("", "the", "butt bo", "lean bo cy")) is none
}

test "the game's own phrases are commands" {
  expect parse_command("Lean on {each("a", "my")} {each("neighbour", "neighbor")}.") == :lean(none)
  expect parse_command(each("shuffle", "shuffle about")) == :shuffle(none)
  expect parse_command(each("let go", "Let go!")) == :stand
  expect parse_command("get out of the wind") == :shelter
}

test "a word that's only part of a phrase is no command, and can be a name" {
  word = each("Let", "Get", "My", "About", "Out", "Of")
  expect parse_command(word) is none and parse_name(word) == word
  expect parse_command("lean on {word}") == :lean(word.lower_ascii())
}

const ways_to_take_wind = [
  "take the wind",
  "take to windward",
  "take the windward side",
  "take a turn",
  "take a turn in the wind",
  "take a turn to windward",
  "take a turn on the windward side",
]

test "each way to take the wind can be for a friend, and has no other ending" {
  phrase = each(ways_to_take_wind)
  expect parse_command(phrase) == :take_wind(none)
  link = each("for", "off")
  for name in ["Bo", "For", "Off", "Side", "Turn", "Wind"] {
    expect parse_command("{phrase} {link} {name}.") == :take_wind(name.lower_ascii())
  }

  for ending in ["Bo", "for", "off", "from Bo", "for Bo and Cy", "side side", "now for Bo"] {
    expect parse_command("{phrase} {ending}") is none
  }
}

expect parse_command(each("take the wind side", "take for Bo", "windward for Bo")) is none

test "a goat is sent to the place that its player named, or else nowhere" {
  verb = each("", "go", "move", "shuffle", "take", "take a step", "take a turn")
  (place, meant) = each(
    ("to windward", Command.take_wind(none)),
    ("on the windward side", Command.take_wind(none)),
    ("in the wind", Command.take_wind(none)),
    ("in the shelter", Command.shelter),
    ("out of the wind", Command.shelter),
    ("on the leeward side", Command.shelter),
    ("to the left", Command.shuffle(:left)),
    ("to the right", Command.shuffle(:right)),
    ("at the front", Command.shuffle(:front)),
    ("at the back", Command.shuffle(:back)),
  )
  if parse_command("{verb} {place}") is some(command) { expect command == meant }
}

test "a name is one word in any alphabet" {
  expect parse_name(" ada ") == "Ada"
  expect parse_name("Ai\u{308}cha") == "Aïcha"
  expect parse_name("مريم") == "مريم"
  expect parse_name("a".repeat(12)).size == 12
  expect parse_name(
    each("", "Ada Bo", "R2", "\u{1b}[2J", "\u{3164}", "abcdefghijklm")
  ) fails :not_one_word
  expect parse_name(each("You", "left", "THE", "lean")) fails :reserved
  expect parse_name("FIG") fails :kids_name
}

test "a name can't be invisible, or end in a letter that is" {
  expect parse_name(each("\u{1161}", "Ada\u{1161}")) fails :not_one_word
  expect parse_name("\u{1112}\u{1161}\u{11ab}") == "한"  // Here it's part of a syllable.
}

test "of all characters, none can be added to a name without showing" {
  var hidden = List<Int>()
  for code in 0..0x11_0000 {
    c = Char.of(u32(code)) else continue
    if unicode.display_width("Ada{c}") > 3 { continue }

    // These are drawn on the last letter.
    if unicode.category(c).label is "Mn" | "Mc" and not unicode.is_default_ignorable(c) { continue }
    name = parse_name("Ada{c}") catch _ { continue }

    // A space is trimmed.
    if name != "Ada" { hidden.push(code) }
  }

  expect hidden.size == 0
}

test "a name's letters can carry vowel signs and tone marks" {
  for name in ["राम", "சீதா", "น้ำ", "Ọ̀ṣun", "रा".repeat(12), "Q" + "\u{301}".repeat(4)] {
    expect parse_name(name) == name
  }

  // The first accent joins the A, which leaves four.
  expect parse_name("A" + "\u{301}".repeat(5)) == "Á" + "\u{301}".repeat(4)
}

test "a name can't have too many marks, begin with one, or have one that's invisible or encloses" {
  expect parse_name(
    each(
      "रा".repeat(13),
      "Q" + "\u{301}".repeat(5),
      "\u{93e}",
      "\u{345}da",  // This mark's capital is a letter.
      "Ada\u{fe0f}",
      "Ada\u{34f}",
      "Ada\u{20dd}",
      "\u{3164}",
    )
  ) fails :not_one_word
}

fn is_name(typed: Str) -> Bool {
  _ = parse_name(typed) catch _ { return false }
  true
}

test "of all marks, a letter can carry just those that show and don't enclose, and none comes first" {
  var misjudged = List<Int>()
  for code in 0..0x11_0000 {
    c = Char.of(u32(code)) else continue
    kind = unicode.category(c).label
    if not kind.starts_with("M") { continue }
    is_allowed = kind != "Me" and not unicode.is_default_ignorable(c)
    if is_name("Q{c}") != is_allowed or is_name("{c}") or is_name("{c}q") { misjudged.push(code) }
    if is_allowed {
      expect parse_command("look at Q{c}'s coat") == :look(unicode.name_key("Q{c}"))
    }
  }

  expect misjudged.size == 0
}

// None of these marks joins any of these letters, so a name of them is in composed form.
const sample_letters = ["Q", "र", "น", "山", "𑀓"]
const sample_marks = ["\u{301}", "\u{93e}", "\u{e49}", "\u{bc0}", "\u{11038}"]

type Sample = Int where 0 <= it < 5
type MarkCount = Int where 0 <= it <= 5

data Syllable { letter: Sample, mark: Sample, mark_count: MarkCount }

test "a name is up to twelve letters, with up to four marks on each" (syllables: List<Syllable>) {
  typed = syllables.map(each => {
    "{sample_letters[each.letter]}{sample_marks[each.mark].repeat(each.mark_count)}"
  })

  expect is_name(typed.join(""))
    == (1 <= syllables.size <= 12 and syllables.all(each => each.mark_count <= 4))
}

test "a name can be followed by a friend's, in any case" {
  expect cut_company(each("bo with Ada", " bo  WITH ada ", "bo with ADA."))
    == ("bo", :player("ada"))
  expect cut_company(each("Ada with friends", "Ada With FRIENDS!")) == ("Ada", :friends)
  expect cut_company("With with Ada") == ("With", :player("ada"))
  for line in ["", "Bo", "with", "Bo with", "with Ada", "Bo without Ada"] {
    expect cut_company(line) == (line, none)
  }
}

test "again takes company just as a name does" {
  expect parse_command(each("again", "ride again")) == :again(none)
  expect parse_command(each("again with Ada", "Ride again WITH ada!")) == :again(:player("ada"))
  expect parse_command("Again with Friends.") == :again(:friends)
  expect parse_command(each("again with", "Bo with Ada", "depart with Ada")) is none
}

test "swap can be written in three ways, with a name or without" {
  verb = each("swap", "Swap with", "swap places WITH")
  name = each("Bo", "Places")
  expect parse_command("{verb} {name}.") == :swap(name.lower_ascii())
  expect parse_command(verb) == :swap(none)
}

// Whether each line that can name a goat gives this key for it.
fn is_named_by(spelling: Str, key: Str) -> Bool {
  cut_company("Bo with {spelling}").1 == :player(key)
    and parse_command("again with {spelling}") == :again(:player(key))
    and parse_command("look {spelling}") == :look(key)
    and parse_command("look at {spelling}'s coat") == :look(key)
    and parse_command("look at {spelling}’s coat") == :look(key)
    and parse_command("lean on {spelling}") == :lean(key)
    and parse_command("tuck in {spelling}") == :tuck(key)
    and parse_command("swap {spelling}") == :swap(key)
    and parse_command("swap with {spelling}") == :swap(key)
    and parse_command("swap places with {spelling}") == :swap(key)
    and parse_command("take the wind for {spelling}") == :take_wind(key)
}

test "any name that's accepted is found by each line that can name a goat" (typed: Text) {
  shown = parse_name(typed) catch _ { return }
  key = unicode.name_key(shown)
  expect is_named_by(shown, key)
  expect cut_company("{shown} with {typed}") == (shown, :player(key))
}

test "whatever letter with a case begins a name, it's found as it was typed and as it's shown" {
  set_time_limit(120s)
  mark = each("", "\u{301}", "\u{307}", "\u{345}")
  var lost = List<Text>()
  for code in 0..0x11_0000 {
    c = Char.of(u32(code)) else continue
    if not unicode.is_letter(c) { continue }
    if unicode.title_char(c) == c and unicode.name_key("{c}") == "{c}" { continue }
    typed = "{c}{mark}qq"
    shown = parse_name(typed)
    key = unicode.name_key(shown)
    if not is_named_by(typed, key) or not is_named_by(shown, key) { lost.push(typed) }
  }

  expect lost == []
}

test "a name is found with the unusual space that its player typed beside it" {
  typed = each("\u{a0}ada", "ada\u{3000}", "\u{a0}ışıl")
  expect is_named_by(typed, unicode.name_key(parse_name(typed)))
}
