test "a name is one word in any alphabet" {
  expect parse(" ada ") == "Ada"
  expect parse("Ai\u{308}cha") == "Aïcha"
  expect parse("مريم") == "مريم"
  expect parse("a".repeat(12)).size == 12
  expect parse(
    each("", "Ada Bo", "R2", "\u{1b}[2J", "\u{3164}", "abcdefghijklm")
  ) fails :not_one_word
  expect parse(each("You", "left", "THE", "lean")) fails :reserved
  expect parse("FIG") fails :kids_name
}

test "a name can't be invisible, or end in a letter that is" {
  expect parse(each("\u{1161}", "Ada\u{1161}")) fails :not_one_word
  expect parse("\u{1112}\u{1161}\u{11ab}") == "한"  // Here it's part of a syllable.
}

test "of all characters, none can be added to a name without showing" {
  var hidden = List<Int>()
  for code in 0..0x11_0000 {
    c = Char.of(u32(code)) else continue
    if unicode.display_width("Ada{c}") > 3 { continue }

    // These are drawn on the last letter.
    if unicode.category(c).label is "Mn" | "Mc" and not unicode.is_default_ignorable(c) { continue }
    name = parse("Ada{c}") catch _ { continue }

    // A space is trimmed.
    if name != "Ada" { hidden.push(code) }
  }

  expect hidden.size == 0
}

test "a name's letters can carry vowel signs and tone marks" {
  for name in ["राम", "சீதா", "น้ำ", "Ọ̀ṣun", "रा".repeat(12), "Q" + "\u{301}".repeat(4)] {
    expect parse(name) == name
  }

  // The first accent joins the A, which leaves four.
  expect parse("A" + "\u{301}".repeat(5)) == "Á" + "\u{301}".repeat(4)
}

test "a name can't have too many marks, begin with one, or have one that's invisible or encloses" {
  expect parse(
    each(
      "रा".repeat(13),
      "Q" + "\u{301}".repeat(5),
      "\u{93e}",
      "\u{345}da",  // This mark's capital is a letter.
      "Ada\u{fe0f}",
      "Ada\u{34f}",
      "Ada\u{20dd}",
      "\u{3164}",
    )
  ) fails :not_one_word
}

fn is_name(typed: Str) -> Bool {
  _ = parse(typed) catch _ { return false }
  true
}

test "of all marks, a letter can carry just those that show and don't enclose, and none comes first" {
  var misjudged = List<Int>()
  for code in 0..0x11_0000 {
    c = Char.of(u32(code)) else continue
    kind = unicode.category(c).label
    if not kind.starts_with("M") { continue }
    is_allowed = kind != "Me" and not unicode.is_default_ignorable(c)
    if is_name("Q{c}") != is_allowed or is_name("{c}") or is_name("{c}q") { misjudged.push(code) }
    if is_allowed {
      expect words.parse_command("look at Q{c}'s coat") == :look(:called(unicode.name_key("Q{c}")))
    }
  }

  expect misjudged.size == 0
}

// None of these marks joins any of these letters, so a name of them is in composed form.
const sample_letters = ["Q", "र", "น", "山", "𑀓"]
const sample_marks = ["\u{301}", "\u{93e}", "\u{e49}", "\u{bc0}", "\u{11038}"]

type Sample = Int where 0 <= it < 5
type MarkCount = Int where 0 <= it <= 5

data Syllable { letter: Sample, mark: Sample, mark_count: MarkCount }

test "a name is up to twelve letters, with up to four marks on each" (syllables: List<Syllable>) {
  typed = syllables.map(each => {
    "{sample_letters[each.letter]}{sample_marks[each.mark].repeat(each.mark_count)}"
  })

  expect is_name(typed.join(""))
    == (1 <= syllables.size <= 12 and syllables.all(each => each.mark_count <= 4))
}
