// A plain diary of one wagon's night, and what it says that each goat must be told of the coats.
// It's written from the rules, and calls none of the code that finds, records or describes
// anything.
import ./floor { Side, Spot }
import ./helpers { unwrapped }
import ./herd { Goat, GoatId }

// A part of one goat's coat, the friend who covered it, and the friend's part that did.
pub data Mark { goat: GoatId, part: Text, friend: GoatId, against: Text }

// Both maps hold minutes. In `shelter`, the first goat took the wind for the second.
pub data Diary { marks: Map<Mark, Int> = Map(), shelter: Map<(GoatId, GoatId), Int> = Map() }

pub fn Diary.note_minute(edit self, goats: [Goat], wind: Side) {
  for id, goat in goats {
    if goat.leaning_on is some(friend) {
      @note_touch(id, "chin", friend, parts_toward(goats[friend], goat).0)
      if id < friend and goats[friend].leaning_on == id {
        mine = parts_toward(goat, goats[friend]).1
        @note_touch(id, mine, friend, parts_toward(goats[friend], goat).1)
      }
    }

    if goat.tucking is some(kid) {
      _ = parts_toward(goat, goats[kid])
      @note_touch(id, "belly", kid, "back")
    }

    if last_met_walking(goats, goat.spot, wind) is some(first) { @shelter.increment((first, id)) }
  }
}

fn Diary.note_touch(edit self, goat: GoatId, part: Str, friend: GoatId, against: Str) {
  @marks.increment(Mark { goat, part, friend, against })
  @marks.increment(Mark { goat: friend, part: against, friend: goat, against: part })
}

// Where `other` is, as `goat` sees it: the part that it rests its chin on, and the part it presses.
fn parts_toward(goat: Goat, other: Goat) -> (Text, Text) {
  match (other.spot.column - goat.spot.column, other.spot.row - goat.spot.row) {
    (-1, 0) => ("left shoulder", "left flank")
    (1, 0) => ("right shoulder", "right flank")
    (0, -1) => ("neck", "chest")
    (0, 1) => ("hips", "rump")
    else => panic("{goat.name} and {other.name} are touching from a distance")
  }
}

// Walks from a spot to the wall, and returns the last goat on the way.
fn last_met_walking(goats: [Goat], from: Spot, side: Side) -> GoatId? {
  next = try from.next(side)
  last_met_walking(goats, next, side) else goats.find_where(goat => goat.spot == next)
}

// Where to find each part in the reflection: its row, and its columns on the left and right sides.
const in_picture: List<(Text, Int, List<Int>)> = [
  ("chin", 3, [5, 56]),
  ("neck", 2, [9, 52]),
  ("chest", 6, [10, 51]),
  ("left shoulder", 5, [13]),
  ("right shoulder", 5, [48]),
  ("left flank", 5, [19]),
  ("right flank", 5, [42]),
  ("back", 3, [18, 43]),
  ("belly", 7, [17, 44]),
  ("hips", 3, [24, 37]),
  ("rump", 5, [25, 36]),
]

table brightness_and_ink(minutes: Int) -> (Str, u8) {
  0         => ("no", '#')
  1..=44    => ("faint", '=')
  45..=149  => ("pale", ':')
  150..=299 => ("cream", '.')
  else      => ("white", ' ')
}

pub table length_in_words(minutes: Int) -> Text {
  1         => "for a minute"
  2..=49    => "for {minutes} minutes"
  50..=89   => "for about an hour"
  90..=149  => "for about two hours"
  150..=209 => "for about three hours"
  210..=269 => "for about four hours"
  270..=300 => "for about five hours"
  301..=569 => "for most of the night"
  570..=599 => "nearly all night"
  600       => "all night"
  else      => "for an impossible time"
}

// Returns the longest first.
fn Diary.marks_on(self, id: GoatId, part: Str) -> List<(Mark, Int)> {
  @marks
    .map((mark, minutes) => (mark, minutes))
    .filter(each => each.0.goat == id and each.0.part == part)
    .sorted_by(each => -each.1)
}

fn total_minutes(marks: [(Mark, Int)]) -> Int { marks.sum(each => each.1) }

fn Diary.minutes_covered(self, id: GoatId, part: Str) -> Int { total_minutes(@marks_on(id, part)) }

// Checks all that a report says of patches and shelter. It may have other text around it.
pub fn Diary.check_report(self, report: Str, goats: [Goat], me: GoatId) {
  (_, after_arrival) = report.cut_text("You look in.\n\n")
  [picture, _legend, coat, ..] = (after_arrival else "").split_text("\n\n") else panic("{report}")
  for (part, row, columns) in in_picture {
    ink = brightness_and_ink(@minutes_covered(me, part)).1
    expect columns.all(column => picture.lines()[row][column] == ink)
    @check_patch(unwrapped(coat), goats, me, me, part)
  }

  @check_shelter(unwrapped(report), goats, me)
  @check_others(unwrapped(report), goats, me)
}

// Checks what `me` is shown of another goat's coat before dawn.
pub fn Diary.check_look(self, look: Str, goats: [Goat], me: GoatId, owner: GoatId) {
  expect look.starts_with("{goats[owner].name}'s coat is ") and not look.contains("your")
  for (part, _, _) in in_picture { @check_patch(unwrapped(look), goats, me, owner, part) }
}

fn Diary.check_patch(self, coat: Str, goats: [Goat], me: GoatId, owner: GoatId, part: Str) {
  all_marks = @marks_on(owner, part)
  expect coat.count(" patch on the {part},") == min(all_marks.size, 1)
  if all_marks.is_empty() { return }

  brightness = brightness_and_ink(@minutes_covered(owner, part)).0
  rest = coat.cut_text(" {brightness} patch on the {part},").1
    else panic("the {part} should be {brightness}: {coat}")
  patch = rest.cut_text(" - ").0

  // My own contacts are thanked, and never told.
  marks = all_marks.filter(each => each.0.friend != me)
  expect (patch == " thanks to you.") == marks.is_empty()
  expect patch.ends_with(". Some of it is thanks to you.") == (0 < marks.size < all_marks.size)
  for id, goat in goats {
    expect patch.count(" {goat.name}") == min(marks.count(each => each.0.friend == id), 1)
  }

  if not marks.is_empty() {
    check_friends(patch.trim_suffix(" Some of it is thanks to you."), marks, goats)
  }
}

// The order is read from the patch and then checked, since a tie may go either way.
fn check_friends(patch: Str, marks: [(Mark, Int)], goats: [Goat]) {
  by_friend = marks
    .group_by(each => each.0.friend)
    .values()
    .sorted_by(theirs => patch.cut_text(" {goats[theirs[0].0.friend].name}").0.size)
  expect by_friend.map(theirs => -total_minutes(theirs)).is_sorted()

  var told = List<Text>(), a_little = List<Text>()
  for n, theirs in by_friend {
    name = goats[theirs[0].0.friend].name
    if n >= 3 and total_minutes(theirs) < 45 {
      a_little.push(name)
      continue
    }

    after_name = patch.cut_text(" {name}").1 else ""
    by_part = theirs.sorted_by(each => after_name.cut_text(each.0.against).0.size)
    expect by_part.map(each => -each.1).is_sorted()
    what = contact_text(name, by_part.map(each => each.0.against))
    told.push("{what} {length_in_words(total_minutes(theirs))}")
  }

  link = if marks[0].0.part == "chin" { "where it rested" } else { "where" }
  (causes, others) = patch.cut_text(" There's a little of ")
  expect causes == " {link} {listed(told)}."
  expect (others else "") == if a_little.is_empty() { "" } else { "{listed(a_little)} in it too." }
}

fn listed(items: [Text]) -> Text {
  match items {
    [only] => only
    [first, last] => "{first} and {last}"
    else => "{items[0]}, {listed(items[1..])}"
  }
}

// `against` has each part of the friend that lay on the patch.
fn contact_text(name: Str, against: [Text]) -> Text {
  match against {
    ["chin"] => "{name}'s chin rested"
    ["back"] => "{name} lay tucked in"
    ["belly"] => "{name}'s belly kept it warm"
    ["chest" | "rump" | "left flank" | "right flank"] => "{name}'s {against[0]} pressed"
    else => "on {name}'s {listed(against)}"
  }
}

fn Diary.check_shelter(self, report: Str, goats: [Goat], me: GoatId) {
  given = (report.cut_text("You kept the wind off").1 else "").cut('.').0
  for id, goat in goats {
    match @shelter.get((me, id)) {
      none => expect not given.contains(" {goat.name} ")
      some(minutes) => expect given.contains(" {goat.name} {length_in_words(minutes)}")
    }

    match @shelter.get((id, me)) {
      none => expect not report.contains(" {goat.name} took the wind")
      some(minutes) => {
        expect report.contains(" {goat.name} took the wind for you {length_in_words(minutes)}.")
      }
    }
  }
}

// Each other goat has a line such as "- Bo is grey-red, white on the chin and neck, pale on …".
fn Diary.check_others(self, report: Str, goats: [Goat], me: GoatId) {
  for id, goat in goats {
    line = report.cut_text("- {goat.name} is ").1
    expect (line is none) == (id == me)
    glance = (line else continue).cut('.').0
    for (part, _, _) in in_picture {
      (before, after) = glance.cut_text(" {part}")
      told = if after is none {
        "no"
      } else {
        before.words().list().last_where(word => word is "faint" | "pale" | "cream" | "white")
          else panic("{glance}")
      }

      expect told == brightness_and_ink(@minutes_covered(id, part)).0
    }
  }
}
