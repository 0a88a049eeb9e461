// What a goat sees when it looks around.
import unicode
import ./coat { Coat }
import ./floor { Side, Spot }
import ./herd { GoatId, Herd }
import ./night { Minute }
import ./portrait
import ./prose { bullet, join_and, paragraph }
import ./story { Voice }
import ./wagon { Wagon }
import ./weather

const cell_width = 10
const map_width = cell_width * floor.width

pub fn around(wagon: Wagon, me: GoatId, is_waiting: Bool = false) -> Text {
  scene(wagon.herd, wagon.wind, wagon.dust.minute, coats_seen(wagon, me), me, is_waiting)
}

fn coats_seen(wagon: Wagon, me: GoatId) -> List<Coat?> {
  wagon.herd.ids().map(id => wagon.dust.seen_by(me, id))
}

// This isn't given the wagon's dust, so that `own_coat_never_shows` can be proved.
fn scene(
  herd: Herd,
  wind: Side,
  minute: Minute,
  coats: [Coat?],
  me: GoatId,
  is_waiting: Bool,
) -> Text {
  voice = Voice { herd, listener: me }
  time: Text = if is_waiting {
    "The wagon is waiting at Zouerat"
  } else {
    "It's {night.clock_time(minute)}"
  }

  var heading = "{time}, and the wind comes {story.wind_source(wind)}."
  if is_waiting { heading += "\n{how_to_join_and_leave(herd.goats[me].name)}" }
  myself =
    paragraph("You are {posture(herd, wind, me, voice)}. {story.shelter_text(herd, wind, voice)}")
  others = herd.ids().filter(id => id != me).map(id => {
    seen = coats[id] else panic("another goat's coat can always be seen")
    who = if herd.goats[id].role == :kid { "{voice.name(id)}, a kid," } else { voice.name(id) }

    bullet("{who} is {posture(herd, wind, id, voice)}. Coat: {portrait.glance(seen)}.")
  })

  ([heading] + map(herd, wind, me) + [myself] + others).join("\n")
}

fn how_to_join_and_leave(name: Str) -> Text {
  paragraph(
    "Friends can join you by answering the herder: THEIR-NAME with {name}. "
      + "Type depart when you're ready to leave, or in time the wagon will leave by itself."
  )
}

pub fn coat(wagon: Wagon, me: GoatId, id: GoatId) -> Text {
  seen = wagon.dust.seen_by(me, id)
    else return "You crane your neck, but your own coat will have to wait for morning."
  voice = Voice { herd: wagon.herd, listener: me }
  portrait.describe(seen, id, voice)
}

fn posture(herd: Herd, wind: Side, id: GoatId, voice: Voice) -> Text {
  var states: List<Text> = [weather.warmth(herd, id, wind).name]
  if herd.goats[id].role == :asleep { states.push("asleep") }
  if herd.goats[id].leaning_on is some(friend) { states.push("leaning on {voice.name(friend)}") }

  if herd.goats[id].tucking is some(kid) { states.push("curled round {voice.name(kid)}") }

  join_and(states)
}

// Draws the wagon from above, with the engine at the top and arrows on the windward side.
fn map(herd: Herd, wind: Side, me: GoatId) -> List<Text> {
  end_wall = "    +{"-".repeat(map_width)}+"
  left = if wind == :left { " >> " } else { "    " }
  right = if wind == :right { " <<" } else { "" }

  var lines: List<Text> = [outside("engine"), end_wall]
  if wind == :front { lines.insert(1, outside("v       v       v")) }
  for row in 0..floor.length {
    cells = List.filled_by(floor.width, column => cell(herd, me, Spot { column, row }))
    lines.push("{left}|{cells.join("")}|{right}")
  }

  lines.push("    |{unicode.center("~ the herder, under his blanket ~", map_width)}|")
  lines.push(end_wall)
  if wind == :back { lines.push(outside("^       ^       ^")) }
  lines
}

fn outside(label: Str) -> Text { "     {unicode.center(label, map_width).trim_end()}" }

fn cell(herd: Herd, me: GoatId, spot: Spot) -> Text {
  label: Text = match herd.goat_at(spot) {
    none => "."
    some(id) => if id == me { "(you)" } else { herd.goats[id].name }
  }

  unicode.center(unicode.truncate(label, cell_width - 1, "~"), cell_width)
}

// Before dawn, a goat is shown just the same in two wagons that differ only in its own coat.
pub proof fn own_coat_never_shows(
  a: Wagon,
  b: Wagon,
  me: GoatId,
  subject: GoatId,
  is_waiting: Bool,
) {
  require identical(a.herd, b.herd), a.wind == b.wind, a.dust.minute == b.dust.minute < night.length
  require me < a.herd.goats.size, subject < a.herd.goats.size
  require every id: GoatId {
    id == me or identical(a.dust.seen_by(me, id), b.dust.seen_by(me, id))
  }

  claim around(a, me, is_waiting) == around(b, me, is_waiting) by {
    prove identical(coats_seen(a, me), coats_seen(b, me))
  }

  claim coat(a, me, subject) == coat(b, me, subject)
}
