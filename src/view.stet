// What a goat sees when it looks around.
import unicode
import ./floor { Spot }
import ./herd { GoatId }
import ./night
import ./portrait
import ./prose { bullet, join_and, paragraph }
import ./story { Voice }
import ./wagon { Wagon }
import ./weather

const cell_width = 10
const map_width = cell_width * floor.width

pub fn around(wagon: Wagon, me: GoatId) -> Text {
  voice = Voice { herd: wagon.herd, listener: me }
  heading = "It's {night.clock_time(wagon.dust.minute)}, and the wind comes "
    + "{story.wind_source(wagon.wind)}."
  myself = paragraph("You are {posture(wagon, me, voice)}. {story.shelter_text(wagon, voice)}")
  others = wagon.herd.ids().filter(id => id != me).map(id => {
    seen = wagon.dust.seen_by(me, id) else panic("another goat's coat can always be seen")
    who = if wagon.herd.goats[id].role == :kid {
      "{voice.name(id)}, a kid,"
    } else {
      voice.name(id)
    }

    bullet("{who} is {posture(wagon, id, voice)}. Coat: {portrait.glance(seen)}.")
  })

  ([heading] + map(wagon, me) + [myself] + others).join("\n")
}

pub fn coat(wagon: Wagon, me: GoatId, id: GoatId) -> Text {
  seen = wagon.dust.seen_by(me, id)
    else return "You crane your neck, but your own coat will have to wait for morning."
  voice = Voice { herd: wagon.herd, listener: me }
  portrait.describe(seen, id, voice)
}

fn posture(wagon: Wagon, id: GoatId, voice: Voice) -> Text {
  var states: List<Text> = [weather.warmth(wagon.herd, id, wagon.wind).name]
  if wagon.herd.goats[id].role == :asleep { states.push("asleep") }
  if wagon.herd.goats[id].leaning_on is some(friend) {
    states.push("leaning on {voice.name(friend)}")
  }

  if wagon.herd.goats[id].tucking is some(kid) { states.push("curled round {voice.name(kid)}") }

  join_and(states)
}

// Draws the wagon from above, with the engine at the top and arrows on the windward side.
fn map(wagon: Wagon, me: GoatId) -> List<Text> {
  end_wall = "    +{"-".repeat(map_width)}+"
  left = if wagon.wind == :left { " >> " } else { "    " }
  right = if wagon.wind == :right { " <<" } else { "" }

  var lines: List<Text> = [outside("engine"), end_wall]
  if wagon.wind == :front { lines.insert(1, outside("v       v       v")) }
  for row in 0..floor.length {
    cells = List.filled_by(floor.width, column => cell(wagon, me, Spot { column, row }))
    lines.push("{left}|{cells.join("")}|{right}")
  }

  lines.push("    |{unicode.center("~ the herder, under his blanket ~", map_width)}|")
  lines.push(end_wall)
  if wagon.wind == :back { lines.push(outside("^       ^       ^")) }
  lines
}

fn outside(label: Str) -> Text { "     {unicode.center(label, map_width).trim_end()}" }

fn cell(wagon: Wagon, me: GoatId, spot: Spot) -> Text {
  label: Text = match wagon.herd.goat_at(spot) {
    none => "."
    some(id) => if id == me { "(you)" } else { wagon.herd.goats[id].name }
  }

  unicode.center(unicode.truncate(label, cell_width - 1, "~"), cell_width)
}
