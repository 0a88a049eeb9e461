// Puts a coat into words.
import ./coat { Coat, Patch, Share, drifting_dust }
import ./contact { Part }
import ./floor { Side }
import ./herd { GoatId }
import ./night
import ./prose { bullet, capitalized, join_and, paragraph }
import ./story { Voice }

// A friend who comes later in a patch than this, and had fewer minutes, is just named.
const friends_always_told = 3
const minutes_always_told = 45

fn shade(coat: Coat) -> Str {
  if coat.minutes_aboard == 0 { return "still white" }
  if coat.minutes_aboard < 60 { return "lightly dusted" }
  if coat.minutes_aboard < 240 { "dusty pink" } else { "grey-red" }
}

// Returns a few words, as in "grey-red, white on the left shoulder".
pub fn glance(coat: Coat) -> Text {
  patches = coat.patches()
  if patches.is_empty() { return "{shade(coat)} all over" }
  var text: Text = shade(coat)
  for alike in patches.chunks_by(patch => patch.brightness) {
    parts = join_and(alike.map(patch => "{patch.part.label}"))
    text.add(", {alike[0].brightness.name} on the {parts}")
  }

  text
}

pub fn describe(coat: Coat, owner: GoatId, voice: Voice) -> Text {
  lines = details(coat, owner, voice)
  ([paragraph(lines[0])] + lines[1..].map(line => bullet(line))).join("\n")
}

// Returns a sentence or two for each patch, starting with the brightest.
fn details(coat: Coat, owner: GoatId, voice: Voice) -> List<Text> {
  opening = "{capitalized(voice.whose(owner))} coat is {shade(coat)} all over"
  var lines = List<Text>()
  for patch in coat.patches() {
    text = patch_text(patch, voice)
    lines.push(if lines.is_empty() { "{opening}, except for {text}" } else { capitalized(text) })
  }

  if lines.is_empty() { lines.push("{opening}.") }
  if windblown_side(coat) is some(side) {
    lines.push("The dust lies thickest {where_on_goat(side)}, which took the wind.")
  }

  lines
}

// Contact marks both goats, so the listener's own would give their coat away. It's only thanked.
fn patch_text(patch: Patch, voice: Voice) -> Text {
  place = "a {patch.brightness.name} patch on the {patch.part.label}"
  theirs = patch.shares.filter(share => share.friend != voice.listener)
  if theirs.is_empty() { return "{place}, thanks to you." }

  text = "{place}, {causes_text(patch.part, theirs, voice)}"
  is_shared = patch.shares.any(share => share.friend == voice.listener)
  if is_shared { "{text} Some of it is thanks to you." } else { text }
}

// A patch is told just the same, whichever of the listener's parts lay there, and for however long.
pub proof fn own_contact_never_shows(a: Patch, b: Patch, voice: Voice) {
  require a.part == b.part, a.brightness == b.brightness
  require a.shares.filter(share => share.friend != voice.listener)
    == b.shares.filter(share => share.friend != voice.listener)
  require a.shares.any(share => share.friend == voice.listener)
    == b.shares.any(share => share.friend == voice.listener)

  claim patch_text(a, voice) == patch_text(b, voice)
}

// `shares` has the longest first.
fn causes_text(part: Part, shares: [Share], voice: Voice) -> Text {
  told = shares.first_items(
    max(friends_always_told, shares.count(share => share.minutes >= minutes_always_told))
  )
  causes = told.map(share => "{share_text(part, share, voice)} {night.how_long(share.minutes)}")
  others = shares[told.size..].map(share => share.friend)

  link = if part == :chin { "where it rested" } else { "where" }
  text = "{link} {join_and(causes)}."
  if others.is_empty() {
    text
  } else {
    "{text} There's a little of {voice.names(others)} in it too."
  }
}

fn share_text(part: Part, share: Share, voice: Voice) -> Text {
  theirs = "{voice.whose(share.friend)} {join_and(share.against.map(each => "{each.label}"))}"
  match part {
    :chin => "on {theirs}"
    :neck | :hips | :left_shoulder | :right_shoulder => "{theirs} rested"
    :chest | :rump | :left_flank | :right_flank => "{theirs} pressed"
    :belly => "{voice.name(share.friend)} lay tucked in"
    :back => "{theirs} kept it warm"
  }
}

// Returns the dustiest side, if the wind has made it a quarter darker than still air would.
fn windblown_side(coat: Coat) -> Side? {
  darkest = try Part.all.max_by(part => coat.fur(part).dust)
  still_air = coat.minutes_aboard * drifting_dust
  if coat.fur(darkest).dust * 4 > still_air * 5 { darkest.facing } else { none }
}

table where_on_goat(side: Side) -> Str {
  :front => "on the face"
  :back  => "around the tail"
  :left  => "down the left side"
  :right => "down the right side"
}
