// Which part of a goat is covered, and by whom. This is worked out from the herd each time, so
// there's no record of contact that could go stale.
import ./floor { Side, opposite }
import ./herd { GoatId, Herd }

// `facing` is the side whose wind strikes the part.
pub table Part   | label: Str       | facing: Side? {
  chin           | "chin"           | :front
  neck           | "neck"           | :front
  chest          | "chest"          | :front
  left_shoulder  | "left shoulder"  | :left
  right_shoulder | "right shoulder" | :right
  left_flank     | "left flank"     | :left
  right_flank    | "right flank"    | :right
  back           | "back"           | none
  belly          | "belly"          | none
  hips           | "hips"           | :back
  rump           | "rump"           | :back
}

// What covers a part: a friend, and the part of that friend that lies against it.
pub data Cover { friend: GoatId, against: Part }

// Where a neighbour on this side rests their chin.
table chin_rest(side: Side) -> Part {
  :front => :neck
  :back  => :hips
  :left  => :left_shoulder
  :right => :right_shoulder
}

// What's pressed against a neighbour on this side, when each leans on the other.
table pressed(side: Side) -> Part {
  :front => :chest
  :back  => :rump
  :left  => :left_flank
  :right => :right_flank
}

// Returns what's covering this part of a goat, or none if it's bare.
pub fn cover(herd: Herd, id: GoatId, part: Part) -> Cover? {
  require id < herd.goats.size
  claim never panics

  // Contact is real: it's with a neighbour, and one of the two chose it.
  claim if result is some(found) {
    found.friend < herd.goats.size
      and herd.are_beside(id, found.friend)
      and (holds(herd, id, found.friend) or holds(herd, found.friend, id))
  }

  // A lean always counts, and so does a tuck.
  claim if part == :chin and herd.goats[id].leaning_on is some(friend) {
    result is some(found) and found.friend == friend
  }

  claim if part == :belly and herd.goats[id].tucking is some(kid) {
    result is some(found) and found.friend == kid
  }

  match part {
    :chin => under_chin(herd, id)
    :neck | :hips | :left_shoulder | :right_shoulder => chin_from(herd, id, try part.facing)
    :chest | :rump | :left_flank | :right_flank => body_from(herd, id, try part.facing)
    :belly => Cover { friend: try herd.goats[id].tucking, against: :back }
    :back => Cover { friend: try herd.keeper_of(id), against: :belly }
  }
}

spec fn holds(herd: Herd, id: GoatId, friend: GoatId) -> Bool {
  herd.goats.get(id) is some(goat) and (goat.leaning_on == friend or goat.tucking == friend)
}

// Contact goes both ways: the part of a friend that covers me is covered by that part of me.
pub proof fn contact_is_mutual(herd: Herd, id: GoatId, part: Part) {
  require id < herd.goats.size

  claim if cover(herd, id, part) is some(found) {
    cover(herd, found.friend, found.against) == Cover { friend: id, against: part }
  }
}

fn under_chin(herd: Herd, id: GoatId) -> Cover? {
  friend = try herd.goats[id].leaning_on
  Cover { friend, against: chin_rest(herd.goats[friend].spot.side_toward(herd.goats[id].spot)) }
}

fn chin_from(herd: Herd, id: GoatId, side: Side) -> Cover? {
  Cover { friend: try leaner(herd, id, side), against: :chin }
}

fn body_from(herd: Herd, id: GoatId, side: Side) -> Cover? {
  friend = try leaner(herd, id, side)
  if herd.goats[id].leaning_on != friend { return none }
  Cover { friend, against: pressed(opposite(side)) }
}

// Returns the neighbour on this side, if they're leaning on the goat.
fn leaner(herd: Herd, id: GoatId, side: Side) -> GoatId? {
  neighbour = try herd.goat_at(try herd.goats[id].spot.next(side))
  if herd.goats[neighbour].leaning_on == id { neighbour } else { none }
}
