// Who is out of the wind, and how warm each goat feels. A wind is named by the side it comes from.
import ./contact { Part, cover }
import ./floor { Side, Spot }
import ./herd { GoatId, Herd }

// The cold is only a feeling, and shivering is the worst of it.
pub type Warmth = shivering | chilly | warm | snug

// Whether a wind reaches `to` by way of `from`.
pub fn is_upwind(from: Spot, to: Spot, wind: Side) -> Bool {
  match wind {
    :front => from.column == to.column and from.row < to.row
    :back => from.column == to.column and from.row > to.row
    :left => from.row == to.row and from.column < to.column
    :right => from.row == to.row and from.column > to.column
  }
}

// Returns the goat that takes the wind for this one, or none if it's in the wind itself.
pub fn windbreak(herd: Herd, id: GoatId, wind: Side) -> GoatId? {
  spot = herd.goats[id].spot
  herd.ids()
    .filter(other => is_upwind(herd.goats[other].spot, spot, wind))
    .max_by(other => herd.goats[other].spot.steps_to(spot))
}

pub fn is_in_wind(herd: Herd, id: GoatId, wind: Side) -> Bool { windbreak(herd, id, wind) is none }

pub fn sheltered_by(herd: Herd, id: GoatId, wind: Side) -> List<GoatId> {
  herd.ids().filter(other => windbreak(herd, other, wind) == id)
}

pub fn warmth(herd: Herd, id: GoatId, wind: Side) -> Warmth {
  covered = Part.all.count(part => cover(herd, id, part) is not none)
  comfort = if herd.goats[id].role != :kid {
    covered
  } else if herd.keeper_of(id) is not none {
    covered + 1
  } else {
    0  // A kid is too small to be warmed by leaning alone.
  }

  warmth_from(is_in_wind(herd, id, wind), comfort)
}

table warmth_from(is_in_wind: Bool, comfort: Int) -> Warmth {
  true  | 0 => :shivering
  true  | 1 => :chilly
  true  | _ => :warm
  false | 0 => :chilly
  false | 1 => :warm
  false | _ => :snug
}
