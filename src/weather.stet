// Who is out of the wind, and how warm each goat feels. A wind is named by the side it comes from.
import ./contact { Part, cover }
import ./floor { Side, Spot }
import ./herd { GoatId, Herd }

// The cold is only a feeling, and shivering is the worst of it.
pub type Warmth = shivering | chilly | warm | snug

// Whether a wind reaches `to` by way of `from`.
pub fn is_upwind(from: Spot, to: Spot, wind: Side) -> Bool {
  match wind {
    :front => from.column == to.column and from.row < to.row
    :back => from.column == to.column and from.row > to.row
    :left => from.row == to.row and from.column < to.column
    :right => from.row == to.row and from.column > to.column
  }
}

// Walking straight into the wind from `spot` leads to `ahead`.
spec fn lies_to_windward(ahead: Spot, spot: Spot, wind: Side) -> Bool {
  steps = spot.steps_to(ahead)
  steps > 0
    and ahead.column == spot.column + steps * wind.across
    and ahead.row == spot.row + steps * wind.along
}

// No goat stands between this spot and the wind. A sleeper or a kid counts like any other.
pub spec fn is_exposed(herd: Herd, spot: Spot, wind: Side) -> Bool {
  every goat in herd.goats { not lies_to_windward(goat.spot, spot, wind) }
}

// Goat `first` is the first that the wind reaches on its way to goat `id`.
pub spec fn takes_wind_for(herd: Herd, first: GoatId, id: GoatId, wind: Side) -> Bool {
  first < herd.goats.size
    and id < herd.goats.size
    and lies_to_windward(herd.goats[first].spot, herd.goats[id].spot, wind)
    and is_exposed(herd, herd.goats[first].spot, wind)
}

// Returns the goat that takes the wind for this one, or none if it's in the wind itself.
pub fn windbreak(herd: Herd, id: GoatId, wind: Side) -> GoatId? {
  require id < herd.goats.size

  claim (result is none) == is_exposed(herd, herd.goats[id].spot, wind)
  claim every first: GoatId { (result == first) == takes_wind_for(herd, first, id, wind) }

  spot = herd.goats[id].spot
  herd.ids()
    .filter(other => is_upwind(herd.goats[other].spot, spot, wind))
    .max_by(other => herd.goats[other].spot.steps_to(spot))
}

pub fn is_in_wind(herd: Herd, id: GoatId, wind: Side) -> Bool { windbreak(herd, id, wind) is none }

pub fn sheltered_by(herd: Herd, id: GoatId, wind: Side) -> List<GoatId> {
  herd.ids().filter(other => windbreak(herd, other, wind) == id)
}

pub fn warmth(herd: Herd, id: GoatId, wind: Side) -> Warmth {
  require id < herd.goats.size
  claim never panics

  covered = Part.all.count(part => cover(herd, id, part) is not none)
  comfort = if herd.goats[id].role != :kid {
    covered
  } else if herd.keeper_of(id) is not none {
    covered + 1
  } else {
    0  // A kid is too small to be warmed by leaning alone.
  }

  warmth_from(is_in_wind(herd, id, wind), comfort)
}

table warmth_from(is_in_wind: Bool, comfort: Int) -> Warmth {
  true  | 0 => :shivering
  true  | 1 => :chilly
  true  | _ => :warm
  false | 0 => :chilly
  false | 1 => :warm
  false | _ => :snug
}
