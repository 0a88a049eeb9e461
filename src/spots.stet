// Chooses where a goat goes. A goat can pick its way to any free spot, so nobody gets boxed in.
import ./floor { Side, Spot }
import ./herd { GoatId, Herd }
import ./weather { is_upwind }

const middle = Spot { column: 1, row: 2 }

fn free_spots(herd: Herd) -> List<Spot> {
  claim every spot: Spot { result.has(spot) == herd.is_free(spot) }

  floor.all_spots().filter(spot => herd.is_free(spot))
}

pub spec fn has_room_beside(herd: Herd, id: GoatId) -> Bool {
  id < herd.goats.size
    and any spot: Spot { herd.is_free(spot) and spot.is_beside(herd.goats[id].spot) }
}

// Somewhere there are two spots side by side that no goat is on, apart from these two.
pub spec fn has_room_for_two(herd: Herd, id: GoatId, kid: GoatId) -> Bool {
  any a: Spot {
    any b: Spot {
      a.is_beside(b) and every other, goat in herd.goats {
        other == id or other == kid or (goat.spot != a and goat.spot != b)
      }
    }
  }
}

pub fn can_meet(herd: Herd, id: GoatId, kid: GoatId) -> Bool {
  require id < herd.goats.size, kid < herd.goats.size
  claim never panics
  claim result == has_room_for_two(herd, id, kid)

  open = free_spots(herd) + [herd.goats[id].spot, herd.goats[kid].spot]
  open.any(a => open.any(b => a.is_beside(b)))
}

// The floor splits into ten pairs of spots, so it takes ten other goats to spoil them all. A wagon
// only has that many once sleepers' kids have been replaced.
pub proof fn eleven_leave_room_for_two(herd: Herd, id: GoatId, kid: GoatId) {
  require id < herd.goats.size, kid < herd.goats.size, id != kid, herd.goats.size <= 11
  claim has_room_for_two(herd, id, kid)

  others = herd.goats.without(max(id, kid)).without(min(id, kid))
  spoiled = others.map(goat => goat.spot.row * 2 + goat.spot.column / 2)
  if range_list(0, 10).first_where(pair => not spoiled.has(pair)) is some(pair) {
    a = Spot { column: pair % 2 * 2, row: pair / 2 }
    b = Spot { column: pair % 2 * 2 + 1, row: pair / 2 }
    prove every other, goat in herd.goats {
      at = other - (if other > id { 1 } else { 0 }) - (if other > kid { 1 } else { 0 })
      other == id or other == kid or spoiled.get(at) == goat.spot.row * 2 + goat.spot.column / 2
    }

    prove a.is_beside(b) and every other, goat in herd.goats {
      other == id or other == kid or (goat.spot != a and goat.spot != b)
    }
  } else {
    pigeonhole(range_list(0, 10), pair => pair, spoiled)
  }
}

fn spots_of_others(herd: Herd, id: GoatId) -> List<Spot> {
  herd.ids().filter(other => other != id).map(other => herd.goats[other].spot)
}

// Whether a goat would be out of the wind at `spot`.
fn is_sheltered(herd: Herd, id: GoatId, spot: Spot, wind: Side) -> Bool {
  claim result == any other, goat in herd.goats { other != id and is_upwind(goat.spot, spot, wind) }

  spots_of_others(herd, id).any(other => is_upwind(other, spot, wind))
}

pub fn for_newcomer(herd: Herd) -> Spot {
  require herd.goats.size < floor.width * floor.length
  claim herd.is_free(result)
  claim never panics

  prove any spot in floor.all_spots() { herd.is_free(spot) } by {
    if every spot in floor.all_spots() { not herd.is_free(spot) } {
      pigeonhole(floor.all_spots(), spot => spot, herd.goats.map(goat => goat.spot))
    }
  }

  free_spots(herd).min_by(spot => spot.steps_to(middle))
    else panic("a wagon has more spots than it takes goats")
}

// Prefers to be out of the wind, and then to be shoulder to shoulder.
pub fn beside(herd: Herd, id: GoatId, friend: GoatId, wind: Side) -> Spot? {
  require id < herd.goats.size, friend < herd.goats.size
  claim never panics
  claim (result is not none) == has_room_beside(herd, friend)
  claim if result is some(spot) {
    herd.is_free(spot) and spot.is_beside(herd.goats[friend].spot)
  }

  target = herd.goats[friend].spot
  free_spots(herd)
    .filter(spot => spot.is_beside(target))
    .min_by(
      spot => (
        not is_sheltered(herd, id, spot, wind),
        spot.row != target.row,
        spot.steps_to(herd.goats[id].spot),
      )
    )
}

// Returns the nearest spot that has a free one beside it, and then that one. The first may be where
// the goat already is.
pub fn for_two(herd: Herd, id: GoatId) -> (Spot, Spot)? {
  require id < herd.goats.size

  claim (result is not none) == any a: Spot {
    any b: Spot {
      a.is_beside(b) and (herd.is_free(a) or a == herd.goats[id].spot) and herd.is_free(b)
    }
  }

  claim if result is some((a, b)) {
    a.is_beside(b) and (herd.is_free(a) or a == herd.goats[id].spot) and herd.is_free(b)
  }

  here = herd.goats[id].spot
  free = free_spots(herd)
  mine = try ([here] + free)
    .filter(spot => free.any(other => other.is_beside(spot)))
    .min_by(spot => spot.steps_to(here))
  (mine, try free.first_where(other => other.is_beside(mine)))
}

// Returns the nearest spot that's out of the wind.
pub fn in_shelter(herd: Herd, id: GoatId, wind: Side) -> Spot? {
  free_spots(herd)
    .filter(spot => is_sheltered(herd, id, spot, wind))
    .min_by(spot => spot.steps_to(herd.goats[id].spot))
}

// Returns the spot in the wind that shelters the most goats, close in front of them. If none
// shelters anyone, it's at the windward wall. It may be where the goat already is.
pub fn to_windward(herd: Herd, id: GoatId, wind: Side) -> Spot? {
  here = herd.goats[id].spot
  others = spots_of_others(herd, id)
  (free_spots(herd) + [here])
    .filter(spot => not is_sheltered(herd, id, spot, wind))
    .min_by(spot => {
      behind = others.filter(other => is_upwind(spot, other, wind))
      is_placed_well = if behind.is_empty() {
        spot.next(wind) is none
      } else {
        behind.any(other => other.is_beside(spot))
      }

      (-behind.size, not is_placed_well, spot.steps_to(here))
    })
}

// Returns the free spot nearest the friend from which the goat would take the wind for it.
pub fn to_windward_of(herd: Herd, id: GoatId, friend: GoatId, wind: Side) -> Spot? {
  target = herd.goats[friend].spot
  free_spots(herd)
    .filter(spot => is_upwind(spot, target, wind) and not is_sheltered(herd, id, spot, wind))
    .min_by(spot => spot.steps_to(target))
}
