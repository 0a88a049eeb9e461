// Where the goats of one wagon are, and who is leaning on whom. Only this module changes that, so
// the claims here hold whatever players type.
import ./floor { Spot }

// A goat's position in its herd, which never changes.
pub type GoatId = Size

pub type Role = awake | asleep

pub data Goat { name: Text, role: Role = :awake, spot: Spot, leaning_on: GoatId? = none }

pub type Herd { pub readonly goats: List<Goat> = [] }
  // Nobody is stood on.
  claim every a in 0..@goats.size {
    every b in 0..@goats.size { a == b or @goats[a].spot != @goats[b].spot }
  }
  // A goat only leans on a neighbour.
  claim every goat in @goats { is_in_reach(@goats, goat.spot, goat.leaning_on) }
  // Nobody is put off the wagon.
  claim every method { @goats.size >= (old self).goats.size }
  claim every method { lets_sleepers_lie((old self).goats, @goats) }

// A sleeper stays where it is, and keeps leaning on a friend until that friend moves.
spec fn lets_sleepers_lie(before: [Goat], after: [Goat]) -> Bool {
  before.size <= after.size and every id, goat in before {
    if goat.role == :asleep {
      after[id].spot == goat.spot
        and if goat.leaning_on is some(friend) and friend < before.size {
          after[id].leaning_on == friend or after[friend].spot != before[friend].spot
        }
    }
  }
}

spec fn is_in_reach(goats: [Goat], from: Spot, held: GoatId?) -> Bool {
  id = held else return true
  id < goats.size and from.is_beside(goats[id].spot)
}

pub fn Herd.new() -> Herd { Herd {} }

pub fn Herd.ids(self) -> List<GoatId> { List.filled_by(@goats.size, id => id) }

pub fn Herd.goat_at(self, spot: Spot) -> GoatId? { @goats.find_where(goat => goat.spot == spot) }

pub fn Herd.is_free(self, spot: Spot) -> Bool { @goats.all(goat => goat.spot != spot) }

pub fn Herd.steps_between(self, a: GoatId, b: GoatId) -> Int {
  @goats[a].spot.steps_to(@goats[b].spot)
}

pub fn Herd.are_beside(self, a: GoatId, b: GoatId) -> Bool {
  @goats[a].spot.is_beside(@goats[b].spot)
}

pub fn Herd.add(edit self, name: Str, spot: Spot) -> GoatId {
  proved require @is_free(spot)

  @goats.push(Goat { name, spot })
  @goats.size - 1
}

// Moves a goat, which ends any lean, its own or another's, that no longer reaches.
pub fn Herd.move(edit self, id: GoatId, to: Spot) {
  require id < @goats.size, @goats[id].role != :asleep
  proved require @is_free(to)

  spots = List.filled_by(@goats.size, other => if other == id { to } else { @goats[other].spot })
  @goats = List.filled_by(@goats.size, other => Goat {
    ..@goats[other],
    spot: spots[other],
    leaning_on: if_in_reach(spots, spots[other], @goats[other].leaning_on),
  })
}

fn if_in_reach(spots: [Spot], from: Spot, held: GoatId?) -> GoatId? {
  id = try held
  if from.is_beside(spots[id]) { id } else { none }
}

pub fn Herd.lean(edit self, id: GoatId, friend: GoatId) {
  require id < @goats.size, friend < @goats.size, @are_beside(id, friend)
  require @goats[id].role != :asleep

  @goats[id].leaning_on = friend
}

pub fn Herd.stand(edit self, id: GoatId) {
  require id < @goats.size, @goats[id].role != :asleep

  @goats[id].leaning_on = none
}

pub fn Herd.set_asleep(edit self, id: GoatId, is_asleep: Bool) {
  require id < @goats.size

  @goats[id].role = if is_asleep { :asleep } else { :awake }
}
