// Where the goats of one wagon are, and who is holding on to whom. Only this module changes that,
// so the claims here hold whatever players type.
import ./floor { Spot }

// A goat's position in its herd, which never changes.
pub type GoatId = Size

// A player is awake or asleep, and nobody plays a kid.
pub type Role = awake | asleep | kid

pub data Goat {
  name: Text,
  role: Role,
  spot: Spot,
  leaning_on: GoatId? = none,
  tucking: GoatId? = none,
  offer_to: GoatId? = none,  // Whom it has offered to swap places with.
}

pub type Herd { pub readonly goats: List<Goat> = [] }
  // Nobody is stood on.
  claim every a in 0..@goats.size {
    every b in 0..@goats.size { a == b or @goats[a].spot != @goats[b].spot }
  }
  // A goat only leans on a neighbour, or tucks one in.
  claim every goat in @goats {
    is_in_reach(@goats, goat.spot, goat.leaning_on) and is_in_reach(@goats, goat.spot, goat.tucking)
  }
  // A kid tucks nobody in.
  claim every goat in @goats { goat.role != :kid or goat.tucking is none }
  // Only a kid is tucked in, and only by one goat at a time.
  claim every a, goat in @goats {
    if goat.tucking is some(kid) {
      kid < @goats.size
        and @goats[kid].role == :kid
        and every b, other in @goats { a == b or other.tucking != kid }
    }
  }
  // An offer to swap is from one player to another, who is next to them.
  claim every goat in @goats {
    if goat.offer_to is some(friend) {
      is_in_reach(@goats, goat.spot, friend) and goat.role != :kid and @goats[friend].role != :kid
    }
  }
  // Nobody is put off the wagon.
  claim every method { @goats.size >= (old self).goats.size }
  claim every method except [add, set_asleep] { @roles() == (old self).roles() }
  claim every method { lets_sleepers_lie((old self).goats, @goats) }

// A sleeper stays where it is, keeps its kid, and leans on a friend until that friend moves.
spec fn lets_sleepers_lie(before: [Goat], after: [Goat]) -> Bool {
  before.size <= after.size and every id, goat in before {
    if goat.role == :asleep {
      after[id].spot == goat.spot
        and after[id].tucking == goat.tucking
        and if goat.leaning_on is some(friend) and friend < before.size {
          after[id].leaning_on == friend or after[friend].spot != before[friend].spot
        }
    }
  }
}

spec fn is_in_reach(goats: [Goat], from: Spot, held: GoatId?) -> Bool {
  id = held else return true
  id < goats.size and from.is_beside(goats[id].spot)
}

pub fn Herd.new() -> Herd { Herd {} }

pub fn Herd.ids(self) -> List<GoatId> { List.filled_by(@goats.size, id => id) }

pub spec fn Herd.roles(self) -> [Role] { @goats.map(goat => goat.role) }

pub fn Herd.kids(self) -> List<GoatId> {
  claim result.size == @roles().count(role => role == :kid)

  @ids().filter(id => @goats[id].role == :kid)
}

pub fn Herd.player_count(self) -> Int {
  claim result == @roles().count(role => role != :kid)

  @goats.count(goat => goat.role != :kid)
}

// Whether this is the only goat that's awake.
pub spec fn Herd.is_alone(self, id: GoatId) -> Bool {
  id < @goats.size and every other, goat in @goats { (goat.role == :awake) == (other == id) }
}

pub fn Herd.is_anyone_else_awake(self, id: GoatId) -> Bool {
  @ids().any(other => other != id and @goats[other].role == :awake)
}

pub fn Herd.goat_at(self, spot: Spot) -> GoatId? { @goats.find_where(goat => goat.spot == spot) }

pub fn Herd.is_free(self, spot: Spot) -> Bool { @goats.all(goat => goat.spot != spot) }

pub fn Herd.steps_between(self, a: GoatId, b: GoatId) -> Int {
  @goats[a].spot.steps_to(@goats[b].spot)
}

pub fn Herd.are_beside(self, a: GoatId, b: GoatId) -> Bool {
  @goats[a].spot.is_beside(@goats[b].spot)
}

// Returns the goat that has this kid tucked in.
pub fn Herd.keeper_of(self, kid: GoatId) -> GoatId? {
  @goats.find_where(goat => goat.tucking == kid)
}

// Whether this is a kid that nobody has tucked in.
pub spec fn Herd.is_loose_kid(self, id: GoatId) -> Bool {
  id < @goats.size and @goats[id].role == :kid and @keeper_of(id) is none
}

pub fn Herd.is_with_sleeper(self, kid: GoatId) -> Bool {
  @goats.any(goat => goat.role == :asleep and goat.tucking == kid)
}

pub fn Herd.add(edit self, name: Str, role: Role, spot: Spot) -> GoatId {
  proved require @is_free(spot)
  claim @roles() == (old self).roles() + [role]

  @goats.push(Goat { name, role, spot })
  @goats.size - 1
}

// Moves a goat, which ends any hold, its own or another's, that no longer reaches. Any offer to
// or from it lapses.
pub fn Herd.move(edit self, id: GoatId, to: Spot) {
  require id < @goats.size, @goats[id].role != :asleep
  proved require @is_free(to), not @is_with_sleeper(id)

  spots = List.filled_by(@goats.size, other => if other == id { to } else { @goats[other].spot })
  @goats = moved_to(@goats, spots)
}

// Both move at once, so any hold between the two still reaches.
pub fn Herd.swap(edit self, a: GoatId, b: GoatId) {
  require a < @goats.size, b < @goats.size
  require @goats[a].role != :asleep, @goats[b].role != :asleep
  proved require not @is_with_sleeper(a), not @is_with_sleeper(b)

  spots = List.filled_by(@goats.size, id => {
    if id == a { @goats[b].spot } else if id == b { @goats[a].spot } else { @goats[id].spot }
  })

  @goats = moved_to(@goats, spots)
}

fn moved_to(goats: [Goat], spots: [Spot]) -> List<Goat> {
  List.filled_by(goats.size, id => Goat {
    ..goats[id],
    spot: spots[id],
    leaning_on: if_in_reach(spots, spots[id], goats[id].leaning_on),
    tucking: if_in_reach(spots, spots[id], goats[id].tucking),
    offer_to: offer_if_unmoved(goats, spots, id),
  })
}

fn offer_if_unmoved(goats: [Goat], spots: [Spot], id: GoatId) -> GoatId? {
  friend = try goats[id].offer_to
  if spots[id] == goats[id].spot and spots[friend] == goats[friend].spot { friend } else { none }
}

fn if_in_reach(spots: [Spot], from: Spot, held: GoatId?) -> GoatId? {
  id = try held
  if from.is_beside(spots[id]) { id } else { none }
}

pub fn Herd.lean(edit self, id: GoatId, friend: GoatId) {
  require id < @goats.size, friend < @goats.size, @are_beside(id, friend)
  require @goats[id].role != :asleep

  @goats[id].leaning_on = friend
}

// A goat has room for one kid, so this lets go of any other.
pub fn Herd.tuck(edit self, id: GoatId, kid: GoatId) {
  require id < @goats.size, kid < @goats.size, @are_beside(id, kid)
  require @goats[id].role == :awake, @goats[kid].role == :kid
  proved require @keeper_of(kid) is none

  @goats[id].tucking = kid
}

// This replaces any earlier offer of the goat's.
pub fn Herd.offer_swap(edit self, id: GoatId, friend: GoatId) {
  require id < @goats.size, friend < @goats.size, @are_beside(id, friend)
  require @goats[id].role == :awake, @goats[friend].role != :kid

  @goats[id].offer_to = friend
}

pub fn Herd.untuck(edit self, id: GoatId) {
  require id < @goats.size, @goats[id].role != :asleep

  @goats[id].tucking = none
}

pub fn Herd.stop_leaning(edit self, id: GoatId) {
  require id < @goats.size, @goats[id].role != :asleep

  @goats[id].leaning_on = none
}

pub fn Herd.set_asleep(edit self, id: GoatId, is_asleep: Bool) {
  require id < @goats.size, @goats[id].role != :kid

  @goats[id].role = if is_asleep { :asleep } else { :awake }
}
