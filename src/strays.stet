// The stray kids, which nobody plays: when one turns up, and whom it goes to.
import ./floor { Side }
import ./herd { GoatId, Herd }
import ./spots
import ./weather

// A wagon never needs more kids than it has players.
pub const names = ["Fig", "Pebble", "Mint", "Rivet", "Millet", "Thimble", "Zrig", "Biscuit"]

const players_per_kid = 3

// If anyone is awake, there's a kid that no sleeper has tucked in.
pub spec fn has_company(herd: Herd) -> Bool {
  if herd.goats.any(goat => goat.role == :awake) {
    any kid in 0..herd.goats.size {
      herd.goats[kid].role == :kid and not herd.is_with_sleeper(kid)
    }
  }
}

// The kid isn't tucked in, and is beside the goat or has a free spot there to go to.
pub spec fn can_come_over(herd: Herd, kid: GoatId, id: GoatId) -> Bool {
  herd.is_loose_kid(kid)
    and id < herd.goats.size
    and (herd.are_beside(kid, id) or spots.has_room_beside(herd, id))
}

// A kid is leaning on the goat, or is tucked in with it.
pub spec fn has_kid_close(herd: Herd, id: GoatId) -> Bool {
  (herd.goats.get(id) is some(goat) and goat.tucking is not none)
    or any kid in herd.goats { kid.role == :kid and kid.leaning_on == id }
}

// The goat is the only one awake, and no kid is with it.
pub spec fn is_left_out(herd: Herd, id: GoatId) -> Bool {
  herd.is_alone(id) and not has_kid_close(herd, id)
}

pub fn left_out(herd: Herd) -> GoatId? {
  claim never panics
  claim every id: GoatId { (result == id) == is_left_out(herd, id) }

  id = try herd.goats.find_where(goat => goat.role == :awake)
  if herd.is_anyone_else_awake(id) { return none }
  has_kid = herd.goats[id].tucking is not none
    or herd.goats.any(goat => goat.role == :kid and goat.leaning_on == id)
  if has_kid { none } else { id }
}

// So only other goats, on every side of a lone player, can keep a kid from coming over.
pub proof fn room_is_all_it_takes(herd: Herd, id: GoatId) {
  require has_company(herd), herd.is_alone(id), spots.has_room_beside(herd, id)
  claim has_kid_close(herd, id) or any kid in 0..herd.goats.size { can_come_over(herd, kid, id) }
}

// There's a name for every kid that the players could need, and so there's room on the floor too.
pub spec fn is_within_limits(herd: Herd) -> Bool {
  roles = herd.roles()
  roles.count(role => role == :kid) <= roles.count(role => role != :kid) <= names.size
}

// A kid is never taken from a sleeper, so another turns up for whoever is still awake.
pub fn arrive_if_needed(edit herd: Herd) {
  proved require is_within_limits(herd)
  claim has_company(herd) and is_within_limits(herd)
  claim never panics

  if herd.goats.all(goat => goat.role != :awake) { return }
  kids = herd.kids()
  is_one_free = kids.any(kid => not herd.is_with_sleeper(kid))
  if is_one_free and kids.size * players_per_kid >= herd.player_count() { return }
  if not is_one_free {
    proof sleepers_have_a_kid_each(herd)
  }

  // So there's a player to spare, and this kid has a name.
  prove kids.size < herd.player_count()
  _ = herd.add(names[kids.size], :kid, spots.for_newcomer(herd))
}

// A sleeper holds one kid at most, so if sleepers have them all, there are no more kids than
// sleepers.
proof fn sleepers_have_a_kid_each(herd: Herd) {
  require every kid in herd.kids() { herd.is_with_sleeper(kid) }
  claim herd.kids().size <= herd.goats.count(goat => goat.role == :asleep)

  sleepers = herd.goats.filter(goat => goat.role == :asleep)
  pigeonhole(herd.kids(), kid => some(kid), sleepers.map(goat => goat.tucking))
}

// Has a kid that's on its own go and lean on someone, and returns whom.
pub fn seek_company(edit herd: Herd, kid: GoatId, wind: Side) -> GoatId? {
  require kid < herd.goats.size, herd.goats[kid].role == :kid
  claim never panics
  claim herd.roles() == (old herd).roles()
  claim if has_company(old herd) { has_company(herd) }

  // No other goat moves, loses an offer, or stops leaning unless this kid has walked off.
  claim every id, goat in (old herd).goats {
    herd.goats[id].offer_to == goat.offer_to and (id == kid or herd.goats[id].spot == goat.spot)
  }

  claim every id, goat in (old herd).goats {
    id == kid
      or herd.goats[id].leaning_on == goat.leaning_on
      or (goat.leaning_on == kid and herd.goats[kid].spot != (old herd).goats[kid].spot)
  }

  // It goes to a lone player if it can, and it disturbs neither that player nor the other kids.
  claim every id in 0..herd.goats.size {
    if (old herd).is_alone(id) {
      (if can_come_over(old herd, kid, id) or has_kid_close(old herd, id) {
        has_kid_close(herd, id)
      })
        and herd.is_alone(id)
        and every other in 0..herd.goats.size {
          if can_come_over(old herd, other, id) {
            can_come_over(herd, other, id) or has_kid_close(herd, id)
          }
        }
    }
  }

  if herd.keeper_of(kid) is not none { return none }
  friend = try choose_friend(herd, kid, wind)
  if herd.goats[kid].leaning_on is some(current) {
    if herd.goats[current].role == :awake or herd.goats[friend].role == :asleep { return none }
  }

  if not herd.are_beside(kid, friend) { herd.move(kid, try spots.beside(herd, kid, friend, wind)) }
  herd.lean(kid, friend)
  friend
}

// Prefers a player who is awake, then one who is leaning on the kid, and then the coldest.
fn choose_friend(herd: Herd, kid: GoatId, wind: Side) -> GoatId? {
  require kid < herd.goats.size
  claim never panics
  claim if result is some(id) { id < herd.goats.size and herd.goats[id].role != :kid }
  claim every id in 0..herd.goats.size {
    if herd.is_alone(id) and can_come_over(herd, kid, id) { result == id }
  }

  herd.ids()
    .filter(id => herd.goats[id].role != :kid)
    .filter(id => herd.are_beside(kid, id) or spots.beside(herd, kid, id, wind) is not none)
    .min_by(
      id => (
        herd.goats[id].role != :awake,
        herd.goats[id].leaning_on != kid,
        Int(weather.warmth(herd, id, wind)),
        herd.steps_between(kid, id),
      )
    )
}
