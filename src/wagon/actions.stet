// What a player can have their goat do. terms.stet says what the claims' words mean.
part of wagon

pub type Action =
  | shuffle(Side)
  | lean(GoatId)
  | tuck(GoatId)
  | swap(GoatId)
  | stand
  | take_wind
  | take_wind_for(GoatId)
  | shelter
  | bleat

pub type Refusal =
  | no_such_goat
  | herder_asleep
  | wall
  | in_the_way(GoatId)
  | yourself
  | already_leaning(GoatId)
  | no_room_beside(GoatId)
  | not_next_to(GoatId)
  | asleep(GoatId)
  | not_a_kid(GoatId)
  | already_tucked(kid: GoatId, keeper: GoatId)
  | already_standing
  | no_room_to_windward
  | already_to_windward
  | no_shelter
  | already_sheltered

pub fn Wagon.act(edit self, id: GoatId, action: Action) fails Refusal {
  require id < @herd.goats.size, @herd.goats[id].role == :awake

  // A command that isn't refused does what it says.
  claim if succeeds { has_done((old self).herd, @herd, id, action, @wind) }

  // Any goat can be leaned on, asleep or awake, if it's in reach or has room beside it.
  claim if action is :lean(friend) and can_lean((old self).herd, id, friend) { succeeds }

  // Nobody is made to lean, or to tuck in a kid.
  claim every other in 0..@herd.goats.size {
    other == id or starts_no_hold((old self).herd.goats[other], @herd.goats[other])
  }

  // Nobody is made to let go, unless one of the two has moved.
  claim every other in 0..@herd.goats.size {
    other == id
      or (keeps_lean((old self).herd, @herd, other) and keeps_kid((old self).herd, @herd, other))
  }

  // Nobody is shoved. The only other goat that may move is a kid that's tucked in or swapped with,
  // or a player who is awake, and whose own offer is agreed to.
  claim every other, goat in (old self).herd.goats {
    other == id
      or @herd.goats[other].spot == goat.spot
      or (goat.role == :kid and (action == :tuck(other) or action == :swap(other)))
      or (goat.role == :awake and goat.offer_to == id and action == :swap(other))
  }

  // Only a goat's own `swap` makes an offer, and any move by either of the two ends it.
  claim every other in 0..@herd.goats.size {
    (other == id and action is :swap(_)) or offer_lasts_until_move((old self).herd, @herd, other)
  }

  // A neighbour who is willing swaps at once, any other player gets an offer, and the rest is
  // refused.
  claim if action is :swap(friend) {
    if can_swap((old self).herd, id, friend) {
      succeeds and have_swapped((old self).herd, @herd, id, friend)
    } else if can_offer((old self).herd, id, friend) {
      succeeds and has_only_offered((old self).herd, @herd, id, friend)
    } else {
      fails
    }
  }

  // A lone player can tuck in any kid that's on its own, if the floor has room for the two of them.
  claim if action is :tuck(kid) and is_owed_tuck((old self).herd, id, kid) {
    succeeds and @herd.goats[id].tucking == kid
  }

  claim @herd.roles() == (old self).herd.roles()
  claim if fails { identical(self, old self) }

  match action {
    :shuffle(side) => shuffle(edit @herd, id, side)
    :lean(friend) => lean(edit @herd, id, friend, @wind)
    :tuck(kid) => tuck(edit @herd, id, kid, @wind)
    :swap(friend) => swap_places(edit @herd, id, friend)
    :stand => stand(edit @herd, id)
    :take_wind => take_wind(edit @herd, id, @wind)
    :take_wind_for(friend) => take_wind_for(edit @herd, id, friend, @wind)
    :shelter => shelter(edit @herd, id, @wind)
    :bleat => {}
  }

  forget_stale_advice(@herd, edit @told_to_tuck)
}

fn shuffle(edit herd: Herd, id: GoatId, side: Side) fails Refusal {
  require herd.goats[id].role == :awake
  claim disturbs_no_other(old herd, herd, id)

  to = herd.goats[id].spot.next(side) else fail :wall
  if herd.goat_at(to) is some(other) { fail :in_the_way(other) }
  herd.move(id, to)
}

fn lean(edit herd: Herd, id: GoatId, friend: GoatId, wind: Side) fails Refusal {
  require herd.goats[id].role == :awake
  claim disturbs_no_other(old herd, herd, id)

  if friend == id { fail :yourself }
  if herd.goats[id].leaning_on == friend { fail :already_leaning(friend) }
  if not herd.are_beside(id, friend) {
    herd.move(id, spots.beside(herd, id, friend, wind) else fail :no_room_beside(friend))
  }

  herd.lean(id, friend)
}

// The kid comes to the goat if it can, so that the goat keeps its place.
fn tuck(edit herd: Herd, id: GoatId, kid: GoatId, wind: Side) fails Refusal {
  require herd.goats[id].role == :awake

  claim if is_owed_tuck(old herd, id, kid) { succeeds and herd.goats[id].tucking == kid }
  claim offers_last_until_move(old herd, herd)
  claim herd.roles() == (old herd).roles()
  claim every other, goat in (old herd).goats {
    other == id or stays_put(old herd, herd, other) or (goat.role == :kid and other == kid)
  }

  claim every other in 0..herd.goats.size {
    other == id or starts_no_hold((old herd).goats[other], herd.goats[other])
  }

  claim every other in 0..herd.goats.size {
    other == id or (keeps_lean(old herd, herd, other) and keeps_kid(old herd, herd, other))
  }

  if kid == id { fail :yourself }
  if herd.goats[kid].role != :kid { fail :not_a_kid(kid) }
  if herd.keeper_of(kid) is some(keeper) { fail :already_tucked(kid, keeper) }
  if not herd.are_beside(id, kid) {
    is_leaned_on = herd.goats.any(goat => goat.leaning_on == kid)
    if not is_leaned_on and spots.beside(herd, kid, id, wind) is some(spot) {
      herd.move(kid, spot)
    } else {
      go_to_kid(edit herd, id, kid, wind)
    }
  }

  herd.tuck(id, kid)
}

// Sleepers never make way, so a lone player and a boxed-in kid meet wherever there's room for two.
fn go_to_kid(edit herd: Herd, id: GoatId, kid: GoatId, wind: Side) fails Refusal {
  require id < herd.goats.size, kid < herd.goats.size
  require herd.goats[id].role == :awake, herd.goats[kid].role == :kid
  proved require herd.keeper_of(kid) is none, not herd.are_beside(id, kid)
  claim if is_owed_tuck(old herd, id, kid) { succeeds }
  claim if succeeds { herd.are_beside(id, kid) }
  claim offers_last_until_move(old herd, herd)

  if spots.beside(herd, id, kid, wind) is some(spot) { return herd.move(id, spot) }
  if herd.is_anyone_else_awake(id) { fail :no_room_beside(kid) }
  (mine, kids) = spots.for_two(herd, id) else fail :no_room_beside(kid)
  herd.move(kid, kids)
  if mine != herd.goats[id].spot { herd.move(id, mine) }
}

// A kid needs no asking. With a player, this agrees to their offer, or else makes one.
fn swap_places(edit herd: Herd, id: GoatId, friend: GoatId) fails Refusal {
  require herd.goats[id].role == :awake

  if friend == id { fail :yourself }
  if not herd.are_beside(id, friend) { fail :not_next_to(friend) }
  if herd.keeper_of(friend) is some(keeper) and keeper != id {
    fail :already_tucked(friend, keeper)
  }

  is_willing = herd.goats[friend].role == :kid or herd.goats[friend].offer_to == id
  if not is_willing { return herd.offer_swap(id, friend) }
  if herd.goats[friend].role == :asleep { fail :asleep(friend) }
  herd.swap(id, friend)
}

fn stand(edit herd: Herd, id: GoatId) fails Refusal {
  require herd.goats[id].role == :awake
  claim disturbs_no_other(old herd, herd, id)

  if herd.goats[id].leaning_on is none and herd.goats[id].tucking is none { fail :already_standing }
  herd.stop_leaning(id)
  herd.untuck(id)
}

fn take_wind(edit herd: Herd, id: GoatId, wind: Side) fails Refusal {
  require herd.goats[id].role == :awake
  claim disturbs_no_other(old herd, herd, id)
  claim if succeeds { weather.is_exposed(herd, herd.goats[id].spot, wind) }

  to = spots.to_windward(herd, id, wind) else fail :no_room_to_windward
  if to == herd.goats[id].spot { fail :already_to_windward }
  herd.move(id, to)
}

fn take_wind_for(edit herd: Herd, id: GoatId, friend: GoatId, wind: Side) fails Refusal {
  require herd.goats[id].role == :awake
  claim disturbs_no_other(old herd, herd, id)
  claim if succeeds { weather.takes_wind_for(herd, id, friend, wind) }

  if friend == id { fail :yourself }
  if weather.windbreak(herd, friend, wind) == id { fail :already_to_windward }
  herd.move(id, spots.to_windward_of(herd, id, friend, wind) else fail :no_room_to_windward)
}

fn shelter(edit herd: Herd, id: GoatId, wind: Side) fails Refusal {
  require herd.goats[id].role == :awake
  claim disturbs_no_other(old herd, herd, id)
  claim if succeeds { not weather.is_exposed(herd, herd.goats[id].spot, wind) }

  if not weather.is_in_wind(herd, id, wind) { fail :already_sheltered }
  herd.move(id, spots.in_shelter(herd, id, wind) else fail :no_shelter)
}
