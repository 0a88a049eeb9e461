// What the words in the wagon's claims mean. None of this runs, and it's kept apart from the code
// that it judges, even where the two look alike.
part of wagon

// ---- What a command does, and when it can't be refused. These are for `Wagon.act`.

spec fn has_done(before: Herd, after: Herd, id: GoatId, action: Action, wind: Side) -> Bool {
  id < before.goats.size and id < after.goats.size and match action {
    :shuffle(side) => before.goats[id].spot.next(side) == after.goats[id].spot
    :lean(friend) => after.goats[id].leaning_on == friend
    :tuck(kid) => after.goats[id].tucking == kid
    :swap(friend) =>
      has_only_offered(before, after, id, friend) or have_swapped(before, after, id, friend)
    :stand => after.goats[id].leaning_on is none and after.goats[id].tucking is none
    :take_wind => weather.is_exposed(after, after.goats[id].spot, wind)
    :take_wind_for(friend) => weather.takes_wind_for(after, id, friend, wind)
    :shelter => not weather.is_exposed(after, after.goats[id].spot, wind)
    :bleat => true
  }
}

spec fn can_lean(herd: Herd, id: GoatId, friend: GoatId) -> Bool {
  id < herd.goats.size
    and friend < herd.goats.size
    and friend != id
    and herd.goats[id].leaning_on != friend
    and (herd.are_beside(id, friend) or spots.has_room_beside(herd, friend))
}

spec fn can_swap(herd: Herd, id: GoatId, friend: GoatId) -> Bool {
  are_neighbours(herd, id, friend) and match herd.goats[friend].role {
    :kid => every other, goat in herd.goats { other == id or goat.tucking != friend }
    :awake => herd.goats[friend].offer_to == id
    :asleep => false
  }
}

// Each of the two has taken the other's place, and nobody else has moved.
spec fn have_swapped(before: Herd, after: Herd, a: GoatId, b: GoatId) -> Bool {
  has_taken_place(before, after, a, b)
    and has_taken_place(before, after, b, a)
    and every id in 0..before.goats.size { id == a or id == b or stays_put(before, after, id) }
}

// The goat is on its friend's spot, holds the friend as before, and has no offer left to use again.
spec fn has_taken_place(before: Herd, after: Herd, id: GoatId, friend: GoatId) -> Bool {
  was = before.goats.get(id) else return false
  now = after.goats.get(id) else return false
  now.spot == before.goats.get(friend)?.spot
    and (now.leaning_on == friend) == (was.leaning_on == friend)
    and (now.tucking == friend) == (was.tucking == friend)
    and now.offer_to is none
}

spec fn can_offer(herd: Herd, id: GoatId, friend: GoatId) -> Bool {
  are_neighbours(herd, id, friend)
    and herd.goats[friend].role != :kid
    and herd.goats[friend].offer_to != id
}

spec fn has_only_offered(before: Herd, after: Herd, id: GoatId, friend: GoatId) -> Bool {
  after.goats.size == before.goats.size and every other, goat in before.goats {
    after.goats[other] == if other == id { Goat { ..goat, offer_to: friend } } else { goat }
  }
}

spec fn are_neighbours(herd: Herd, a: GoatId, b: GoatId) -> Bool {
  a < herd.goats.size and b < herd.goats.size and herd.are_beside(a, b)
}

spec fn is_owed_tuck(herd: Herd, id: GoatId, kid: GoatId) -> Bool {
  herd.is_alone(id) and herd.is_loose_kid(kid) and spots.has_room_for_two(herd, id, kid)
}

// ---- What a change leaves alone.

spec fn stays_put(before: Herd, after: Herd, id: GoatId) -> Bool {
  id < before.goats.size and id < after.goats.size and after.goats[id].spot == before.goats[id].spot
}

spec fn starts_no_hold(before: Goat, after: Goat) -> Bool {
  (after.leaning_on is none or after.leaning_on == before.leaning_on)
    and (after.tucking is none or after.tucking == before.tucking)
}

// The goat still leans on its friend, if neither has moved.
spec fn keeps_lean(before: Herd, after: Herd, id: GoatId) -> Bool {
  if stays_put(before, after, id) and before.goats[id].leaning_on is some(friend) {
    after.goats[id].leaning_on == friend or not stays_put(before, after, friend)
  }
}

// The goat still has its kid tucked in. That kid never moves for anybody else.
spec fn keeps_kid(before: Herd, after: Herd, id: GoatId) -> Bool {
  if stays_put(before, after, id) and before.goats[id].tucking is some(kid) {
    after.goats[id].tucking == kid
  }
}

// The goat has made no new offer, and its old one stands if and only if neither goat has moved.
spec fn offer_lasts_until_move(before: Herd, after: Herd, id: GoatId) -> Bool {
  id < before.goats.size and id < after.goats.size and match before.goats[id].offer_to {
    some(friend) if stays_put(before, after, id) and stays_put(before, after, friend) => {
      after.goats[id].offer_to == friend
    }
    else => after.goats[id].offer_to is none
  }
}

spec fn offers_last_until_move(before: Herd, after: Herd) -> Bool {
  every id in 0..after.goats.size { offer_lasts_until_move(before, after, id) }
}

spec fn keeps_offers(before: Herd, after: Herd) -> Bool {
  every id, goat in after.goats {
    if id < before.goats.size {
      goat.offer_to == before.goats[id].offer_to
    } else {
      goat.offer_to is none
    }
  }
}

spec fn disturbs_no_other(before: Herd, after: Herd, id: GoatId) -> Bool {
  after.roles() == before.roles()
    and offers_last_until_move(before, after)
    and every other in 0..before.goats.size {
      if other != id {
        stays_put(before, after, other)
          and starts_no_hold(before.goats[other], after.goats[other])
          and keeps_lean(before, after, other)
          and keeps_kid(before, after, other)
      }
    }
}

spec fn leaves_players_be(before: Herd, after: Herd) -> Bool {
  before.goats.size <= after.goats.size and every id, goat in before.goats {
    goat.role == :kid
      or (after.goats[id].spot == goat.spot and starts_no_hold(goat, after.goats[id]))
  }
}

// ---- What time does. These are for `Wagon.pass_minute`.

spec fn players_keep_leans(before: Herd, after: Herd) -> Bool {
  every id, goat in before.goats { goat.role == :kid or keeps_lean(before, after, id) }
}

spec fn do_kids_seek_company(minute: Minute, sight: Sight?) -> Bool {
  minute % 20 == 0 and minute < night.length and sight is none
}

spec fn reaches_lone_player(before: Herd, after: Herd) -> Bool {
  every id in 0..before.goats.size {
    every kid in 0..before.goats.size {
      if before.is_alone(id) and strays.can_come_over(before, kid, id) {
        strays.has_kid_close(after, id)
      }
    }
  }
}
