// One wagon: what always holds of it, and how its players board, fall asleep and wake. Its parts
// have the commands and the passing night.
part wagon/actions, wagon/advice, wagon/finding, wagon/minute, wagon/terms, wagon/wandering

import ./desert { Sight }
import ./dust { Dust, records_herd, records_shelter, records_wind }
import ./floor { Side }
import ./herd { Goat, GoatId, Herd }
import ./names
import ./night { Minute }
import ./spots
import ./strays
import ./weather

pub const max_players = 8

// Something that the wagon's goats would notice.
pub type Event =
  | boarded(GoatId)
  | fell_asleep(GoatId)
  | woke(GoatId)
  | acted(GoatId, Action)
  | departed
  | wind_shifted
  | passed(Sight)
  | wriggled_out(GoatId)
  | cant_get_through(kid: GoatId, player: GoatId)

pub type Wagon {
  pub readonly herd: Herd,
  pub readonly dust: Dust,
  pub readonly wind: Side,
  // A lone player who has been told, and has been left out ever since.
  told_to_tuck: GoatId? = none,
}
  claim strays.has_company(@herd)
  claim strays.is_within_limits(@herd)
  // Only time changes a coat.
  claim every method except [pass_minute] { identical(@dust, (old self).dust) }
  // Only a command moves a player, or has one take hold of anybody.
  claim every method except [act] { leaves_players_be((old self).herd, @herd) }
  // Only a command makes an offer or ends one, so it has no time limit.
  claim every method except [act] { keeps_offers((old self).herd, @herd) }
  // Advice to tuck is remembered for just as long as its player is left out.
  claim if @told_to_tuck is some(id) { strays.is_left_out(@herd, id) }
  claim every method {
    if (old self).told_to_tuck is some(id) and strays.is_left_out(@herd, id) { @told_to_tuck == id }
  }
  claim every method except [pass_minute] {
    @told_to_tuck is none or @told_to_tuck == (old self).told_to_tuck
  }

pub fn Wagon.new(minute: Minute, wind: Side) -> Wagon {
  Wagon { herd: Herd(), dust: Dust(minute), wind }
}

pub fn Wagon.has_room(self) -> Bool { @herd.player_count() < max_players }

pub fn Wagon.board(edit self, name: Str) -> GoatId {
  require @has_room()
  claim never panics

  // Boarding disturbs nobody.
  claim every other, goat in (old self).herd.goats { @herd.goats[other] == goat }

  id = @herd.add(name, :awake, spots.for_newcomer(@herd))
  review_company(edit @herd, edit @told_to_tuck)
  id
}

pub fn Wagon.fall_asleep(edit self, id: GoatId) {
  require id < @herd.goats.size, @herd.goats[id].role != :kid
  claim never panics

  // Falling asleep moves nobody, and ends no lean or tuck.
  claim every other, goat in (old self).herd.goats {
    @herd.goats[other] == if other == id { Goat { ..goat, role: :asleep } } else { goat }
  }

  // Nobody loses their shelter by it, whichever way the wind turns.
  claim every goat in (old self).herd.goats {
    every wind: Side {
      if weather.is_exposed(@herd, goat.spot, wind) {
        weather.is_exposed((old self).herd, goat.spot, wind)
      }
    }
  }

  @herd.set_asleep(id, true)
  review_company(edit @herd, edit @told_to_tuck)
}

pub fn Wagon.wake(edit self, id: GoatId) {
  require id < @herd.goats.size, @herd.goats[id].role != :kid
  claim never panics

  // Waking moves nobody, and ends no lean or tuck.
  claim every other, goat in (old self).herd.goats {
    @herd.goats[other] == if other == id { Goat { ..goat, role: :awake } } else { goat }
  }

  @herd.set_asleep(id, false)
  review_company(edit @herd, edit @told_to_tuck)
}

// A change in who is awake may call for another kid, or leave a lone player alone no longer. This
// can't be a method, since Wagon's claims only hold again once it's done.
fn review_company(edit herd: Herd, edit told_to_tuck: GoatId?) {
  proved require strays.is_within_limits(herd)

  strays.arrive_if_needed(edit herd)
  forget_stale_advice(herd, edit told_to_tuck)
}
