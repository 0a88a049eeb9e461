// One wagon: what its goats can do, and what happens as the night passes.
import unicode
import ./desert { Sight }
import ./dust { Dust, records_herd, records_shelter, records_wind }
import ./floor { Side }
import ./herd { Goat, GoatId, Herd }
import ./night { Minute }
import ./spots
import ./strays
import ./weather

pub const max_players = 8
const kid_patience = 20  // How many minutes apart a kid on its own looks for company.

pub type Action =
  | shuffle(Side)
  | lean(GoatId)
  | tuck(GoatId)
  | swap(GoatId)
  | stand
  | take_wind
  | take_wind_for(GoatId)
  | shelter
  | bleat

// Something that the wagon's goats would notice.
pub type Event =
  | boarded(GoatId)
  | fell_asleep(GoatId)
  | woke(GoatId)
  | acted(GoatId, Action)
  | departed
  | wind_shifted
  | passed(Sight)
  | wriggled_out(GoatId)
  | cant_get_through(kid: GoatId, player: GoatId)

pub type Refusal =
  | no_such_goat
  | herder_asleep
  | wall
  | in_the_way(GoatId)
  | yourself
  | already_leaning(GoatId)
  | no_room_beside(GoatId)
  | not_next_to(GoatId)
  | asleep(GoatId)
  | not_a_kid(GoatId)
  | already_tucked(kid: GoatId, keeper: GoatId)
  | already_standing
  | no_room_to_windward
  | already_to_windward
  | no_shelter
  | already_sheltered

pub type Wagon {
  pub readonly herd: Herd,
  pub readonly dust: Dust,
  pub readonly wind: Side,
  // A lone player who has been told, and has been left out ever since.
  told_to_tuck: GoatId? = none,
}
  claim strays.has_company(@herd)
  claim strays.is_within_limits(@herd)
  // Only time changes a coat.
  claim every method except [pass_minute] { identical(@dust, (old self).dust) }
  // Only a command moves a player, or has one take hold of anybody.
  claim every method except [act] { leaves_players_be((old self).herd, @herd) }
  // Only a command makes an offer or ends one, so it has no time limit.
  claim every method except [act] { keeps_offers((old self).herd, @herd) }
  // Advice to tuck is remembered for just as long as its player is left out.
  claim if @told_to_tuck is some(id) { strays.is_left_out(@herd, id) }
  claim every method {
    if (old self).told_to_tuck is some(id) and strays.is_left_out(@herd, id) { @told_to_tuck == id }
  }
  claim every method except [pass_minute] {
    @told_to_tuck is none or @told_to_tuck == (old self).told_to_tuck
  }

spec fn leaves_players_be(before: Herd, after: Herd) -> Bool {
  before.goats.size <= after.goats.size and every id, goat in before.goats {
    goat.role == :kid
      or (after.goats[id].spot == goat.spot and starts_no_hold(goat, after.goats[id]))
  }
}

spec fn starts_no_hold(before: Goat, after: Goat) -> Bool {
  (after.leaning_on is none or after.leaning_on == before.leaning_on)
    and (after.tucking is none or after.tucking == before.tucking)
}

// The goat still leans on its friend, if neither has moved.
spec fn keeps_lean(before: Herd, after: Herd, id: GoatId) -> Bool {
  if stays_put(before, after, id) and before.goats[id].leaning_on is some(friend) {
    after.goats[id].leaning_on == friend or not stays_put(before, after, friend)
  }
}

// The goat still has its kid tucked in. That kid never moves for anybody else.
spec fn keeps_kid(before: Herd, after: Herd, id: GoatId) -> Bool {
  if stays_put(before, after, id) and before.goats[id].tucking is some(kid) {
    after.goats[id].tucking == kid
  }
}

spec fn keeps_offers(before: Herd, after: Herd) -> Bool {
  every id, goat in after.goats {
    if id < before.goats.size {
      goat.offer_to == before.goats[id].offer_to
    } else {
      goat.offer_to is none
    }
  }
}

// The goat has made no new offer, and its old one stands if and only if neither goat has moved.
spec fn offer_lasts_until_move(before: Herd, after: Herd, id: GoatId) -> Bool {
  id < before.goats.size and id < after.goats.size and match before.goats[id].offer_to {
    some(friend) if stays_put(before, after, id) and stays_put(before, after, friend) => {
      after.goats[id].offer_to == friend
    }
    else => after.goats[id].offer_to is none
  }
}

spec fn offers_last_until_move(before: Herd, after: Herd) -> Bool {
  every id in 0..after.goats.size { offer_lasts_until_move(before, after, id) }
}

spec fn stays_put(before: Herd, after: Herd, id: GoatId) -> Bool {
  id < before.goats.size and id < after.goats.size and after.goats[id].spot == before.goats[id].spot
}

fn if_left_out(herd: Herd, id: GoatId?) -> GoatId? {
  claim never panics
  claim result == if id is some(player) and strays.is_left_out(herd, player) { id } else { none }

  if strays.left_out(herd) == id { id } else { none }
}

pub fn Wagon.new(minute: Minute, wind: Side) -> Wagon {
  Wagon { herd: Herd(), dust: Dust(minute), wind }
}

pub fn Wagon.has_room(self) -> Bool { @herd.player_count() < max_players }

// Returns the goat that `me` means by this key from `unicode.name_key`.
pub fn Wagon.named(self, me: GoatId, key: Str) -> GoatId fails Refusal {
  if key is "me" | "myself" { return me }
  if key == "kid" { return @nearest_kid(me) }
  if key == "herder" { fail :herder_asleep }
  @goat_called(key) else fail :no_such_goat
}

pub fn Wagon.goat_called(self, key: Str) -> GoatId? {
  @herd.goats.find_where(goat => unicode.name_key(goat.name) == key)
}

// Returns whom `me` leans on if they don't say: the nearest player, or else a kid.
pub fn Wagon.nearest_friend(self, me: GoatId) -> GoatId {
  @herd.ids()
      .filter(id => id != me)
      .min_by(id => (@herd.goats[id].role == :kid, @herd.steps_between(me, id)))
    else panic("a player always has a kid for company")
}

// Returns the nearest kid that isn't tucked in, or if they all are, the nearest.
pub fn Wagon.nearest_kid(self, me: GoatId) -> GoatId {
  require me < @herd.goats.size, @herd.goats[me].role == :awake
  claim never panics
  claim if @herd.is_alone(me) and @herd.goats[me].tucking is none { @herd.is_loose_kid(result) }

  @herd.kids().min_by(id => (@herd.keeper_of(id) is not none, @herd.steps_between(me, id)))
    else panic("a player always has a kid for company")
}

pub fn Wagon.nearest_shivering_kid(self, me: GoatId) -> GoatId? {
  @herd.kids()
    .filter(id => weather.warmth(@herd, id, @wind) == :shivering)
    .min_by(id => @herd.steps_between(me, id))
}

pub fn Wagon.board(edit self, name: Str) -> GoatId {
  require @has_room()
  claim never panics

  // Boarding disturbs nobody.
  claim every other, goat in (old self).herd.goats { @herd.goats[other] == goat }

  id = @herd.add(name, :awake, spots.for_newcomer(@herd))
  strays.arrive_if_needed(edit @herd)
  @told_to_tuck = if_left_out(@herd, @told_to_tuck)
  id
}

pub fn Wagon.fall_asleep(edit self, id: GoatId) {
  require id < @herd.goats.size, @herd.goats[id].role != :kid
  claim never panics

  // Falling asleep moves nobody, and ends no lean or tuck.
  claim every other, goat in (old self).herd.goats {
    @herd.goats[other] == if other == id { Goat { ..goat, role: :asleep } } else { goat }
  }

  // Nobody loses their shelter by it, whichever way the wind turns.
  claim every goat in (old self).herd.goats {
    every wind: Side {
      if weather.is_exposed(@herd, goat.spot, wind) {
        weather.is_exposed((old self).herd, goat.spot, wind)
      }
    }
  }

  @herd.set_asleep(id, true)
  strays.arrive_if_needed(edit @herd)
  @told_to_tuck = if_left_out(@herd, @told_to_tuck)
}

pub fn Wagon.wake(edit self, id: GoatId) {
  require id < @herd.goats.size, @herd.goats[id].role != :kid
  claim never panics

  // Waking moves nobody, and ends no lean or tuck.
  claim every other, goat in (old self).herd.goats {
    @herd.goats[other] == if other == id { Goat { ..goat, role: :awake } } else { goat }
  }

  @herd.set_asleep(id, false)
  strays.arrive_if_needed(edit @herd)
  @told_to_tuck = if_left_out(@herd, @told_to_tuck)
}

pub fn Wagon.act(edit self, id: GoatId, action: Action) fails Refusal {
  require id < @herd.goats.size, @herd.goats[id].role == :awake

  // A command that isn't refused does what it says.
  claim if succeeds { has_done((old self).herd, @herd, id, action, @wind) }

  // Any goat can be leaned on, asleep or awake, if it's in reach or has room beside it.
  claim if action is :lean(friend) and can_lean((old self).herd, id, friend) { succeeds }

  // Nobody is made to lean, or to tuck in a kid.
  claim every other in 0..@herd.goats.size {
    other == id or starts_no_hold((old self).herd.goats[other], @herd.goats[other])
  }

  // Nobody is made to let go, unless one of the two has moved.
  claim every other in 0..@herd.goats.size {
    other == id
      or (keeps_lean((old self).herd, @herd, other) and keeps_kid((old self).herd, @herd, other))
  }

  // Nobody is shoved. The only other goat that may move is a kid that's tucked in or swapped with,
  // or a player who is awake, and whose own offer is agreed to.
  claim every other, goat in (old self).herd.goats {
    other == id
      or @herd.goats[other].spot == goat.spot
      or (goat.role == :kid and (action == :tuck(other) or action == :swap(other)))
      or (goat.role == :awake and goat.offer_to == id and action == :swap(other))
  }

  // Only a goat's own `swap` makes an offer, and any move by either of the two ends it.
  claim every other in 0..@herd.goats.size {
    (other == id and action is :swap(_)) or offer_lasts_until_move((old self).herd, @herd, other)
  }

  // A neighbour who is willing swaps at once, any other player gets an offer, and the rest is
  // refused.
  claim if action is :swap(friend) {
    if can_swap((old self).herd, id, friend) {
      succeeds and have_swapped((old self).herd, @herd, id, friend)
    } else if can_offer((old self).herd, id, friend) {
      succeeds and has_only_offered((old self).herd, @herd, id, friend)
    } else {
      fails
    }
  }

  // A lone player can tuck in any kid that's on its own, if the floor has room for the two of them.
  claim if action is :tuck(kid) and is_owed_tuck((old self).herd, id, kid) {
    succeeds and @herd.goats[id].tucking == kid
  }

  claim @herd.roles() == (old self).herd.roles()
  claim if fails { identical(self, old self) }

  match action {
    :shuffle(side) => shuffle(edit @herd, id, side)
    :lean(friend) => lean(edit @herd, id, friend, @wind)
    :tuck(kid) => tuck(edit @herd, id, kid, @wind)
    :swap(friend) => swap_places(edit @herd, id, friend)
    :stand => stand(edit @herd, id)
    :take_wind => take_wind(edit @herd, id, @wind)
    :take_wind_for(friend) => take_wind_for(edit @herd, id, friend, @wind)
    :shelter => shelter(edit @herd, id, @wind)
    :bleat => {}
  }

  @told_to_tuck = if_left_out(@herd, @told_to_tuck)
}

spec fn has_done(before: Herd, after: Herd, id: GoatId, action: Action, wind: Side) -> Bool {
  id < before.goats.size and id < after.goats.size and match action {
    :shuffle(side) => before.goats[id].spot.next(side) == after.goats[id].spot
    :lean(friend) => after.goats[id].leaning_on == friend
    :tuck(kid) => after.goats[id].tucking == kid
    :swap(friend) =>
      has_only_offered(before, after, id, friend) or have_swapped(before, after, id, friend)
    :stand => after.goats[id].leaning_on is none and after.goats[id].tucking is none
    :take_wind => weather.is_exposed(after, after.goats[id].spot, wind)
    :take_wind_for(friend) => weather.takes_wind_for(after, id, friend, wind)
    :shelter => not weather.is_exposed(after, after.goats[id].spot, wind)
    :bleat => true
  }
}

// Each of the two has taken the other's place, and nobody else has moved.
spec fn have_swapped(before: Herd, after: Herd, a: GoatId, b: GoatId) -> Bool {
  has_taken_place(before, after, a, b)
    and has_taken_place(before, after, b, a)
    and every id in 0..before.goats.size { id == a or id == b or stays_put(before, after, id) }
}

// The goat is on its friend's spot, holds the friend as before, and has no offer left to use again.
spec fn has_taken_place(before: Herd, after: Herd, id: GoatId, friend: GoatId) -> Bool {
  was = before.goats.get(id) else return false
  now = after.goats.get(id) else return false
  now.spot == before.goats.get(friend)?.spot
    and (now.leaning_on == friend) == (was.leaning_on == friend)
    and (now.tucking == friend) == (was.tucking == friend)
    and now.offer_to is none
}

spec fn has_only_offered(before: Herd, after: Herd, id: GoatId, friend: GoatId) -> Bool {
  after.goats.size == before.goats.size and every other, goat in before.goats {
    after.goats[other] == if other == id { Goat { ..goat, offer_to: friend } } else { goat }
  }
}

spec fn can_swap(herd: Herd, id: GoatId, friend: GoatId) -> Bool {
  are_neighbours(herd, id, friend) and match herd.goats[friend].role {
    :kid => every other, goat in herd.goats { other == id or goat.tucking != friend }
    :awake => herd.goats[friend].offer_to == id
    :asleep => false
  }
}

spec fn can_offer(herd: Herd, id: GoatId, friend: GoatId) -> Bool {
  are_neighbours(herd, id, friend)
    and herd.goats[friend].role != :kid
    and herd.goats[friend].offer_to != id
}

spec fn are_neighbours(herd: Herd, a: GoatId, b: GoatId) -> Bool {
  a < herd.goats.size and b < herd.goats.size and herd.are_beside(a, b)
}

spec fn can_lean(herd: Herd, id: GoatId, friend: GoatId) -> Bool {
  id < herd.goats.size
    and friend < herd.goats.size
    and friend != id
    and herd.goats[id].leaning_on != friend
    and (herd.are_beside(id, friend) or spots.has_room_beside(herd, friend))
}

spec fn is_owed_tuck(herd: Herd, id: GoatId, kid: GoatId) -> Bool {
  herd.is_alone(id) and herd.is_loose_kid(kid) and spots.has_room_for_two(herd, id, kid)
}

spec fn disturbs_no_other(before: Herd, after: Herd, id: GoatId) -> Bool {
  after.roles() == before.roles()
    and offers_last_until_move(before, after)
    and every other in 0..before.goats.size {
      if other != id {
        stays_put(before, after, other)
          and starts_no_hold(before.goats[other], after.goats[other])
          and keeps_lean(before, after, other)
          and keeps_kid(before, after, other)
      }
    }
}

fn shuffle(edit herd: Herd, id: GoatId, side: Side) fails Refusal {
  require herd.goats[id].role == :awake
  claim disturbs_no_other(old herd, herd, id)

  to = herd.goats[id].spot.next(side) else fail :wall
  if herd.goat_at(to) is some(other) { fail :in_the_way(other) }
  herd.move(id, to)
}

fn lean(edit herd: Herd, id: GoatId, friend: GoatId, wind: Side) fails Refusal {
  require herd.goats[id].role == :awake
  claim disturbs_no_other(old herd, herd, id)

  if friend == id { fail :yourself }
  if herd.goats[id].leaning_on == friend { fail :already_leaning(friend) }
  if not herd.are_beside(id, friend) {
    herd.move(id, spots.beside(herd, id, friend, wind) else fail :no_room_beside(friend))
  }

  herd.lean(id, friend)
}

// The kid comes to the goat if it can, so that the goat keeps its place.
fn tuck(edit herd: Herd, id: GoatId, kid: GoatId, wind: Side) fails Refusal {
  require herd.goats[id].role == :awake

  claim if is_owed_tuck(old herd, id, kid) { succeeds and herd.goats[id].tucking == kid }
  claim offers_last_until_move(old herd, herd)
  claim herd.roles() == (old herd).roles()
  claim every other, goat in (old herd).goats {
    other == id or stays_put(old herd, herd, other) or (goat.role == :kid and other == kid)
  }

  claim every other in 0..herd.goats.size {
    other == id or starts_no_hold((old herd).goats[other], herd.goats[other])
  }

  claim every other in 0..herd.goats.size {
    other == id or (keeps_lean(old herd, herd, other) and keeps_kid(old herd, herd, other))
  }

  if kid == id { fail :yourself }
  if herd.goats[kid].role != :kid { fail :not_a_kid(kid) }
  if herd.keeper_of(kid) is some(keeper) { fail :already_tucked(kid, keeper) }
  if not herd.are_beside(id, kid) {
    is_leaned_on = herd.goats.any(goat => goat.leaning_on == kid)
    if not is_leaned_on and spots.beside(herd, kid, id, wind) is some(spot) {
      herd.move(kid, spot)
    } else {
      go_to_kid(edit herd, id, kid, wind)
    }
  }

  herd.tuck(id, kid)
}

// Sleepers never make way, so a lone player and a boxed-in kid meet wherever there's room for two.
fn go_to_kid(edit herd: Herd, id: GoatId, kid: GoatId, wind: Side) fails Refusal {
  require id < herd.goats.size, kid < herd.goats.size
  require herd.goats[id].role == :awake, herd.goats[kid].role == :kid
  proved require herd.keeper_of(kid) is none, not herd.are_beside(id, kid)
  claim if is_owed_tuck(old herd, id, kid) { succeeds }
  claim if succeeds { herd.are_beside(id, kid) }
  claim offers_last_until_move(old herd, herd)

  if spots.beside(herd, id, kid, wind) is some(spot) { return herd.move(id, spot) }
  if herd.ids().any(other => other != id and herd.goats[other].role == :awake) {
    fail :no_room_beside(kid)
  }

  (mine, kids) = spots.for_two(herd, id) else fail :no_room_beside(kid)
  herd.move(kid, kids)
  if mine != herd.goats[id].spot { herd.move(id, mine) }
}

// A kid needs no asking. With a player, this agrees to their offer, or else makes one.
fn swap_places(edit herd: Herd, id: GoatId, friend: GoatId) fails Refusal {
  require herd.goats[id].role == :awake

  if friend == id { fail :yourself }
  if not herd.are_beside(id, friend) { fail :not_next_to(friend) }
  if herd.keeper_of(friend) is some(keeper) and keeper != id {
    fail :already_tucked(friend, keeper)
  }

  is_willing = herd.goats[friend].role == :kid or herd.goats[friend].offer_to == id
  if not is_willing { return herd.offer_swap(id, friend) }
  if herd.goats[friend].role == :asleep { fail :asleep(friend) }
  herd.swap(id, friend)
}

fn stand(edit herd: Herd, id: GoatId) fails Refusal {
  require herd.goats[id].role == :awake
  claim disturbs_no_other(old herd, herd, id)

  if herd.goats[id].leaning_on is none and herd.goats[id].tucking is none { fail :already_standing }
  herd.stand(id)
  herd.untuck(id)
}

fn take_wind(edit herd: Herd, id: GoatId, wind: Side) fails Refusal {
  require herd.goats[id].role == :awake
  claim disturbs_no_other(old herd, herd, id)
  claim if succeeds { weather.is_exposed(herd, herd.goats[id].spot, wind) }

  to = spots.to_windward(herd, id, wind) else fail :no_room_to_windward
  if to == herd.goats[id].spot { fail :already_to_windward }
  herd.move(id, to)
}

fn take_wind_for(edit herd: Herd, id: GoatId, friend: GoatId, wind: Side) fails Refusal {
  require herd.goats[id].role == :awake
  claim disturbs_no_other(old herd, herd, id)
  claim if succeeds { weather.takes_wind_for(herd, id, friend, wind) }

  if friend == id { fail :yourself }
  if weather.windbreak(herd, friend, wind) == id { fail :already_to_windward }
  herd.move(id, spots.to_windward_of(herd, id, friend, wind) else fail :no_room_to_windward)
}

fn shelter(edit herd: Herd, id: GoatId, wind: Side) fails Refusal {
  require herd.goats[id].role == :awake
  claim disturbs_no_other(old herd, herd, id)
  claim if succeeds { not weather.is_exposed(herd, herd.goats[id].spot, wind) }

  if not weather.is_in_wind(herd, id, wind) { fail :already_sheltered }
  herd.move(id, spots.in_shelter(herd, id, wind) else fail :no_shelter)
}

// Settles a minute's dust. `wind` is how it blows from then on.
pub fn Wagon.pass_minute(edit self, wind: Side, sight: Sight? = none) -> List<Event> {
  require not @dust.is_morning()

  // This runs in the clock's task, where a panic would end the server.
  claim never panics

  claim records_herd((old self).dust, @dust, (old self).herd)
  claim records_shelter((old self).dust, @dust, (old self).herd, (old self).wind)
  claim records_wind((old self).dust, @dust, (old self).herd, (old self).wind)

  // Time wakes nobody, and ends no player's lean unless a kid walks out from under it.
  claim @herd.roles() == (old self).herd.roles()
  claim players_keep_leans((old self).herd, @herd)

  // Every 20 minutes, unless a sight is passing, a kid that can come over to a lone player does.
  claim if do_kids_seek_company(@dust.minute, sight) { reaches_lone_player((old self).herd, @herd) }

  // If none has, the player is told of the kid that `tuck` would get, unless they've been told.
  claim every id: GoatId {
    every kid: GoatId {
      result.has(:cant_get_through(kid, id))
        == (do_kids_seek_company(@dust.minute, sight)
          and (old self).told_to_tuck != id
          and strays.is_left_out(@herd, id)
          and kid == @nearest_kid(id)
          and is_owed_tuck(@herd, id, kid))
    }
  }

  // A player counts as told if and only if they really have been.
  claim every id: GoatId {
    if (old self).told_to_tuck != id {
      (@told_to_tuck == id) == any kid: GoatId { result.has(:cant_get_through(kid, id)) }
    }
  }

  @dust.pass_minute(@herd, @wind)
  var events = List<Event>()

  // A lean that began now would be told, but leave no mark.
  if @dust.is_morning() { return events }
  if wind != @wind { events.push(:wind_shifted) }
  @wind = wind
  if sight is some(seen) {
    events.push(:passed(seen))
    if seen.is_exciting { events.append(let_kids_look(edit @herd)) }
  } else if @dust.minute % kid_patience == 0 {
    events.append(let_kids_wander(edit @herd, wind))
    @told_to_tuck = if_left_out(@herd, @told_to_tuck)
    if @tuck_to_suggest() is some((id, kid)) {
      events.push(:cant_get_through(kid, id))
      @told_to_tuck = id
    }
  }

  events
}

// Returns a player who is left out and hasn't been told so, and the kid that their `tuck` would
// get.
fn Wagon.tuck_to_suggest(self) -> (GoatId, GoatId)? {
  claim never panics
  claim every id: GoatId {
    every kid: GoatId {
      (result == (id, kid))
        == (@told_to_tuck != id
          and strays.is_left_out(@herd, id)
          and kid == @nearest_kid(id)
          and is_owed_tuck(@herd, id, kid))
    }
  }

  id = try strays.left_out(@herd)
  if @told_to_tuck == id { return none }
  kid = @nearest_kid(id)
  if spots.can_meet(@herd, id, kid) { (id, kid) } else { none }
}

spec fn do_kids_seek_company(minute: Minute, sight: Sight?) -> Bool {
  minute % 20 == 0 and minute < night.length and sight is none
}

spec fn players_keep_leans(before: Herd, after: Herd) -> Bool {
  every id, goat in before.goats { goat.role == :kid or keeps_lean(before, after, id) }
}

spec fn reaches_lone_player(before: Herd, after: Herd) -> Bool {
  every id in 0..before.goats.size {
    every kid in 0..before.goats.size {
      if before.is_alone(id) and strays.can_come_over(before, kid, id) {
        strays.has_kid_close(after, id)
      }
    }
  }
}

// A kid that's with a sleeper sleeps through it.
fn let_kids_look(edit herd: Herd) -> List<Event> {
  claim every event in result { event is :wriggled_out(_) }

  var events = List<Event>()
  for id in herd.ids() {
    if herd.goats[id].role == :awake and herd.goats[id].tucking is some(kid) {
      herd.untuck(id)
      events.push(:wriggled_out(kid))
    }
  }

  events
}

fn let_kids_wander(edit herd: Herd, wind: Side) -> List<Event> {
  claim herd.roles() == (old herd).roles()
  claim if strays.has_company(old herd) { strays.has_company(herd) }
  claim reaches_lone_player(old herd, herd)
  claim leaves_players_be(old herd, herd)
  claim players_keep_leans(old herd, herd)
  claim keeps_offers(old herd, herd)
  claim every event in result { event is :acted(_, _) }
  claim never panics

  var events = List<Event>()
  for kid in 0..herd.goats.size {
    invariant herd.roles() == (old herd).roles()
    invariant leaves_players_be(old herd, herd)
    invariant every other in kid..herd.goats.size { stays_put(old herd, herd, other) }
    invariant every id in 0..herd.goats.size { herd.is_alone(id) == (old herd).is_alone(id) }
    invariant every id in 0..herd.goats.size {
      every other in 0..herd.goats.size {
        if (old herd).is_alone(id) and strays.can_come_over(old herd, other, id) {
          strays.has_kid_close(herd, id) or (other >= kid and strays.can_come_over(herd, other, id))
        }
      }
    }

    if herd.goats[kid].role != :kid { continue }
    if strays.seek_company(edit herd, kid, wind) is some(friend) {
      events.push(:acted(kid, :lean(friend)))
    }
  }

  events
}
