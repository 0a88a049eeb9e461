// One wagon: what its goats can do, and what happens as the night passes.
part wagon/actions, wagon/terms

import unicode
import ./desert { Sight }
import ./dust { Dust, records_herd, records_shelter, records_wind }
import ./floor { Side }
import ./herd { Goat, GoatId, Herd }
import ./night { Minute }
import ./spots
import ./strays
import ./weather

pub const max_players = 8
const kid_patience = 20  // How many minutes apart a kid on its own looks for company.

// Something that the wagon's goats would notice.
pub type Event =
  | boarded(GoatId)
  | fell_asleep(GoatId)
  | woke(GoatId)
  | acted(GoatId, Action)
  | departed
  | wind_shifted
  | passed(Sight)
  | wriggled_out(GoatId)
  | cant_get_through(kid: GoatId, player: GoatId)

pub type Wagon {
  pub readonly herd: Herd,
  pub readonly dust: Dust,
  pub readonly wind: Side,
  // A lone player who has been told, and has been left out ever since.
  told_to_tuck: GoatId? = none,
}
  claim strays.has_company(@herd)
  claim strays.is_within_limits(@herd)
  // Only time changes a coat.
  claim every method except [pass_minute] { identical(@dust, (old self).dust) }
  // Only a command moves a player, or has one take hold of anybody.
  claim every method except [act] { leaves_players_be((old self).herd, @herd) }
  // Only a command makes an offer or ends one, so it has no time limit.
  claim every method except [act] { keeps_offers((old self).herd, @herd) }
  // Advice to tuck is remembered for just as long as its player is left out.
  claim if @told_to_tuck is some(id) { strays.is_left_out(@herd, id) }
  claim every method {
    if (old self).told_to_tuck is some(id) and strays.is_left_out(@herd, id) { @told_to_tuck == id }
  }
  claim every method except [pass_minute] {
    @told_to_tuck is none or @told_to_tuck == (old self).told_to_tuck
  }

fn if_left_out(herd: Herd, id: GoatId?) -> GoatId? {
  claim never panics
  claim result == if id is some(player) and strays.is_left_out(herd, player) { id } else { none }

  if strays.left_out(herd) == id { id } else { none }
}

pub fn Wagon.new(minute: Minute, wind: Side) -> Wagon {
  Wagon { herd: Herd(), dust: Dust(minute), wind }
}

pub fn Wagon.has_room(self) -> Bool { @herd.player_count() < max_players }

// Returns the goat that `me` means by this key from `unicode.name_key`.
pub fn Wagon.named(self, me: GoatId, key: Str) -> GoatId fails Refusal {
  if key is "me" | "myself" { return me }
  if key == "kid" { return @nearest_kid(me) }
  if key == "herder" { fail :herder_asleep }
  @goat_called(key) else fail :no_such_goat
}

pub fn Wagon.goat_called(self, key: Str) -> GoatId? {
  @herd.goats.find_where(goat => unicode.name_key(goat.name) == key)
}

// Returns whom `me` leans on if they don't say: the nearest player, or else a kid.
pub fn Wagon.nearest_friend(self, me: GoatId) -> GoatId {
  @herd.ids()
      .filter(id => id != me)
      .min_by(id => (@herd.goats[id].role == :kid, @herd.steps_between(me, id)))
    else panic("a player always has a kid for company")
}

// Returns the nearest kid that isn't tucked in, or if they all are, the nearest.
pub fn Wagon.nearest_kid(self, me: GoatId) -> GoatId {
  require me < @herd.goats.size, @herd.goats[me].role == :awake
  claim never panics
  claim if @herd.is_alone(me) and @herd.goats[me].tucking is none { @herd.is_loose_kid(result) }

  @herd.kids().min_by(id => (@herd.keeper_of(id) is not none, @herd.steps_between(me, id)))
    else panic("a player always has a kid for company")
}

pub fn Wagon.nearest_shivering_kid(self, me: GoatId) -> GoatId? {
  @herd.kids()
    .filter(id => weather.warmth(@herd, id, @wind) == :shivering)
    .min_by(id => @herd.steps_between(me, id))
}

pub fn Wagon.board(edit self, name: Str) -> GoatId {
  require @has_room()
  claim never panics

  // Boarding disturbs nobody.
  claim every other, goat in (old self).herd.goats { @herd.goats[other] == goat }

  id = @herd.add(name, :awake, spots.for_newcomer(@herd))
  strays.arrive_if_needed(edit @herd)
  @told_to_tuck = if_left_out(@herd, @told_to_tuck)
  id
}

pub fn Wagon.fall_asleep(edit self, id: GoatId) {
  require id < @herd.goats.size, @herd.goats[id].role != :kid
  claim never panics

  // Falling asleep moves nobody, and ends no lean or tuck.
  claim every other, goat in (old self).herd.goats {
    @herd.goats[other] == if other == id { Goat { ..goat, role: :asleep } } else { goat }
  }

  // Nobody loses their shelter by it, whichever way the wind turns.
  claim every goat in (old self).herd.goats {
    every wind: Side {
      if weather.is_exposed(@herd, goat.spot, wind) {
        weather.is_exposed((old self).herd, goat.spot, wind)
      }
    }
  }

  @herd.set_asleep(id, true)
  strays.arrive_if_needed(edit @herd)
  @told_to_tuck = if_left_out(@herd, @told_to_tuck)
}

pub fn Wagon.wake(edit self, id: GoatId) {
  require id < @herd.goats.size, @herd.goats[id].role != :kid
  claim never panics

  // Waking moves nobody, and ends no lean or tuck.
  claim every other, goat in (old self).herd.goats {
    @herd.goats[other] == if other == id { Goat { ..goat, role: :awake } } else { goat }
  }

  @herd.set_asleep(id, false)
  strays.arrive_if_needed(edit @herd)
  @told_to_tuck = if_left_out(@herd, @told_to_tuck)
}

// Settles a minute's dust. `wind` is how it blows from then on.
pub fn Wagon.pass_minute(edit self, wind: Side, sight: Sight? = none) -> List<Event> {
  require not @dust.is_morning()

  // This runs in the clock's task, where a panic would end the server.
  claim never panics

  claim records_herd((old self).dust, @dust, (old self).herd)
  claim records_shelter((old self).dust, @dust, (old self).herd, (old self).wind)
  claim records_wind((old self).dust, @dust, (old self).herd, (old self).wind)

  // Time wakes nobody, and ends no player's lean unless a kid walks out from under it.
  claim @herd.roles() == (old self).herd.roles()
  claim players_keep_leans((old self).herd, @herd)

  // Every 20 minutes, unless a sight is passing, a kid that can come over to a lone player does.
  claim if do_kids_seek_company(@dust.minute, sight) { reaches_lone_player((old self).herd, @herd) }

  // If none has, the player is told of the kid that `tuck` would get, unless they've been told.
  claim every id: GoatId {
    every kid: GoatId {
      result.has(:cant_get_through(kid, id))
        == (do_kids_seek_company(@dust.minute, sight)
          and (old self).told_to_tuck != id
          and strays.is_left_out(@herd, id)
          and kid == @nearest_kid(id)
          and is_owed_tuck(@herd, id, kid))
    }
  }

  // A player counts as told if and only if they really have been.
  claim every id: GoatId {
    if (old self).told_to_tuck != id {
      (@told_to_tuck == id) == any kid: GoatId { result.has(:cant_get_through(kid, id)) }
    }
  }

  @dust.pass_minute(@herd, @wind)
  var events = List<Event>()

  // A lean that began now would be told, but leave no mark.
  if @dust.is_morning() { return events }
  if wind != @wind { events.push(:wind_shifted) }
  @wind = wind
  if sight is some(seen) {
    events.push(:passed(seen))
    if seen.is_exciting { events.append(let_kids_look(edit @herd)) }
  } else if @dust.minute % kid_patience == 0 {
    events.append(let_kids_wander(edit @herd, wind))
    @told_to_tuck = if_left_out(@herd, @told_to_tuck)
    if @tuck_to_suggest() is some((id, kid)) {
      events.push(:cant_get_through(kid, id))
      @told_to_tuck = id
    }
  }

  events
}

// Returns a player who is left out and hasn't been told so, and the kid that their `tuck` would
// get.
fn Wagon.tuck_to_suggest(self) -> (GoatId, GoatId)? {
  claim never panics
  claim every id: GoatId {
    every kid: GoatId {
      (result == (id, kid))
        == (@told_to_tuck != id
          and strays.is_left_out(@herd, id)
          and kid == @nearest_kid(id)
          and is_owed_tuck(@herd, id, kid))
    }
  }

  id = try strays.left_out(@herd)
  if @told_to_tuck == id { return none }
  kid = @nearest_kid(id)
  if spots.can_meet(@herd, id, kid) { (id, kid) } else { none }
}

// A kid that's with a sleeper sleeps through it.
fn let_kids_look(edit herd: Herd) -> List<Event> {
  claim every event in result { event is :wriggled_out(_) }

  var events = List<Event>()
  for id in herd.ids() {
    if herd.goats[id].role == :awake and herd.goats[id].tucking is some(kid) {
      herd.untuck(id)
      events.push(:wriggled_out(kid))
    }
  }

  events
}

fn let_kids_wander(edit herd: Herd, wind: Side) -> List<Event> {
  claim herd.roles() == (old herd).roles()
  claim if strays.has_company(old herd) { strays.has_company(herd) }
  claim reaches_lone_player(old herd, herd)
  claim leaves_players_be(old herd, herd)
  claim players_keep_leans(old herd, herd)
  claim keeps_offers(old herd, herd)
  claim every event in result { event is :acted(_, _) }
  claim never panics

  var events = List<Event>()
  for kid in 0..herd.goats.size {
    invariant herd.roles() == (old herd).roles()
    invariant leaves_players_be(old herd, herd)
    invariant every other in kid..herd.goats.size { stays_put(old herd, herd, other) }
    invariant every id in 0..herd.goats.size { herd.is_alone(id) == (old herd).is_alone(id) }
    invariant every id in 0..herd.goats.size {
      every other in 0..herd.goats.size {
        if (old herd).is_alone(id) and strays.can_come_over(old herd, other, id) {
          strays.has_kid_close(herd, id) or (other >= kid and strays.can_come_over(herd, other, id))
        }
      }
    }

    if herd.goats[kid].role != :kid { continue }
    if strays.seek_company(edit herd, kid, wind) is some(friend) {
      events.push(:acted(kid, :lean(friend)))
    }
  }

  events
}
