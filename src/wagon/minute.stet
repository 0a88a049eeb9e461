// What happens in a wagon as each minute ends. terms.stet says what the claims' words mean.
part of wagon

const kid_patience = 20  // How many minutes apart a kid on its own looks for company.

// Settles a minute's dust. `wind` is how it blows from then on.
pub fn Wagon.pass_minute(edit self, wind: Side, sight: Sight? = none) -> List<Event> {
  require not @dust.is_morning()

  // This runs in the clock's task, where a panic would end the server.
  claim never panics

  claim records_herd((old self).dust, @dust, (old self).herd)
  claim records_shelter((old self).dust, @dust, (old self).herd, (old self).wind)
  claim records_wind((old self).dust, @dust, (old self).herd, (old self).wind)

  // Time wakes nobody, and ends no player's lean unless a kid walks out from under it.
  claim @herd.roles() == (old self).herd.roles()
  claim players_keep_leans((old self).herd, @herd)

  // Every 20 minutes, unless a sight is passing, a kid that can come over to a lone player does.
  claim if do_kids_seek_company(@dust.minute, sight) { reaches_lone_player((old self).herd, @herd) }

  // If none has, the player is told of the kid that `tuck` would get, unless they've been told.
  claim every id: GoatId {
    every kid: GoatId {
      result.has(:cant_get_through(kid, id))
        == (do_kids_seek_company(@dust.minute, sight)
          and (old self).told_to_tuck != id
          and strays.is_left_out(@herd, id)
          and kid == @nearest_kid(id)
          and is_owed_tuck(@herd, id, kid))
    }
  }

  // A player counts as told if and only if they really have been.
  claim every id: GoatId {
    if (old self).told_to_tuck != id {
      (@told_to_tuck == id) == any kid: GoatId { result.has(:cant_get_through(kid, id)) }
    }
  }

  @dust.pass_minute(@herd, @wind)
  var events = List<Event>()

  // A lean that began now would be told, but leave no mark.
  if @dust.is_morning() { return events }
  if wind != @wind { events.push(:wind_shifted) }
  @wind = wind
  if sight is some(seen) {
    events.push(:passed(seen))
    if seen.is_exciting { events.append(let_kids_look(edit @herd)) }
  } else if @dust.minute % kid_patience == 0 {
    events.append(let_kids_wander(edit @herd, wind))
    forget_stale_advice(@herd, edit @told_to_tuck)
    if @tuck_to_suggest() is some((id, kid)) {
      events.push(:cant_get_through(kid, id))
      @told_to_tuck = id
    }
  }

  events
}
