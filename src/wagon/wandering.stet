// What a wagon's kids do by themselves. strays.stet says where any one of them goes.
part of wagon

// A kid that's with a sleeper sleeps through it.
fn let_kids_look(edit herd: Herd) -> List<Event> {
  claim every event in result { event is :wriggled_out(_) }

  var events = List<Event>()
  for id in herd.ids() {
    if herd.goats[id].role == :awake and herd.goats[id].tucking is some(kid) {
      herd.untuck(id)
      events.push(:wriggled_out(kid))
    }
  }

  events
}

fn let_kids_wander(edit herd: Herd, wind: Side) -> List<Event> {
  claim herd.roles() == (old herd).roles()
  claim if strays.has_company(old herd) { strays.has_company(herd) }
  claim reaches_lone_player(old herd, herd)
  claim leaves_players_be(old herd, herd)
  claim players_keep_leans(old herd, herd)
  claim keeps_offers(old herd, herd)
  claim every event in result { event is :acted(_, _) }
  claim never panics

  var events = List<Event>()
  for kid in 0..herd.goats.size {
    invariant herd.roles() == (old herd).roles()
    invariant leaves_players_be(old herd, herd)
    invariant every other in kid..herd.goats.size { stays_put(old herd, herd, other) }
    invariant every id in 0..herd.goats.size { herd.is_alone(id) == (old herd).is_alone(id) }
    invariant every id in 0..herd.goats.size {
      every other in 0..herd.goats.size {
        if (old herd).is_alone(id) and strays.can_come_over(old herd, other, id) {
          strays.has_kid_close(herd, id) or (other >= kid and strays.can_come_over(herd, other, id))
        }
      }
    }

    if herd.goats[kid].role != :kid { continue }
    if strays.seek_company(edit herd, kid, wind) is some(friend) {
      events.push(:acted(kid, :lean(friend)))
    }
  }

  events
}
