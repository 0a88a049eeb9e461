// When a lone player whom no kid can reach is told to tuck, and for how long that's remembered.
part of wagon

// Returns a player who is left out and hasn't been told so, and the kid that their `tuck` would
// get.
fn Wagon.tuck_to_suggest(self) -> (GoatId, GoatId)? {
  claim never panics
  claim every id: GoatId {
    every kid: GoatId {
      (result == (id, kid))
        == (@told_to_tuck != id
          and strays.is_left_out(@herd, id)
          and kid == @nearest_kid(id)
          and is_owed_tuck(@herd, id, kid))
    }
  }

  id = try strays.left_out(@herd)
  if @told_to_tuck == id { return none }
  kid = @nearest_kid(id)
  if spots.can_meet(@herd, id, kid) { (id, kid) } else { none }
}

fn if_left_out(herd: Herd, id: GoatId?) -> GoatId? {
  claim never panics
  claim result == if id is some(player) and strays.is_left_out(herd, player) { id } else { none }

  if strays.left_out(herd) == id { id } else { none }
}
