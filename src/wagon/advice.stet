// When a lone player whom no kid can reach is told to tuck, and for how long that's remembered.
part of wagon

// Returns a player who is left out and hasn't been told so, and the kid that their `tuck` would
// get.
fn Wagon.tuck_to_suggest(self) -> (GoatId, GoatId)? {
  claim never panics
  claim every id: GoatId {
    every kid: GoatId {
      (result == (id, kid))
        == (@told_to_tuck != id
          and strays.is_left_out(@herd, id)
          and kid == @nearest_kid(id)
          and is_owed_tuck(@herd, id, kid))
    }
  }

  id = try strays.left_out(@herd)
  if @told_to_tuck == id { return none }
  kid = @nearest_kid(id)
  if spots.can_meet(@herd, id, kid) { (id, kid) } else { none }
}

// A player who has had company, however briefly, can be told again. So this follows each change
// that could bring some, and Wagon's claims fail if one forgets it.
fn forget_stale_advice(herd: Herd, edit told_to_tuck: GoatId?) {
  claim never panics
  claim told_to_tuck
    == if old told_to_tuck is some(id) and strays.is_left_out(herd, id) {
      old told_to_tuck
    } else {
      none
    }

  if strays.left_out(herd) != told_to_tuck { told_to_tuck = none }
}
