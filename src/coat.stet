// One goat's coat: the dust on each part, and who kept it off for how long.
import ./contact { Cover, Part }
import ./floor { Side }
import ./herd { GoatId }
import ./night

// How much dust settles on a bare part in a minute.
pub const drifting_dust = 1
const driven_dust = 3

// The fur on one part. `covers` has the number of minutes that each cover has lain there.
pub type Fur { pub readonly dust: Int = 0, pub readonly covers: Map<Cover, Int> = Map() }
  claim every _, minutes in @covers { minutes > 0 }

pub fn Fur.minutes_under(self, cover: Cover) -> Int { @covers.get(cover) else 0 }

fn Fur.after_minute(self, cover: Cover?, is_windblown: Bool) -> Fur {
  claim records_minute(self, result, cover)
  claim if cover is none {
    result.dust == @dust + if is_windblown { 3 } else { 1 }
  }

  found = cover
    else return Fur { ..self, dust: @dust + if is_windblown { driven_dust } else { drifting_dust } }

  var covers = copy @covers
  covers[found] = @minutes_under(found) + 1
  Fur { ..self, covers }
}

// Dust has settled if and only if the fur was bare, and only the real cover has gained a minute.
pub spec fn records_minute(before: Fur, after: Fur, cover: Cover?) -> Bool {
  (if cover is none { after.dust > before.dust } else { after.dust == before.dust })
    and every each: Cover {
      after.minutes_under(each) == before.minutes_under(each) + if cover == each { 1 } else { 0 }
    }
}

pub type Coat { pub readonly furs: List<Fur>, pub readonly minutes_aboard: Int = 0 }
  claim @furs.size == Part.all.size
  claim 0 <= @minutes_aboard <= night.length
  claim every fur in @furs { fits_in(fur, @minutes_aboard) }

// No contact is longer than the time aboard, and no dust is thicker than the wind could drive it.
spec fn fits_in(fur: Fur, minutes_aboard: Int) -> Bool {
  0 <= fur.dust <= 3 * minutes_aboard
    and every _, minutes in fur.covers { minutes <= minutes_aboard }
}

pub fn Coat.new() -> Coat { Coat { furs: List.filled(Part.all.size, Fur {}) } }

pub fn Coat.fur(self, part: Part) -> read Fur { @furs[Int(part)] }

// `covers` has an item for each part, and `wind` is none for a goat that's out of it.
pub fn Coat.after_minute(self, covers: [Cover?], wind: Side?) -> Coat {
  require covers.size == Part.all.size, @minutes_aboard < night.length
  claim never panics
  claim result.minutes_aboard == @minutes_aboard + 1
  claim every part: Part {
    records_minute(@fur(part), result.fur(part), covers[Int(part)])
  }

  claim every part: Part {
    if covers[Int(part)] is none {
      result.fur(part).dust
        == @fur(part).dust + if wind is not none and part.facing == wind { 3 } else { 1 }
    }
  }

  furs = List.filled_by(Part.all.size, n => {
    @furs[n].after_minute(covers[n], wind is not none and Part.all[n].facing == wind)
  })

  Coat { furs, minutes_aboard: @minutes_aboard + 1 }
}

pub type Brightness = faint | pale | cream | white

pub fn brightness(minutes: Int) -> Brightness {
  if minutes >= 300 { return :white }
  if minutes >= 150 { return :cream }
  if minutes >= 45 { :pale } else { :faint }
}

pub proof fn longer_is_never_dimmer(shorter: Int, longer: Int) {
  require shorter <= longer
  claim Int(brightness(shorter)) <= Int(brightness(longer))
}

// One friend's whole time on a patch. `against` has their parts that lay there, the longest first.
pub data Share { friend: GoatId, minutes: Int, against: List<Part> }

// The friend did lie on the fur, with just these parts, and for this long in all.
spec fn is_true_share(share: Share, fur: Fur) -> Bool {
  share.minutes > 0
    and share.minutes
      == Part.all.sum(against => fur.minutes_under(Cover { friend: share.friend, against }))
    and every against: Part {
      share.against.has(against) == (fur.minutes_under(Cover { friend: share.friend, against }) > 0)
    }
}

// Every friend who lay on the fur has one true share, and none follows one who lay there for less.
spec fn gives_each_their_due(shares: [Share], fur: Fur) -> Bool {
  (every share in shares { is_true_share(share, fur) })
    and (every cover, _ in fur.covers {
      any share in shares { share.friend == cover.friend }
    })
    and every later in 0..shares.size {
      every earlier in 0..later {
        shares[earlier].friend != shares[later].friend
          and shares[earlier].minutes >= shares[later].minutes
      }
    }
}

fn Fur.share_of(self, friend: GoatId) -> Share {
  claim result.friend == friend
  claim every cover, _ in @covers {
    if cover.friend == friend { is_true_share(result, self) }
  }

  against = Part.all
    .filter(part => @covers.has(Cover { friend, against: part }))
    .sorted_by(part => -@minutes_under(Cover { friend, against: part }))
  minutes = Part.all.sum(part => @minutes_under(Cover { friend, against: part }))
  prove every part: Part { @minutes_under(Cover { friend, against: part }) <= minutes } by {
    no_part_outlasts_whole(self, friend, part)
  }

  prove every part: Part { Part.all.has(part) }
  prove every part: Part {
    against.has(part) == @covers.has(Cover { friend, against: part })
  }

  Share { friend, minutes, against }
}

proof fn no_part_outlasts_whole(fur: Fur, friend: GoatId, part: Part) {
  claim fur.minutes_under(Cover { friend, against: part })
    <= Part.all.sum(against => fur.minutes_under(Cover { friend, against }))

  // The other parts can only add to it.
  sum_without(Part.all, Int(part), against => fur.minutes_under(Cover { friend, against }))
}

fn Fur.shares(self) -> List<Share> {
  claim gives_each_their_due(result, self)

  friends = Set.of(@covers.map((cover, _) => cover.friend))
  friends.keys().map(friend => @share_of(friend)).sorted_by(share => -share.minutes)
}

// A part that's cleaner than the rest. `shares` is who made it, with the longest first.
pub data Patch { part: Part, minutes: Int, brightness: Brightness, shares: List<Share> }

pub fn Coat.patch(self, part: Part) -> Patch? {
  claim (result is none) == @fur(part).covers.is_empty()
  claim if result is some(patch) {
    patch.part == part
      and patch.minutes == @fur(part).covers.values().sum()
      and patch.brightness == brightness(patch.minutes)
  }

  claim if result is some(patch) { gives_each_their_due(patch.shares, @fur(part)) }

  covers = @fur(part).covers
  if covers.is_empty() { return none }
  minutes = covers.values().sum()
  Patch { part, minutes, brightness: brightness(minutes), shares: @fur(part).shares() }
}

// Returns the brightest first.
pub fn Coat.patches(self) -> List<Patch> {
  claim every patch in result { @patch(patch.part) == patch }
  claim every part: Part {
    @fur(part).covers.is_empty() or any patch in result { patch.part == part }
  }

  Part.all.filter_map(part => @patch(part)).sorted_by(patch => -patch.minutes)
}
