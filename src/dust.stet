// The coats of one wagon's goats. `pass_minute` is the only way to change one, and `seen_by` is the
// only way to read one.
import ./coat { Coat, records_minute }
import ./contact { Part, cover }
import ./floor { Side }
import ./herd { GoatId, Herd }
import ./night { Minute }
import ./weather

pub type Dust {
  pub readonly minute: Minute,
  coats: List<Coat> = [],  // A goat that boarded during this minute has no item yet.
  shelters: Map<(GoatId, GoatId), Int> = Map(),  // Minutes that the first took the second's wind.
}
  claim every coat in @coats { coat.minutes_aboard <= @minute }
  claim every _, minutes in @shelters { 0 < minutes <= @minute }

pub fn Dust.new(minute: Minute) -> Dust { Dust { minute } }

pub fn Dust.is_morning(self) -> Bool { @minute == night.length }

fn Dust.coat_of(self, id: GoatId) -> Coat {
  // A goat boards with no dust and no patches.
  claim if id >= @coats.size {
    every part: Part {
      result.fur(part).dust == 0 and result.fur(part).covers.is_empty()
    }
  }

  if id < @coats.size { @coats[id] } else { Coat() }
}

pub fn Dust.seen_by(self, viewer: GoatId, id: GoatId) -> Coat? {
  claim (result is none) == (viewer == id and @minute < night.length)
  claim if result is some(seen) { identical(seen, @coat_of(id)) }

  if viewer == id and not @is_morning() { none } else { @coat_of(id) }
}

pub fn Dust.minutes_sheltering(self, windbreak: GoatId, sheltered: GoatId) -> Int {
  @shelters.get((windbreak, sheltered)) else 0
}

// Every part of every goat, awake or asleep, has recorded just what's covering it.
pub spec fn records_herd(before: Dust, after: Dust, herd: Herd) -> Bool {
  every id in 0..herd.goats.size {
    every part: Part {
      records_minute(
        before.coat_of(id).fur(part),
        after.coat_of(id).fur(part),
        cover(herd, id, part),
      )
    }
  }
}

// Whoever took the wind for a goat, awake or asleep, has gained a minute, and nobody else has.
pub spec fn records_shelter(before: Dust, after: Dust, herd: Herd, wind: Side) -> Bool {
  every first: GoatId {
    every id: GoatId {
      after.minutes_sheltering(first, id)
        == before.minutes_sheltering(first, id)
          + if weather.takes_wind_for(herd, first, id, wind) { 1 } else { 0 }
    }
  }
}

// A bare part gets three times the dust if it faces the wind and no goat is in the way.
pub spec fn records_wind(before: Dust, after: Dust, herd: Herd, wind: Side) -> Bool {
  every id, goat in herd.goats {
    every part: Part {
      if cover(herd, id, part) is none {
        after.coat_of(id).fur(part).dust
          == before.coat_of(id).fur(part).dust
            + if part.facing == wind and weather.is_exposed(herd, goat.spot, wind) { 3 } else { 1 }
      }
    }
  }
}

pub fn Dust.pass_minute(edit self, herd: Herd, wind: Side) {
  require not @is_morning()
  claim never panics
  claim @minute == old @minute + 1

  claim records_herd(old self, self, herd)
  claim records_shelter(old self, self, herd, wind)
  claim records_wind(old self, self, herd, wind)

  @coats = List.filled_by(herd.goats.size, id => {
    covers = Part.all.map(part => cover(herd, id, part))
    @coat_of(id).after_minute(covers, if weather.is_in_wind(herd, id, wind) { wind } else { none })
  })

  for id in 0..herd.goats.size {
    invariant every _, minutes in @shelters { minutes > 0 }
    invariant every pair: (GoatId, GoatId) {
      (@shelters.get(pair) else 0)
        == ((old @shelters).get(pair) else 0)
          + if pair.1 < id and weather.takes_wind_for(herd, pair.0, pair.1, wind) { 1 } else { 0 }
    }

    if weather.windbreak(herd, id, wind) is some(friend) { @shelters.increment((friend, id)) }
  }

  @minute += 1
}
