// One night's run to the coast, which all the wagons share: its clock and its wind.
import random { Rng }
import ./floor { Side }
import ./night { Minute }

const shortest_wind = 40
const longest_wind = 80

pub type Journey { pub readonly minute: Minute = 0, pub readonly wind: Side, wind_shifts_at: Int }

pub fn Journey.new(edit rng: Rng) -> Journey {
  Journey {
    wind: Side.all[rng.below(Side.all.size)],
    wind_shifts_at: rng.between(shortest_wind, longest_wind),
  }
}

pub fn Journey.is_over(self) -> Bool { @minute == night.length }

pub fn Journey.pass_minute(edit self, edit rng: Rng) {
  require not @is_over()

  @minute += 1
  if @minute == @wind_shifts_at {
    others = Side.all.filter(side => side != @wind)
    @wind = others[rng.below(others.size)]
    @wind_shifts_at += rng.between(shortest_wind, longest_wind)
  }
}

test "the wind keeps shifting, all night" (seed: Int) {
  var rng = random.new(seed), journey = Journey(edit rng), steady_for = 0
  while not journey.is_over() {
    wind = journey.wind
    journey.pass_minute(edit rng)
    steady_for = if journey.wind == wind { steady_for + 1 } else { 0 }
    expect steady_for < 80
  }
}
