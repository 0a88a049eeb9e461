// One night's way to the coast: its wait at Zouerat, its clock and its wind.
import random { Rng }
import ./floor { Side }
import ./night { Minute }

const shortest_wind = 40
const longest_wind = 80

pub type Journey {
  pub readonly minute: Minute = 0,
  pub readonly wind: Side,
  wind_shifts_at: Int,
  pub readonly minutes_to_wait: Size,
}
  // Waiting uses up none of the night.
  claim @minutes_to_wait == 0 or @minute == 0
  claim every method except [pass_minute] { @minute == (old self).minute }

pub fn Journey.new(edit rng: Rng, minutes_to_wait: Size = 0) -> Journey {
  Journey {
    wind: Side.all[rng.below(Side.all.size)],
    wind_shifts_at: rng.between(shortest_wind, longest_wind),
    minutes_to_wait,
  }
}

pub fn Journey.is_waiting(self) -> Bool { @minutes_to_wait > 0 }

pub fn Journey.wait_minute(edit self) {
  require @is_waiting()

  @minutes_to_wait -= 1
}

pub fn Journey.stop_waiting(edit self) { @minutes_to_wait = 0 }

pub fn Journey.is_over(self) -> Bool { @minute == night.length }

pub fn Journey.pass_minute(edit self, edit rng: Rng) {
  require not @is_waiting(), not @is_over()
  claim @minute == old @minute + 1

  @minute += 1
  if @minute == @wind_shifts_at {
    others = Side.all.filter(side => side != @wind)
    @wind = others[rng.below(others.size)]
    @wind_shifts_at += rng.between(shortest_wind, longest_wind)
  }
}

test "the wind keeps shifting, all night" (seed: Int) {
  var rng = random.new(seed), journey = Journey(edit rng), steady_for = 0
  while not journey.is_over() {
    wind = journey.wind
    journey.pass_minute(edit rng)
    steady_for = if journey.wind == wind { steady_for + 1 } else { 0 }
    expect steady_for < 80
  }
}
