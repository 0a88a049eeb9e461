// Lines that come too fast wait their turn, so one player can't drown out the wagon.

const turn_length = 250ms
const burst = 20  // This many lines are heard at once, after a rest.

// Turns are booked in order, so of connections that share a pace, none can shut another out.
pub type Pace { rested_at: MonotonicTime = MonotonicTime.distant_past() }

pub fn Pace.new() -> Pace { Pace {} }

// Books the next turn, and returns how long there is to wait for it.
pub fn Pace.book_turn(edit self, now: MonotonicTime) -> Duration {
  @rested_at = max(@rested_at, now) + turn_length
  max(@rested_at - now - turn_length * burst, 0s)
}

test "twenty lines are heard at once, and then four a second, however long the rest" {
  var pace = Pace()
  for rest in [0s, 1h] {
    now = Clock.monotonic() + rest
    for _ in 0..20 { expect pace.book_turn(now) == 0s }
    for n in 1..=8 { expect pace.book_turn(now) == 250ms * n }
  }
}
