// The night's clock, in the train's own minutes. How long one really takes is a setting.

pub const length = 600  // From eight in the evening until six in the morning.

// Minutes since the train left. It's morning at `length`.
pub type Minute = Int where 0 <= it <= length

pub fn clock_time(minute: Minute) -> Text {
  hour = (20 + minute / 60) % 24
  "{(hour + 11) % 12 + 1}:{(minute % 60).zero_pad(2)} {if hour < 12 { "am" } else { "pm" }}"
}

expect clock_time(0) == "8:00 pm"
expect clock_time(245) == "12:05 am"
expect clock_time(length) == "6:00 am"

pub fn how_long(minutes: Int) -> Text {
  require 1 <= minutes <= length

  if minutes == length { return "all night" }
  if minutes >= length - 30 { return "nearly all night" }
  if minutes > length / 2 { return "for most of the night" }
  if minutes >= 90 {
    return "for about {["two", "three", "four", "five"][(minutes - 90) / 60]} hours"
  }

  if minutes >= 50 { return "for about an hour" }
  if minutes == 1 { "for a minute" } else { "for {minutes} minutes" }
}

expect how_long(149) == "for about two hours"
expect how_long(300) == "for about five hours"
expect how_long(301) == "for most of the night"
