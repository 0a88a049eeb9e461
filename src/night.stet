// The night's clock, in the train's own minutes. How long one really takes is a setting.

pub const length = 600  // From eight in the evening until six in the morning.

// Minutes since the train left. It's morning at `length`.
pub type Minute = Int where 0 <= it <= length

pub fn clock_time(minute: Minute) -> Text {
  hour = (20 + minute / 60) % 24
  "{(hour + 11) % 12 + 1}:{(minute % 60).zero_pad(2)} {if hour < 12 { "am" } else { "pm" }}"
}

expect clock_time(0) == "8:00 pm"
expect clock_time(245) == "12:05 am"
expect clock_time(length) == "6:00 am"
