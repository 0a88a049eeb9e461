import ./contact { Cover }
import ./helpers { cast }
import ./herd { Herd }
import ./spots

// Describes Ada's coat to her, after each (friend, minutes) of a chin on her left shoulder.
fn after_chins(stays: [(GoatId?, Int)], wind: Side?) -> List<Text> {
  var herd = Herd(), worn = Coat()
  for name in cast[..5] { _ = herd.add(name, :awake, spots.for_newcomer(herd)) }

  for (friend, minutes) in stays {
    var covers: List<Cover?> = List.filled(Part.all.size, none)
    covers[Int(Part.left_shoulder)] = friend.map(id => Cover { friend: id, against: :chin })
    for _ in 0..minutes { worn = worn.after_minute(covers, wind) }
  }

  details(worn, 0, Voice { herd, listener: 0 })
}

test "the coat in the brief" {
  expect after_chins([(none, 100), (1, 500)], none) == [
    "Your coat is grey-red all over, except for a white patch on the left shoulder, "
      + "where Bo's chin rested for most of the night.",
  ]
}

test "a goat that nobody touched has no patch" {
  expect after_chins([(none, 600)], :right) == [
    "Your coat is grey-red all over.",
    "The dust lies thickest down the right side, which took the wind.",
  ]
}

test "the dust is told as thickest on the side that took the wind" {
  (wind, place) = each(
    (Side.front, "on the face"),
    (Side.back, "around the tail"),
    (Side.left, "down the left side"),
    (Side.right, "down the right side"),
  )
  expect after_chins([(none, 600)], wind)[1]
    == "The dust lies thickest {place}, which took the wind."
}

test "every friend in a patch is named" {
  expect after_chins([(1, 1), (2, 20), (3, 130), (4, 55)], none) == [
    "Your coat is dusty pink all over, except for a cream patch on the left shoulder, "
      + "where Di's chin rested for about two hours, Ed's chin rested for about an hour and "
      + "Cy's chin rested for 20 minutes. There's a little of Bo in it too.",
  ]
}
