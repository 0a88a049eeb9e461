import ./contact { Cover }

fn with_patch(part: Part, minutes: Int) -> Coat {
  var covers: List<Cover?> = List.filled(Part.all.size, none), worn = Coat()
  covers[Int(part)] = Cover { friend: 1, against: :chin }
  for _ in 0..minutes { worn = worn.after_minute(covers, none) }
  worn
}

test "every part shows in the picture" {
  expect draw(with_patch(each(Part.all), 1)) != draw(Coat())
}

test "a patch on the left shoulder is drawn on the left side only" {
  expect draw(with_patch(:left_shoulder, 300)).lines()[5]
    == `     V  |##     ###########|      |##################|  V`
}
