import ./helpers { pair }

// Returns each covered part of a goat, with the friend's part that's against it.
fn covered(herd: Herd, id: GoatId) -> List<(Part, Part)> {
  Part.all.filter_map(part => (part, (try cover(herd, id, part)).against))
}

test "standing beside a goat isn't contact" {
  expect covered(pair(each(Side.all)), each(0, 1)).is_empty()
}

test "a chin rests on the side that it comes from" {
  (side, part) = each(
    (Side.left, Part.left_shoulder),
    (Side.right, Part.right_shoulder),
    (Side.front, Part.neck),
    (Side.back, Part.hips),
  )
  var herd = pair(side)
  herd.lean(1, 0)
  expect covered(herd, 0) == [(part, :chin)]
  expect covered(herd, 1) == [(:chin, part)]
}

test "goats that lean on each other press together" {
  (side, adas, bos) =
    each((Side.left, Part.left_flank, Part.right_flank), (Side.front, Part.chest, Part.rump))
  var herd = pair(side)
  herd.lean(1, 0)
  herd.lean(0, 1)
  expect covered(herd, 0).size == 3 and covered(herd, 0).has((adas, bos))
  expect covered(herd, 1).size == 3 and covered(herd, 1).has((bos, adas))
}
