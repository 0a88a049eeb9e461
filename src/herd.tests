import ./helpers { pair }

fn at(column: floor.Column, row: floor.Row) -> Spot { Spot { column, row } }

test "a lean ends when either goat moves out of reach" {
  var herd = pair(:left)
  herd.lean(1, 0)
  herd.move(each(0, 1), at(0, 0))
  expect herd.goats[1].leaning_on is none
}

test "a lean goes on if its goat only moves around the other" {
  var herd = pair(:left)
  herd.lean(1, 0)
  herd.move(1, at(2, 3))
  expect herd.goats[1].leaning_on == 0
}
