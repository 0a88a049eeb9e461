// Three goats abreast, with a gap before the last.
fn abreast() -> Herd {
  var herd = Herd()
  for (name, column) in [("Ada", 0), ("Bo", 1), ("Cy", 3)] {
    _ = herd.add(name, :awake, Spot { column, row: 2 })
  }

  herd
}

test "the first goat that the wind reaches takes it for all those behind" {
  herd = abreast()
  expect herd.ids().map(id => windbreak(herd, id, :left)) == [none, 0, 0]
  expect herd.ids().map(id => windbreak(herd, id, :right)) == [2, 2, none]
  expect herd.ids().all(id => is_in_wind(herd, id, :front) and is_in_wind(herd, id, :back))
}

test "shelter and contact each make a goat warmer" {
  var herd = abreast()
  expect herd.ids().map(id => warmth(herd, id, :left)) == [:shivering, :chilly, :chilly]
  herd.lean(1, 0)
  expect herd.ids().map(id => warmth(herd, id, :left)) == [:chilly, :warm, :chilly]
  herd.lean(0, 1)
  expect herd.ids().map(id => warmth(herd, id, :left)) == [:warm, :snug, :chilly]
}

test "a sleeper shelters the others just as it did awake" {
  awake = abreast()
  var herd = copy awake
  herd.set_asleep(each(0..3), true)
  (id, wind) = (each(0..3), each(Side.all))
  expect windbreak(herd, id, wind) == windbreak(awake, id, wind)
  expect sheltered_by(herd, id, wind) == sheltered_by(awake, id, wind)
  expect warmth(herd, id, wind) == warmth(awake, id, wind)
}
