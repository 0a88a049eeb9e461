import ./floor { Side }

const ada = 0
const bo = 2

// Bo stands on Ada's left, with his chin on her shoulder, and the kid Fig is tucked in with her.
// The wind came from his side for two hours, from hers for ten minutes, and then from ahead.
fn at_dawn() -> Wagon {
  var wagon = Wagon(0, :left)
  for name in ["Ada", "Bo"] { _ = wagon.board(name) }
  wagon.act(bo, :lean(ada))
  wagon.act(ada, :tuck(wagon.nearest_kid(ada)))
  for minute in 1..=night.length {
    wind: Side = if minute < 120 { :left } else if minute < 130 { :right } else { :front }
    _ = wagon.pass_minute(wind)
  }

  wagon
}

test "each goat sees its own reflection" {
  wagon = at_dawn()
  expect report(wagon, ada).contains(`\#/ \##     ###########|      |##################/ \#/`)
  expect report(wagon, bo).contains(`\ / \##################|      |##################/ \ /`)
}

test "each goat is told whom it sheltered, and who sheltered it" {
  (me, shelter) = each(
    (
      ada,
      "You kept the wind off Bo for 10 minutes. Fig took the wind for you for most of the night. "
        + "Bo took the wind for you for about two hours.",
    ),
    (
      bo,
      "You kept the wind off Ada for about two hours. Ada took the wind for you for 10 minutes.",
    ),
  )
  expect report(at_dawn(), me).split_text("\n\n").has(paragraph(shelter))
}
