import ./dawn
import ./desert { Sight }
import ./helpers { unwrapped }

const ada = 0
const bartholomew = 2

// Ada has leaned on Bartholomew for an hour, with the kid Fig tucked in.
fn after_an_hour() -> Wagon {
  var wagon = Wagon(0, :left)
  for name in ["Ada", "Bartholomew"] { _ = wagon.board(name) }
  wagon.act(ada, :lean(bartholomew))
  wagon.act(ada, :tuck(wagon.nearest_kid(ada)))
  for _ in 0..60 { _ = wagon.pass_minute(:left) }
  wagon
}

test "a look shows the wagon, and every coat but your own" {
  expect around(after_an_hour(), ada) == """
    It's 9:00 pm, and the wind comes from the left.
                          engine
        +----------------------------------------+
     >> |    .         .         .         .     |
     >> |    .        Fig        .         .     |
     >> |Bartholo~   (you)       .         .     |
     >> |    .         .         .         .     |
     >> |    .         .         .         .     |
        |   ~ the herder, under his blanket ~    |
        +----------------------------------------+
    You are snug, leaning on Bartholomew and curled round Fig. Bartholomew is
    keeping the wind off you.
    - Fig, a kid, is warm. Coat: dusty pink, pale on the back.
    - Bartholomew is chilly. Coat: dusty pink, pale on the right shoulder.
    """
}

test "a closer look says who made a patch" {
  expect unwrapped(coat(after_an_hour(), ada, bartholomew)).starts_with(
    "Bartholomew's coat is dusty pink all over, except for a pale patch on the right shoulder, "
      + "thanks to you."
  )
  expect coat(after_an_hour(), ada, ada).ends_with("your own coat will have to wait for morning.")
}

// Kids don't look for company while a sight is passing, so they make no patches.
fn hold_still(edit wagon: Wagon, minutes: Int) {
  for _ in 0..minutes {
    _ = wagon.pass_minute(:left, Sight { text: "Sand.", is_exciting: false })
  }
}

// Bo stands on Ada's left, and Cy on her right. Returns the wagon, Bo and Cy.
fn three_in_a_row() -> (Wagon, GoatId, GoatId) {
  var wagon = Wagon(0, :left)
  _ = wagon.board("Ada")
  bo = wagon.board("Bo")
  cy = wagon.board("Cy")
  (wagon, bo, cy)
}

test "a friend's coat keeps your part and your time for dawn" {
  (row, bo, cy) = three_in_a_row()
  var wagon = row
  wagon.act(ada, :lean(bo))
  wagon.act(bo, :lean(ada))
  wagon.act(cy, :lean(bo))
  hold_still(edit wagon, 60)

  expect unwrapped(coat(wagon, ada, bo)).starts_with(
    "Bo's coat is dusty pink all over, except for a pale patch on the chin, thanks to you. "
      + "- A pale patch on the neck, where Cy's chin rested for about an hour. "
      + "- A pale patch on the right shoulder, thanks to you. "
      + "- A pale patch on the right flank, thanks to you."
  )
  expect not coat(wagon, ada, bo).contains("your")

  seen_by_cy = unwrapped(coat(wagon, cy, bo))
  expect seen_by_cy.contains("A pale patch on the neck, thanks to you.")
  expect seen_by_cy.contains("where Ada's left flank pressed for about an hour.")

  hold_still(edit wagon, 540)
  expect unwrapped(dawn.report(wagon, ada))
    .contains("white patch on the left flank, where Bo's right flank pressed all night.")
}

test "a shared patch is as bright as all its contacts, but only the others' are told" {
  (row, bo, cy) = three_in_a_row()
  var wagon = row
  wagon.act(ada, :lean(bo))
  hold_still(edit wagon, 30)
  wagon.act(ada, :shuffle(:back))
  wagon.act(cy, :shuffle(:left))
  wagon.act(cy, :lean(bo))
  hold_still(edit wagon, 20)
  di = wagon.board("Di")

  (viewer, told) = each(
    (ada, "Cy's chin rested for 20 minutes. Some of it is thanks to you."),
    (cy, "Ada's chin rested for 30 minutes. Some of it is thanks to you."),
    (di, "Ada's chin rested for 30 minutes and Cy's chin rested for 20 minutes."),
  )
  expect unwrapped(coat(wagon, viewer, bo))
    .cut_text(" - The dust").0
    .ends_with("a pale patch on the right shoulder, where {told}")
}
