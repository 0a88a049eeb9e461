const ada = 0
const bo = 1
const cy = 2

// The wind is from the left. Bo stands in front of Ada, and Cy on her left.
fn trio() -> Wagon {
  var wagon = Wagon(0, :left)
  for name in ["Ada", "Bo", "Cy"] { _ = wagon.board(name) }
  wagon
}

// Returns what Ada, Bo and Cy are each told.
fn told(edit wagon: Wagon, id: GoatId, action: Action) -> List<Text> {
  before = copy wagon
  wagon.act(id, action)
  [ada, bo, cy].map(listener => tell(before, wagon, [:acted(id, action)], listener))
}

test "a lean is told from each goat's point of view" {
  var wagon = trio()
  expect told(edit wagon, cy, :lean(ada)) == [
    "Cy rests a chin on your left shoulder. You are warm.",
    "Cy rests a chin on Ada's left shoulder.",
    "You rest your chin on Ada's left shoulder. You are chilly.",
  ]
  expect told(edit wagon, ada, :lean(cy))[bo]
    == "Ada rests a chin on Cy's right shoulder, and the two of them press close."
}

test "a goat is told what another's move has cost it" {
  var wagon = trio()
  wagon.act(cy, :lean(ada))
  expect told(edit wagon, cy, :shuffle(:back))[ada]
    == "Cy shuffles back. You come apart from Cy. "
      + "You are out in the wind. You are shivering. Cy is shivering."
}

test "a quiet minute is no news, and a shift of the wind is" {
  var wagon = trio()
  before = copy wagon
  quiet = wagon.pass_minute(:left)
  expect tell(before, wagon, quiet, ada) == ""
  shift = wagon.pass_minute(:back)
  expect tell(before, wagon, shift, bo)
    == "The wind swings round, and comes from behind. "
      + "Ada is keeping the wind off you. You are chilly. Ada is shivering."
}
