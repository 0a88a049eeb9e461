const ada = 0
const fig = 1
const bo = 2

// The wind is from the left. The kid Fig stands in front of Ada, and Bo on her left.
fn trio() -> Wagon {
  var wagon = Wagon(0, :left)
  for name in ["Ada", "Bo"] { _ = wagon.board(name) }
  wagon
}

// Returns what Ada, Fig and Bo are each told.
fn told(edit wagon: Wagon, id: GoatId, action: Action) -> List<Text> {
  before = copy wagon
  wagon.act(id, action)
  [ada, fig, bo].map(listener => tell(before, wagon, [:acted(id, action)], listener))
}

test "a lean is told from each goat's point of view" {
  var wagon = trio()
  expect told(edit wagon, bo, :lean(ada)) == [
    "Bo rests a chin on your left shoulder. You are warm.",
    "Bo rests a chin on Ada's left shoulder.",
    "You rest your chin on Ada's left shoulder. You are chilly.",
  ]
  expect told(edit wagon, ada, :lean(bo))[fig]
    == "Ada rests a chin on Bo's right shoulder, and the two of them press close."
}

test "a goat is told what another's move has cost it" {
  var wagon = trio()
  wagon.act(bo, :lean(ada))
  expect told(edit wagon, bo, :shuffle(:back))[ada]
    == "Bo shuffles back. You come apart from Bo. "
      + "You are out in the wind. You are shivering. Bo is shivering."
}

test "a quiet minute is no news, and a shift of the wind is" {
  var wagon = trio()
  before = copy wagon
  quiet = wagon.pass_minute(:left)
  expect tell(before, wagon, quiet, ada) == ""
  shift = wagon.pass_minute(:back)
  expect tell(before, wagon, shift, fig)
    == "The wind swings round, and comes from behind. "
      + "Ada is keeping the wind off you. You are chilly. Ada is shivering."
}

test "the first player aboard is joined by a stray kid" {
  empty = Wagon(0, :left)
  var wagon = copy empty
  id = wagon.board("Ada")
  expect tell(empty, wagon, [:boarded(id)], id)
    == "You scramble up onto the ore. A stray kid called Fig comes tumbling in from the dark."
}

test "a goat that swaps with its kid is told that it now takes the wind for it" {
  var wagon = trio()
  _ = wagon.pass_minute(:front)
  wagon.act(ada, :tuck(fig))
  expect told(edit wagon, ada, :swap(fig))[ada]
    == "You swap places with Fig. You are keeping the wind off Fig. You are chilly."
}

test "a goat is told when a swap has taken it out of the wind" {
  var wagon = trio()
  wagon.act(ada, :swap(bo))
  expect told(edit wagon, bo, :swap(ada)) == [
    "You swap places with Bo. You are keeping the wind off Bo. You are shivering.",
    "Ada and Bo swap places. Ada is shivering.",
    "You swap places with Ada. Ada is keeping the wind off you. You are chilly. Ada is shivering.",
  ]
}
