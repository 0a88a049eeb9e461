fn Mornings.arrive(edit self, run: RunId, tags: [Text]) {
  @record(run, Map.of(tags, tag => (tag, Morning { name: tag, report: "", next_run: run })))
}

fn Mornings.fetches(self, tag: Str) -> Bool { @get(tag)?.name == tag }

test "a friends' wagon's tags last until 1,600 players have arrived in later ones" {
  var mornings = Mornings()
  mornings.arrive(:public, ["cy"])
  mornings.arrive(:friends(0), ["ada", "bo"])
  for n in 1..=533 { mornings.arrive(:friends(n), ["a{n}", "b{n}", "c{n}"]) }
  expect mornings.fetches("ada") and mornings.fetches("bo")

  mornings.arrive(:friends(534), ["di"])
  expect not mornings.fetches("ada") and not mornings.fetches("bo")
  expect mornings.fetches("a1") and mornings.fetches("cy")

  // One large wagon can outdate several.
  mornings.arrive(:friends(535), List.filled_by(8, n => "d{n}"))
  expect not mornings.fetches("c2") and mornings.fetches("a3")
}

test "a public train outdates the last public train, and no friends' wagon" {
  var mornings = Mornings()
  mornings.arrive(:friends(0), ["ada"])
  mornings.arrive(:public, ["bo", "cy"])
  mornings.arrive(:public, List.filled_by(1600, n => "p{n}"))
  expect mornings.fetches("ada") and mornings.fetches("p0")
  expect not mornings.fetches("bo") and not mornings.fetches("cy")
}
