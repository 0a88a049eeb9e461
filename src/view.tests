// Ada has leaned on Bartholomew for an hour.
fn after_an_hour() -> Wagon {
  var wagon = Wagon(0, :left)
  for name in ["Ada", "Bartholomew"] { _ = wagon.board(name) }
  wagon.act(0, :lean(1))
  for _ in 0..60 { _ = wagon.pass_minute(:left) }
  wagon
}

test "a look shows the wagon, and every coat but your own" {
  expect around(after_an_hour(), 0) == """
    It's 9:00 pm, and the wind comes from the left.
                          engine
        +----------------------------------------+
     >> |    .         .         .         .     |
     >> |    .     Bartholo~     .         .     |
     >> |    .       (you)       .         .     |
     >> |    .         .         .         .     |
     >> |    .         .         .         .     |
        |   ~ the herder, under his blanket ~    |
        +----------------------------------------+
    You are chilly and leaning on Bartholomew. You are out in the wind.
    - Bartholomew is chilly. Coat: dusty pink, pale on the hips.
    """
}

test "a closer look says who made a patch" {
  expect coat(after_an_hour(), 0, 1)
    .replace("\n", " ")
    .starts_with(
      "Bartholomew's coat is dusty pink all over, except for a pale patch on the hips, "
        + "where your chin rested for about an hour."
    )
  expect coat(after_an_hour(), 0, 0).ends_with("your own coat will have to wait for morning.")
}
