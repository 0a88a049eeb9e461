const ada = 0
const bartholomew = 2

// Ada has leaned on Bartholomew for an hour, with the kid Fig tucked in.
fn after_an_hour() -> Wagon {
  var wagon = Wagon(0, :left)
  for name in ["Ada", "Bartholomew"] { _ = wagon.board(name) }
  wagon.act(ada, :lean(bartholomew))
  wagon.act(ada, :tuck(wagon.nearest_kid(ada)))
  for _ in 0..60 { _ = wagon.pass_minute(:left) }
  wagon
}

test "a look shows the wagon, and every coat but your own" {
  expect around(after_an_hour(), ada) == """
    It's 9:00 pm, and the wind comes from the left.
                          engine
        +----------------------------------------+
     >> |    .         .         .         .     |
     >> |    .        Fig        .         .     |
     >> |Bartholo~   (you)       .         .     |
     >> |    .         .         .         .     |
     >> |    .         .         .         .     |
        |   ~ the herder, under his blanket ~    |
        +----------------------------------------+
    You are snug, leaning on Bartholomew and curled round Fig. Bartholomew is
    keeping the wind off you.
    - Fig, a kid, is warm. Coat: dusty pink, pale on the back.
    - Bartholomew is chilly. Coat: dusty pink, pale on the right shoulder.
    """
}

test "a closer look says who made a patch" {
  expect coat(after_an_hour(), ada, bartholomew)
    .replace("\n", " ")
    .starts_with(
      "Bartholomew's coat is dusty pink all over, except for a pale patch on the right shoulder, "
        + "where your chin rested for about an hour."
    )
  expect coat(after_an_hour(), ada, ada).ends_with("your own coat will have to wait for morning.")
}
