// What a player can do after dawn, and where `again` takes them.
import server/scenarios { close, wait }
import ../main { with_server }
import ./stage {
  asks_again, asks_name, board, board_for_tag, exchange, goats_seen_by, play, receive, send,
  send_last, waiting, wake_line, with_trio_waiting,
}

with scenarios

test "after dawn, other lines are told that the night is over, and quit leaves" {
  with_server(() => {
    wake_ada = board_for_tag("Ada")
    wait(10m)
    _ = receive("Ada")
    for line in ["depart", "xyzzy", wake_ada] {
      expect send("Ada", line) == "The night is over.{asks_again}"
    }

    expect send_last("Ada", "quit") == "You trot off toward the sea."
  })
}

test "the next night waits for its first goat, who starts clean" {
  with_server(() => {
    _ = board("Ada")
    _ = board("Bo")
    wait(10m)
    wait(2m)
    _ = receive("Ada")
    expect send("Ada", "again").contains("It's 8:00 pm")
    expect send("Bo", "again").contains("You scramble up")
    wait(2s)
    expect send("Bo", "look Ada").starts_with("Ada's coat is lightly dusted all over")
  })
}

test "after a public night, again is public unless it says whom to ride with" {
  with_server(night: "60s", () => {
    for name in ["Ada", "Bo", "Cy"] { _ = board(name) }
    wait(60s)
    dawn = receive("Bo")
    expect dawn.contains("again with NAME") and dawn.contains("again with friends")
    expect send("Bo", "again with Ada") == "No player of that name is aboard.{asks_again}"

    expect send("Ada", "again with friends").contains(waiting)
    expect send("Bo", "again with Ada").contains(waiting)
    expect send("Cy", "again").contains("It's 8:00 pm")
    expect goats_seen_by("Ada") == ["Fig", "Bo"] and goats_seen_by("Cy") == ["Fig"]
    expect send("Ada", "again with Cy") == "This night isn't over yet."
  })
}

// Ada, Bo and Cy arrive in one friends' wagon, with Cy asleep, and Di and Ed in another. Returns
// the line that wakes each.
fn ride_two_friends_wagons() -> List<Text> {
  wake_lines = [
    "Ada with friends", "Bo with Ada", "Cy with Bo", "Di with friends", "Ed with Di",
  ].map(line => board_for_tag(line))
  close("Cy")
  for name in ["Ada", "Di"] { _ = send(name, "depart") }
  wait(60s)
  for name in ["Ada", "Bo", "Di", "Ed"] { expect receive(name).contains("Your coat is") }
  wake_lines
}

test "again brings each wagon's friends back together, in any order" {
  with_server(night: "60s", () => {
    wake_lines = ride_two_friends_wagons()
    for name in ["Bo", "Di", "Ada", "Ed", "Cy"] {
      if name == "Cy" { _ = send("Cy", wake_lines[2]) }
      seen = send(name, "again")
      expect seen.contains(waiting) and not wake_lines.has(wake_line(seen))
    }

    expect goats_seen_by("Ada") == ["Bo", "Fig", "Cy"] and goats_seen_by("Ed") == ["Di", "Fig"]
    expect send("Ada", "look Bo") == "Bo's coat is still white all over."
  })
}

test "again catches the friends' wagon if it's moving, and starts another if it has arrived" {
  with_server(night: "60s", () => {
    wake_cy = ride_two_friends_wagons()[2]
    _ = send("Cy", wake_cy)
    for name in ["Ada", "Di"] { _ = exchange(name, "again\ndepart\n") }
    wait(30s)
    expect send("Ed", "again").contains("It's 1:0") and goats_seen_by("Ed") == ["Di", "Fig"]

    wait(30s)
    for name in ["Bo", "Cy"] { expect send(name, "again").contains(waiting) }
    expect goats_seen_by("Cy") == ["Bo", "Fig"]
  })
}

test "again is refused if newcomers have filled the friends' wagon" {
  with_server(night: "60s", () => {
    wake_cy = ride_two_friends_wagons()[2]
    for name in ["Bo", "Ada"] { _ = send(name, "again") }
    for name in ["Flo", "Gus", "Hal", "Io", "Jo", "Kit"] { _ = board("{name} with Bo") }
    _ = send("Cy", wake_cy)
    expect send("Cy", "again") == "Your friends' wagon is full.{asks_again}"
    expect send("Cy", "again with Bo") == "Bo's wagon is full.{asks_again}"
    expect send("Cy", "again with friends").contains(waiting)
  })
}

test "a refused again can be tried again, unless the goat's own name is taken" {
  with_trio_waiting(() => {
    play([("Ada", "depart")])
    wait(10m)
    dawn = receive("Ada")
    expect dawn.ends_with(asks_again)
    expect send("Ada", "again with Bo") == "No player of that name is aboard.{asks_again}"
    expect send("Ada", "look").contains("Your coat is") and dawn.ends_with(send("Ada", "look"))

    play([("Bo", "again")])
    expect send("Ada", "again with Bo").contains(waiting) and goats_seen_by("Ada") == ["Bo", "Fig"]

    expect send("newcomer", "Cy").contains("You scramble up")
    expect send("Cy", "again").ends_with("type wake and your tag.{asks_name}")
    expect send("Cy", "Di").contains("You scramble up")
  })
}

test "a player whose name was taken after dawn is asked for another" {
  with_server(() => {
    _ = board("Ada")
    wait(10m)
    expect board("ada").contains("You scramble up")
    expect send("Ada", "again").ends_with("wake and your tag. What does the herder call you?")
    expect send("Ada", "Bo").contains("You scramble up")
  })
}
