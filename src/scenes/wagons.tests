// Who rides in which wagon, and when a friends' wagon leaves.
import tasks
import server/scenarios { checkpoint, close, wait }
import ../helpers { cast }
import ../main { with_server }
import ./stage {
  asks_name, board, board_for_tag, full_wagon, goats_seen_by, receive, send, wait_until, waiting,
  wake_line,
}

with scenarios

test "the ninth player rides in the next wagon" {
  with_server(() => {
    for name in cast[..10] { _ = board(name) }
    expect send("Io", "lean Ada").ends_with("There's no such goat in this wagon.")
    expect send("Io", "lean Jo").starts_with("You rest your chin on Jo's ")
    expect not receive("Ada").contains("Jo")

    seen = send("Io", "look")
    expect seen.contains("- Jo is ") and not seen.contains("Ada") and not seen.contains("Bo ")
    expect send("Io", "look Jo").starts_with("Jo's coat is ")
  })
}

test "the name prompt tells how to ride with friends, and a plain name never does" {
  with_server(() => {
    for told in [receive("Ada"), send("Ada", "help")] {
      expect told.contains("NAME with friends") and told.contains("NAME with THEIR-NAME")
    }

    for line in ["Ada with friends", "Cy", "Di with friends", "Bo with Ada"] { _ = board(line) }
    expect goats_seen_by("Ada") == ["Fig", "Bo"]
    expect goats_seen_by("Cy") == ["Fig"] and goats_seen_by("Di") == ["Fig"]
  })
}

test "a player boards a friend's wagon, or is told why not" {
  with_server(() => {
    for name in ["Ed", "Flo", "Gus", "Hal", "Io", "Jo", "Kit"] {
      _ = board(name)
      close(name)
    }

    _ = board("Ada")
    wait(8s)  // This passes the first sight.
    _ = receive("Ada")
    expect board("Bo with ADA") == "Ada's wagon is full.{asks_name}"
    for friend in ["Zed", "Fig", "Bo"] {
      expect board("Bo with {friend}") == "No player of that name is aboard.{asks_name}"
    }

    expect send("Bo", "Ada with Zed").starts_with("There's already a goat of that name aboard.")
    for line in ["Friends", "With", "Depart", "Depart with Ada", "Lean with Ada"] {
      expect send("Bo", line) == "That word already means something on this train.{asks_name}"
    }

    expect receive("Ada") == ""
    for line in ["Bo", "Cy with Bo", "Di"] { _ = board(line) }
    expect goats_seen_by("Bo") == ["Fig", "Cy", "Di"]
  })
}

test "of players who ask for a wagon's last place at once, just one gets it" {
  with_server(() => {
    _ = board("Ada with friends")
    for name in full_wagon[1..7] { _ = board("{name} with Ada") }
    replies =
      simulate(only: [], () => tasks.map(["Io", "Jo", "Kit"], name => board("{name} with Bo")))
    expect replies.count(reply => reply.contains("- Ada is ")) == 1
    expect replies.count(reply => reply == "Bo's wagon is full.{asks_name}") == 2
  })
}

const jolt = "The wagon jolts, and your night begins."

test "friends wait without a mark until one departs, and then have the whole night" {
  with_server(night: "60s", () => {
    for line in ["Ada with friends", "Cy"] { _ = board(line) }
    _ = send("Bo", "bo WITH ada")
    expect goats_seen_by("Ada") == ["Fig", "Bo"] and goats_seen_by("Cy") == ["Fig"]
    seen = send("Ada", "look")
    expect seen.starts_with(waiting) and not seen.contains("8:00")
    expect seen.contains("THEIR-NAME with Ada") and seen.contains("Type depart")
    expect send("Cy", "look").contains("It's 8:")

    expect send("Ada", "lean Bo").contains("You rest your chin on Bo's")
    expect send("Bo", "lean Ada").contains("the two of you press close")
    wait(10s)
    _ = receive("Ada")
    expect send("Ada", "look Bo") == "Bo's coat is still white all over."

    left = checkpoint()
    expect send("Bo", "depart") == jolt and receive("Ada") == jolt
    expect not receive("Cy").contains(jolt)
    for name in ["Bo", "Cy"] {
      expect send(name, "depart").contains("The train is already moving.")
    }

    wait_until(left, 59.5s)
    expect not receive("Ada").contains("Dawn.")
    wait_until(left, 60s)
    expect receive("Ada")
      .contains("white patch on the left shoulder, where Bo's chin rested all night.")
  })
}

test "a wagon of sleepers leaves after half a night, and a friend can still catch it" {
  with_server(night: "60s", () => {
    _ = receive("Ada")
    start = checkpoint()
    wake_ada = wake_line(send("Ada", "Ada with friends"))
    _ = send("Ada", "tuck in Fig")
    close("Ada")

    wait_until(start, 60s)
    seen = send("Bo", "Bo with Ada")
    expect seen.contains("It's 1:00 am") and seen.contains("asleep and curled round Fig")
    expect seen.contains("A stray kid called Pebble")

    wait_until(start, 89.5s)
    expect not receive("Bo").contains("Dawn.")
    wait_until(start, 90s)
    expect send("Ada", wake_ada)
      .contains("white patch on the belly, where Fig lay tucked in all night.")
  })
}

test "a waiting wagon outlasts a dawn, a sleep and a waking, and says when it leaves by itself" {
  with_server(night: "60s", () => {
    _ = board("Cy")
    wait(50s)
    wake_ada = board_for_tag("Ada with friends")
    close("Ada")
    wait(20s)
    expect receive("Cy").contains("Dawn.")
    expect send("Ada", wake_ada).contains(waiting)
    wait(10s)
    expect receive("Ada").starts_with(jolt)
  })
}

test "the public dawn leaves a friends' night alone, and each tag fetches its own coat" {
  with_server(night: "60s", () => {
    wake_cy = board_for_tag("Cy")
    start = checkpoint()
    wake_ada = board_for_tag("Ada with friends")
    _ = send("Ada", "tuck")
    wait_until(start, 20s)
    _ = send("Ada", "depart")
    wait_until(start, 60s)
    expect receive("Cy").contains("Your coat is") and not receive("Ada").contains("Dawn.")

    wait_until(start, 65s)
    expect send("Ada", "look Ada").ends_with("will have to wait for morning.")
    expect send("Ada again", wake_ada).contains("You wake up")
    expect board("ada").starts_with("There's already a goat of that name aboard.")
    expect board("cy").contains("You scramble up")

    wait_until(start, 79.5s)
    expect not receive("Ada again").contains("Dawn.")
    wait_until(start, 80s)
    adas_dawn = receive("Ada again")
    expect adas_dawn.starts_with("Dawn.") and adas_dawn.contains("where Fig lay tucked in")

    wait_until(start, 85s)
    expect send("Ada at 85", wake_ada).ends_with(adas_dawn)
    expect send("Cy at 85", wake_cy).ends_with(send("Cy", "look"))
    wait(60s)
    expect send("Cy", "again").contains("It's 8:00 pm")
    wait(60s)
    expect send("Ada at last", wake_ada).ends_with(adas_dawn)
    expect send("Cy at last", wake_cy).ends_with("The herder has no goat with that tag.")
  })
}
