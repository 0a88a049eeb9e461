// Falling asleep, and coming back by a tag.
import tasks
import server/scenarios { close, wait, write_bytes }
import ../main { with_server }
import ./stage { board, board_for_tag, receive, send, send_last, with_trio_in_wind }

with scenarios

test "a player who disconnects sleeps on, and can come back for their coat" {
  with_server(() => {
    _ = board("Ada")
    wake_bo = board_for_tag("Bo")
    _ = send("Bo", "lean on Ada")
    close("Bo")
    expect receive("Ada").contains("Bo falls asleep on the spot")
    expect send("Ada", "look").contains(", asleep and leaning on you.")

    wait(10m)
    expect receive("Ada").contains("where Bo's chin rested all night.")
    expect send("Bo", wake_bo).contains("a white patch on the chin, where it rested on Ada's ")
  })
}

test "a player who disconnects goes on keeping the wind off the others" {
  with_server(() => {
    _ = board("Ada")
    _ = board("Bo")
    _ = send("Bo", "windward")
    _ = send("Ada", "shelter")
    expect send("Ada", "look").contains("Bo is keeping the wind off you.")
    close("Bo")
    expect receive("Ada") == "Bo falls asleep on the spot, as warm to lean on as ever."
    expect send("Ada", "look").contains("Bo is keeping the wind off you.")
  })
}

test "bye and sleep are quit" {
  with_trio_in_wind("from the left", () => {
    for (name, line) in [("Bo", "bye"), ("Cy", "sleep")] {
      _ = receive(name)
      expect send_last(name, line) == "You fall asleep where you are. Good night."
    }
  })
}

test "only its tag wakes a goat" {
  with_server(() => {
    wake_ada = board_for_tag("Ada")
    expect send("Ada", "quit") == "You fall asleep where you are. Good night."
    expect board("ada").contains("already a goat of that name")
    guess = write_bytes("ada", "wake Ada\nBo\n", 1s)
    expect guess.bytes() == "The herder has no goat with that tag.\n" and guess.is_closed()

    expect send("Ada", wake_ada).contains("You wake up, blinking dust.")
    expect send("Ada", "left").contains("You shuffle to the left.")
    expect send("Ada", "coat").ends_with("will have to wait for morning.")
  })
}

test "a player who types wake without their tag can still come back" {
  with_server(() => {
    wake_ada = board_for_tag("Ada")
    close("Ada")
    _ = receive("Ada")
    expect send("Ada", "wake") == "Type wake and your ear tag, on one line."
    expect send("Ada", wake_ada).contains("You wake up")
  })
}

test "of connections that wake one goat at once, just one keeps it, and it stays awake" {
  with_server(() => {
    wake_ada = board_for_tag("Ada")
    _ = board("Bo")
    seen = simulate(only: [], () => tasks.map_index(3, i => {
      first = send("client-{i}", wake_ada)
      wait(1s)
      first + receive("client-{i}")
    }))

    expect seen.count(text => text.contains("woken from another connection")) == 2
    expect receive("Ada").ends_with("woken from another connection.")
    expect not send("Bo", "look").contains("asleep")
  })
}

test "a tag fetches its coat until the next train arrives, and no longer" {
  with_server(() => {
    wake_ada = board_for_tag("Ada")
    close("Ada")
    wait(10m)
    _ = board("Bo")
    wait(9m)
    expect send("in time", wake_ada).contains("Your coat is")
    wait(1m)
    expect send("too late", wake_ada).ends_with("The herder has no goat with that tag.")
  })
}
