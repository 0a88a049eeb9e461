// Swapping places, and offers to swap.
import tasks
import server/scenarios { close, wait }
import ../main { with_server }
import ./stage { board, board_for_tag, play, receive, send, trio, two_rows, with_trio_waiting }

with scenarios

test "a kid swaps at once, and stays tucked in" {
  with_trio_waiting(() => {
    play([("Ada", "tuck Fig")])
    expect send("Ada", "swap Fig").starts_with("You swap places with Fig.")
    expect receive("Bo").starts_with("Ada and Fig swap places.")
    expect two_rows() == ". Ada . . / Bo Fig Cy ."
    expect send("Ada", "look").contains("curled round Fig")
  })
}

test "a swap that's refused moves nobody, and nobody else hears of it" {
  with_trio_waiting(() => {
    play([("Ada", "tuck Fig")])
    expect send("Bo", "swap Cy") == "You aren't next to Cy."
    expect send("Bo", "swap Fig") == "You aren't next to Fig."
    expect send("Bo", "swap Zed") == "There's no such goat in this wagon."
    expect send("Bo", "swap me") == "You turn in a small circle. It takes two."
    expect send("Bo", "swap with the herder").ends_with("You let him sleep.")
    for line in ["swap", "swap places"] { expect send("Bo", line) == "Swap with whom?" }
    expect receive("Ada") == "" and receive("Cy") == ""
    expect two_rows() == ". Fig . . / Bo Ada Cy ."

    play([("Bo", "forward")])
    expect send("Bo", "swap Fig") == "Fig is already tucked in with Ada."
    expect receive("Ada") == "" and receive("Cy") == ""
    expect two_rows() == "Bo Fig . . / . Ada Cy ."
  })
}

test "a swap with a neighbour asks which, and nobody else hears of it" {
  with_trio_waiting(() => {
    for verb in ["swap with", "swap places with", "swap"] {
      for whom in ["a neighbour", "a neighbor", "my neighbour", "my neighbor"] {
        expect send("Ada", "{verb} {whom}") == "Swap with whom?"
      }
    }

    expect receive("Bo") == "" and receive("Cy") == ""
    expect two_rows() == ". Fig . . / Bo Ada Cy ."
  })
}

const ada_offers = "Ada offers to swap places with you. Type swap Ada to agree."

test "an offer is heard by just those two, and is good for one swap however often it's made" {
  with_trio_waiting(() => {
    for _ in 0..2 {
      expect send("Ada", "swap Bo") == "You offer to swap places with Bo."
      expect receive("Bo") == ada_offers and receive("Cy") == ""
      expect two_rows() == ". Fig . . / Bo Ada Cy ."
    }

    expect send("Bo", "swap places with ADA").starts_with("You swap places with Ada.")
    expect receive("Ada").starts_with("You swap places with Bo.")
    expect receive("Cy").starts_with("Ada and Bo swap places.")
    expect two_rows() == ". Fig . . / Ada Bo Cy ."

    expect send("Bo", "swap Ada") == "You offer to swap places with Ada."
    expect two_rows() == ". Fig . . / Ada Bo Cy ."
  })
}

test "an offer keeps until midnight, and a lean goes on from the other side" {
  with_trio_waiting(() => {
    play([("Ada", "lean Bo"), ("Bo", "lean Ada"), ("Ada", "swap with Bo"), ("Cy", "depart")])
    wait(4m)
    play([("Bo", "swap Ada")])
    seen = send("Cy", "look")
    expect seen.contains("leaning on Bo") and seen.contains("leaning on Ada")

    wait(6m)
    dawn = receive("Ada")
    for patch in [
      "cream patch on the left shoulder, where Bo's chin rested for about four hours",
      "white patch on the right shoulder, where Bo's chin rested for most of the night",
      "white patch on the right flank, where Bo's left flank pressed for most of the night",
    ] {
      expect dawn.contains(patch)
    }
  })
}

test "a swap ends the holds that no longer reach" {
  with_trio_waiting(() => {
    play([("Ada", "tuck Fig"), ("Cy", "lean Ada"), ("Ada", "swap Bo")])
    _ = send("Bo", "swap Ada")
    expect receive("Ada").starts_with("You swap places with Bo. You come apart from Fig and Cy.")
    expect two_rows() == ". Fig . . / Ada Bo Cy ."
    seen = send("Cy", "look")
    expect not seen.contains("curled round") and not seen.contains("leaning on")
  })
}

test "an offer lapses without a word when a goat steps away, and doesn't come back with it" {
  with_trio_waiting(() => {
    play([("Ada", "swap Bo")])
    expect not (send("Bo", "back") + send("Bo", "forward") + receive("Ada")).contains("swap")
    expect send("Bo", "swap Ada") == "You offer to swap places with Ada."
    expect two_rows() == ". Fig . . / Bo Ada Cy ."
  })
}

test "a second offer replaces the first" {
  with_trio_waiting(() => {
    play([("Ada", "swap Bo"), ("Ada", "swap Cy")])
    expect send("Bo", "swap Ada") == "You offer to swap places with Ada."
    play([("Cy", "swap Ada")])
    expect two_rows() == ". Fig . . / Bo Cy Ada ."
    expect send("Ada", "swap Bo") == "You aren't next to Bo."
  })
}

test "a sleeper isn't moved by its own offer, which can be agreed to once it wakes" {
  with_server(() => {
    wake_ada = board_for_tag("Ada with friends")
    play([("Bo", "Bo with Ada"), ("Cy", "Cy with Ada"), ("Ada", "swap Bo")])
    close("Ada")
    expect receive("Bo").starts_with("Ada falls asleep")
    expect send("Bo", "swap Ada") == "Ada is asleep, and can't swap places now."
    expect send("Cy", "swap Ada").ends_with("You offer to swap places with Ada.")
    expect two_rows() == ". Fig . . / Bo Ada Cy ."

    play([("Ada", wake_ada), ("Bo", "swap Ada")])
    expect two_rows() == ". Fig . . / Ada Bo Cy ."
  })
}

test "two players on the public train who ask each other at once swap just once" {
  with_server(() => {
    for name in trio { _ = board(name) }
    _ = simulate(only: [], () => {
      tasks.map([("Ada", "swap Bo"), ("Bo", "swap Ada")], ((name, line)) => send(name, line))
    })

    expect receive("Cy").count("swap places") == 1
    expect two_rows() == ". Fig . . / Ada Bo Cy ."
  })
}
