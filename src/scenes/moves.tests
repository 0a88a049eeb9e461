// Shuffling, leaning, bleating, and getting into the wind or out of it.
import server/scenarios
import ../main { with_server }
import ./stage {
  board, floor_seen_by, play, receive, send, two_rows, with_ada_in_wind, with_trio_in_wind,
}

with scenarios

test "the whole wagon sees a lean, and only the player sees a mistake" {
  with_server(() => {
    _ = board("Ada")
    _ = board("Bo")
    expect receive("Ada").starts_with("Bo scrambles up onto the ore.")
    expect send("Bo", "lean on ada").starts_with("You rest your chin on Ada's ")
    expect receive("Ada").starts_with("Bo rests a chin on your ")

    expect send("Bo", "lean on Zed") == "There's no such goat in this wagon."
    expect send("Bo", "lean on myself") == "You turn in a small circle. It takes two."
    expect send("Bo", "butt Ada") == "You chew on that. Type help for what goats do."
    expect receive("Ada") == ""
  })
}

test "a command that can't be done is told why, moves nobody, and isn't heard by the others" {
  with_trio_in_wind("from the left", () => {
    for (line, reply) in [
      ("left", "Your nose meets the cold steel side of the wagon."),
      ("right", "Ada is there. You could lean instead."),
      ("stand", "You aren't leaning on anyone."),
      ("tuck Ada", "Ada is much too big to tuck in. You could lean instead."),
      ("wake 123", "You are wide awake, and the others may sleep if they like."),
      ("   ", ""),
    ] {
      expect send("Bo", line) == reply
    }

    expect receive("Ada") == "" and receive("Cy") == ""
    expect two_rows() == ". Fig . . / Bo Ada Cy ."
  })
}

test "a player can lean on a neighbour, and let go" {
  with_server(() => {
    _ = board("Ada")
    _ = board("Bo")
    _ = receive("Ada")
    expect send("Ada", "lean on a neighbour").starts_with("You rest your chin on Bo's ")
    expect send("Ada", "lean on my neighbor") == "You are already leaning on Bo."
    expect send("Ada", "let go").starts_with("You stand up straight. You come apart from Bo.")
  })
}

test "a shuffle with no direction asks for one, and the wagon hears nothing" {
  with_server(() => {
    _ = board("Ada")
    _ = board("Bo")
    _ = receive("Ada")
    floor = floor_seen_by("Ada")
    for line in ["shuffle", "shuffle about"] {
      expect send("Ada", line) == "Which way? Type left, right, forward or back."
    }

    expect receive("Bo") == "" and floor_seen_by("Ada") == floor
  })
}

test "there are other words for back and forward" {
  with_trio_in_wind("from the left", () => {
    for (back, forward) in [("backwards", "ahead"), ("step behind", "move forwards")] {
      expect send("Bo", back).starts_with("You shuffle back.")
      expect send("Bo", forward).starts_with("You shuffle forward.")
    }
  })
}

test "a bleat says how warm its goat is" {
  with_trio_in_wind("from the left", () => {
    expect send("Bo", "baa") == "You bleat thinly, through chattering teeth."
    expect receive("Cy") == "Bo bleats thinly, through chattering teeth."
    play([])
    expect send("Ada", "maa") == "You bleat hopefully."
    play([("Ada", "lean Bo")])
    expect send("Ada", "bleat") == "You bleat softly."
    play([("Ada", "tuck Fig")])
    expect send("Ada", "bleat") == "You bleat once, low and content."
  })
}

test "a goat can take the wind with nobody behind it" {
  with_ada_in_wind("from ahead", () => {
    play([("Ada", "windward"), ("Ada", "swap Fig")])
    expect send("Ada", "windward")
      == "You take a turn on the windward side, with nobody behind yet. "
        + "You are out in the wind. You are shivering."
  })
}

test "there's no shelter behind a goat at the far wall" {
  with_ada_in_wind("from behind", () => {
    play([("Ada", "shelter"), ("Ada", "swap Fig")])
    expect send("Ada", "shelter") == "There's no room behind anyone."
  })
}

test "a player can get out of the wind, but not take a turn out of it" {
  with_server(() => {
    _ = board("Ada")
    _ = board("Bo")
    _ = send("Ada", "windward")
    expect send("Ada", "take a turn out of the wind").starts_with("You chew on that.")
    expect send("Ada", "get out of the wind").starts_with("You duck out of the wind.")
    expect send("Ada", "get out of the wind") == "You are already out of the wind."
  })
}

test "a goat takes the wind for the friend that it names, and stays if it already does" {
  with_trio_in_wind("from ahead", () => {
    expect send("Cy", "take the wind for Bo")
      == "You take a turn on the windward side. You are keeping the wind off Bo."
    expect receive("Bo")
      .starts_with("Cy takes a turn on the windward side. Cy is keeping the wind off you.")
    expect two_rows() == "Cy Fig . . / Bo Ada . ."

    for (line, reply) in [
      ("take the wind off Bo", "You are already taking the wind."),
      ("take the wind for Zed", "There's no such goat in this wagon."),
      ("take the wind Bo", "You chew on that. Type help for what goats do."),
      ("take the wind for me", "You turn in a small circle. It takes two."),
      ("take the wind for Cy", "You turn in a small circle. It takes two."),
      ("take the wind for the herder", send("Cy", "lean on the herder")),
    ] {
      expect send("Cy", line) == reply
    }

    expect receive("Bo") == "" and two_rows() == "Cy Fig . . / Bo Ada . ."
    expect send("Cy", "take a turn in the wind for Ada")
      .contains("You are keeping the wind off Ada and Fig.")
    expect floor_seen_by("Cy")[..4] == [".", "(you)", ".", "."]
  })
}

test "nobody can take the wind for a goat at the windward wall" {
  with_trio_in_wind("from the left", () => {
    expect send("Cy", "take the wind for Bo") == "There's no room left on the windward side."
    expect receive("Bo") == "" and two_rows() == ". Fig . . / Bo Ada Cy ."
  })
}
