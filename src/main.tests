// These tests run the real main on a simulated network and clock, so a night takes no time.
import tasks
import server/scenarios { checkpoint, close, send_sigterm, wait, write_bytes }
import ./helpers { unwrapped }
import ./night { clock_time }
import ./scenes/stage {
  board, board_for_tag, floor_seen_by, full_wagon, play, receive, send, trio, two_rows, wait_until,
  with_trio_in_wind, with_trio_waiting,
}

with scenarios

// Without `night`, a night is as long as the server's default.
pub fn with_server(night: Str? = none, scenario: fn()) {
  var settings: List<Str> = ["--listen", "127.0.0.1:8090"]
  if night is some(length) { settings.extend(["--night", length]) }
  scenarios.run(main, settings: settings, scenario)
}

test "a player is welcomed, and can leave" {
  with_server(() => {
    expect receive("a").starts_with("WHERE YOU LEANED Zouerat, after sunset.")
    reply = write_bytes("a", "quit\n", 1s)
    expect reply.bytes() == "You wander off along the tracks.\n" and reply.is_closed()
  })
}

test "the whole wagon sees a lean, and only the player sees a mistake" {
  with_server(() => {
    _ = board("Ada")
    _ = board("Bo")
    expect receive("Ada").starts_with("Bo scrambles up onto the ore.")
    expect send("Bo", "lean on ada").starts_with("You rest your chin on Ada's ")
    expect receive("Ada").starts_with("Bo rests a chin on your ")

    expect send("Bo", "lean on Zed") == "There's no such goat in this wagon."
    expect send("Bo", "lean on myself") == "You turn in a small circle. It takes two."
    expect send("Bo", "butt Ada") == "You chew on that. Type help for what goats do."
    expect receive("Ada") == ""
  })
}

test "a player can lean on a neighbour, and let go" {
  with_server(() => {
    _ = board("Ada")
    _ = board("Bo")
    _ = receive("Ada")
    expect send("Ada", "lean on a neighbour").starts_with("You rest your chin on Bo's ")
    expect send("Ada", "lean on my neighbor") == "You are already leaning on Bo."
    expect send("Ada", "let go").starts_with("You stand up straight. You come apart from Bo.")
  })
}

test "a shuffle with no direction asks for one, and the wagon hears nothing" {
  with_server(() => {
    _ = board("Ada")
    _ = board("Bo")
    _ = receive("Ada")
    floor = floor_seen_by("Ada")
    for line in ["shuffle", "shuffle about"] {
      expect send("Ada", line) == "Which way? Type left, right, forward or back."
    }

    expect receive("Bo") == "" and floor_seen_by("Ada") == floor
  })
}

test "a player can get out of the wind, but not take a turn out of it" {
  with_server(() => {
    _ = board("Ada")
    _ = board("Bo")
    _ = send("Ada", "windward")
    expect send("Ada", "take a turn out of the wind").starts_with("You chew on that.")
    expect send("Ada", "get out of the wind").starts_with("You duck out of the wind.")
    expect send("Ada", "get out of the wind") == "You are already out of the wind."
  })
}

test "a player can look at any coat but their own" {
  with_server(() => {
    _ = board("Ada")
    expect board("Bo").contains("- Ada is ")
    expect send("Bo", "look at Ada").starts_with("Ada's coat is ")
    for line in ["look me", "look at Bo", "coat", "look at my coat", "look at Bo's coat"] {
      expect send("Bo", line).ends_with("your own coat will have to wait for morning.")
    }
  })
}

test "a kid's coat doesn't give its keeper's away" {
  with_server(() => {
    _ = board("Ada")
    _ = send("Ada", "tuck")
    wait(1m)
    _ = receive("Ada")
    seen = send("Ada", "look Fig")
    expect seen.contains("a pale patch on the back, thanks to you.")
    expect ["belly", "hour", "minute"].all(giveaway => not seen.contains(giveaway))
    for line in ["look at Fig's coat", "look at Fig’s coat"] { expect send("Ada", line) == seen }
  })
}

test "no reply in mid-ride describes the player's own coat" {
  with_server(() => {
    wake_ada = board_for_tag("Ada")
    _ = board("Bo")
    _ = send("Bo", "lean on Ada")
    wait(6m)
    expect send("Bo", "look Ada").contains("white patch on the left shoulder")

    var seen = ""
    for line in ["help", "again", wake_ada, "look", "look Bo", "look kid", "coat", "look herder"] {
      seen += send("Ada", line)
    }

    for line in ["lean", "tuck", "tuck Bo", "stand", "back", "windward", "shelter", "baa", "quit"] {
      seen += send("Ada", line)
    }

    seen += send("Ada again", wake_ada)
    expect seen.contains("Bo's coat is") and seen.contains("You wake up")
    for giveaway in ["Your coat", "Ada's coat", "white patch on the left", "white on the left"] {
      expect not seen.contains(giveaway)
    }
  })
}

test "at dawn each goat is told its coat, and who made each patch" {
  with_server(() => {
    _ = board("Ada")
    _ = board("Bo")
    _ = send("Bo", "tuck in the kid")
    wait(1m)
    _ = send("Bo", "lean on Ada")
    wait(8m)
    night_so_far = receive("Ada")
    expect night_so_far.contains("The wind swings round") and not night_so_far.contains("Your coat")

    wait(1m)
    expect receive("Ada").contains(
      "Your coat is grey-red all over, except for a white patch on the "
        + "left shoulder, where Bo's chin rested for most of the night."
    )
    bos_night = receive("Bo")
    expect bos_night.contains("Fig wriggles out to look")
    expect bos_night.contains(
      "except for a white patch on the chin, where it rested on Ada's "
        + "left shoulder for most of the night."
    )
    expect bos_night.contains(
      "pale patch on the belly, where Fig lay tucked in for about two hours."
    )
    expect send("Ada", "look").contains("- Bo is grey-red, white on the chin")
    expect send("Ada", "lean on Bo").starts_with("The night is over.")
  })
}

test "a lone player who does nothing is still leaned on by a kid" {
  with_server(() => {
    expect board("Ada").contains("A stray kid called Fig")
    wait(10m)
    night = receive("Ada")
    expect night.contains("white patch on the neck, where Fig's chin rested nearly all night.")
    expect not night.contains("get through")
  })
}

const advice = " can't get through to you. Type tuck, and you'll find room together."

// Cy boards third, which leaves a player on each side.
fn fill_wagon(staying_awake: [Str]) {
  for name in full_wagon { _ = board(name) }
  for name in full_wagon.filter(name => not staying_awake.has(name)) { close(name) }
}

test "a lone player whom no kid can reach is told to tuck, once, and isn't moved" {
  with_server(() => {
    fill_wagon(["Cy"])
    spot = floor_seen_by("Cy").find("(you)")
    wait(10s)
    expect not receive("Cy").contains(advice)
    wait(10s)
    expect receive("Cy").count(advice) == 1
    expect floor_seen_by("Cy").find("(you)") == spot

    wait(10m)
    rest_of_night = receive("Cy")
    expect rest_of_night.contains("Your coat is") and not rest_of_night.contains(advice)
  })
}

test "a player who is told to tuck gets the kid that was named, and no sleeper moves" {
  with_server(() => {
    fill_wagon(["Cy"])
    wait(20s)
    (before_advice, after_advice) = receive("Cy").cut_text(advice)
    expect after_advice is not none
    kid = before_advice.words().last() else panic("no kid was named")

    before = floor_seen_by("Cy")
    expect send("Cy", "tuck").starts_with("You tuck {kid} in")
    after = floor_seen_by("Cy")
    for sleeper in full_wagon.filter(name => name != "Cy") {
      expect before.has(sleeper) and after.find(sleeper) == before.find(sleeper)
    }
  })
}

test "nobody is told to tuck while another player is awake" {
  with_server(() => {
    fill_wagon(["Ada", "Cy"])
    wait(10m)
    expect not (receive("Ada") + receive("Cy")).contains("get through")
  })
}

test "a shutdown says goodbye, and doesn't wait for an idle player" {
  with_server(() => {
    _ = receive("a")
    since = checkpoint()
    send_sigterm()
    expect since.exit_codes() == [0]
    elapsed_ms = checkpoint().at - since.at
    expect elapsed_ms < 3000
    expect receive("a") == "The server is shutting down. Every goat is safe."
  })
}

test "a kid swaps at once, and stays tucked in" {
  with_trio_waiting(() => {
    play([("Ada", "tuck Fig")])
    expect send("Ada", "swap Fig").starts_with("You swap places with Fig.")
    expect receive("Bo").starts_with("Ada and Fig swap places.")
    expect two_rows() == ". Ada . . / Bo Fig Cy ."
    expect send("Ada", "look").contains("curled round Fig")
  })
}

test "a swap that's refused moves nobody, and nobody else hears of it" {
  with_trio_waiting(() => {
    play([("Ada", "tuck Fig")])
    expect send("Bo", "swap Cy") == "You aren't next to Cy."
    expect send("Bo", "swap Fig") == "You aren't next to Fig."
    expect send("Bo", "swap Zed") == "There's no such goat in this wagon."
    expect send("Bo", "swap me") == "You turn in a small circle. It takes two."
    expect send("Bo", "swap with the herder").ends_with("You let him sleep.")
    for line in ["swap", "swap places"] { expect send("Bo", line) == "Swap with whom?" }
    expect receive("Ada") == "" and receive("Cy") == ""
    expect two_rows() == ". Fig . . / Bo Ada Cy ."

    play([("Bo", "forward")])
    expect send("Bo", "swap Fig") == "Fig is already tucked in with Ada."
    expect receive("Ada") == "" and receive("Cy") == ""
    expect two_rows() == "Bo Fig . . / . Ada Cy ."
  })
}

const ada_offers = "Ada offers to swap places with you. Type swap Ada to agree."

test "an offer is heard by just those two, and is good for one swap however often it's made" {
  with_trio_waiting(() => {
    for _ in 0..2 {
      expect send("Ada", "swap Bo") == "You offer to swap places with Bo."
      expect receive("Bo") == ada_offers and receive("Cy") == ""
      expect two_rows() == ". Fig . . / Bo Ada Cy ."
    }

    expect send("Bo", "swap places with ADA").starts_with("You swap places with Ada.")
    expect receive("Ada").starts_with("You swap places with Bo.")
    expect receive("Cy").starts_with("Ada and Bo swap places.")
    expect two_rows() == ". Fig . . / Ada Bo Cy ."

    expect send("Bo", "swap Ada") == "You offer to swap places with Ada."
    expect two_rows() == ". Fig . . / Ada Bo Cy ."
  })
}

test "an offer keeps until midnight, and a lean goes on from the other side" {
  with_trio_waiting(() => {
    play([("Ada", "lean Bo"), ("Bo", "lean Ada"), ("Ada", "swap with Bo"), ("Cy", "depart")])
    wait(4m)
    play([("Bo", "swap Ada")])
    seen = send("Cy", "look")
    expect seen.contains("leaning on Bo") and seen.contains("leaning on Ada")

    wait(6m)
    dawn = receive("Ada")
    for patch in [
      "cream patch on the left shoulder, where Bo's chin rested for about four hours",
      "white patch on the right shoulder, where Bo's chin rested for most of the night",
      "white patch on the right flank, where Bo's left flank pressed for most of the night",
    ] {
      expect dawn.contains(patch)
    }
  })
}

test "a swap ends the holds that no longer reach" {
  with_trio_waiting(() => {
    play([("Ada", "tuck Fig"), ("Cy", "lean Ada"), ("Ada", "swap Bo")])
    _ = send("Bo", "swap Ada")
    expect receive("Ada").starts_with("You swap places with Bo. You come apart from Fig and Cy.")
    expect two_rows() == ". Fig . . / Ada Bo Cy ."
    seen = send("Cy", "look")
    expect not seen.contains("curled round") and not seen.contains("leaning on")
  })
}

test "an offer lapses without a word when a goat steps away, and doesn't come back with it" {
  with_trio_waiting(() => {
    play([("Ada", "swap Bo")])
    expect not (send("Bo", "back") + send("Bo", "forward") + receive("Ada")).contains("swap")
    expect send("Bo", "swap Ada") == "You offer to swap places with Ada."
    expect two_rows() == ". Fig . . / Bo Ada Cy ."
  })
}

test "a second offer replaces the first" {
  with_trio_waiting(() => {
    play([("Ada", "swap Bo"), ("Ada", "swap Cy")])
    expect send("Bo", "swap Ada") == "You offer to swap places with Ada."
    play([("Cy", "swap Ada")])
    expect two_rows() == ". Fig . . / Bo Cy Ada ."
    expect send("Ada", "swap Bo") == "You aren't next to Bo."
  })
}

test "a sleeper isn't moved by its own offer, which can be agreed to once it wakes" {
  with_server(() => {
    wake_ada = board_for_tag("Ada with friends")
    play([("Bo", "Bo with Ada"), ("Cy", "Cy with Ada"), ("Ada", "swap Bo")])
    close("Ada")
    expect receive("Bo").starts_with("Ada falls asleep")
    expect send("Bo", "swap Ada") == "Ada is asleep, and can't swap places now."
    expect send("Cy", "swap Ada").ends_with("You offer to swap places with Ada.")
    expect two_rows() == ". Fig . . / Bo Ada Cy ."

    play([("Ada", wake_ada), ("Bo", "swap Ada")])
    expect two_rows() == ". Fig . . / Ada Bo Cy ."
  })
}

test "two players on the public train who ask each other at once swap just once" {
  with_server(() => {
    for name in trio { _ = board(name) }
    _ = simulate(only: [], () => {
      tasks.map([("Ada", "swap Bo"), ("Bo", "swap Ada")], ((name, line)) => send(name, line))
    })

    expect receive("Cy").count("swap places") == 1
    expect two_rows() == ". Fig . . / Ada Bo Cy ."
  })
}

// The train's minutes are real ones here. These friends board with Ada, who types `first_line` and
// departs, and the scenario is told when.
fn with_slow_night(friends: [Str], first_line: Str, scenario: fn(scenarios.Checkpoint)) {
  with_server(night: "10h", () => {
    _ = board("Ada with friends")
    for name in friends { _ = board("{name} with Ada") }
    play([("Ada", first_line), ("Ada", "depart")])
    scenario(checkpoint())
  })
}

// Waits until the train's clock shows `time`, and then plays the lines.
fn play_at(left: scenarios.Checkpoint, time: Str, lines: [(Str, Str)]) {
  minute = List.filled_by(601, n => clock_time(n)).find(time) else panic("it's never {time}")
  wait_until(left, 1m * minute)
  play(lines)
}

// Returns what a player's look at Ada says of the white patch on her chin.
fn adas_chin(viewer: Str) -> Text {
  seen = write_bytes(viewer, "look Ada\n", 200ms).bytes().utf8_lossy()
  paragraphs = seen.replace("\n- ", "\n\n").split_text("\n\n")
  for paragraph in paragraphs.map(each => unwrapped(each)) {
    if paragraph.cut_text("white patch on the chin, where it rested ").1 is some(told) {
      return told
    }
  }

  panic("{seen}")
}

test "the friend I leaned on longest comes first, even across a swap" {
  with_slow_night(["Bo", "Cy", "Di"], "lean Fig", left => {
    play_at(left, "10:05 pm", [("Ada", "lean Cy")])
    play_at(left, "12:10 am", [("Ada", "lean Di")])
    play_at(left, "2:15 am", [("Ada", "lean Bo")])
    play_at(left, "4:08 am", [("Ada", "swap Bo"), ("Bo", "swap Ada")])
    play_at(left, "5:59 am", [])
    seen_by_cy = adas_chin("Cy")
    play_at(left, "6:00 am", [])
    at_dawn = adas_chin("Ada")

    for told in [seen_by_cy, at_dawn] {
      expect told.starts_with("on Bo's right shoulder and left shoulder for about four hours, ")
      expect told.contains("on Fig's hips for about two hours")
      expect told.contains("on Di's neck for about two hours") and not told.contains("a little")
    }

    expect at_dawn.contains("on Cy's left shoulder for about two hours")
    expect seen_by_cy.count("on ") == 3 and seen_by_cy.ends_with(". Some of it is thanks to you.")
  })
}

test "no time goes missing from a chin that lay on both sides of two friends" {
  with_slow_night(["Bo", "Cy"], "lean Cy", left => {
    play_at(left, "10:40 pm", [("Ada", "swap Cy"), ("Cy", "swap Ada")])
    play_at(left, "1:10 am", [("Ada", "swap Cy"), ("Cy", "swap Ada"), ("Ada", "lean Bo")])
    play_at(left, "3:45 am", [("Ada", "swap Bo"), ("Bo", "swap Ada")])
    play_at(left, "6:00 am", [])
    expect adas_chin("Ada")
      == "on Cy's left shoulder and right shoulder for most of the night "
        + "and on Bo's right shoulder and left shoulder for about five hours."
  })
}

test "a fourth friend is only a little of a patch with under 45 minutes" {
  (time, before_ed, after_ed) = each(
    ("5:16 am", " and on Di's neck for about two hours. There's a little of ", " in it too."),
    ("5:15 am", ", on Di's neck for about two hours and on ", " for 45 minutes."),
  )
  with_slow_night(["Bo", "Cy", "Di", "Ed"], "lean Bo", left => {
    play_at(left, "12:00 am", [("Ada", "lean Cy")])
    play_at(left, "3:00 am", [("Ada", "lean Di")])
    play_at(left, time, [("Ada", "lean Ed")])
    play_at(left, "6:00 am", [])
    (start, rest) = adas_chin("Ada").cut_text("Ed")
    expect start
      == "on Bo's right shoulder for about four hours, "
        + "on Cy's left shoulder for about three hours{before_ed}"

    // She has to walk to Ed, and the wind decides to which side of him.
    expect rest is some(ending) and ending.ends_with(after_ed)
  })
}

test "a goat takes the wind for the friend that it names, and stays if it already does" {
  with_trio_in_wind("from ahead", () => {
    expect send("Cy", "take the wind for Bo")
      == "You take a turn on the windward side. You are keeping the wind off Bo."
    expect receive("Bo")
      .starts_with("Cy takes a turn on the windward side. Cy is keeping the wind off you.")
    expect two_rows() == "Cy Fig . . / Bo Ada . ."

    for (line, reply) in [
      ("take the wind off Bo", "You are already taking the wind."),
      ("take the wind for Zed", "There's no such goat in this wagon."),
      ("take the wind Bo", "You chew on that. Type help for what goats do."),
      ("take the wind for me", "You turn in a small circle. It takes two."),
      ("take the wind for Cy", "You turn in a small circle. It takes two."),
      ("take the wind for the herder", send("Cy", "lean on the herder")),
    ] {
      expect send("Cy", line) == reply
    }

    expect receive("Bo") == "" and two_rows() == "Cy Fig . . / Bo Ada . ."
    expect send("Cy", "take a turn in the wind for Ada")
      .contains("You are keeping the wind off Ada and Fig.")
    expect floor_seen_by("Cy")[..4] == [".", "(you)", ".", "."]
  })
}

test "nobody can take the wind for a goat at the windward wall" {
  with_trio_in_wind("from the left", () => {
    expect send("Cy", "take the wind for Bo") == "There's no room left on the windward side."
    expect receive("Bo") == "" and two_rows() == ". Fig . . / Bo Ada Cy ."
  })
}

test "tuck in a shivering kid passes over a nearer one that's only chilly, and plain tuck doesn't" {
  (line, kid) =
    each(("tuck in a shivering kid", "Pebble"), ("tuck Pebble", "Pebble"), ("tuck", "Fig"))
  with_trio_in_wind("from ahead", () => {
    play([("Di", "Di with Ada")])
    seen = send("Ada", "look")
    expect seen.contains("Fig, a kid, is chilly") and seen.contains("Pebble, a kid, is shivering")
    expect send("Ada", line).starts_with("You tuck {kid} in")
  })
}

test "if no kid is shivering, tuck in a shivering kid is plain tuck" {
  with_trio_in_wind("from behind", () => {
    expect send("Ada", "look").contains("Fig, a kid, is chilly")
    expect send("Ada", "tuck in a shivering kid").starts_with("You tuck Fig in")
  })
}

test "a swap with a neighbour asks which, and nobody else hears of it" {
  with_trio_waiting(() => {
    for verb in ["swap with", "swap places with", "swap"] {
      for whom in ["a neighbour", "a neighbor", "my neighbour", "my neighbor"] {
        expect send("Ada", "{verb} {whom}") == "Swap with whom?"
      }
    }

    expect receive("Bo") == "" and receive("Cy") == ""
    expect two_rows() == ". Fig . . / Bo Ada Cy ."
  })
}
