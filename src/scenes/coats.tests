// What a look shows, and what a player is told of coats during the night and at dawn.
import server/scenarios { checkpoint, wait, write_bytes }
import ../helpers { unwrapped }
import ../main { with_server }
import ../night { clock_time }
import ./stage {
  board, board_for_tag, play, receive, send, wait_until, with_ada_in_wind, with_trio_in_wind,
}

with scenarios

test "look and help have other spellings" {
  with_trio_in_wind("from the left", () => {
    for (line, usual) in [
      ("l", "look"),
      ("look around", "look"),
      ("l Ada", "look Ada"),
      ("?", "help"),
    ] {
      reply = send("Bo", line)
      expect reply == send("Bo", usual) and not reply.starts_with("You chew on that.")
    }
  })
}

test "a look draws the wind on its own side alone" {
  wind = each("from ahead", "from behind", "from the left", "from the right")
  with_ada_in_wind(wind, () => {
    seen = write_bytes("Ada", "look\n", 200ms).bytes().utf8_lossy()
    lines = seen.lines().map(line => unwrapped(line))
    engine = lines.find("engine") else panic("{seen}")
    front_wall = lines.find_where(line => line.starts_with("+-")) else panic("{seen}")
    back_wall = lines.find_last_where(line => line.starts_with("+-")) else panic("{seen}")
    rows = lines[front_wall + 1..front_wall + 6]

    expect lines.find("v v v") == if wind == "from ahead" { engine + 1 } else { none }
    expect lines.find("^ ^ ^") == if wind == "from behind" { back_wall + 1 } else { none }
    expect rows.all(row => row.starts_with(if wind == "from the left" { ">> |" } else { "|" }))
    expect rows.all(row => row.ends_with(if wind == "from the right" { "| <<" } else { "|" }))
  })
}

test "a player can look at any coat but their own" {
  with_server(() => {
    _ = board("Ada")
    expect board("Bo").contains("- Ada is ")
    expect send("Bo", "look at Ada").starts_with("Ada's coat is ")
    for line in ["look me", "look at Bo", "coat", "look at my coat", "look at Bo's coat"] {
      expect send("Bo", line).ends_with("your own coat will have to wait for morning.")
    }
  })
}

test "a kid's coat doesn't give its keeper's away" {
  with_server(() => {
    _ = board("Ada")
    _ = send("Ada", "tuck")
    wait(1m)
    _ = receive("Ada")
    seen = send("Ada", "look Fig")
    expect seen.contains("a pale patch on the back, thanks to you.")
    expect ["belly", "hour", "minute"].all(giveaway => not seen.contains(giveaway))
    for line in ["look at Fig's coat", "look at Fig’s coat"] { expect send("Ada", line) == seen }
  })
}

test "no reply in mid-ride describes the player's own coat" {
  with_server(() => {
    wake_ada = board_for_tag("Ada")
    _ = board("Bo")
    _ = send("Bo", "lean on Ada")
    wait(6m)
    expect send("Bo", "look Ada").contains("white patch on the left shoulder")

    var seen = ""
    for line in ["help", "again", wake_ada, "look", "look Bo", "look kid", "coat", "look herder"] {
      seen += send("Ada", line)
    }

    for line in ["lean", "tuck", "tuck Bo", "stand", "back", "windward", "shelter", "baa", "quit"] {
      seen += send("Ada", line)
    }

    seen += send("Ada again", wake_ada)
    expect seen.contains("Bo's coat is") and seen.contains("You wake up")
    for giveaway in ["Your coat", "Ada's coat", "white patch on the left", "white on the left"] {
      expect not seen.contains(giveaway)
    }
  })
}

test "at dawn each goat is told its coat, and who made each patch" {
  with_server(() => {
    _ = board("Ada")
    _ = board("Bo")
    _ = send("Bo", "tuck in the kid")
    wait(1m)
    _ = send("Bo", "lean on Ada")
    wait(8m)
    night_so_far = receive("Ada")
    expect night_so_far.contains("The wind swings round") and not night_so_far.contains("Your coat")

    wait(1m)
    expect receive("Ada").contains(
      "Your coat is grey-red all over, except for a white patch on the "
        + "left shoulder, where Bo's chin rested for most of the night."
    )
    bos_night = receive("Bo")
    expect bos_night.contains("Fig wriggles out to look")
    expect bos_night.contains(
      "except for a white patch on the chin, where it rested on Ada's "
        + "left shoulder for most of the night."
    )
    expect bos_night.contains(
      "pale patch on the belly, where Fig lay tucked in for about two hours."
    )
    expect send("Ada", "look").contains("- Bo is grey-red, white on the chin")
    expect send("Ada", "lean on Bo").starts_with("The night is over.")
  })
}

// The train's minutes are real ones here. These friends board with Ada, who types `first_line` and
// departs, and the scenario is told when.
fn with_slow_night(friends: [Str], first_line: Str, scenario: fn(scenarios.Checkpoint)) {
  with_server(night: "10h", () => {
    _ = board("Ada with friends")
    for name in friends { _ = board("{name} with Ada") }
    play([("Ada", first_line), ("Ada", "depart")])
    scenario(checkpoint())
  })
}

// Waits until the train's clock shows `time`, and then plays the lines.
fn play_at(left: scenarios.Checkpoint, time: Str, lines: [(Str, Str)]) {
  minute = List.filled_by(601, n => clock_time(n)).find(time) else panic("it's never {time}")
  wait_until(left, 1m * minute)
  play(lines)
}

// Returns what a player's look at Ada says of the white patch on her chin.
fn adas_chin(viewer: Str) -> Text {
  seen = write_bytes(viewer, "look Ada\n", 200ms).bytes().utf8_lossy()
  paragraphs = seen.replace("\n- ", "\n\n").split_text("\n\n")
  for paragraph in paragraphs.map(each => unwrapped(each)) {
    if paragraph.cut_text("white patch on the chin, where it rested ").1 is some(told) {
      return told
    }
  }

  panic("{seen}")
}

test "the friend I leaned on longest comes first, even across a swap" {
  with_slow_night(["Bo", "Cy", "Di"], "lean Fig", left => {
    play_at(left, "10:05 pm", [("Ada", "lean Cy")])
    play_at(left, "12:10 am", [("Ada", "lean Di")])
    play_at(left, "2:15 am", [("Ada", "lean Bo")])
    play_at(left, "4:08 am", [("Ada", "swap Bo"), ("Bo", "swap Ada")])
    play_at(left, "5:59 am", [])
    seen_by_cy = adas_chin("Cy")
    play_at(left, "6:00 am", [])
    at_dawn = adas_chin("Ada")

    for told in [seen_by_cy, at_dawn] {
      expect told.starts_with("on Bo's right shoulder and left shoulder for about four hours, ")
      expect told.contains("on Fig's hips for about two hours")
      expect told.contains("on Di's neck for about two hours") and not told.contains("a little")
    }

    expect at_dawn.contains("on Cy's left shoulder for about two hours")
    expect seen_by_cy.count("on ") == 3 and seen_by_cy.ends_with(". Some of it is thanks to you.")
  })
}

test "no time goes missing from a chin that lay on both sides of two friends" {
  with_slow_night(["Bo", "Cy"], "lean Cy", left => {
    play_at(left, "10:40 pm", [("Ada", "swap Cy"), ("Cy", "swap Ada")])
    play_at(left, "1:10 am", [("Ada", "swap Cy"), ("Cy", "swap Ada"), ("Ada", "lean Bo")])
    play_at(left, "3:45 am", [("Ada", "swap Bo"), ("Bo", "swap Ada")])
    play_at(left, "6:00 am", [])
    expect adas_chin("Ada")
      == "on Cy's left shoulder and right shoulder for most of the night "
        + "and on Bo's right shoulder and left shoulder for about five hours."
  })
}

test "a fourth friend is only a little of a patch with under 45 minutes" {
  (time, before_ed, after_ed) = each(
    ("5:16 am", " and on Di's neck for about two hours. There's a little of ", " in it too."),
    ("5:15 am", ", on Di's neck for about two hours and on ", " for 45 minutes."),
  )
  with_slow_night(["Bo", "Cy", "Di", "Ed"], "lean Bo", left => {
    play_at(left, "12:00 am", [("Ada", "lean Cy")])
    play_at(left, "3:00 am", [("Ada", "lean Di")])
    play_at(left, time, [("Ada", "lean Ed")])
    play_at(left, "6:00 am", [])
    (start, rest) = adas_chin("Ada").cut_text("Ed")
    expect start
      == "on Bo's right shoulder for about four hours, "
        + "on Cy's left shoulder for about three hours{before_ed}"

    // She has to walk to Ed, and the wind decides to which side of him.
    expect rest is some(ending) and ending.ends_with(after_ed)
  })
}
