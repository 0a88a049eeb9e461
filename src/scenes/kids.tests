// Which kid is tucked in, and a lone player's company.
import server/scenarios { close, wait }
import ../main { with_server }
import ./stage { board, floor_seen_by, full_wagon, play, receive, send, with_trio_in_wind }

with scenarios

test "tuck in a shivering kid passes over a nearer one that's only chilly, and plain tuck doesn't" {
  (line, kid) =
    each(("tuck in a shivering kid", "Pebble"), ("tuck Pebble", "Pebble"), ("tuck", "Fig"))
  with_trio_in_wind("from ahead", () => {
    play([("Di", "Di with Ada")])
    seen = send("Ada", "look")
    expect seen.contains("Fig, a kid, is chilly") and seen.contains("Pebble, a kid, is shivering")
    expect send("Ada", line).starts_with("You tuck {kid} in")
  })
}

test "if no kid is shivering, tuck in a shivering kid is plain tuck" {
  with_trio_in_wind("from behind", () => {
    expect send("Ada", "look").contains("Fig, a kid, is chilly")
    expect send("Ada", "tuck in a shivering kid").starts_with("You tuck Fig in")
  })
}

test "a lone player who does nothing is still leaned on by a kid" {
  with_server(() => {
    expect board("Ada").contains("A stray kid called Fig")
    wait(10m)
    night = receive("Ada")
    expect night.contains("white patch on the neck, where Fig's chin rested nearly all night.")
    expect not night.contains("get through")
  })
}

const advice = " can't get through to you. Type tuck, and you'll find room together."

// Cy boards third, which leaves a player on each side.
fn fill_wagon(staying_awake: [Str]) {
  for name in full_wagon { _ = board(name) }
  for name in full_wagon.filter(name => not staying_awake.has(name)) { close(name) }
}

test "a lone player whom no kid can reach is told to tuck, once, and isn't moved" {
  with_server(() => {
    fill_wagon(["Cy"])
    spot = floor_seen_by("Cy").find("(you)")
    wait(10s)
    expect not receive("Cy").contains(advice)
    wait(10s)
    expect receive("Cy").count(advice) == 1
    expect floor_seen_by("Cy").find("(you)") == spot

    wait(10m)
    rest_of_night = receive("Cy")
    expect rest_of_night.contains("Your coat is") and not rest_of_night.contains(advice)
  })
}

test "a player who is told to tuck gets the kid that was named, and no sleeper moves" {
  with_server(() => {
    fill_wagon(["Cy"])
    wait(20s)
    (before_advice, after_advice) = receive("Cy").cut_text(advice)
    expect after_advice is not none
    kid = before_advice.words().last() else panic("no kid was named")

    before = floor_seen_by("Cy")
    expect send("Cy", "tuck").starts_with("You tuck {kid} in")
    after = floor_seen_by("Cy")
    for sleeper in full_wagon.filter(name => name != "Cy") {
      expect before.has(sleeper) and after.find(sleeper) == before.find(sleeper)
    }
  })
}

test "nobody is told to tuck while another player is awake" {
  with_server(() => {
    fill_wagon(["Ada", "Cy"])
    wait(10m)
    expect not (receive("Ada") + receive("Cy")).contains("get through")
  })
}
