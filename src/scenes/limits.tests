// The limits on a line's length, a player's pace, silence and an address's goats.
import server/scenarios { checkpoint, close, wait, write_bytes }
import ../helpers { numbered_name }
import ../main { with_server }
import ./stage { board, board_for_tag, exchange, play, receive, send, too_long, wait_until }

with scenarios

type Stage = asked_name | aboard | arrived

// Each line is lengthened by its character: with spaces, or by drawing out its last word.
const lines_to_lengthen: List<(Text, u8)> = [
  ("help", ' '),
  ("look", ' '),
  ("swap Zed", ' '),
  ("again with Zed", ' '),
  ("Bo with Zed", ' '),
  ("R2", ' '),
  ("swap Zed", 'a'),
  ("Bo with Zed", 'a'),
  ("a".repeat(13), 'a'),
]

test "any line may take 512 bytes, and one more ends the connection, wherever its player is" {
  (stage, ending) = (each(Stage.all), each("\n", "\r\n"))
  (line, filler) = each(lines_to_lengthen)
  with_server(night: "60s", () => {
    play([("Cy", "Cy with friends")])
    if stage != :asked_name { play([("Ada", "Ada with Cy")]) }
    if stage == :arrived {
      play([("Ada", "depart")])
      wait(60s)
      play([])
    }

    usual_reply = send("Ada", line)
    expect usual_reply != "" and not usual_reply.contains(too_long)
    expect exchange("Ada", line.pad_end(512, filler) + ending) == usual_reply
    last = write_bytes("Ada", line.pad_end(513, filler) + ending, 1s)
    expect last.bytes() == "{too_long}\n" and last.is_closed()
    expect receive("Cy").starts_with("Ada falls asleep") == (stage == :aboard)
  })
}

test "a player who floods the wagon is slowed, and no line is lost" {
  with_server(() => {
    _ = board("Ada")
    _ = board("Bo")
    _ = exchange("Bo", "bleat\n".repeat(100))
    at_first = receive("Ada").count("Bo bleats")
    expect 19 <= at_first <= 25
    wait(25s)
    expect at_first + receive("Ada").count("Bo bleats") == 100
  })
}

test "a player who reconnects doesn't get a new burst" {
  with_server(() => {
    _ = board("Ada")
    wake_bo = board_for_tag("Bo")
    since = checkpoint()
    for n in 0..5 {
      _ = exchange("client-{n}", "{wake_bo}\n" + "bleat\n".repeat(19))
    }

    heard = receive("Ada").count("Bo bleats")
    elapsed_ms = checkpoint().at - since.at
    expect 19 <= heard <= 20 + elapsed_ms / 250
  })
}

type Bleats = Int where 0 <= it <= 30
type Ending = stay | quit | drop

// One connection wakes a goat and bleats.
data Visit { bleats: Bleats, ending: Ending, is_followed_by_pause: Bool }

test "however a goat's player comes and goes, the wagon hears it at one player's pace" (
  visits: List<Visit>,
) {
  set_time_limit(120s)
  with_server(() => {
    _ = board("Ada")
    wake_bo = board_for_tag("Bo")
    since = checkpoint()
    var heard = 0
    for n, visit in visits {
      last_line = if visit.ending == :quit { "quit\n" } else { "" }
      _ = exchange("client-{n}", "{wake_bo}\n{"bleat\n".repeat(visit.bleats)}{last_line}")
      if visit.ending == :drop { close("client-{n}") }
      if visit.is_followed_by_pause { wait(1s) }

      news = receive("Ada")
      heard += news.count("Bo bleats") + news.count("Bo wakes")
      elapsed_ms = checkpoint().at - since.at
      expect heard <= 20 + elapsed_ms / 250
    }
  })
}

test "a player's backlog of lines doesn't keep them from waking their goat elsewhere" {
  with_server(() => {
    wake_bo = board_for_tag("Bo")
    _ = exchange("Bo", "bleat\n".repeat(1000))
    at_once = send("Bo again", wake_bo)
    wait(1s)
    expect (at_once + receive("Bo again")).contains("You wake up")
  })
}

test "five silent minutes end a connection, unless it has boarded" {
  with_server(() => {
    _ = board("Ada")
    start = checkpoint()
    _ = receive("silent")
    wait_until(start, 299s)
    expect receive("silent") == ""
    wait_until(start, 301s)
    last = write_bytes("silent", "", 1s)
    expect last.bytes() == "The herder can't wait any longer.\n" and last.is_closed()
    _ = receive("Ada")
    expect send("Ada", "look").contains("(you)")
  })
}

test "one address can't fill the train with sleepers" {
  with_server(() => {
    for n in 0..200 {
      expect exchange("client", "{numbered_name(n)}\nquit\n").contains("You scramble up")
    }

    expect board("Ada").contains("No more goats can board from your address")
    wait(10m)
    expect board("Bo").contains("You scramble up")
  })
}
