// The game does what the brief, README.md and its own help say that it does.
import server/scenarios { close, wait }
import ../helpers { unwrapped }
import ../main { with_server }
import ../words
import ./stage {
  board, board_for_tag, goats_seen_by, longest_names, receive, send, too_long, waiting,
  with_trio_waiting,
}

with scenarios

const readme: [u8] = embed "../../README.md"

const in_the_brief: List<Text> = [
  "shuffle about",
  "lean on a neighbour",
  "tuck in a shivering kid",
  "take a turn on the windward side",
]

fn between(text: Str, start: Str, end: Str) -> Str {
  (text.cut_text(start).1 else panic("README.md no longer has {start}")).cut_text(end).0
}

// What README.md's opening invites a player to do, and all that it tells them to type.
fn phrases_in_readme() -> List<Text> {
  text = unwrapped(readme.utf8_lossy())
  var phrases = between(text, "by night. ", ".").split(',').map(phrase => "{phrase}")
  for n, piece in between(text, "| Type | To |", "##").split('`').list() {
    if n % 2 == 1 { phrases.push(piece) }
  }

  phrases
}

test "whatever the brief or README.md invites a player to type is understood" {
  phrases = in_the_brief + phrases_in_readme()
  expect phrases.has("Lean on a neighbour") and phrases.has("tuck in the kid")
  with_server(() => {
    wake_ada = board_for_tag("Ada")
    _ = board("Bo")
    var misunderstood = List<Text>()
    for n, phrase in phrases {
      expect send("client-{n}", wake_ada).contains("You wake up")
      reply = send("client-{n}", phrase)
      if reply == "" or reply.contains("You chew on that") or reply.contains("no such goat") {
        misunderstood.push(phrase)
      }

      wait(1s)
    }

    expect misunderstood == []
  })
}

test "whatever README.md invites a player to type has room for the longest name" {
  (longest_name, apostrophe) = (longest_names[0], each("'", "’"))
  with_server(() => {
    wake_ada = board_for_tag("Ada")
    _ = send("friend", longest_name)
    var cut_off = List<Text>()
    for n, phrase in phrases_in_readme() {
      expect send("client-{n}", wake_ada).contains("You wake up")
      line = phrase.replace("Bo", longest_name).replace("'", apostrophe)
      if send("client-{n}", line).contains(too_long) { cut_off.push(phrase) }
      wait(1s)
    }

    expect cut_off == []
  })
}

test "a name at the end of a command is never ignored" {
  ending = each("Cy", "for Cy", "off Cy", "with Cy")
  ignoring = (in_the_brief + phrases_in_readme()).filter(phrase => {
    words.parse_command("{phrase} {ending}") == words.parse_command(phrase)
  })

  expect ignoring == []
}

test "the answers that README.md gives for the name prompt bring two friends together" {
  answers =
    between(readme.utf8_lossy(), "| Answer | To |", "\n\n").split('`').map(piece => "{piece}")
  with_server(() => {
    for n in 1..answers.size by 2 { expect board(answers[n]).contains(waiting) }
    expect goats_seen_by("Ada") == ["Fig", "Bo"]
  })
}

// Plays a night's typed lines, such as "Bo> lean on Ada", and returns all that Ada is told.
fn adas_night(typed: [Str]) -> Text {
  var told: List<Text> = [receive("Ada")]
  for line in typed {
    (name, words_typed) = line.cut_text("> ")
    reply = send(name, words_typed else panic("{line}"))
    told.push(if name == "Ada" { reply } else { receive("Ada") })
  }

  wait(3m)
  told.push(receive("Ada"))
  for name in ["Ada", "Bo"] { close(name) }
  told.join(" ")
}

fn is_typed(line: Str) -> Bool { line.contains("> ") }

test "README.md's night runs as shown, once it has the same wind and tag" {
  text = readme.utf8_lossy()
  shown = between(text, "## A night", "##").lines().filter_map(line => line.strip_prefix("    "))
  passages = shown
    .map(line => if is_typed(line) { "…" } else { "{line}" })
    .join(" ")
    .split_text("…")
    .map(passage => unwrapped(passage))
  coat = passages[passages.size - 1]
  expect coat.starts_with("Your coat is")

  with_server(night: between(text, " --night ", "\n"), () => {
    wind = between(text, "waiting at Zouerat, and the wind comes ", ".")
    var told = ""
    while not told.contains("{waiting}, and the wind comes {wind}.") {
      told = adas_night(shown.filter(line => is_typed(line)))
      expect told.contains(coat)  // The wind makes no difference to this.
    }

    told = told.replace(between(told, "ear tag reads ", "."), between(text, "ear tag reads ", "."))
    for passage in passages {
      told = told.cut_text(passage).1 else panic("Ada isn't told: {passage}")
    }
  })
}

test "none of help's own words is taken for the name of a goat" {
  phrases = words.help.lines()
    .flat_map(line => (line.trim().cut_text("   ").1 else "").split(',').list())
    .map(phrase => "{phrase.trim()}")
  expect phrases.has("swap places with a neighbour") and phrases.has("tuck in a shivering kid")
  with_trio_waiting(() => {
    var taken_for_names = List<Text>()
    for phrase in phrases {
      if send("Ada", phrase).contains("no such goat") { taken_for_names.push(phrase) }
      wait(1s)
    }

    expect taken_for_names == []
  })
}
