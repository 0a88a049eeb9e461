// Which names a goat can have, and that it's found by its name.
import tasks
import server/scenarios { wait }
import ../main { with_server }
import ../words
import ./stage { asks_name, board, longest_names, receive, send, with_trio_waiting }

with scenarios

test "a name that won't do is asked for again" {
  with_server(() => {
    expect board("Ada").contains("You scramble up onto the ore.")
    expect board("ADA").starts_with("There's already a goat of that name aboard.")
    expect send("ADA", "Ada Two").ends_with("letters. What does the herder call you?")
    expect send("ADA", "Bo").contains("You scramble up onto the ore.")
  })
}

test "of players who ask for one name at once, just one gets it" {
  with_server(() => {
    replies = simulate(only: [], () => tasks.map_index(3, i => send("client-{i}", "Ada")))
    expect replies.count(reply => reply.contains("You scramble up")) == 1
    expect replies.count(reply => reply.contains("already a goat of that name")) == 2
  })
}

test "no goat can have a kid's name, even if no wagon has that kid" {
  with_server(() => {
    expect board("biscuit") == "One of the stray kids already answers to that.{asks_name}"
  })
}

test "no goat can be called Neighbour or Shuffle" {
  with_server(() => {
    for name in ["Neighbour", "Neighbor", "Shuffle"] {
      expect board(name).starts_with("That word already means something on this train.")
    }
  })
}

test "no goat can be called Swap, but one can be called Places" {
  with_trio_waiting(() => {
    for line in ["Swap", "Swap with Ada"] {
      expect board(line) == "That word already means something on this train.{asks_name}"
    }

    _ = board("Places with Ada")
    expect send("Bo", "swap Places").ends_with("You aren't next to Places.")
  })
}

test "no command that the server mentions is taken for a name" {
  with_server(() => {
    _ = receive("Ada")
    before_boarding = send("Ada", "help")
    on_boarding = send("Ada", "Ada")
    wait(10m)
    told = [before_boarding, on_boarding, receive("Ada")].join(" ").lower_ascii().words().list()

    var commands = words.help.lines()
      .flat_map(line => line.trim().cut_text("   ").0.split(',').list())
      .map(usage => "{usage.trim().trim_prefix("NAME ").cut(' ').0}")
    for n, word in told {
      if word is "type" | "type:" and told[n + 1] != "a" { commands.push(told[n + 1]) }
    }

    expect ["lean", "quit", "wake", "again", "depart", "with"].all(command => commands.has(command))
    var taken_for_names = List<Text>()
    for n, command in commands {
      if send("client-{n}", command).contains("You scramble up") { taken_for_names.push(command) }
    }

    expect taken_for_names == []
  })
}

test "goats with vowel signs and tone marks in their names can be leaned on and looked at" {
  with_server(() => {
    names = ["राम", "சீதா", "น้ำ", "Ọ̀ṣun"]
    for n, name in names { expect send("client-{n}", name).contains("You scramble up") }
    expect send("second", "राम").contains("There's already a goat of that name aboard.")

    for n, name in names {
      friend = if n == 0 { "client-1" } else { "client-0" }
      _ = receive(friend)
      expect send(friend, "lean on {name}").starts_with("You rest your chin on {name}'s ")
      expect send(friend, "look {name}").starts_with("{name}'s coat is ")
    }
  })
}

test "a friend is found by the name that she boarded with, and by the one that's shown" {
  name = each("ışıl", "Işıl")
  with_server(() => {
    expect send("first", "ışıl with friends").contains("THEIR-NAME with Işıl.")
    expect board("Bo with {name}").contains("- Işıl is ")
    expect send("Bo", "lean {name}").starts_with("You rest your chin on Işıl's ")
    expect send("Bo", "look {name}").starts_with("Işıl's coat is ")
    expect send("Bo", "swap {name}") == "You offer to swap places with Işıl."
  })
}

test "Işık and IŞIK are two goats, and ışık is the first" {
  with_server(() => {
    for name in ["Işık", "IŞIK"] { expect send("as {name}", name).contains("You scramble up") }
    expect send("third", "ışık").contains("There's already a goat of that name aboard.")
    _ = board("Bo")
    expect send("Bo", "look IŞIK").starts_with("IŞIK's coat is ")
    expect send("Bo", "look ışık").starts_with("Işık's coat is ")
  })
}

test "friends with the longest names can meet, look at each other and swap places" {
  (first, second) = (longest_names[0], longest_names[1])
  first_answer = first + each("", " with friends")
  with_server(night: "10h", () => {
    expect send("first", first_answer).contains("You scramble up")
    expect send("second", "{second} with {first}").contains("- {first} is ")
    expect send("second", "{second} with {first}").starts_with("You chew on that.")
    expect send("second", "look at {first}’s coat") == "{first}'s coat is still white all over."
    expect send("second", "swap places with {first}") == "You offer to swap places with {first}."
    expect send("first", "Swap places with {second}.").contains("You swap places with {second}.")
  })
}
