// Plays whole nights at random, and compares each coat with a plain diary of who was touching whom.
// The diary is written from the rules, and calls none of the code that finds or records contact.
import ./dawn
import ./desert { Sight }
import ./floor { Side }
import ./herd { Goat, GoatId }
import ./night
import ./story { Voice }
import ./view
import ./wagon { Action, Event, Wagon }

type Pick = Int where 0 <= it < 16
type Pause = Int where 1 <= it <= 40

type Move =
  | shuffle(Side)
  | lean(Pick)
  | lean_on_nearest
  | tuck
  | stand
  | take_wind
  | shelter
  | bleat

type Step = board | drop_or_return(Pick) | act(Pick, Move) | wait(Pause, Side) | camels

// A part of one goat's coat, and the friend who covered it.
type Mark = (GoatId, Text, GoatId)

// Where `other` is, as `goat` sees it: the part that it rests its chin on, and the part it presses.
fn parts_toward(goat: Goat, other: Goat) -> (Text, Text) {
  match (other.spot.column - goat.spot.column, other.spot.row - goat.spot.row) {
    (-1, 0) => ("left shoulder", "left flank")
    (1, 0) => ("right shoulder", "right flank")
    (0, -1) => ("neck", "chest")
    (0, 1) => ("hips", "rump")
    else => panic("{goat.name} and {other.name} are touching from a distance")
  }
}

fn note_minute(edit diary: Map<Mark, Int>, goats: [Goat]) {
  for id, goat in goats {
    if goat.leaning_on is some(friend) {
      (rested_on, pressed) = parts_toward(goats[friend], goat)
      diary.increment((id, "chin", friend))
      diary.increment((friend, rested_on, id))
      if goats[friend].leaning_on == id { diary.increment((friend, pressed, id)) }
    }

    if goat.tucking is some(kid) {
      _ = parts_toward(goat, goats[kid])
      diary.increment((id, "belly", kid))
      diary.increment((kid, "back", id))
    }
  }
}

fn marks_on_coats(wagon: Wagon) -> Map<Mark, Int> {
  var marks = Map<Mark, Int>()
  for id in wagon.herd.ids() {
    coat = wagon.dust.seen_by(id, id) else panic("it isn't morning")
    for patch in coat.patches() {
      for (cover, minutes) in patch.covers {
        marks.get_or_insert((id, patch.part.label, cover.friend), 0) += minutes
      }
    }
  }

  marks
}

fn players(wagon: Wagon) -> List<GoatId> {
  wagon.herd.ids().filter(id => wagon.herd.goats[id].role != :kid)
}

fn pick(ids: [GoatId], choice: Pick) -> GoatId? {
  if ids.is_empty() { none } else { ids[choice % ids.size] }
}

fn try_move(edit wagon: Wagon, id: GoatId, move: Move) -> List<Event> {
  action: Action = match move {
    :shuffle(side) => :shuffle(side)
    :lean(choice) => :lean(choice % wagon.herd.goats.size)
    :lean_on_nearest => :lean(wagon.nearest_friend(id))
    :tuck => :tuck(wagon.nearest_kid(id))
    :stand => :stand
    :take_wind => :take_wind
    :shelter => :shelter
    :bleat => :bleat
  }

  wagon.act(id, action) catch refusal {
    expect story.refusal_text(refusal, Voice { herd: wagon.herd, listener: id }) != ""
    return []
  }

  [:acted(id, action)]
}

// Checks what every player would be told, and that only `mover` has moved among them.
fn check_change(before: Wagon, after: Wagon, events: [Event], mover: GoatId?) {
  for id in players(before) {
    if id != mover {
      expect after.herd.goats[id].spot == before.herd.goats[id].spot
    }

    if not events.is_empty() { expect story.tell(before, after, events, id) != "" }
  }
}

fn pass_minute(edit wagon: Wagon, edit diary: Map<Mark, Int>, wind: Side, sight: Sight?) {
  if wagon.dust.is_morning() { return }
  note_minute(edit diary, wagon.herd.goats)
  before = copy wagon
  events = wagon.pass_minute(wind, sight)
  check_change(before, wagon, events, none)
}

fn take_step(edit wagon: Wagon, edit diary: Map<Mark, Int>, step: Step) {
  before = copy wagon
  match step {
    :board => {
      if not wagon.has_room() { return }
      id = wagon.board("Goat{wagon.herd.goats.size}")
      check_change(before, wagon, [:boarded(id)], none)
    }
    :drop_or_return(choice) => {
      id = pick(players(wagon), choice) else return
      was_awake = wagon.herd.goats[id].role == :awake
      if was_awake { wagon.fall_asleep(id) } else { wagon.wake(id) }
      check_change(before, wagon, [if was_awake { :fell_asleep(id) } else { :woke(id) }], none)
    }
    :act(choice, move) => {
      id = pick(players(wagon).filter(id => wagon.herd.goats[id].role == :awake), choice)
        else return
      events = try_move(edit wagon, id, move)
      check_change(before, wagon, events, id)
      expect view.around(wagon, id).count("Coat:") == wagon.herd.goats.size - 1
    }
    :wait(minutes, wind) => for _ in 0..minutes { pass_minute(edit wagon, edit diary, wind, none) }
    :camels => {
      pass_minute(edit wagon, edit diary, wagon.wind, Sight { text: "Camels!", is_exciting: true })
    }
  }
}

type Crowd = Int where 1 <= it <= 8

test "every coat agrees with the diary, and names everyone in it" (
  crowd: Crowd,
  steps: List<Step>,
) {
  set_time_limit(120s)
  var wagon = Wagon(night.length - 300, :left), diary = Map<Mark, Int>()
  for _ in 0..crowd { take_step(edit wagon, edit diary, :board) }
  for step in steps { take_step(edit wagon, edit diary, step) }
  while not wagon.dust.is_morning() { pass_minute(edit wagon, edit diary, wagon.wind, none) }

  expect marks_on_coats(wagon) == diary
  for id in players(wagon) {
    report = dawn.report(wagon, id).words().list().join(" ")
    own_coat = report.cut_text("Beside you at the trough").0
    marks = diary.keys().filter(mark => mark.0 == id)
    expect own_coat.count(" patch on the ") == Set.of(marks.map(mark => mark.1)).size
    for (_, part, friend) in marks {
      about_patch =
        own_coat.cut_text(" patch on the {part},").1 else panic("no patch on the {part}")
      expect about_patch.cut_text(" patch on the ").0.contains(wagon.herd.goats[friend].name)
    }
  }
}
