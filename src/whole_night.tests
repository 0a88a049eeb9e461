// Plays whole nights in one wagon at random, and compares what's told of the coats with a plain
// diary.
import ./dawn
import ./desert { Sight }
import ./diary { Diary, Mark, length_in_words }
import ./floor { Side }
import ./helpers { cast }
import ./herd { GoatId }
import ./night
import ./story { Voice }
import ./view
import ./wagon { Action, Event, Wagon }

type Pick = Int where 0 <= it < 16
type Hours = Int where 1 <= it <= 4
type Pause = Int where 1 <= it <= 40

type Move =
  | shuffle(Side)
  | lean(Pick)
  | lean_on_nearest
  | tuck
  | swap(Pick)
  | stand
  | take_wind
  | take_wind_for(Pick)
  | shelter
  | bleat

type Step =
  | board
  | drop_or_return(Pick)
  | act(Pick, Move)
  | ask_each_other(Pick, Side)
  | wait(Pause, Side)
  | doze(Hours)
  | camels

fn marks_on_coats(wagon: Wagon) -> Map<Mark, Int> {
  var marks = Map<Mark, Int>()
  for id in wagon.herd.ids() {
    coat = wagon.dust.seen_by(id, id) else panic("it isn't morning")
    for patch in coat.patches() {
      for cover, minutes in coat.fur(patch.part).covers {
        (part, against) = (patch.part.label, cover.against.label)
        marks[Mark { goat: id, part, friend: cover.friend, against }] = minutes
      }
    }
  }

  marks
}

fn players(wagon: Wagon) -> List<GoatId> {
  wagon.herd.ids().filter(id => wagon.herd.goats[id].role != :kid)
}

fn pick(ids: [GoatId], choice: Pick) -> GoatId? {
  if ids.is_empty() { none } else { ids[choice % ids.size] }
}

fn try_move(edit wagon: Wagon, id: GoatId, move: Move) -> List<Event> {
  action: Action = match move {
    :shuffle(side) => :shuffle(side)
    :lean(choice) => :lean(choice % wagon.herd.goats.size)
    :lean_on_nearest => :lean(wagon.nearest_friend(id))
    :tuck => :tuck(wagon.nearest_kid(id))
    :swap(choice) => :swap(choice % wagon.herd.goats.size)
    :stand => :stand
    :take_wind => :take_wind
    :take_wind_for(choice) => :take_wind_for(choice % wagon.herd.goats.size)
    :shelter => :shelter
    :bleat => :bleat
  }

  wagon.act(id, action) catch refusal {
    expect story.refusal_text(refusal, Voice { herd: wagon.herd, listener: id }) != ""
    return []
  }

  [:acted(id, action)]
}

// Checks what every player would be told, and that only `mover` has moved among them, or one whose
// offer it has agreed to.
fn check_change(before: Wagon, after: Wagon, events: [Event], mover: GoatId?) {
  for id in players(before) {
    is_asked = events is [:acted(_, :swap(friend))] and friend == id
    is_agreed_to = is_asked and before.herd.goats[id].offer_to == mover
    if id != mover and not is_agreed_to {
      expect after.herd.goats[id].spot == before.herd.goats[id].spot
    }

    is_offer = events is [:acted(asker, :swap(_))]
      and after.herd.goats[asker].spot == before.herd.goats[asker].spot
    should_hear = not is_offer or is_asked or id == mover
    if not events.is_empty() {
      expect (story.tell(before, after, events, id) != "") == should_hear
    }
  }
}

fn pass_minute(edit wagon: Wagon, edit diary: Diary, wind: Side, sight: Sight?) {
  if wagon.dust.is_morning() { return }
  diary.note_minute(wagon.herd.goats, wagon.wind)
  before = copy wagon
  events = wagon.pass_minute(wind, sight)
  check_change(before, wagon, events, none)
}

// A lone player is one word away from a kid, if the others leave any two spots side by side.
fn check_company(wagon: Wagon) {
  [id] = players(wagon).filter(id => wagon.herd.goats[id].role == :awake) else return
  if wagon.herd.goats[id].tucking is not none { return }
  kid = wagon.nearest_kid(id)
  open = floor.all_spots().filter(spot => {
    wagon.herd.goat_at(spot) is not some(other) or other == id or other == kid
  })

  var trial = copy wagon
  if open.any(a => open.any(b => a.is_beside(b))) { expect trial.act(id, :tuck(kid)) succeeds }
}

fn check_looks(wagon: Wagon, diary: Diary) {
  for me in players(wagon) {
    for owner in wagon.herd.ids().filter(id => id != me) {
      diary.check_look(view.coat(wagon, me, owner), wagon.herd.goats, me, owner)
    }
  }
}

fn ask_if_awake(edit wagon: Wagon, id: GoatId, friend: GoatId) {
  if wagon.herd.goats[id].role != :awake { return }
  before = copy wagon
  events = try_move(edit wagon, id, :swap(friend))
  check_change(before, wagon, events, id)
}

fn take_step(edit wagon: Wagon, edit diary: Diary, step: Step) {
  before = copy wagon
  match step {
    :board => {
      if not wagon.has_room() { return }
      id = wagon.board(cast[wagon.herd.player_count()])
      check_change(before, wagon, [:boarded(id)], none)
    }
    :drop_or_return(choice) => {
      id = pick(players(wagon), choice) else return
      was_awake = wagon.herd.goats[id].role == :awake
      if was_awake { wagon.fall_asleep(id) } else { wagon.wake(id) }
      check_change(before, wagon, [if was_awake { :fell_asleep(id) } else { :woke(id) }], none)
    }
    :act(choice, move) => {
      id = pick(players(wagon).filter(id => wagon.herd.goats[id].role == :awake), choice)
        else return
      events = try_move(edit wagon, id, move)
      check_change(before, wagon, events, id)
      expect view.around(wagon, id).count("Coat:") == wagon.herd.goats.size - 1
    }
    :ask_each_other(choice, side) => {
      id = pick(players(wagon), choice) else return
      spot = wagon.herd.goats[id].spot.next(side) else return
      neighbour = wagon.herd.goat_at(spot) else return
      ask_if_awake(edit wagon, id, neighbour)
      ask_if_awake(edit wagon, neighbour, id)
    }
    :wait(minutes, wind) => for _ in 0..minutes { pass_minute(edit wagon, edit diary, wind, none) }
    :doze(hours) => for _ in 0..hours * 60 { pass_minute(edit wagon, edit diary, wagon.wind, none) }
    :camels => {
      pass_minute(edit wagon, edit diary, wagon.wind, Sight { text: "Camels!", is_exciting: true })
    }
  }
}

type Crowd = Int where 1 <= it <= 8

test "every coat, and all that dawn tells of it, agrees with the diary" (
  crowd: Crowd,
  steps: List<Step>,
) {
  set_time_limit(120s)
  var wagon = Wagon(0, :left), diary = Diary {}
  for _ in 0..crowd { take_step(edit wagon, edit diary, :board) }
  for step in steps {
    take_step(edit wagon, edit diary, step)
    check_company(wagon)
  }

  while not wagon.dust.is_morning() { pass_minute(edit wagon, edit diary, wagon.wind, none) }

  expect marks_on_coats(wagon) == diary.marks
  for id in wagon.herd.ids() {
    diary.check_report(dawn.report(wagon, id), wagon.herd.goats, id)
  }
}

test "before dawn, a look shows every patch, and nothing of where or how long I touched" (
  crowd: Crowd,
  steps: List<Step>,
) {
  set_time_limit(120s)
  var wagon = Wagon(0, :left), diary = Diary {}
  for _ in 0..crowd { take_step(edit wagon, edit diary, :board) }
  for step in steps {
    take_step(edit wagon, edit diary, step)
    pass_minute(edit wagon, edit diary, wagon.wind, none)
    if wagon.dust.is_morning() { return }
    check_looks(wagon, diary)
  }
}

type Stay = Int where 1 <= it <= 70

// Random nights seldom bring many friends to one patch, so here Ada goes from one to the next.
test "a chin that does the rounds is told with each friend's whole time, longest first" (
  visits: List<(Pick, Stay, Stay?)>,
) {
  set_time_limit(120s)
  ada = 0
  var wagon = Wagon(0, :left), diary = Diary {}
  for _ in 0..5 { take_step(edit wagon, edit diary, :board) }
  for (choice, stay, after_swapping) in visits {
    friend = choice % wagon.herd.goats.size
    wagon.act(ada, :lean(friend)) catch _ { continue }
    for _ in 0..stay { pass_minute(edit wagon, edit diary, :left, none) }
    minutes = after_swapping else continue
    ask_if_awake(edit wagon, ada, friend)
    ask_if_awake(edit wagon, friend, ada)
    for _ in 0..minutes { pass_minute(edit wagon, edit diary, :left, none) }
  }

  if not wagon.dust.is_morning() { check_looks(wagon, diary) }
  take_step(edit wagon, edit diary, :act(ada, :stand))
  while not wagon.dust.is_morning() { pass_minute(edit wagon, edit diary, :left, none) }
  diary.check_report(dawn.report(wagon, ada), wagon.herd.goats, ada)
}

test "every length of time is told as the diary would tell it" {
  for minutes in 1..=600 { expect night.how_long(minutes) == length_in_words(minutes) }
}
