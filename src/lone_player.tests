// Leaves one player awake in a full wagon, plays on at random, and checks each time that they're
// told to tuck, and each time that they aren't.
import ./desert { Sight }
import ./floor { Side }
import ./helpers { cast }
import ./herd { GoatId }
import ./story
import ./wagon { Action, Wagon }

type Pick = Int where 0 <= it < 8
type Pause = Int where 1 <= it <= 45

// A step that changes something and changes it back does so within one minute.
type Step =
  | wait(Pause)
  | watch_camels(Pause)
  | wake_and_drop(Pick)
  | hand_over(Pick)
  | drop_and_wake
  | wake_without_dropping
  | tuck
  | tuck_and_come_back
  | lean(Pick)
  | shuffle(Side)
  | stand

// `me` is the player who's awake between steps.
type Vigil { wagon: Wagon, players: List<GoatId>, me: GoatId, has_been_told: Bool = false }

// Cy, who boards third, has a player on each side.
fn Vigil.new() -> Vigil {
  var wagon = Wagon(0, :left)
  players = cast[..8].map(name => wagon.board(name))
  me = players[2]
  for id in players.filter(id => id != me) { wagon.fall_asleep(id) }
  Vigil { wagon, players, me }
}

fn Vigil.has_kid(self) -> Bool {
  goats = @wagon.herd.goats
  goats[@me].tucking is not none or goats.any(goat => goat.role == :kid and goat.leaning_on == @me)
}

fn Vigil.try_to(edit self, action: Action) {
  @wagon.act(@me, action) catch _ {}
  if @has_kid() { @has_been_told = false }
}

fn Vigil.would_tuck(self, kid: GoatId) -> Bool {
  var trial = copy @wagon
  trial.act(@me, :tuck(kid)) catch _ { return false }
  true
}

fn Vigil.pass_minute(edit self, sight: Sight?) {
  if @wagon.dust.is_morning() { return }
  before = copy @wagon
  events = @wagon.pass_minute(:left, sight)
  news = story.tell(before, @wagon, events, @me)
  expect @players.all(id => @wagon.herd.goats[id].spot == before.herd.goats[id].spot)
  if @has_kid() { @has_been_told = false }

  minute = @wagon.dust.minute
  do_kids_look = minute % 20 == 0 and minute < 600 and sight is none
  kid = @wagon.nearest_kid(@me)
  if do_kids_look and not @has_kid() and not @has_been_told and @would_tuck(kid) {
    advice = "{@wagon.herd.goats[kid].name} can't get through to you. "
      + "Type tuck, and you'll find room together."
    expect news.count(advice) == 1
    @has_been_told = true
  } else {
    expect not news.contains("get through")
  }
}

// Wakes a sleeper, and then one of the two drops.
fn Vigil.meet(edit self, other: GoatId, staying: GoatId) {
  if other == @me { return }
  @wagon.wake(other)
  @wagon.fall_asleep(if staying == other { @me } else { other })
  @me = staying
  @has_been_told = false
}

fn Vigil.take_step(edit self, step: Step) {
  match step {
    :wait(minutes) => for _ in 0..minutes { @pass_minute(none) }
    :watch_camels(minutes) => {
      for _ in 0..minutes { @pass_minute(Sight { text: "Camels!", is_exciting: true }) }
    }
    :wake_and_drop(who) => @meet(@players[who], @me)
    :hand_over(who) => @meet(@players[who], @players[who])
    :drop_and_wake => {
      @wagon.fall_asleep(@me)
      @wagon.wake(@me)
      @has_been_told = false
    }
    :wake_without_dropping => @wagon.wake(@me)
    :tuck => @try_to(:tuck(@wagon.nearest_kid(@me)))
    :tuck_and_come_back => {
      // Cy's spot is the only one beside Ada.
      @try_to(:tuck(@wagon.nearest_kid(@me)))
      @try_to(:lean(@players[0]))
    }
    :lean(who) => @try_to(:lean(@players[who]))
    :shuffle(side) => @try_to(:shuffle(side))
    :stand => @try_to(:stand)
  }
}

test "when kids look for company, a lone player has one, or has been told how to get one" (
  steps: List<Step>,
) {
  set_time_limit(120s)
  var vigil = Vigil()
  for step in steps { vigil.take_step(step) }
  vigil.take_step(:wait(45))
}

test "a player is told again only after a kid's company, another player's, or a sleep" {
  (step, is_told_again) = each(
    (Step.tuck_and_come_back, true),
    (Step.wake_and_drop(0), true),
    (Step.drop_and_wake, true),
    (Step.wake_without_dropping, false),
    (Step.lean(0), false),
    (Step.watch_camels(20), false),
  )
  var vigil = Vigil()
  vigil.take_step(:wait(20))
  expect vigil.has_been_told
  vigil.take_step(step)
  expect vigil.has_been_told != is_told_again
  vigil.take_step(:wait(20))
  expect vigil.has_been_told
}
