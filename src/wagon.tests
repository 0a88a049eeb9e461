import random
import ./floor { Spot }

const ada = 0
const bo = 1

type Place = (floor.Column, floor.Row)

// Puts a player at each place, starting with Ada, and then the kid Fig.
fn wagon_with(wind: Side, places: [Place], kid: Place = (3, 4)) -> Wagon {
  require 1 <= places.size <= max_players

  var herd = Herd()
  for id, place in places { _ = herd.add("goat {id}", :awake, free_spot(herd, place)) }
  _ = herd.add("Fig", :kid, free_spot(herd, kid))
  Wagon { herd, dust: Dust(0), wind }
}

fn free_spot(herd: Herd, place: Place) -> Spot {
  spot = Spot { column: place.0, row: place.1 }
  if herd.is_free(spot) { spot } else { panic("the spot is taken") }
}

fn Wagon.place(self, id: GoatId) -> (Int, Int) {
  (@herd.goats[id].spot.column, @herd.goats[id].spot.row)
}

test "a goat shuffles only into a free spot" {
  var wagon = wagon_with(:left, [(0, 0), (1, 0)])
  expect wagon.act(ada, :shuffle(:left)) fails :wall
  expect wagon.act(ada, :shuffle(:right)) fails :in_the_way(1)
  wagon.act(ada, :shuffle(:back))
  expect wagon.place(ada) == (0, 1)
}

test "a goat crosses the wagon to lean on a friend's sheltered side" {
  var wagon = wagon_with(:left, [(0, 0), (2, 3)])
  wagon.act(ada, :lean(bo))
  expect wagon.place(ada) == (3, 3) and wagon.herd.goats[ada].leaning_on == bo
  expect wagon.act(ada, :lean(bo)) fails :already_leaning(1)
  expect wagon.act(ada, :lean(ada)) fails :yourself
}

test "nobody is pushed aside to make room for a lean" {
  var wagon = wagon_with(:left, [(3, 3), (0, 0), (1, 0), (0, 1)])
  expect wagon.act(ada, :lean(bo)) fails :no_room_beside(1)
}

test "a turn to windward shelters as many goats as it can" {
  var wagon = wagon_with(:right, [(0, 0), (1, 1), (0, 3), (1, 3)])
  wagon.act(ada, :take_wind)
  expect wagon.place(ada) == (2, 3)
  expect wagon.act(ada, :take_wind) fails :already_to_windward
}

test "two goats at the wall can take turns in the wind" {
  var wagon = wagon_with(:front, [(1, 1), (1, 0)], kid: (3, 0))
  expect wagon.act(ada, :shelter) fails :already_sheltered
  wagon.act(ada, :take_wind)
  wagon.act(bo, :shelter)
  expect weather.windbreak(wagon.herd, bo, :front) == ada
}

test "the windward side can be full, and a goat by itself has no shelter" {
  var crowded = wagon_with(:front, [(0, 4), (0, 0), (1, 0), (2, 0), (3, 0)])
  expect crowded.act(ada, :take_wind) fails :no_room_to_windward
  var empty = wagon_with(:front, [(0, 4)])
  expect empty.act(ada, :shelter) fails :no_shelter
}

test "a shivering kid comes to be tucked in, and stays until its keeper stands" {
  fig = 2
  var wagon = wagon_with(:left, [(1, 1), (0, 4)], kid: (3, 3))
  expect weather.warmth(wagon.herd, fig, :left) == :shivering
  wagon.act(ada, :tuck(fig))
  expect wagon.place(ada) == (1, 1) and wagon.place(fig) == (2, 1)
  expect weather.warmth(wagon.herd, fig, :left) == :snug
  expect wagon.act(bo, :tuck(fig)) fails :already_tucked(2, 0)
  expect wagon.act(bo, :tuck(ada)) fails :not_a_kid(0)

  wagon.act(ada, :stand)
  wagon.act(bo, :tuck(fig))
  expect wagon.herd.keeper_of(fig) == bo
}

test "a kid isn't called away from under someone's chin" {
  fig = 2
  var wagon = wagon_with(:left, [(0, 0), (2, 3)], kid: (3, 3))
  wagon.act(bo, :lean(fig))
  wagon.act(ada, :tuck(fig))
  expect wagon.place(fig) == (3, 3) and wagon.herd.goats[bo].leaning_on == fig
}

test "a sleeper keeps its kid, and another turns up for whoever is left alone" {
  var wagon = Wagon(0, :left)
  sleeper = wagon.board("Ada")
  loner = wagon.board("Bo")
  fig = wagon.nearest_kid(sleeper)
  wagon.act(sleeper, :tuck(fig))
  wagon.fall_asleep(sleeper)
  for _ in 0..kid_patience { _ = wagon.pass_minute(:left) }

  [_, pebble] = wagon.herd.kids() else panic("there should be two kids")
  expect wagon.herd.keeper_of(fig) == sleeper
  expect wagon.herd.goats[pebble].leaning_on == loner
}

// Ada has one corner and Fig another, and each has a goat on both sides.
fn boxed_in() -> Wagon {
  wagon_with(:left, [(0, 0), (1, 0), (0, 1), (2, 4), (3, 3)], kid: (3, 4))
}

test "a lone player can tuck in a kid, even if sleepers have boxed in both" {
  fig = 5
  var wagon = boxed_in()
  if each(false, true) { wagon.act(3, :lean(fig)) }
  for id in 1..=4 { wagon.fall_asleep(id) }
  wagon.act(ada, :tuck(fig))
  expect wagon.herd.keeper_of(fig) == ada
}

test "whoever is left awake in a full wagon can tuck in a kid" {
  var wagon = Wagon(0, :left)
  players = List.filled_by(max_players, _ => wagon.board("Ada"))
  loner = players[each(0..max_players)]
  for id in players.filter(id => id != loner) { wagon.fall_asleep(id) }
  expect wagon.act(loner, :tuck(wagon.nearest_kid(loner))) succeeds
}

// Ada is alone in a corner. Fig is goat 8, and seven sleepers each have a kid tucked in.
fn no_room_for_two() -> Wagon {
  sleepers: List<Place> = [(2, 0), (1, 1), (3, 1), (1, 2), (0, 3), (3, 3), (1, 4)]
  their_kids: List<Place> = [(1, 0), (0, 1), (3, 2), (2, 2), (1, 3), (3, 4), (2, 4)]
  var herd = wagon_with(:left, [(0, 0)] + sleepers, kid: (3, 0)).herd
  for n, place in their_kids {
    kid = herd.add("kid {n}", :kid, free_spot(herd, place))
    herd.tuck(n + 1, kid)
    herd.set_asleep(n + 1, true)
  }

  Wagon { herd, dust: Dust(0), wind: :left }
}

test "sleepers who leave no room for two aren't disturbed, and their kids can be leaned on" {
  fig = 8
  var wagon = no_room_for_two()
  expect wagon.act(ada, :tuck(fig)) fails :no_room_beside(8)
  expect wagon.act(ada, :lean(fig + 1)) succeeds
}

test "a lone player isn't told to tuck if that would be refused" {
  var wagon = no_room_for_two()
  for _ in 0..2 * kid_patience {
    expect not wagon.pass_minute(:left).any(event => event is :cant_get_through(_, _))
  }

  expect strays.left_out(wagon.herd) == ada
  expect wagon.act(ada, :tuck(wagon.nearest_kid(ada))) fails :no_room_beside(8)
}

test "a player who isn't alone has to wait for room beside a kid" {
  var wagon = boxed_in()
  expect wagon.act(ada, :tuck(5)) fails :no_room_beside(5)
}

test "whenever a lone player boards, the sights hold up its kid for 40 minutes at most" {
  var wagon = Wagon(each(0..=night.length - 41), :left), rng = random.new(0)
  loner = wagon.board("Ada")
  for _ in 0..40 {
    _ = wagon.pass_minute(:left, desert.sight_at(wagon.dust.minute + 1, edit rng))
  }

  expect wagon.herd.goats[wagon.nearest_kid(loner)].leaning_on == loner
}

test "a wagon has room and names for a kid with every player" {
  var wagon = Wagon(0, :left)
  while wagon.has_room() {
    id = wagon.board("Ada")
    wagon.act(id, :tuck(wagon.nearest_kid(id)))
    wagon.fall_asleep(id)
  }

  expect wagon.herd.kids().size == max_players
}

test "a kid wriggles out to see something exciting, unless it's with a sleeper" {
  (is_exciting, is_asleep) = (each(false, true), each(false, true))
  var wagon = wagon_with(:left, [(1, 1)], kid: (2, 1))
  wagon.act(ada, :tuck(1))
  if is_asleep { wagon.fall_asleep(ada) }
  _ = wagon.pass_minute(:left, Sight { text: "Camels!", is_exciting })
  expect (wagon.herd.keeper_of(1) is none) == (is_exciting and not is_asleep)
}

test "nothing new begins as the train arrives" {
  var wagon = Wagon(night.length - 1, :left)
  _ = wagon.board("Ada")
  expect wagon.pass_minute(:right).is_empty()
}

test "an offer lapses if either goat moves, even to a spot that's still in reach" {
  var wagon = wagon_with(:left, [(1, 1), (1, 2)])
  (asker, asked) = each((ada, bo), (bo, ada))
  wagon.act(asker, :swap(asked))
  wagon.act(bo, :take_wind)
  wagon.act(asked, :swap(asker))
  expect wagon.place(ada) == (1, 1) and wagon.place(bo) == (0, 1)
}

test "a kid isn't swapped away from a sleeper" {
  fig = 2
  var wagon = wagon_with(:left, [(0, 0), (2, 0)], kid: (1, 0))
  wagon.act(ada, :tuck(fig))
  wagon.fall_asleep(ada)
  expect wagon.act(bo, :swap(fig)) fails :already_tucked(2, 0)
}
