// The floor of a wagon. Every goat faces the engine, so a goat's left is the wagon's left.

pub const width = 4
pub const length = 5

pub table Side | across: Int | along: Int {
  front        | 0           | -1
  back         | 0           | 1
  left         | -1          | 0
  right        | 1           | 0
}

pub table opposite(side: Side) -> Side {
  :front => :back
  :back  => :front
  :left  => :right
  :right => :left
}

pub type Column = Int where 0 <= it < width
pub type Row = Int where 0 <= it < length

// Room for one goat. Row 0 is nearest the engine, and column 0 is on the left.
pub data Spot { column: Column, row: Row }

pub fn all_spots() -> List<Spot> {
  claim every spot: Spot { result.get(spot.row * width + spot.column) == spot }

  List.filled_by(width * length, n => Spot { column: n % width, row: n / width })
}

// Returns the next spot toward `side`, or none at the wall.
pub fn Spot.next(self, side: Side) -> Spot? {
  Spot { column: try Column.of(@column + side.across), row: try Row.of(@row + side.along) }
}

pub fn Spot.steps_to(self, other: Spot) -> Int {
  (@column - other.column).abs() + (@row - other.row).abs()
}

pub fn Spot.is_beside(self, other: Spot) -> Bool { @steps_to(other) == 1 }

// Returns the side on which a neighbouring spot lies.
pub fn Spot.side_toward(self, neighbour: Spot) -> Side {
  require @is_beside(neighbour)
  claim @next(result) == neighbour

  if neighbour.row < @row { return :front }
  if neighbour.row > @row { return :back }
  if neighbour.column < @column { :left } else { :right }
}

test "a step is undone by a step the other way" {
  spot = each(all_spots())
  side = each(Side.all)
  if spot.next(side) is some(next) {
    expect next.is_beside(spot) and next.next(opposite(side)) == spot
  }
}

expect Spot { column: 0, row: 0 }.next(:left) is none
expect Spot { column: 0, row: 0 }.next(:back) == Spot { column: 0, row: 1 }
