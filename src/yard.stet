// The yard's fixed layout: what's on each square, what blocks the view, and how to get about.
// Every dog knows all of this from the start.

pub const width = 15
pub const height = 9

// Hedges are #, sheds are = and long grass is a comma.
const drawing: List<Text> = [
  "....#......,...",
  ".==.#.....###..",
  ".==...,.....#..",
  "........##.....",
  "...##....#.,...",
  "...#.........==",
  ".,.#....,....==",
  ".....==..###...",
  "...,.==.....,..",
]

pub type Column = Int where 0 <= it < width
pub type Row = Int where 0 <= it < height
pub data Spot { column: Column, row: Row }

Spot is Shown {
  fn text(self) -> Text { "{Char(u8(Int('A') + @column))}{@row + 1}" }
}

// A sort key for the notes' order, which goes by column and then by row: A1, A2 ... A9, B1. The
// news and the reveal list squares in that order too.
pub fn Spot.notes_order(self) -> (Column, Row) { (@column, @row) }

pub type Ground = earth | long_grass | hedge | shed

// The places where finds turn up.
pub table Landmark | spot: Spot {
  door             | Spot { column: 7, row: 0 }
  bin              | Spot { column: 0, row: 4 }
  gate             | Spot { column: 14, row: 3 }
  bench            | Spot { column: 7, row: 5 }
}

pub table Direction | across: Int | down: Int {
  n                 | 0           | -1
  e                 | 1           | 0
  s                 | 0           | 1
  w                 | -1          | 0
  ne                | 1           | -1
  se                | 1           | 1
  sw                | -1          | 1
  nw                | -1          | -1
}

pub fn all_spots() -> List<Spot> {
  claim result.size == width * height
  claim every spot: Spot { result[spot.row * width + spot.column] == spot }

  List.filled_by(width * height, index => Spot { column: index % width, row: index / width })
}

// Reads a square's name, such as "c4" or "C4".
pub fn Spot.parse(name: Str) -> Spot? {
  [letter, digit] = name.bytes else return none
  Spot {
    column: try Column.of(Int(letter.lower_ascii()) - Int('a')),
    row: try Row.of(Int(digit) - Int('1')),
  }
}

pub fn Spot.ground(self) -> Ground {
  match drawing[@row][@column] {
    '#' => :hedge
    '=' => :shed
    ',' => :long_grass
    else => :earth
  }
}

// A solid square blocks both the way and the view.
pub fn Spot.is_solid(self) -> Bool { @ground() is :hedge | :shed }

pub fn Spot.landmark(self) -> Landmark? { Landmark.all.first_where(each => each.spot == self) }

// Long grass has too many roots, and the landmarks stand on paving.
pub fn Spot.is_diggable(self) -> Bool { @ground() is :earth and @landmark() is none }

// The distance in squares, where a diagonal counts as one and nothing is in the way.
pub fn Spot.distance(self, other: Spot) -> Int {
  max((@column - other.column).abs(), (@row - other.row).abs())
}

// This square and those around it.
pub fn Spot.surroundings(self) -> List<Spot> {
  claim every spot: Spot { result.has(spot) == (@distance(spot) <= 1) }

  var spots = List<Spot>()
  for row in max(@row - 1, 0)..min(@row + 2, height) {
    for column in max(@column - 1, 0)..min(@column + 2, width) { spots.push(Spot { column, row }) }
  }

  spots
}

// Returns the next square in that direction, or none if it's solid or beyond the fence.
pub fn Spot.step(self, direction: Direction) -> Spot? {
  next = Spot {
    column: try Column.of(@column + direction.across),
    row: try Row.of(@row + direction.down),
  }

  if next.is_solid() { none } else { next }
}

// Whether the line between the middles of two squares passes through nothing solid. A line that
// only grazes a corner is clear.
pub fn has_clear_line(from: Spot, to: Spot) -> Bool {
  across = to.column - from.column
  down = to.row - from.row
  for row in min(from.row, to.row)..=max(from.row, to.row) {
    for column in min(from.column, to.column)..=max(from.column, to.column) {
      offset = (column - from.column) * down - (row - from.row) * across
      is_crossed = 2 * offset.abs() < across.abs() + down.abs()
      if is_crossed and Spot { column, row }.is_solid() { return false }
    }
  }

  true
}

// Returns how many steps it takes to walk between the origin and each square that can be reached
// without stepping on one that's avoided.
pub fn walking_distances(origin: Spot, avoiding: [Spot] = []) -> Map<Spot, Int> {
  var distances = Map.of_pairs([(origin, 0)]), frontier = Deque<Spot>()
  frontier.push_back(origin)
  while frontier.pop_front() is some(spot) {
    for direction in Direction.all {
      if spot.step(direction) is some(next) and not distances.has(next) and not avoiding.has(next) {
        distances[next] = distances[spot] + 1
        frontier.push_back(next)
      }
    }
  }

  distances
}

// Returns the first step of a shortest walk, or none if the walk is over or the goal is solid.
pub fn Spot.direction_to(self, goal: Spot, avoiding: [Spot] = []) -> Direction? {
  require not avoiding.has(self) and not avoiding.has(goal)
  claim if result is some(direction) { @step(direction) is some(next) and not avoiding.has(next) }

  if self == goal or goal.is_solid() { return none }
  distances = walking_distances(goal, avoiding)
  Direction.all.first_where(
    direction => @step(direction) is some(next)
      and not avoiding.has(next)
      and distances[next] < distances[self]
  )
}
