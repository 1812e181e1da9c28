import ./helpers { at, open_spots }

test "a square's name reads back" (spot: Spot) { expect Spot.parse("{spot}") == spot }

test "names outside the yard are refused" {
  expect Spot.parse(each("", "a", "a0", "a10", "p1", "1a", "é", "a 1")) is none
  expect Spot.parse("o9") == Spot { column: 14, row: 8 }
}

test "the notes' order is the alphabetical order of the squares' names" {
  expect all_spots().sorted_by(spot => spot.notes_order()).map(spot => "{spot}").is_sorted()
}

test "hedges and sheds block the view, and long grass doesn't" {
  expect not has_clear_line(at("D1"), at("F1"))
  expect not has_clear_line(at("A2"), at("D2"))
  expect has_clear_line(at("F3"), at("H3"))
  expect has_clear_line(at("A4"), at("H4"))
}

// Walks along the line in tiny steps, and looks at the square that each point is strictly inside.
fn is_clear_by_sampling(from: Spot, to: Spot) -> Bool {
  steps = 1000
  for step in 0..=steps {
    x = from.column * steps + (to.column - from.column) * step + steps / 2
    y = from.row * steps + (to.row - from.row) * step + steps / 2
    if x % steps == 0 or y % steps == 0 { continue }
    if Spot { column: x / steps, row: y / steps }.is_solid() { return false }
  }

  true
}

test "every line of sight matches a slow model, and is the same from both ends" {
  for from in open_spots() {
    for to in open_spots() {
      expect has_clear_line(from, to) == is_clear_by_sampling(from, to)
      expect has_clear_line(from, to) == has_clear_line(to, from)
    }
  }
}

test "a dog can walk to every open square by the shortest way" {
  start = each(Landmark.all).spot
  distances = walking_distances(start)
  expect distances.size == open_spots().size
  for goal in open_spots() {
    var spot = start, steps = 0
    while spot.direction_to(goal) is some(direction) {
      spot = spot.step(direction) else panic("the way is blocked")
      steps += 1
    }

    expect spot == goal and steps == distances[goal]
  }
}

expect walking_distances(at("D1"))[at("F1")] == 4
expect at("A1").direction_to(at("B2")) is none
expect at("A1").step(:n) is none and at("A1").step(:se) is none
