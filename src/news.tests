import ./game { Game }
import ./helpers { at, each_squabbling_turn }

// The kinds of line that tell of a turn, in the order that they're told.
type Kind = your_deed | arrival | mabels_deed | ottos_deed | find

fn kind_of(line: Str) -> Kind {
  if line.contains("comes into sight") { return :arrival }
  if line.starts_with("You spot") or line.starts_with("There's nothing") { return :find }
  if line.starts_with("You ") { return :your_deed }
  if line.starts_with("Mabel ") { :mabels_deed } else { :ottos_deed }
}

test "a turn's lines tell of your deed, then who came, what they did, and the finds" {
  order = each(Order.once(:wait), Order.go(at("H1"), none), Order.go(at("G4"), :dig), Order.rest)
  var neighbors = Set<(Kind, Kind)>()
  for seed in 0..40 {
    var start = Game(seed)
    each_squabbling_turn(seed, (before, dog, game) => {
      if dog is :you { start = before }
      if dog is not :otto { return }
      (was, now) = (start.mind_of(:you), game.mind_of(:you))
      told = between(was, now, order).lines()
      kinds = told.map(kind_of)
      expect kinds.map(kind => Int(kind)).is_sorted()

      // No deed is lost or told twice.
      expect told.filter(line => kind_of(line) is not :arrival | :find)
        == now.journal[was.journal.size..].map(screen.tell)

      for index in 1..kinds.size { neighbors.add((kinds[index - 1], kinds[index])) }
    })
  }

  // Your deed has to come up beside each other kind, or this would show little.
  for kind in [Kind.mabels_deed, Kind.ottos_deed, Kind.find] {
    expect neighbors.has((:your_deed, kind))
  }

  expect neighbors.has((:your_deed, :arrival)) == (order is :once(_) | :go(_, some(_)))
}
