import ./game { Game }
import ./helpers { at, each_squabbling_turn, go, take_turn }
import ./world { Action }

// The kinds of line that tell of a turn, in the order that they're told.
type Kind = your_deed | noticing | arrival | mabels_deed | ottos_deed | find

fn kind_of(line: Str) -> Kind {
  if line.starts_with("You notice") { return :noticing }
  if line.contains("comes into sight") { return :arrival }
  if line.starts_with("You spot") or line.starts_with("There's nothing") { return :find }
  if line.starts_with("You ") { return :your_deed }
  if line.starts_with("Mabel ") { :mabels_deed } else { :ottos_deed }
}

test "a turn's lines tell of your deed, loose earth, who came, what they did, and the finds" {
  order = each(Order.once(:wait), Order.go(at("H1"), none), Order.go(at("G4"), :dig), Order.rest)
  var neighbors = Set<(Kind, Kind)>()
  for seed in 0..40 {
    var start = Game(seed)
    each_squabbling_turn(seed, (before, dog, game) => {
      if dog is :you { start = before }
      if dog is not :otto { return }
      (was, now) = (start.mind_of(:you), game.mind_of(:you))
      told = between(was, now, order).lines()
      kinds = told.map(kind_of)
      expect kinds.map(kind => Int(kind)).is_sorted()

      // No deed or noticing is lost or told twice.
      memories = now.journal[was.journal.size..]
      expect told.filter(line => kind_of(line) is :your_deed | :mabels_deed | :ottos_deed)
        == memories.filter(memory => memory is :deed(_, _)).map(screen.tell)
      expect told.filter(line => kind_of(line) is :noticing)
        == memories.filter(memory => memory is :loose_earth(_, _)).map(screen.tell).sorted()

      for index in 1..kinds.size { neighbors.add((kinds[index - 1], kinds[index])) }
    })
  }

  // Your deed has to come up beside each other kind, or this would show little.
  for kind in [Kind.mabels_deed, Kind.ottos_deed, Kind.find] {
    expect neighbors.has((:your_deed, kind))
  }

  for kind in [Kind.your_deed, Kind.noticing] {
    expect neighbors.has((kind, :arrival)) == (order is :once(_) | :go(_, some(_)))
  }
}

// Plays the next whole round, and returns its news.
fn news_of_round(
  edit game: Game,
  yours: Action,
  mabels: Action = :wait,
  ottos: Action = :wait,
) -> News {
  take_turn(edit game, :otto, :wait)
  before = copy game.mind_of(:you)
  for index, action in [yours, mabels, ottos] { game.play(Dog.all[index], action) }
  between(before, game.mind_of(:you), :once(yours))
}

fn expect_it_interrupts_all_but_rest(news: News) {
  for order in [Order.go(at("A1"), none), :go(at("A1"), :dig), :follow(:otto), :watch] {
    expect news.interrupts(order)
  }

  expect not news.interrupts(:rest)
}

test "loose earth is told straight after your fetch" {
  var game = Game(1)
  go(edit game, :mabel, "G5")
  go(edit game, :you, "K9")
  take_turn(edit game, :mabel, :fake)
  go(edit game, :you, "I7")
  expect news_of_round(edit game, :step(:nw)).lines()
    == ["You pick up the biscuit bone (1) at H6.", "You notice loose earth at G5."]
}

test "loose earth is told in the notes' order, and interrupts any order but a rest" {
  var game = Game(1)
  for name in ["C7", "A8"] {
    go(edit game, :mabel, name)
    take_turn(edit game, :mabel, :fake)
  }

  for name in ["E7", "E8", "D9", "C9"] { go(edit game, :you, name) }
  news = news_of_round(edit game, :step(:nw))
  expect news.lines() == ["You notice loose earth at A8.", "You notice loose earth at C7."]
  expect_it_interrupts_all_but_rest(news)
}
