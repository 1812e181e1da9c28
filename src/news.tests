import ./cast { Bone }
import ./clock
import ./game { Game }
import ./helpers { at, bring, each_squabbling_round, go, take_turn, walk }
import ./memory { Memory }
import ./scene { Scene }
import ./world { Action, Deed, World }

// The line that tells of a memory, which has to be of a deed.
pub fn deed_line(memory: Memory) -> Text {
  :deed(event, witnesses) = memory else panic("that's no deed")
  tell_deed(event, witnesses)
}

test "swaps, fakes, digs and fetches are each told as what they were" {
  (dog, deed, story) = each(
    (
      Dog.you,
      Deed.swapped(:rib, :ham),
      "You bury the spare rib at G5, and turn up the ham bone (4). Mabel may have seen.",
    ),
    (Dog.you, Deed.faked, "You make a great show of burying something at G5. Mabel may have seen."),
    (Dog.you, Deed.unearthed(:ham), "You dig up the ham bone (4) at G5. Mabel may have seen."),
    (Dog.otto, Deed.unearthed(:ham), "Otto digs up the ham bone (4) at G5. Mabel may have seen."),
    (Dog.otto, Deed.found_nothing, "Otto digs at G5, and finds nothing. Mabel may have seen."),
    (Dog.otto, Deed.picked_up(:ham), "Otto picks up the ham bone (4) at G5."),
  )
  event = Event { time: clock.start, dog, spot: at("G5"), deed }
  expect tell_deed(event, [:mabel]) == story
}

// The kinds of line that tell of a turn, in the order that they're told.
type Kind = your_deed | noticing | arrival | mabels_deed | ottos_deed | nosing | find

fn kind_of(line: Str) -> Kind {
  if line.starts_with("You notice") { return :noticing }
  if line.contains("is nosing") { return :nosing }
  if line.contains("comes into sight") { return :arrival }
  if line.starts_with("You spot") or line.starts_with("There's nothing") { return :find }
  if line.starts_with("You ") { return :your_deed }
  if line.starts_with("Mabel ") { :mabels_deed } else { :ottos_deed }
}

test "a turn's lines tell of your deed, loose earth, who came, what they did, nosing and finds" {
  order = each(Order.once(:wait), Order.go(at("H1"), none), Order.go(at("G4"), :dig), Order.rest)
  var neighbors = Set<(Kind, Kind)>()
  for seed in 0..40 {
    each_squabbling_round(seed, round => {
      (was, now) = (round.was, round.now)

      // A lost cache is told along with its digging, which score.tests checks.
      told = between(was, now, order).lines().filter(line => not line.contains(" gone from "))
      kinds = told.map(kind_of)
      expect kinds.map(kind => Int(kind)).is_sorted()

      // No deed or noticing is lost or told twice.
      memories = now.journal[was.journal.size..]
      expect told.filter(line => kind_of(line) is :your_deed | :mabels_deed | :ottos_deed)
        == memories.filter(memory => memory is :deed(_, _)).map(deed_line)
      expect told.filter(line => kind_of(line) is :noticing)
        == memories
          .filter(memory => memory is :loose_earth(_, _))
          .map(memory => "You notice loose earth at {memory.spot()}.")
          .sorted()

      for index in 1..kinds.size { neighbors.add((kinds[index - 1], kinds[index])) }
    })
  }

  // Your deed has to come up beside each other kind, or this would show little.
  for kind in [Kind.mabels_deed, Kind.ottos_deed, Kind.find] {
    expect neighbors.has((:your_deed, kind))
  }

  expect neighbors.has((:ottos_deed, :nosing)) and neighbors.has((:nosing, :find))
  for kind in [Kind.your_deed, Kind.noticing] {
    expect neighbors.has((kind, :arrival)) == (order is :once(_) | :go(_, some(_)))
  }
}

// Plays the next whole round, and returns its news.
fn news_of_round(edit game: Game, yours: Action, mabels: Action = :wait) -> News {
  take_turn(edit game, :otto, :wait)
  before = copy game.mind_of(:you)
  for index, action in [yours, mabels, :wait] { game.play(Dog.all[index], action) }
  between(before, game.mind_of(:you), :once(yours))
}

fn expect_it_interrupts_all_but_rest(news: News) {
  for order in [Order.go(at("A1"), none), :go(at("A1"), :dig), :follow(:otto), :watch] {
    expect news.interrupts(order)
  }

  expect not news.interrupts(:rest)
}

test "loose earth is told straight after your fetch" {
  var game = Game(1)
  go(edit game, :mabel, "G5")
  go(edit game, :you, "K9")
  take_turn(edit game, :mabel, :fake)
  go(edit game, :you, "I7")
  expect news_of_round(edit game, :step(:nw)).lines()
    == ["You pick up the biscuit bone (1) at H6.", "You notice loose earth at G5."]
}

test "loose earth is told in the notes' order, and interrupts any order but a rest" {
  var game = Game(1)
  for name in ["C7", "A8"] {
    go(edit game, :mabel, name)
    take_turn(edit game, :mabel, :fake)
  }

  for name in ["E7", "E8", "D9", "C9"] { go(edit game, :you, name) }
  news = news_of_round(edit game, :step(:nw))
  expect news.lines() == ["You notice loose earth at A8.", "You notice loose earth at C7."]
  expect_it_interrupts_all_but_rest(news)
}

test "nosing is told by square, then Mabel before Otto, and interrupts any order but a rest" {
  var world = World.new()
  _ = walk(edit world, :mabel, "C1")
  var scene = Scene(:you, world)
  for (bone, hole) in [(Bone.ham, "C7"), (Bone.rib, "B8")] {
    bring(edit scene.world, :you, bone, hole)
    _ = scene.act(:you, :bury)
  }

  // Otto is beside both caches before Mabel is.
  before = copy scene.mind
  _ = walk(edit scene.world, :otto, "B7")
  _ = walk(edit scene.world, :mabel, "A6")
  _ = scene.act(:you, :wait)
  _ = scene.act(:mabel, :step(:se))
  news = between(before, scene.mind, :rest)
  expect news.lines() == [
    "Mabel is nosing around your cache at B8.",
    "Otto is nosing around your cache at B8.",
    "Mabel is nosing around your cache at C7.",
    "Otto is nosing around your cache at C7.",
  ]
  expect_it_interrupts_all_but_rest(news)
}

test "nosing is told even if the cache is dug up in the same turn" {
  var game = Game(29)
  go(edit game, :you, "H6")
  go(edit game, :you, "C7")
  take_turn(edit game, :you, :bury)
  go(edit game, :you, "E7")
  for name in ["C4", "C7"] { go(edit game, :mabel, name) }
  expect news_of_round(edit game, :step(:sw), mabels: :dig).lines() == [
    "Mabel comes into sight at C7.",
    "Mabel digs up the oxtail (3) at C7.",
    "Mabel is nosing around your cache at C7.",
  ]
}

test "two caches that one digging shows to be robbed are told in the notes' order" {
  (first_hole, second_hole) = each(("C7", "B8"), ("B8", "C7"))
  var scene = Scene(:you)
  for (bone, hole) in [(Bone.ham, "C7"), (Bone.rib, "B8")] {
    bring(edit scene.world, :you, bone, hole)
    _ = scene.act(:you, :bury)
  }

  // Behind your back, Otto swaps one of your bones for the other.
  for (hole, action) in [(first_hole, Action.dig), (second_hole, Action.bury), ("O1", :wait)] {
    _ = walk(edit scene.world, :otto, hole)
    _ = scene.world.act(:otto, action)
  }

  _ = walk(edit scene.world, :you, second_hole)
  before = copy scene.mind
  _ = scene.act(:you, :dig)
  expect between(before, scene.mind, :rest).lines()[1..]
    == ["Your spare rib (2) is gone from B8.", "Your ham bone (4) is gone from C7."]
}
