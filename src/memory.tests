import ./ending
import ./game { Game }
import ./helpers { at, go, rows_under, sleep, square_on, take_turn }
import ./news
import ./screen
import ./world { Action }

fn memories_of_c8(game: Game) -> List<Memory> {
  game.mind_of(:you).journal.filter(memory => memory.spot() == at("C8"))
}

// Your news since the game was as it was.
fn told_since(was: Game, game: Game) -> List<Text> {
  news.between(was.mind_of(:you), game.mind_of(:you), :rest).lines()
}

fn your_notes(game: Game) -> List<Text> { copy screen.notes(game.mind_of(:you))[1..] }

fn your_map(game: Game) -> List<Text> { screen.look(game.mind_of(:you)) }

// A dog goes to C8, does that there, and goes off behind the hedge.
fn visit_c8(edit game: Game, dog: Dog, action: Action) {
  go(edit game, dog, "C8")
  take_turn(edit game, dog, action)
  go(edit game, dog, "E6")
}

// You're behind the shed.
fn after_otto_buries_at_c8() -> Game {
  var game = Game(29)
  go(edit game, :otto, "H6")
  visit_c8(edit game, :otto, :bury)
  game
}

test "yesterday's digging leaves nothing to notice" {
  var game = after_otto_buries_at_c8()
  sleep(edit game)
  go(edit game, :you, "D8")
  expect memories_of_c8(game) == [] and square_on(your_map(game), at("C8")) == " . "
}

test "you notice loose earth once, and the suspicion outlasts the night and the bone" {
  var game = after_otto_buries_at_c8()
  before = copy game
  for name in ["D8", "E8", "D8", "C8", "C7"] { go(edit game, :you, name) }
  expect game.time.day is :monday
  expect memories_of_c8(game) is [:loose_earth(_, _)]
  expect told_since(before, game).has("You notice loose earth at C8.")

  sleep(edit game)
  expect square_on(your_map(game), at("C8")) == " o "
  expect your_notes(game) == ["  C8  Monday evening: you noticed loose earth."]

  sleep(edit game)
  go(edit game, :mabel, "B5")
  visit_c8(edit game, :mabel, :dig)
  printed = ending.lines(game)
  expect rows_under(printed, "What you got wrong")
    == [`  C8  "That loose earth hides a bone." Mabel dug it up on Wednesday morning.`]
}

test "a suspicion outlasts your own fake there, but not your dig, or any digging that you watch" {
  (dog, action, notes) = each(
    (Dog.you, Action.fake, "  C8  Monday evening: you noticed loose earth."),
    (Dog.you, Action.dig, ""),
    (Dog.otto, Action.fake, "  C8  Monday evening: Otto seemed to bury something."),
    (Dog.otto, Action.dig, ""),
  )
  var game = after_otto_buries_at_c8()
  for visitor in [Dog.you, Dog.otto] { go(edit game, visitor, "C8") }
  take_turn(edit game, dog, action)
  expect your_notes(game).join("\n") == notes
}

test "loose earth over your cache reads the same, whether it was robbed or only faked at" {
  var game = Game(29)
  go(edit game, :you, "H6")
  visit_c8(edit game, :you, :bury)
  sleep(edit game)
  go(edit game, :otto, "C4")
  visit_c8(edit game, :otto, each(Action.dig, Action.fake))
  expect square_on(your_map(game), at("C8")) == " x "

  before = copy game
  go(edit game, :you, "C7")
  expect memories_of_c8(game).last() is some(:loose_earth(_, _))
  expect told_since(before, game).has("You notice loose earth at C8.")
  expect square_on(your_map(game), at("C8")) == " X "
  expect your_notes(game) == ["  C8  Monday morning: your oxtail (3). Someone has dug here since."]
}

test "a passer-by at your fake is a witness to your later cache, if the earth was still loose" {
  is_same_day = each(true, false)
  var game = Game(29)
  go(edit game, :you, "H6")
  go(edit game, :you, "C8")
  take_turn(edit game, :you, :fake)
  if not is_same_day {
    sleep(edit game)
    go(edit game, :you, "C8")
  }

  go(edit game, :mabel, "C7")
  if is_same_day { sleep(edit game) } else { go(edit game, :mabel, "A1") }
  visit_c8(edit game, :you, :bury)
  expect memories_of_c8(game).last().map(news.deed_line)
    == "You bury the oxtail at C8. You see nobody."
  expect (square_on(your_map(game), at("C8")), your_notes(game).join("\n"))
    == if is_same_day {
      (" X ", "  C8  Tuesday morning: your oxtail (3). Mabel may have seen.")
    } else {
      (" x ", "  C8  Tuesday afternoon: your oxtail (3).")
    }
}

test "the thief is a passer-by like any other, if you missed his digging" {
  var game = Game(29)
  go(edit game, :you, "H6")
  visit_c8(edit game, :you, :bury)
  sleep(edit game)
  go(edit game, :otto, "C8")
  take_turn(edit game, :otto, :dig)
  go(edit game, :you, "E8")
  expect your_notes(game) == ["  C8  Monday morning: your oxtail (3)."]

  go(edit game, :you, "D8")
  expect your_notes(game)
    == ["  C8  Monday morning: your oxtail (3). Someone has dug here since. Otto may have seen."]
}
