import random
import ./brain { Brain }
import ./game { Game }
import ./cast { Bone, Dog }
import ./mind { Mind }
import ./senses { Event }
import ./world { Action, Deed, World }
import ./yard { Landmark, Spot, all_spots, has_clear_line }

pub fn at(name: Str) -> Spot { Spot.parse(name) else panic("no such square") }

// The squares that a dog can stand on.
pub fn open_spots() -> List<Spot> { all_spots().filter(spot => not spot.is_solid()) }

// The three characters that show a square, on the map that's among these lines.
pub fn square_on(printed: [Text], spot: Spot) -> Text {
  label = "{spot.row + 1} |"
  row = printed.first_where(line => line.starts_with(label)) else panic("there's no map")
  start = label.size + 3 * spot.column
  row[start..start + 3]
}

// The rows under one of the reveal's headings.
pub fn rows_under(printed: [Text], heading: Str) -> [Text] {
  below = printed[(printed.find(heading) else panic("no such heading")) + 1..]
  below[..below.find("") else below.size]
}

// The rule of sight, in the words of the help text.
pub fn sees(game: Game, viewer: Dog, other: Dog) -> Bool {
  (eye, spot) = (game.world.spot_of(viewer), game.world.spot_of(other))
  is_hidden = spot.ground() == :long_grass and eye.distance(spot) > 1
  has_clear_line(eye, spot) and not is_hidden
}

// The rule of watching, in the same words. Like `sees`, it's kept apart from the game's own rule.
pub fn watches(game: Game, viewer: Dog, other: Dog) -> Bool {
  sees(game, viewer, other) and game.world.spot_of(viewer).distance(game.world.spot_of(other)) <= 5
}

// Walks a dog to a square, and returns what came of its last step.
pub fn walk(edit world: World, dog: Dog, name: Str) -> Deed? {
  var deed: Deed? = none
  while world.spot_of(dog).direction_to(at(name)) is some(direction) {
    deed = world.act(dog, :step(direction))
  }

  deed
}

// Has a dog fetch a new bone from the bench, and carry it to a square.
pub fn bring(edit world: World, dog: Dog, bone: Bone, name: Str) {
  world.put_out(bone, :bench)
  expect walk(edit world, dog, "H6") == :picked_up(bone)
  _ = walk(edit world, dog, name)
}

// Plays a whole week, with a computer dog in your place too.
pub fn self_play(seed: Int) -> Game {
  each_chosen_move(seed, (_, _, _) => {})
}

// The same, calling `check` just before each move is made.
pub fn each_chosen_move(seed: Int, check: fn(Game, Dog, Action)) -> Game {
  var game = Game(seed)
  var brains = [
    Brain(:you, :rogue, seed),
    Brain(:mabel, :worrier, seed),
    Brain(:otto, :rogue, seed),
  ]
  while game.phase is not :over {
    if game.phase is :turn_of(dog) {
      action = brains[Int(dog)].choose(game.mind_of(dog))
      check(game, dog, action)
      game.play(dog, action)
    } else {
      game.start_day()
    }
  }

  game
}

// Lets the dogs wait until it's this one's turn, and then has it act.
pub fn take_turn(edit game: Game, dog: Dog, action: Action) {
  while game.phase != :turn_of(dog) {
    if game.phase is :turn_of(other) { game.play(other, :wait) } else { game.start_day() }
  }

  game.play(dog, action)
}

pub fn go(edit game: Game, dog: Dog, name: Str) {
  while game.world.spot_of(dog).direction_to(at(name)) is some(direction) {
    take_turn(edit game, dog, :step(direction))
  }
}

// Lets the dogs wait for the next morning.
pub fn sleep(edit game: Game) {
  while game.phase is not :night { take_turn(edit game, :otto, :wait) }
  game.start_day()
}

// On Monday of week 3, you bury the trotter at G5, in front of Otto, who is hidden in the grass.
// On Tuesday he takes it to K9. On Wednesday he fakes a burial in front of you, with Mabel far off.
pub fn after_a_theft() -> Game {
  var game = Game(3)
  go(edit game, :you, "H1")
  go(edit game, :otto, "G3")
  go(edit game, :you, "G5")
  take_turn(edit game, :you, :bury)
  sleep(edit game)
  go(edit game, :you, "E9")
  go(edit game, :otto, "G5")
  take_turn(edit game, :otto, :dig)
  go(edit game, :otto, "K9")
  take_turn(edit game, :otto, :bury)
  sleep(edit game)
  go(edit game, :mabel, "A4")
  go(edit game, :you, "H4")
  go(edit game, :otto, "G4")
  take_turn(edit game, :otto, :fake)
  game
}

// Plays a week of restless dogs, and calls `check` on the game before and after each turn. They
// keep to the middle of the yard, so that they often meet and dig up each other's holes.
pub fn each_random_turn(seed: Int, check: fn(Game, Dog, Game)) {
  var game = Game(seed), rng = random.new(seed + 1)
  while game.phase is not :over {
    :turn_of(dog) = game.phase else {
      game.start_day()
      continue
    }

    body = game.world.body(dog)
    goal = Spot { column: rng.between(5, 8), row: rng.between(3, 6) }
    var actions: List<Action> = [:wait]
    if body.spot.direction_to(goal) is some(direction) { actions.grow_by(3, :step(direction)) }
    if body.spot.distance(goal) <= 3 { actions.extend([:bury, :fake, :dig]) }
    actions.retain(action => body.refusal(action) is none)
    before = copy game
    game.play(dog, rng.choice(actions) else panic("a dog can always wait"))
    check(before, dog, game)
  }
}

// The same, with dogs who run random errands between the landmarks and just three holes. So each
// hole is used again and again, often behind the back of a dog who saw it used before.
pub fn each_squabbling_turn(seed: Int, check: fn(Game, Dog, Game)) {
  each_squabble_over([at("G4"), at("K4"), at("F6")], seed, check)
}

pub fn each_squabble_over(holes: [Spot; 3], seed: Int, check: fn(Game, Dog, Game)) {
  var game = Game(seed), rng = random.new(seed + 1), goals = copy holes
  while game.phase is not :over {
    :turn_of(dog) = game.phase else {
      game.start_day()
      continue
    }

    body = game.world.body(dog)
    action: Action = if body.spot.direction_to(goals[Int(dog)]) is some(direction) {
      :step(direction)
    } else {
      goals[Int(dog)] = if rng.below(4) == 0 {
        Landmark.all[rng.below(4)].spot
      } else {
        holes[rng.below(3)]
      }

      wish: Action = if rng.below(4) == 0 {
        :fake
      } else if body.carrying is none {
        :dig
      } else {
        :bury
      }

      if body.refusal(wish) is none { wish } else { :wait }
    }

    before = copy game
    game.play(dog, action)
    check(before, dog, game)
  }
}

// One move by each dog: your mind before and after, and the deeds that you did or watched, as they
// really were. Those are taken from the game, and not from your mind.
pub data Round { was: Mind, now: Mind, watched: List<Event> }

// Plays a week of squabbling dogs, and calls `check` after each whole round.
pub fn each_squabbling_round(seed: Int, check: fn(Round)) {
  var was: Mind = Game(seed).mind_of(:you), watched = List<Event>()
  each_squabbling_turn(seed, (before, dog, game) => {
    if dog == Dog.all.first() { (was, watched) = (before.mind_of(:you), []) }
    if game.history.get(before.history.size) is some(record) and watches(game, :you, dog) {
      watched.push(record.event)
    }

    if dog == Dog.all.last() { check(Round { was, now: game.mind_of(:you), watched }) }
  })
}
