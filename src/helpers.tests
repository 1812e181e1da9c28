import ./brain { Brain }
import ./game { Game }
import ./cast { Bone, Dog }
import ./world { Deed, World }
import ./yard { Spot }

pub fn at(name: Str) -> Spot { Spot.parse(name) else panic("no such square") }

// Walks a dog to a square, and returns what came of its last step.
pub fn walk(edit world: World, dog: Dog, name: Str) -> Deed? {
  var deed: Deed? = none
  while world.spot_of(dog).direction_to(at(name)) is some(direction) {
    deed = world.act(dog, :step(direction))
  }

  deed
}

// Has a dog fetch a new bone from the bench, and carry it to a square.
pub fn bring(edit world: World, dog: Dog, bone: Bone, name: Str) {
  world.put_out(bone, :bench)
  expect walk(edit world, dog, "H6") == :picked_up(bone)
  _ = walk(edit world, dog, name)
}

// Plays a whole week, with a computer dog in your place too.
pub fn self_play(seed: Int) -> Game {
  var game = Game(seed)
  var brains = [
    Brain(:you, :rogue, seed),
    Brain(:mabel, :worrier, seed),
    Brain(:otto, :rogue, seed),
  ]
  while game.phase is not :over {
    if game.phase is :turn_of(dog) {
      action = brains[Int(dog)].choose(game.mind_of(dog))
      game.play(dog, action)
    } else {
      game.start_day()
    }
  }

  game
}
