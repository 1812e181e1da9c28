import ./cast { Bone, Dog }
import ./world { Deed, World }
import ./yard { Spot }

pub fn at(name: Str) -> Spot { Spot.parse(name) else panic("no such square") }

// Walks a dog to a square, and returns what came of its last step.
pub fn walk(edit world: World, dog: Dog, name: Str) -> Deed? {
  var deed: Deed? = none
  while world.spot_of(dog).direction_to(at(name)) is some(direction) {
    deed = world.act(dog, :step(direction))
  }

  deed
}

// Has a dog fetch a new bone from the bench, and carry it to a square.
pub fn bring(edit world: World, dog: Dog, bone: Bone, name: Str) {
  world.put_out(bone, :bench)
  expect walk(edit world, dog, "H6") == :picked_up(bone)
  _ = walk(edit world, dog, name)
}
