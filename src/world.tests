import ./helpers { at, bring, walk }

expect Dog.all.size == dog_count and Bone.all.size == bone_count
expect Bone.all.map(bone => bone.worth).is_sorted()  // `top_find` relies on this.

test "a raided bone changes owner" {
  var world = World.new()
  bring(edit world, :you, :ham, "F6")
  expect world.act(:you, :bury) == :buried(:ham)
  expect world.place_of(:ham) == :buried(at("F6"), :you) and world.score(:you) == 4

  _ = walk(edit world, :otto, "F6")
  expect world.act(:otto, :dig) == :unearthed(:ham)
  expect world.score(:you) == 0 and world.score(:otto) == 4
  expect world.act(:you, :dig) == :found_nothing
}

test "a fake burial costs a dig, and moves no bone" {
  var world = World.new()
  bring(edit world, :you, :ham, "F6")
  expect world.act(:you, :fake) == :faked
  expect world.body(:you) == Body { spot: at("F6"), carrying: :ham, digs_left: 5 }
  expect world.buried_at(at("F6")) is none
}

test "burying in a full hole swaps the bones" {
  var world = World.new()
  bring(edit world, :otto, :ham, "F6")
  _ = world.act(:otto, :bury)
  bring(edit world, :you, :rib, "F6")
  expect world.act(:you, :bury) == :swapped(:rib, :ham)
  expect world.place_of(:rib) == :buried(at("F6"), :you)
  expect world.place_of(:ham) == :carried(:you)
}

test "a dog picks up the best of a pile, and only with an empty mouth" {
  var world = World.new()
  world.put_out(:rib, :bench)
  bring(edit world, :you, :ham, "H6")
  expect world.act(:you, :wait) is none
  expect world.top_find(:bench) == :rib
}

test "six digs make a dog's paws sore until the morning" {
  var world = World.new()
  for _ in 0..6 { _ = world.act(:you, each(Action.fake, Action.dig)) }
  expect world.body(:you).refusal(:fake) == :sore_paws

  bring(edit world, :you, :ham, "F6")
  world.pass_night()
  expect world.body(:you) == Body { spot: at("H9"), carrying: :ham, digs_left: 6 }
}

test "what can't be done is refused" {
  empty = Body { spot: at("A1"), carrying: none, digs_left: 1 }
  expect empty.refusal(:bury) == :mouth_empty
  expect empty.refusal(:fake) is none
  expect empty.refusal(:step(each(Direction.n, Direction.se))) == :blocked
  expect Body { ..empty, carrying: :ham }.refusal(:dig) == :mouth_full
  expect Body { ..empty, spot: at(each("G3", "H1")) }.refusal(:dig) == :hard_ground
}

test "every digging leaves loose earth on its square until nightfall" {
  var world = World.new()
  if each(true, false) {
    bring(edit world, :otto, :rib, "F6")
    _ = world.act(:otto, :bury)
    world.pass_night()
  }

  action = each(Action.bury, Action.fake, Action.dig)
  if action is :bury {
    bring(edit world, :you, :ham, "F6")
  } else {
    _ = walk(edit world, :you, "F6")
  }

  expect world.loose_earth.is_empty()

  _ = world.act(:you, action)
  expect world.loose_earth == Set.of([at("F6")])

  world.pass_night()
  expect world.loose_earth.is_empty()
}
