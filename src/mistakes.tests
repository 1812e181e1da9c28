import ./helpers { after_a_theft, at, each_squabbling_turn, go, self_play, take_turn }

fn holes_of(game: Game, dog: Dog) -> List<Spot> { wrong_holes(game.world, dog, game.mind_of(dog)) }

test "a fake and an unseen theft leave you with two wrong holes, and the thief with none" {
  game = after_a_theft()
  expect holes_of(game, :you) == [at("G4"), at("G5")]
  expect holes_of(game, :otto) == [] and holes_of(game, :mabel) == []
}

test "seeing a hole dug open puts a mistake right" {
  var game = after_a_theft()
  take_turn(edit game, :otto, :dig)
  expect holes_of(game, :you) == [at("G5")]
}

test "you overlooked the dog in the grass, and counted the one who was too far off" {
  found = misjudged(after_a_theft(), :you)
  expect found.map(mistake => (mistake.digging.spot, mistake.witness, mistake.was_watching))
    == [(at("G5"), Dog.otto, true), (at("G4"), Dog.mabel, false)]
}

test "a find that's fetched behind your back has vanished" {
  var game = Game(3)
  go(edit game, :you, "K9")
  expect vanished_finds(game.world, game.mind_of(:you)) == []
  go(edit game, :otto, "H1")
  expect vanished_finds(game.world, game.mind_of(:you)) == [(Landmark.door, Bone.trotter)]
}

// That's why the reveal has no such mistake to tell of.
test "a dog who saw today that a landmark was bare is never wrong" {
  each_squabbling_turn(each(0..4), (_, _, game) => {
    for dog in Dog.all {
      mind = game.mind_of(dog)
      for landmark in Landmark.all {
        is_thought_bare = mind.has_checked_today(landmark) and mind.find_at(landmark) is none
        if is_thought_bare { expect game.world.top_find(landmark) is none }
      }
    }
  })
}

// This goes by the history alone. A dog can't be wrong about a hole if it saw the last digging
// there, and saw that for what it was.
test "a dog is right about each hole that it last dug itself, or last saw dug open" {
  game = self_play(each(0..4))
  var last_digs = Map<Spot, Record>()
  for record in game.history { last_digs[record.event.spot] = record }
  for dog in Dog.all {
    for spot in holes_of(game, dog) {
      last = last_digs[spot]
      expect last.event.deed is :faked or (last.event.dog != dog and not last.watchers.has(dog))
    }
  }
}
