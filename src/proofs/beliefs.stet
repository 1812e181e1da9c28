// Proves that the rule by which a dog forms its beliefs never leads it beyond what it has seen.
part of game

// Whatever a dog comes to think is in a hole is true just then, unless another's fake fooled it.
// It comes to suspect a bone only in loose earth that's beside it.
// The first two requirements are what Game claims of every turn and every dawn.
pub proof fn new_beliefs_are_true(was: Game, now: Game, dog: Dog, spot: Spot, thought: Contents) {
  spec event = new_record(was, now)?.event

  require is_truly_recorded(was, now)
  require learns_what_it_sees(was.mind_of(dog), now.mind_of(dog), dog, now.world, event)
  require was.mind_of(dog).beliefs().get(spot)?.contents != thought
  require now.mind_of(dog).beliefs().get(spot)?.contents == thought

  claim match thought {
    :nothing => now.world.buried_at(spot) is none
    :suspected => now.world.is_loose(spot) and now.world.spot_of(dog).distance(spot) <= 1
    :known(bone) => now.world.place_of(bone) == :buried(spot, dog)
    :some_bone(_) => now.world.buried_at(spot) is not none
      or (event is some(real) and real.deed is :faked and real.spot == spot and real.dog != dog)
  }

  (before, after) = (was.mind_of(dog).journal, now.mind_of(dog).journal)
  prove mind.grounds(before, spot) != mind.grounds(after, spot)
}
