// Proves that the rule by which a dog forms its beliefs never leads it beyond what it has seen.
part of game

// Whatever a dog comes to think is in a hole is true just then, unless another's fake fooled it.
// It comes to suspect a bone only in loose earth that's beside it.
// The first two requirements are what Game claims of every turn and every dawn.
pub proof fn new_beliefs_are_true(was: Game, now: Game, dog: Dog, spot: Spot, thought: Contents) {
  spec event = new_record(was, now)?.event

  require is_truly_recorded(was, now)
  require learns_what_it_sees(was.mind_of(dog), now.mind_of(dog), dog, now.world, event)
  require was.mind_of(dog).beliefs().get(spot)?.contents != thought
  require now.mind_of(dog).beliefs().get(spot)?.contents == thought

  claim match thought {
    :nothing => now.world.buried_at(spot) is none
    :suspected => now.world.is_loose(spot) and now.world.spot_of(dog).distance(spot) <= 1
    :known(bone) => now.world.place_of(bone) == :buried(spot, dog)
    :some_bone(_) => now.world.buried_at(spot) is not none
      or (event is some(real) and real.deed is :faked and real.spot == spot and real.dog != dog)
  }

  (before, after) = (was.mind_of(dog).journal, now.mind_of(dog).journal)
  prove grounds(before, spot) != grounds(after, spot)
  with_deed = up_to_the_deed(was.mind_of(dog), now.mind_of(dog))
  only_suspicions_arise(with_deed, after, spot)
  takes_in_only_what_is_in_view(with_deed, after, now.mind_of(dog).view)
  prove grounds(after, spot) is some((held, _)) and held == thought

  // Unless loose earth has just raised a suspicion, the belief comes from this turn's deed.
  if grounds(with_deed, spot) == grounds(after, spot) {
    prove not with_deed.is_empty() and with_deed[..with_deed.size - 1] == before
    prove with_deed.last() is some(:deed(seen, _))
      and seen.spot == spot
      and seen.deed is not :picked_up(_) | :faked
      and left_by(seen) == thought
    prove event is some(real) and real.spot == spot and real.deed is not :picked_up(_)
    prove event is some(real)
      and really_did(was.world, now.world, real.dog, real.deed)
      and now.world.spot_of(real.dog) == spot

    if event is some(real) {
      digging_leaves_what_it_says(was.world, now.world, real.dog, real.deed)
    }
  }
}

proof fn digging_leaves_what_it_says(was: World, now: World, dog: Dog, deed: world.Deed) {
  spec here = now.spot_of(dog)

  require really_did(was, now, dog, deed)

  claim if deed is :unearthed(_) | :found_nothing { now.buried_at(here) is none }
  claim if deed is :buried(bone) | :swapped(bone, _) {
    now.place_of(bone) == :buried(here, dog) and now.buried_at(here) is not none
  }
}
