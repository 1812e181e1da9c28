// Proves that a dog never thinks that the bone in its mouth is in a hole, or that there's a hole
// where nobody can dig.
part of game

pub proof fn never_buried_and_in_its_mouth(game: Game, dog: Dog, spot: Spot, bone: Bone) {
  require game.mind_of(dog).beliefs().get(spot)?.contents == :known(bone)
  claim game.world.body(dog).carrying != bone
}

proof fn caches_stay_sane(
  was: Mind,
  now: Mind,
  dog: Dog,
  before: World,
  after: World,
  event: Event?,
) {
  require has_sane_caches(was.journal, dog, before)
  require learning.remembers_what_it_watched(was, now, dog, after, event)
  require if event is some(real) {
    real.spot == after.spot_of(real.dog) and really_did(before, after, real.dog, real.deed)
  } else {
    every bone: Bone { after.place_of(bone) == before.place_of(bone) }
  }

  claim has_sane_caches(now.journal, dog, after)

  with_deed = up_to_the_deed(was, now)
  prove has_sane_caches(with_deed, dog, after)
  prove every spot: Spot { cache_at(now.journal, spot) == cache_at(with_deed, spot) } by {
    only_suspicions_arise(with_deed, now.journal, spot)
  }
}

proof fn holes_stay_diggable(was: Mind, now: Mind, dog: Dog, world: World, event: Event?) {
  require knows_only_diggable_holes(was.journal)
  require learning.remembers_what_it_watched(was, now, dog, world, event)
  require if event is some(real) { real.deed is :picked_up(_) or real.spot.is_diggable() }
  require learns_only_by_sight(was, now, dog, world)
  claim knows_only_diggable_holes(now.journal)

  with_deed = up_to_the_deed(was, now)
  prove every spot: Spot { grounds(now.journal, spot) is none or spot.is_diggable() } by {
    only_suspicions_arise(with_deed, now.journal, spot)
  }
}
