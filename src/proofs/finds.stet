// Proves that a dog never thinks that a bone of its own is still at a landmark.
part of game

proof fn finds_stay_sane(
  was: Mind,
  now: Mind,
  dog: Dog,
  before: World,
  after: World,
  event: Event?,
) {
  require has_sane_finds(was, dog, before) and has_sane_caches(now.journal, dog, after)
  require learning.remembers_what_it_watched(was, now, dog, after, event)
  require learning.tracks_the_finds(was, now, dog, after, event)
  require if event is some(real) {
    real.spot == after.spot_of(real.dog) and really_did(before, after, real.dog, real.deed)
  } else {
    every bone: Bone { after.place_of(bone) == before.place_of(bone) }
  }

  claim has_sane_finds(now, dog, after)

  // A dog that fetches a find is standing on its landmark, and so sees that it has gone.
  prove every landmark: Landmark { can_see(landmark.spot, landmark.spot) }

  // Any new cache holds the bone that was in its mouth.
  with_deed = up_to_the_deed(was, now)
  only_suspicions_everywhere(with_deed, now.journal)
  prove every spot: Spot {
    if cache_at(now.journal, spot) is some(bone) {
      cache_at(was.journal, spot) == bone or before.place_of(bone) == :carried(dog)
    }
  }
}
