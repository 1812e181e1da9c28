// A dog's score as far as it knows. The true one, World.score, has to wait for the reveal: it would
// tell of a theft that the dog never saw, and tell a fake over its cache from a swap.
import ./cast { Bone }
import ./memory { Memory }
import ./mind { Mind, cache_at }
import ./yard { Spot }

// The worth of the bone in its mouth, and of those that it believes are in its caches.
pub fn believed_score(mind: Mind) -> Int {
  claim result == worth_of_own_bones(mind)

  beliefs = mind.beliefs()
  prove every spot: Spot {
    every bone: Bone {
      (beliefs.get(spot)?.contents == :known(bone)) == (cache_at(mind.journal, spot) == bone)
    }
  }

  prove every bone: Bone {
    beliefs.any((_, belief) => belief.contents == :known(bone)) == is_cached(mind.journal, bone)
  }

  Bone.all.sum(bone => {
    is_in_a_cache = beliefs.any((_, belief) => belief.contents == :known(bone))
    if is_in_a_cache or mind.view.body.carrying == bone { bone.worth } else { 0 }
  })
}

// Each bone is counted once, or not at all.
pub spec fn worth_of_own_bones(mind: Mind) -> Int {
  Bone.all.sum(bone => if thinks_it_owns(mind, bone) { bone.worth } else { 0 })
}

pub spec fn thinks_it_owns(mind: Mind, bone: Bone) -> Bool {
  mind.view.body.carrying == bone or is_cached(mind.journal, bone)
}

pub spec fn is_cached(journal: [Memory], bone: Bone) -> Bool {
  any spot: Spot { cache_at(journal, spot) == bone }
}
