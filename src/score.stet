// A dog's score as far as it knows. The true one, World.score, has to wait for the reveal: it would
// tell of a theft that the dog never saw, and tell a fake over its cache from a swap.
import ./belief { beliefs_from, cache_at }
import ./cast { Bone }
import ./memory { Memory }
import ./mind { Mind }
import ./yard { Spot, all_spots }

// The worth of the bone in its mouth, and of those that it believes are in its caches.
pub fn believed_score(mind: Mind) -> Int {
  claim result == worth_of_own_bones(mind)

  beliefs = mind.beliefs()
  prove every spot: Spot {
    every bone: Bone {
      (beliefs.get(spot)?.contents == :known(bone)) == (cache_at(mind.journal, spot) == bone)
    }
  }

  prove every bone: Bone {
    beliefs.any((_, belief) => belief.contents == :known(bone)) == is_cached(mind.journal, bone)
  }

  Bone.all.sum(bone => {
    is_in_a_cache = beliefs.any((_, belief) => belief.contents == :known(bone))
    if is_in_a_cache or mind.view.body.carrying == bone { bone.worth } else { 0 }
  })
}

// The caches that a dog stopped believing in at one of its memories, apart from one whose bone it
// saw come out of that very hole.
pub fn caches_lost(journal: [Memory], at: Size) -> List<(Spot, Bone)> {
  require at < journal.size
  claim every spot: Spot {
    every bone: Bone { result.has((spot, bone)) == is_lost(journal, at, spot, bone) }
  }

  (before, after) = (beliefs_from(journal[..at]), beliefs_from(journal[..at + 1]))
  all_spots().filter_map(spot => {
    some(:known(bone)) = before.get(spot)?.contents else return none
    is_kept = after.get(spot)?.contents == :known(bone)
    if is_kept or shows_taken_out(journal[at], spot, bone) { none } else { (spot, bone) }
  })
}

pub spec fn is_lost(journal: [Memory], at: Size, spot: Spot, bone: Bone) -> Bool {
  at < journal.size
    and cache_at(journal[..at], spot) == bone
    and cache_at(journal[..at + 1], spot) != bone
    and not shows_taken_out(journal[at], spot, bone)
}

fn shows_taken_out(memory: Memory, spot: Spot, bone: Bone) -> Bool {
  memory is :deed(event, _) and event.spot == spot and event.deed.taken_out() == bone
}

// Each bone is counted once, or not at all.
pub spec fn worth_of_own_bones(mind: Mind) -> Int {
  Bone.all.sum(bone => if thinks_it_owns(mind, bone) { bone.worth } else { 0 })
}

pub spec fn thinks_it_owns(mind: Mind, bone: Bone) -> Bool {
  mind.view.body.carrying == bone or is_cached(mind.journal, bone)
}

pub spec fn is_cached(journal: [Memory], bone: Bone) -> Bool {
  any spot: Spot { cache_at(journal, spot) == bone }
}
