// A dog's score as far as it knows. The true one, World.score, has to wait for the reveal: it would
// tell of a theft that the dog never saw, and tell a fake over its cache from a swap.
import ./cast { Bone }
import ./mind { Mind }

// The worth of the bone in its mouth, and of those that it believes are in its caches.
pub fn believed_score(mind: Mind) -> Int {
  beliefs = mind.beliefs()
  Bone.all
    .filter(
      bone => mind.view.body.carrying == bone
        or beliefs.any((_, belief) => belief.contents == :known(bone))
    )
    .sum(bone => bone.worth)
}
