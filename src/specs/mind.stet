// What the claims about a Mind rely on. None of it is run.
part of mind

// The view shows the digging up of the bone that the dog thought was at that landmark.
spec fn has_find_come_up(mind: Mind, landmark: Landmark, view: View) -> Bool {
  view.event?.deed is some(:unearthed(bone) | :swapped(_, bone)) and mind.find_at(landmark) == bone
}

pub proof fn beliefs_follow_from_the_journal(one: Mind, other: Mind) {
  require one.journal == other.journal

  claim identical(one.beliefs(), other.beliefs())
}
