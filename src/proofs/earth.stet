// Proves that what a dog makes of loose earth stays within what it sees, and leaves its caches be.
part of game

proof fn learning_is_by_sight(was: Mind, now: Mind, dog: Dog, world: World, event: Event?) {
  require learns_what_it_sees(was, now, dog, world, event)
  require if event is some(real) { real.spot == world.spot_of(real.dog) }
  claim learns_only_by_sight(was, now, dog, world)

  with_deed = up_to_the_deed(was, now)
  takes_in_only_what_is_in_view(with_deed, now.journal, now.view)
}

proof fn takes_in_only_what_is_in_view(was: [Memory], now: [Memory], view: View) {
  require takes_in_loose_earth(was, now, view)
  claim adds_no_deed(was, now)
  claim every memory in now[was.size..] { is_in_view(memory, now, view) }

  prove every memory in now[was.size..] { is_in_view(memory, now, view) } by {
    one_is_in_view(was, now, view, memory)
  }
}

proof fn one_is_in_view(was: [Memory], now: [Memory], view: View, memory: Memory) {
  require takes_in_loose_earth(was, now, view) and adds_no_deed(was, now)
  require now[was.size..].has(memory)
  claim is_in_view(memory, now, view)
}

spec fn is_in_view(memory: Memory, journal: [Memory], view: View) -> Bool {
  match memory {
    :deed(_, _) => false
    :loose_earth(_, spot) => view.loose_earth.has(spot)
    :passer_by(_, spot, passer) => view.spot_of(passer) is some(seen_at)
      and seen_at.distance(spot) <= 1
      and is_known_loose(journal, view.time.day, spot)
  }
}

// Loose earth and passers-by make no cache and end none. They can only raise a suspicion.
proof fn only_suspicions_arise(was: [Memory], now: [Memory], spot: Spot) {
  require adds_no_deed(was, now)
  claim cache_at(now, spot) == cache_at(was, spot)
  claim grounds(now, spot) == grounds(was, spot)
    or (grounds(now, spot) is some((:suspected, _))
      and any memory in now[was.size..] { memory is :loose_earth(_, noticed) and noticed == spot })

  if now.size > was.size { only_suspicions_arise(was, now[..now.size - 1], spot) }
}
