// Proves what comes of showing the dogs their views, which is how every turn and every dawn ends.
part of game

// A dog that observes its view learns what it can really see, and no more.
proof fn observing_shows_it(
  was: Mind,
  now: Mind,
  dog: Dog,
  world: World,
  time: Time,
  event: Event?,
) {
  require can_be_shown(was, world, time, event)
  require identical(now, observed(was, view_of(world, dog, time, event)))
  claim was_shown(was, now, dog, world, time, event)

  prove now.view.time == time and now.view.body == world.body(dog)
  prove learning.tracks_the_others(was, now, dog, world)
  prove learning.tracks_the_finds(was, now, dog, world, event)

  spec with_deed = up_to_the_deed(was, now)
  prove if now.view.event is some(seen) {
    deed = Memory.deed(seen, memory.witnesses_in(now.view, seen))
    adds_no_deed(was.journal + [deed], now.journal)
      and now.journal.get(was.journal.size) == deed
      and with_deed == was.journal + [deed]
  } else {
    adds_no_deed(was.journal, now.journal) and with_deed == was.journal
  }

  prove takes_in_loose_earth(with_deed, now.journal, now.view)
  proof takes_in_only_what_is_in_view(with_deed, now.journal, now.view)
  prove now.view.event == senses.seen(event, dog, world)
  prove if now.view.event is some(seen) {
    now.journal.get(was.journal.size) is some(first)
      and first.event() == seen
      and every other: Dog {
        first.counts(other)
          == (other != seen.dog
            and now.view.spot_of(other) is some(spot)
            and yard.has_clear_line(spot, seen.spot))
      }
  }

  prove learning.remembers_what_it_watched(was, now, dog, world, event)
  prove learning.notices_loose_earth(was, now, dog, world)
  proof learning_is_by_sight(was, now, dog, world, event)
}

// A turn or a dawn keeps the three rules that Game claims of each dog's holes, caches and finds.
proof fn minds_stay_sane(
  was: [Mind; dog_count],
  now: [Mind; dog_count],
  before: World,
  after: World,
  time: Time,
  event: Event?,
) {
  require every dog: Dog { is_sane(was[Int(dog)], dog, before) }
  require every dog: Dog {
    was_shown(was[Int(dog)], now[Int(dog)], dog, after, time, event)
  }

  require is_all_that_happened(before, after, event)
  claim every dog: Dog { is_sane(now[Int(dog)], dog, after) } by {
    mind_stays_sane(was[Int(dog)], now[Int(dog)], dog, before, after, event)
  }
}

proof fn mind_stays_sane(
  was: Mind,
  now: Mind,
  dog: Dog,
  before: World,
  after: World,
  event: Event?,
) {
  require is_sane(was, dog, before) and is_all_that_happened(before, after, event)
  require learns_what_it_sees(was, now, dog, after, event)
  require learns_only_by_sight(was, now, dog, after)
  claim is_sane(now, dog, after)

  holes_stay_diggable(was, now, dog, after, event)

  // No dog has any belief about a bone that's indoors, so putting one out upsets nothing.
  start = if event is none { after } else { before }
  caches_stay_sane(was, now, dog, start, after, event)
  finds_stay_sane(was, now, dog, start, after, event)
}

spec fn is_sane(mind: Mind, dog: Dog, world: World) -> Bool {
  knows_only_diggable_holes(mind.journal)
    and has_sane_caches(mind.journal, dog, world)
    and has_sane_finds(mind, dog, world)
}

// The bones moved just as the event says. With no event, at most some finds were put out.
spec fn is_all_that_happened(before: World, after: World, event: Event?) -> Bool {
  real = event else return only_puts_out(before, after)
  real.spot == after.spot_of(real.dog)
    and really_did(before, after, real.dog, real.deed)
    and (real.deed is :picked_up(_) or real.spot.is_diggable())
}
