// The terms in which game.stet claims what a turn and a dawn do. None of it is run.
part of game

// The dog does what was asked, the clock moves on, and a new view is all that reaches each mind.
spec fn is_turn(was: Game, now: Game, dog: Dog, action: Action) -> Bool {
  opaque
  event = new_record(was, now)?.event
  is_what_was_asked = match event?.deed {
    some(:buried(_) | :swapped(_, _)) => action is :bury
    some(:faked) => action is :fake
    some(:unearthed(_) | :found_nothing) => action is :dig
    else => action is :step(_) | :wait
  }

  is_what_was_asked
    and moves_and_tires(was.world, now.world, dog, action)
    and every spot: Spot {
      now.world.is_loose(spot)
        == (was.world.is_loose(spot)
          or (action is :bury | :fake | :dig and spot == now.world.spot_of(dog)))
    }
    and (now.phase, now.time) == after_turn(dog, was.time)
    and every each: Dog {
      was_shown(was.mind_of(each), now.mind_of(each), each, now.world, now.time, event)
    }
}

// Whenever a dog moves a bone, the history gains a true record of it. It gains no other kind.
spec fn is_truly_recorded(was: Game, now: Game) -> Bool {
  record = new_record(was, now)
    else return now.history == was.history and only_puts_out(was.world, now.world)
  Event { time, dog, spot, deed } = record.event
  now.history == was.history + [record]
    and was.phase == :turn_of(dog)
    and time == was.time
    and spot == now.world.spot_of(dog)
    and really_did(was.world, now.world, dog, deed)
    and every other: Dog {
      record.watchers.has(other) == (other != dog and can_watch(now.world.spot_of(other), spot))
    }
}

spec fn new_record(was: Game, now: Game) -> Record? { now.history.get(was.history.size) }

spec fn only_puts_out(was: World, now: World) -> Bool {
  every bone: Bone {
    now.place_of(bone) == was.place_of(bone)
      or (was.place_of(bone) is :indoors and now.place_of(bone) is :lying(_))
  }
}

spec fn accounts_for(history: [Record], bone: Bone, place: Place) -> Bool {
  record = last_move(history, bone) else return place is :indoors | :lying(_)
  moved_to(bone, record.event.dog, record.event.spot, record.event.deed) == place
}

pub spec fn last_move(history: [Record], bone: Bone) -> Record? {
  last = history.last() else return none
  if moved_to(bone, last.event.dog, last.event.spot, last.event.deed) is not none { return last }
  last_move(history[..history.size - 1], bone)
}

spec fn was_dug(history: [Record], day: Day, spot: Spot) -> Bool {
  any record in history {
    record.event.time.day == day
      and record.event.spot == spot
      and record.event.deed is not :picked_up(_)
  }
}

spec fn can_be_shown(mind: Mind, world: World, time: Time, event: Event?) -> Bool {
  Int(mind.view.time.day) <= Int(time.day)
    and if event is some(real) {
      real.spot == world.spot_of(real.dog) and real.deed is not :seemed_to_bury
    }
}

spec fn was_shown(was: Mind, now: Mind, dog: Dog, world: World, time: Time, event: Event?) -> Bool {
  opaque
  Int(was.view.time.day) <= Int(time.day)
    and identical(now, observed(was, view_of(world, dog, time, event)))
    and now.view.time == time
    and learns_only_by_sight(was, now, dog, world)
    and learns_what_it_sees(was, now, dog, world, event)
}

// A dog forgets nothing, and whatever it newly remembers, it did, watched or found beside it. It
// could see each witness and passer-by. It changes its mind about a landmark only if that's in
// sight, or it has just seen that find dug up.
spec fn learns_only_by_sight(was: Mind, now: Mind, dog: Dog, world: World) -> Bool {
  eye = world.spot_of(dog)
  now.journal.size >= was.journal.size
    and now.journal[..was.journal.size] == was.journal
    and every memory in now.journal[was.journal.size..] { came_by_sight(memory, now, dog, world) }
    and every landmark: Landmark {
      now.find_at(landmark) == was.find_at(landmark)
        or can_see(eye, landmark.spot)
        or (now.find_at(landmark) is none
          and now.journal.get(was.journal.size) is some(:deed(seen, _))
          and seen.deed.taken_out() == was.find_at(landmark))
    }
}

spec fn came_by_sight(memory: Memory, mind: Mind, dog: Dog, world: World) -> Bool {
  eye = world.spot_of(dog)
  match memory {
    :deed(event, witnesses) => (event.dog == dog or can_watch(eye, world.spot_of(event.dog)))
      and every witness in witnesses { can_see(eye, world.spot_of(witness)) }
    :loose_earth(_, spot) => world.is_loose(spot) and eye.distance(spot) <= 1
    :passer_by(_, spot, passer) => can_see(eye, world.spot_of(passer))
      and world.spot_of(passer).distance(spot) <= 1
      and is_known_loose(mind.journal, mind.view.time.day, spot)
  }
}

spec fn has_sane_caches(journal: [Memory], dog: Dog, world: World) -> Bool {
  every spot: Spot {
    if cache_at(journal, spot) is some(bone) {
      world.place_of(bone) is :buried(_, _) | :carried(_) and world.place_of(bone) != :carried(dog)
    }
  }
}

spec fn has_sane_finds(mind: Mind, dog: Dog, world: World) -> Bool {
  every landmark: Landmark {
    if mind.find_at(landmark) is some(bone) {
      place = world.place_of(bone)
      (place == :lying(landmark) or place is :buried(_, _) | :carried(_))
        and place != :carried(dog)
        and every spot: Spot { cache_at(mind.journal, spot) != bone }
    }
  }
}
