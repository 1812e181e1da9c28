import crc
import ./helpers { at, each_chosen_move, each_random_turn, each_squabble_over, sees, take_turn }

test "a week is seven days of thirty turns, with three new finds a day" {
  var turns = 0
  each_random_turn(1, (before, dog, _) => {
    expect dog == Dog.all[turns % 3]
    expect before.time == Time { day: Day.all[turns / 90], turn: turns / 3 % 30 }
    expect Bone.all.count(bone => before.world.place_of(bone) is :indoors) == 18 - turns / 90 * 3
    turns += 1
  })

  expect turns == 7 * 30 * 3
}

test "each dawn's finds go to three different landmarks" {
  var game = Game(each(0..6)), yesterday = World.new()
  for day in Day.all {
    while game.time.day != day {
      yesterday = game.world
      take_turn(edit game, :you, :wait)
    }

    finds = Bone.all.filter(bone => game.world.place_of(bone) != yesterday.place_of(bone))
    places = finds.map(bone => game.world.place_of(bone))
    expect Landmark.all.count(landmark => places.has(:lying(landmark))) == 3
  }
}

// A player can go back to a week by its number, so this holds however the dogs come to play.
test "the first twenty weeks have the finds that they always have" {
  var checksum: u32 = 0
  for seed in 0..20 {
    var found = Set<Bone>()
    _ = each_chosen_move(seed, (game, _, _) => {
      for bone in Bone.all {
        if game.world.place_of(bone) is :lying(landmark) and not found.has(bone) {
          found.add(bone)
          checksum = crc.crc32(checksum, "{game.time} {bone} {landmark}\n")
        }
      }
    })

    expect found.size == bone_count
  }

  expect checksum == 4_205_600_916
}

test "no mouth or hole ever holds two bones" {
  each_random_turn(each(0..6), (_, _, game) => {
    places = Bone.all.map(bone => game.world.place_of(bone))
    for dog in Dog.all { expect places.count(place => place == :carried(dog)) <= 1 }
    holes = places.filter_map(place => if place is :buried(spot, _) { some(spot) } else { none })
    expect Set.of(holes).size == holes.size
  })
}

test "beliefs change only by sight, and count only witnesses in sight" {
  var witnessed = 0, missed = 0
  for seed in 0..6 {
    each_random_turn(seed, (before, actor, game) => {
      for dog in Dog.all {
        (was, now) = (before.mind_of(dog), game.mind_of(dog))
        if dog != actor and not sees(game, dog, actor) { expect now.beliefs() == was.beliefs() }
        for memory in now.journal[was.journal.size..] {
          expect Dog.all.all(other => not memory.counts(other) or sees(game, dog, other))
          :deed(_, witnesses) = memory else continue
          witnessed += witnesses.size
          watchers = game.history[game.history.size - 1].watchers
          missed += watchers.count(other => other != dog and not witnesses.has(other))
        }
      }
    })
  }

  expect witnessed > 0 and missed > 0
}

test "the history names just the dogs who remember each event" {
  each_random_turn(each(0..3), (before, actor, game) => {
    for record in game.history[before.history.size..] {
      expect record.watchers == Dog.all.filter(
        dog => dog != actor and game.mind_of(dog).journal != before.mind_of(dog).journal
      )
    }
  })
}

test "a dog believes in the finds that it last saw, but not in one that it has seen dug up" {
  set_time_limit(120s)

  // No landmark can be seen from these, so a dog there is often behind with the finds.
  holes = [at("J9"), at("K9"), at("L9")]
  var forgotten = 0
  for seed in 0..150 {
    var glimpses = Map<(Dog, Landmark), (Day, Bone?)>()
    each_squabble_over(holes, seed, (before, actor, game) => {
      note_glimpses(edit glimpses, before)
      known = glimpses.size
      for record in game.history[before.history.size..] {
        glimpses.retain(((dog, _), (_, find)) => match record.event.deed {
          :unearthed(bone) => find != bone or not (dog == actor or record.watchers.has(dog))
          :swapped(_, bone) => find != bone or dog != actor
          else => true
        })
      }

      forgotten += known - glimpses.size
      note_glimpses(edit glimpses, game)
      for dog in Dog.all {
        for landmark in Landmark.all {
          (mind, glimpse) = (game.mind_of(dog), glimpses.get((dog, landmark)))
          (day, find) = glimpse else {
            expect mind.find_at(landmark) is none and not mind.has_checked_today(landmark)
            continue
          }

          expect mind.find_at(landmark) == find
          expect mind.has_checked_today(landmark) == (day == game.time.day)
        }
      }
    })
  }

  // It has to come up often, or this would show little.
  expect forgotten >= 20
}

// Notes what's on top at each landmark that a dog can see, and the day.
fn note_glimpses(edit glimpses: Map<(Dog, Landmark), (Day, Bone?)>, game: Game) {
  for dog in Dog.all {
    for landmark in Landmark.all.filter(each => can_see(game.world.spot_of(dog), each.spot)) {
      glimpses[(dog, landmark)] = (game.time.day, game.world.top_find(landmark))
    }
  }
}
