// Sets what each dog believes beside what's really so.
import ./belief { Contents }
import ./cast { Bone, Dog }
import ./game { Game, Record }
import ./mind { Mind }
import ./senses { Event }
import ./world { World }
import ./yard { Landmark, Spot, all_spots }

// The holes that don't hold what the dog thinks they do.
pub fn wrong_holes(world: World, dog: Dog, mind: Mind) -> List<Spot> {
  claim every spot: Spot {
    result.has(spot)
      == (mind.beliefs().get(spot) is some(belief)
        and is_mistaken(world, dog, spot, belief.contents))
  }

  beliefs = mind.beliefs()
  all_spots().filter(
    spot => beliefs.get(spot) is some(belief) and not is_right(world, dog, spot, belief.contents)
  )
}

spec fn is_mistaken(world: World, dog: Dog, spot: Spot, contents: Contents) -> Bool {
  is_full = any bone: Bone { world.place_of(bone) is :buried(hole, _) and hole == spot }
  if contents is :known(bone) { return world.place_of(bone) != :buried(spot, dog) }
  is_full == (contents is :nothing)
}

// A dog knows which bone is in a hole only by burying it, so it also takes the bone for its own.
fn is_right(world: World, dog: Dog, spot: Spot, contents: Contents) -> Bool {
  match contents {
    :nothing => world.buried_at(spot) is none
    :suspected | :some_bone(_) => world.buried_at(spot) is not none
    :known(bone) => world.place_of(bone) == :buried(spot, dog)
  }
}

// The finds that the dog thinks are still lying there, though they've been fetched.
pub fn vanished_finds(world: World, mind: Mind) -> List<(Landmark, Bone)> {
  claim every landmark: Landmark {
    every bone: Bone {
      result.has((landmark, bone))
        == (mind.find_at(landmark) == bone and world.place_of(bone) != :lying(landmark))
    }
  }

  Landmark.all.filter_map(landmark => {
    bone = try mind.find_at(landmark)
    if world.place_of(bone) == :lying(landmark) { none } else { (landmark, bone) }
  })
}

// A dog who watched a digging and wasn't counted, or who was counted and made nothing out.
pub data Misjudged { digging: Event, witness: Dog, was_watching: Bool }

// These go in the order of the diggings, and then of the witnesses.
pub fn misjudged(game: Game, dog: Dog) -> List<Misjudged> {
  var found = List<Misjudged>()
  for memory in game.mind_of(dog).journal {
    :deed(event, witnesses) = memory else continue
    if event.deed is :picked_up(_) { continue }
    watchers = record_of(game, event).watchers
    for witness in Dog.all.filter(other => other != dog) {
      was_watching = watchers.has(witness)
      if was_watching != witnesses.has(witness) {
        found.push(Misjudged { digging: event, witness, was_watching })
      }
    }
  }

  found
}

// A dog acts once in a turn, so the time and the dog are enough to find an event by.
fn record_of(game: Game, event: Event) -> read Record {
  game.history.first_where(
    record => record.event.time == event.time and record.event.dog == event.dog
  ) else panic("dogs only remember what happened")
}
