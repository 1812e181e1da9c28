// How a dog works out what's in each hole, by going through its memories from first to last.
// specs/belief.stet says what the answer has to be.
part specs/belief, proofs/witnesses

import ./cast { Bone, Dog }
import ./clock { Time }
import ./memory { Memory }
import ./senses { Event }
import ./yard { Spot }

pub type Contents =
  | nothing
  | suspected               // It noticed loose earth.
  | some_bone(digger: Dog)  // It watched what seemed to be a burial.
  | known(Bone)             // This is its own cache.

// What a dog thinks is in a hole, since when, and who else it thinks knows of it.
pub data Belief {
  contents: Contents,
  since: Time,
  witnesses: List<Dog>,
  is_disturbed: Bool = false,  // It has noticed loose earth over this cache of its own.
  covered: Bone? = none,       // It had this bone here, until another dog seemed to bury over it.
}

pub fn Belief.may_have_been_seen(self) -> Bool { @is_disturbed or not @witnesses.is_empty() }

// The bone of its own that it has in this hole, or may still have.
fn Belief.own_bone(self) -> Bone? {
  if @contents is :known(bone) { bone } else { @covered }
}

pub fn beliefs_from(journal: [Memory]) -> Map<Spot, Belief> {
  // It counts a witness to a hole only if it noted that one there at the time, or if the hole is
  // its cache and it watched that one seem to bury there.
  claim every spot, belief in result {
    every dog in belief.witnesses {
      was_noted(journal, spot, dog)
        or (belief.contents is :known(_) and has_seemed_to_bury(journal, spot, dog))
    }
  }

  // A cache's witnesses are just the dogs who, for all that it knows, expect a bone there.
  claim every spot, belief in result {
    if belief.contents is :known(_) {
      every dog: Dog {
        belief.witnesses.has(dog) == may_expect_a_bone(journal, spot, dog)
      }
    }
  }

  // What it believes of each square is just what its memories of digging bear out.
  claim every spot: Spot { is_borne_out(result.get(spot), journal, spot) }

  var beliefs = Map<Spot, Belief>()
  for at, memory in journal {
    invariant every spot: Spot { is_borne_out(beliefs.get(spot), journal[..at], spot) }

    match memory {
      // Whoever already expects a bone at a square is a witness to a cache that's made there.
      :deed(event, _) if event.deed is :buried(_) | :swapped(_, _) => {
        witnesses = Dog.all.filter(dog => expects_a_bone(journal[..at + 1], event.spot, dog))
        revise(edit beliefs, event, witnesses)
      }
      :deed(event, witnesses) => revise(edit beliefs, event, witnesses)
      :loose_earth(time, spot) => suspect(edit beliefs, time, spot)
      :passer_by(_, spot, dog) => count_passer_by(edit beliefs, spot, dog)
    }
  }

  prove every spot: Spot { counts_who_may_expect(journal, spot) } by {
    caches_count_who_may_expect(journal, spot)
  }

  beliefs
}

fn revise(edit beliefs: Map<Spot, Belief>, event: Event, witnesses: [Dog]) {
  claim every spot: Spot {
    is_revised((old beliefs).get(spot), beliefs.get(spot), spot, event, witnesses)
  }

  // A bone that turns up here can't still be in the hole where the dog left it.
  if event.deed.taken_out() is some(found) {
    beliefs.retain((_, belief) => belief.contents != :known(found))
    for _, edit belief in beliefs {
      if belief.covered == found { belief.covered = none }
    }
  }

  contents: Contents = match event.deed {
    :picked_up(_) => return
    :buried(bone) | :swapped(bone, _) => :known(bone)
    :seemed_to_bury => :some_bone(event.dog)
    :unearthed(_) | :found_nothing => :nothing
    :faked => {
      // A fake uncovers nothing, but it does draw eyes to whatever is below. A suspicion names
      // nobody.
      if edit beliefs.get(event.spot) is some(belief) and belief.contents is not :suspected {
        add_witnesses(edit belief.witnesses, witnesses)
      }

      return
    }
  }

  covered = if event.deed is :seemed_to_bury { beliefs.get(event.spot)?.own_bone() } else { none }
  beliefs[event.spot] = Belief { contents, since: event.time, witnesses, covered }
}

// This goes by the last burial, fake or dig there that the dog did or watched, or its last passing
// by.
fn expects_a_bone(journal: [Memory], spot: Spot, dog: Dog) -> Bool {
  claim result == may_expect_a_bone(journal, spot, dog)

  for memory in reverse journal {
    if memory.spot() != spot { continue }
    if memory is :passer_by(_, _, passer) and passer == dog { return true }
    :deed(event, witnesses) = memory else continue
    was_watching = witnesses.has(dog)
    match event.deed {
      :buried(_) | :swapped(_, _) | :faked => if was_watching { return true }
      :seemed_to_bury => if was_watching or event.dog == dog { return true }
      :unearthed(_) | :found_nothing => if was_watching or event.dog == dog { return false }
      :picked_up(_) => {}
    }
  }

  false
}

fn add_witnesses(edit witnesses: List<Dog>, more: [Dog]) {
  claim every dog: Dog {
    witnesses.has(dog) == ((old witnesses).has(dog) or more.has(dog))
  }

  for dog in more { witnesses.push_unique(dog) }
}

// Loose earth takes the place of whatever the dog thought, unless it has a cache there.
fn suspect(edit beliefs: Map<Spot, Belief>, time: Time, spot: Spot) {
  if edit beliefs.get(spot) is some(belief) and belief.contents is :known(_) {
    belief.is_disturbed = true
  } else {
    covered = beliefs.get(spot)?.covered
    beliefs[spot] = Belief { contents: :suspected, since: time, witnesses: [], covered }
  }
}

fn count_passer_by(edit beliefs: Map<Spot, Belief>, spot: Spot, dog: Dog) {
  if edit beliefs.get(spot) is some(belief) and belief.contents is :known(_) {
    belief.witnesses.push_unique(dog)
  }
}
