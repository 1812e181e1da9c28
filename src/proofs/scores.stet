// Proves what leaves a dog's running score alone, what can lower it, and when it's the true one.
part of game

// Has a dog bury or dig where the hole holds just what it thinks it has there: its cache, or
// nothing.
pub fn own_digging_keeps_the_score(game: Game, dog: Dog, action: Action) -> ProofOnly<Bool> {
  spec here = game.world.spot_of(dog)

  require game.phase == :turn_of(dog) and game.world.body(dog).refusal(action) is none
  require action is :bury | :dig
  proved require game.world.buried_at(here) == cache_at(game.mind_of(dog).journal, here)
  claim result

  var after = game
  after.play(dog, action)
  spec real = new_record(game, after)?.event
  prove real is some(event)
    and event.dog == dog
    and event.spot == here
    and event.deed is :buried(_) | :swapped(_, _) | :unearthed(_) | :found_nothing
    and really_did(game.world, after.world, dog, event.deed)
  (was, now) = (game.mind_of(dog), after.mind_of(dog))
  proof if real is some(event) {
    digging_trades_mouth_and_hole(game.world, after.world, dog, event.deed)
    trade_keeps_the_bones(was, now, dog, after.world, event)
  }

  proof_only(worth_of_own_bones(now) == worth_of_own_bones(was))
}

proof fn digging_trades_mouth_and_hole(was: World, now: World, dog: Dog, deed: world.Deed) {
  spec held = was.body(dog).carrying
  spec found = was.buried_at(now.spot_of(dog))

  require really_did(was, now, dog, deed)
  require deed is :buried(_) | :swapped(_, _)
    or (deed is :unearthed(_) | :found_nothing and held is none)

  claim now.body(dog).carrying == found
  claim is_trade(deed, held, found)
}

spec fn is_trade(deed: world.Deed, held: Bone?, found: Bone?) -> Bool {
  match deed {
    :buried(left) => held == left and found is none
    :swapped(left, taken) => held == left and found == taken
    :unearthed(taken) => held is none and found == taken
    :found_nothing => held is none and found is none
    else => false
  }
}

proof fn trade_keeps_the_bones(was: Mind, now: Mind, dog: Dog, world: World, event: Event) {
  spec held = was.view.body.carrying
  spec found = cache_at(was.journal, event.spot)

  require event.dog == dog and learning.remembers_what_it_watched(was, now, dog, world, event)
  require is_trade(event.deed, held, found) and now.view.body.carrying == found

  claim worth_of_own_bones(now) == worth_of_own_bones(was)

  with_deed = up_to_the_deed(was, now)
  only_suspicions_everywhere(with_deed, now.journal)
  prove cache_at(now.journal, event.spot) == held
  prove every spot: Spot {
    if spot != event.spot {
      cache_at(now.journal, spot)
        == if cache_at(was.journal, spot) == found { none } else { cache_at(was.journal, spot) }
    }
  }

  prove every bone: Bone { thinks_it_owns(now, bone) == thinks_it_owns(was, bone) }
}

pub fn night_keeps_the_score(game: Game, dog: Dog) -> ProofOnly<Bool> {
  require game.phase is :night
  claim result

  var morning = game
  morning.start_day()
  (was, now) = (game.mind_of(dog), morning.mind_of(dog))
  proof only_suspicions_everywhere(was.journal, now.journal)
  prove every bone: Bone { thinks_it_owns(now, bone) == thinks_it_owns(was, bone) }
  proof_only(worth_of_own_bones(now) == worth_of_own_bones(was))
}

// A dog that's right about its caches is shown the score that the reveal would give it.
pub proof fn right_caches_give_the_true_score(game: Game, dog: Dog) {
  require every spot: Spot {
    every bone: Bone {
      (cache_at(game.mind_of(dog).journal, spot) == bone)
        == (game.world.place_of(bone) == :buried(spot, dog))
    }
  }

  claim worth_of_own_bones(game.mind_of(dog)) == game.world.score(dog)

  prove every bone: Bone {
    thinks_it_owns(game.mind_of(dog), bone)
      == (game.world.place_of(bone) is :carried(holder) | :buried(_, holder) and holder == dog)
  }
}

// A bone stops counting only at a deed that the dog did or watched. Either it saw the bone come up,
// or that's one of the lost caches that the news tells of.
// The first two requirements are what Game claims of every turn and every dawn.
pub proof fn no_bone_is_lost_unremarked(was: Game, now: Game, dog: Dog, bone: Bone) {
  spec event = new_record(was, now)?.event
  spec journal = now.mind_of(dog).journal
  spec at = was.mind_of(dog).journal.size

  require is_truly_recorded(was, now)
  require learns_what_it_sees(was.mind_of(dog), now.mind_of(dog), dog, now.world, event)
  require thinks_it_owns(was.mind_of(dog), bone) and not thinks_it_owns(now.mind_of(dog), bone)

  claim journal.get(at) is some(:deed(seen, _))
    and (seen.deed == :unearthed(bone) or any spot: Spot { is_lost(journal, at, spot, bone) })

  with_deed = up_to_the_deed(was.mind_of(dog), now.mind_of(dog))
  only_suspicions_everywhere(with_deed, journal)
  prove journal[..at] == was.mind_of(dog).journal
  prove journal[..with_deed.size] == with_deed
  prove cache_at(with_deed, now.world.spot_of(dog)) != bone
  prove was.world.body(dog).carrying != bone
  prove with_deed.size == at + 1
  prove journal[at] is :deed(seen, _) and not (seen.deed is :swapped(_, found) and found == bone)
  prove every spot: Spot {
    if cache_at(was.mind_of(dog).journal, spot) == bone {
      journal[at].event()?.deed == :unearthed(bone) or is_lost(journal, at, spot, bone)
    }
  }
}

// A lost cache really had lost its bone, unless another dog has only seemed to bury over it.
pub proof fn gone_bones_are_gone(was: Game, now: Game, dog: Dog, spot: Spot, bone: Bone) {
  spec event = new_record(was, now)?.event
  spec journal = now.mind_of(dog).journal
  spec at = was.mind_of(dog).journal.size

  require is_truly_recorded(was, now)
  require learns_what_it_sees(was.mind_of(dog), now.mind_of(dog), dog, now.world, event)
  require is_lost(journal, at, spot, bone)

  claim was.world.buried_at(spot) != bone
    or (journal[at] is :deed(seen, _) and seen.spot == spot and seen.deed is :seemed_to_bury)
}

proof fn only_suspicions_everywhere(was: [Memory], now: [Memory]) {
  require adds_no_deed(was, now)
  claim every spot: Spot { cache_at(now, spot) == cache_at(was, spot) }
}
