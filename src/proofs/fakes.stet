// Proves that a whole turn keeps a fake's secret.
part of game

// Has a dog bury in one copy of the game and fake in another. No other dog ends up any the wiser.
pub fn fake_turn_passes_for_burial(game: Game, dog: Dog, viewer: Dog) -> ProofOnly<Bool> {
  require viewer != dog and game.phase == :turn_of(dog)
  require game.world.body(dog).refusal(:bury) is none
  claim result

  var real = game, sham = game
  real.play(dog, :bury)
  sham.play(dog, :fake)
  proof fake_turn_looks_alike(game, real, sham, dog, viewer)
  proof_only(identical(real.mind_of(viewer), sham.mind_of(viewer)) and real.phase == sham.phase)
}

proof fn fake_turn_looks_alike(game: Game, real: Game, sham: Game, dog: Dog, viewer: Dog) {
  require viewer != dog and game.phase == :turn_of(dog)
  require is_turn(game, real, dog, :bury) and is_truly_recorded(game, real)
  require is_turn(game, sham, dog, :fake) and is_truly_recorded(game, sham)
  claim identical(real.mind_of(viewer), sham.mind_of(viewer)) and real.phase == sham.phase

  (burial, fake) = (new_record(game, real)?.event, new_record(game, sham)?.event)
  prove every each: Dog { real.world.spot_of(each) == sham.world.spot_of(each) }
  prove real.world.body(viewer) == sham.world.body(viewer)
  prove every landmark: Landmark {
    every bone: Bone {
      (real.world.place_of(bone) == :lying(landmark))
        == (sham.world.place_of(bone) == :lying(landmark))
    }
  }

  senses.views_keep_secrets(real.world, sham.world, viewer, real.time, burial, fake)
  prove was_shown(game.mind_of(viewer), real.mind_of(viewer), viewer, real.world, real.time, burial)
  prove was_shown(game.mind_of(viewer), sham.mind_of(viewer), viewer, sham.world, sham.time, fake)
}
