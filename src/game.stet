// A week in the yard. This takes the dogs' turns in order, and shows each dog what it can see.
part specs/game
part proofs/beliefs, proofs/caches, proofs/earth, proofs/fakes, proofs/finds, proofs/scores
part proofs/showing

import random
import ./belief { Contents, cache_at, grounds, knows_only_diggable_holes, left_by }
import ./cast { Bone, Dog, bone_count, dog_count }
import ./clock { Day, Time }
import ./memory { Memory, adds_no_deed, is_known_loose, takes_in_loose_earth }
import ./mind { Mind }
import ./score { is_lost, thinks_it_owns, worth_of_own_bones }
import ./senses { Event, View, can_see, can_watch, view_of }
import ./specs/learning { knows_just_what_it_sees, learns_what_it_sees, up_to_the_deed }
import ./world { Action, Place, World, moved_to, moves_and_tires, really_did }
import ./yard { Landmark, Spot }

const finds_per_day = 3

pub type Phase = turn_of(Dog) | night | over

// Something that happened, and the other dogs who really watched it.
pub data Record { event: Event, watchers: List<Dog> }

pub type Game {
  pub readonly world: World,
  pub readonly time: Time,
  pub readonly phase: Phase,
  pub readonly history: List<Record>,
  minds: [Mind; dog_count],
  rng: random.Rng,
}
  claim every method {
    every dog: Dog {
      learns_only_by_sight((old self).mind_of(dog), @mind_of(dog), dog, @world)
    }
  }

  claim every method { is_truly_recorded(old self, self) }
  claim every method {
    every dog: Dog {
      learns_what_it_sees(
        (old self).mind_of(dog),
        @mind_of(dog),
        dog,
        @world,
        new_record(old self, self)?.event,
      )
    }
  }

  // A bone that a dog thinks it has in a hole is never in its own mouth, or still to be fetched.
  claim every dog: Dog { has_sane_caches(@minds[Int(dog)].journal, dog, @world) }

  // A bone that a dog thinks is at a landmark is never in its own mouth, or in one of its caches.
  claim every dog: Dog { has_sane_finds(@minds[Int(dog)], dog, @world) }

  // Each bone is where the last record of its moving left it.
  claim every bone: Bone { accounts_for(@history, bone, @world.place_of(bone)) }

  claim every dog: Dog { knows_only_diggable_holes(@minds[Int(dog)].journal) }

  // Nothing is dated after today, and night follows the last turn, so each day starts undug.
  claim every record in @history { Int(record.event.time.day) <= Int(@time.day) }
  claim if @phase is :night { @time.turn == clock.turns_per_day - 1 }

  // Earth is loose just where some dog has dug today.
  claim every spot: Spot { @world.is_loose(spot) == was_dug(@history, @time.day, spot) }

  // Every dog knows the time, and its own body.
  claim every dog: Dog { @minds[Int(dog)].view.time == @time }
  claim every dog: Dog { @minds[Int(dog)].view.body == @world.body(dog) }

pub fn Game.new(seed: Int) -> Game {
  claim every dog: Dog { result.mind_of(dog).journal.is_empty() }
  claim every dog: Dog {
    knows_just_what_it_sees(result.mind_of(dog), dog, result.world)
  }

  var world = World.new(), rng = random.new(seed)
  put_out_finds(edit world, edit rng)
  minds = [waking(world, :you), waking(world, :mabel), waking(world, :otto)]
  prove every dog: Dog { has_sane_caches(minds[Int(dog)].journal, dog, world) }
  Game { world, time: clock.start, phase: :turn_of(:you), history: [], minds, rng }
}

fn waking(world: World, dog: Dog) -> Mind {
  proved require every spot: Spot { not world.is_loose(spot) }
  claim knows_just_what_it_sees(result, dog, world)
  claim result.journal == [] and result.view.time == clock.start

  view = view_of(world, dog, clock.start, none)
  prove every spot in view.loose_earth { world.is_loose(spot) }
  prove view.loose_earth.first() is none
  Mind(view)
}

// Each of the day's finds goes to a different landmark.
fn put_out_finds(edit world: World, edit rng: random.Rng) {
  claim only_puts_out(old world, world)
  claim every spot: Spot { world.is_loose(spot) == (old world).is_loose(spot) }

  indoors = Bone.all.filter(bone => world.place_of(bone) is :indoors)
  landmarks = rng.sample(Landmark.all, finds_per_day)
  for index, bone in rng.sample(indoors, finds_per_day) { world.put_out(bone, landmarks[index]) }
}

pub fn Game.mind_of(self, dog: Dog) -> read Mind { @minds[Int(dog)] }

// Takes a dog's turn. Every dog's moves come through here, so the same rules hold for all.
pub fn Game.play(edit self, dog: Dog, action: Action) {
  require @phase == :turn_of(dog)
  require @world.body(dog).refusal(action) is none
  claim is_turn(old self, self, dog, action)

  deed = @world.act(dog, action)
  spot = @world.spot_of(dog)
  event = deed.map(done => Event { time: @time, dog, spot, deed: done })
  if event is some(happened) {
    watchers = Dog.all.filter(other => other != dog and can_watch(@world.spot_of(other), spot))
    @history.push(Record { event: happened, watchers })
  }

  (@phase, @time) = after_turn(dog, @time)
  show(edit @minds, @world, @time, event)

  // The rest is proof. Without the first two steps, the claims take a long search.
  prove new_record(old self, self)?.event == event
  prove is_truly_recorded(old self, self)
  proof minds_stay_sane(old @minds, @minds, old @world, @world, @time, event)
}

fn after_turn(dog: Dog, now: Time) -> (Phase, Time) {
  if Dog.all.get(Int(dog) + 1) is some(next_dog) { return (:turn_of(next_dog), now) }
  next = now.next() else return (:over, now)
  if next.day == now.day { (:turn_of(:you), next) } else { (:night, now) }
}

// At dawn the dogs wake in their kennels, the day's finds are put out, and each dog looks around.
pub fn Game.start_day(edit self) {
  require @phase is :night

  @time = @time.next() else panic("no night follows the last day")
  @phase = :turn_of(:you)
  @world.pass_night()
  put_out_finds(edit @world, edit @rng)
  show(edit @minds, @world, @time, none)

  proof minds_stay_sane(old @minds, @minds, old @world, @world, @time, none)
}

// Shows each dog what it can see of the world, and of the event if there has just been one.
fn show(edit minds: [Mind; dog_count], world: World, time: Time, event: Event?) {
  proved require every dog: Dog { can_be_shown(minds[Int(dog)], world, time, event) }
  claim every dog: Dog {
    was_shown((old minds)[Int(dog)], minds[Int(dog)], dog, world, time, event)
  }

  for at, dog in Dog.all {
    invariant every each: Dog {
      if Int(each) < at {
        was_shown((old minds)[Int(each)], minds[Int(each)], each, world, time, event)
      } else {
        identical(minds[Int(each)], (old minds)[Int(each)])
      }
    }

    show_one(edit minds[Int(dog)], dog, world, time, event)
  }
}

fn show_one(edit mind: Mind, dog: Dog, world: World, time: Time, event: Event?) {
  proved require can_be_shown(mind, world, time, event)
  claim was_shown(old mind, mind, dog, world, time, event)

  mind = observed(mind, view_of(world, dog, time, event))
  proof observing_shows_it(old mind, mind, dog, world, time, event)
}

// Claims need this, since they can't call a method that edits.
fn observed(take mind: Mind, view: View) -> Mind {
  proved require Int(mind.view.time.day) <= Int(view.time.day)

  mind.observe(view)
  mind
}

expect finds_per_day * Day.all.size == bone_count
