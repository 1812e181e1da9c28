// How a computer dog chooses its moves. It's given its own Mind, and never the World.
import random
import ./belief { Belief, knows_only_diggable_holes }
import ./cast { Dog }
import ./clock { turns_per_day }
import ./mind { Mind }
import ./senses { View, can_see, can_watch }
import ./world { Action }
import ./yard { Landmark, Spot, all_spots, walking_distances }

// With a bone in its mouth, a dog puts up with `patience` turns of being watched before it buries
// the bone anyway. It fakes only while it has `digs_to_fake` digs left.
pub table Temper | patience: Int | digs_to_fake: Int {
  worrier        | 5             | 5
  rogue          | 2             | 3
}

// A dog that's fooled this often by another ignores that one's digging for the rest of the day.
const max_times_fooled = 2

// Digging a bone up is only worthwhile if there's a dig left over to bury it with.
const digs_to_move_a_bone = 2

type Plan =
  | idle
  | hide(Spot)    // Carry the bone there, and bury it.
  | dig_up(Spot)  // Raid a hole, or rescue a bone that someone saw it bury.
  | spy(Spot)     // Lie in that long grass.

pub type Brain {
  pub readonly dog: Dog,
  temper: Temper,
  rng: random.Rng,
  plan: Plan = :idle,
  turns_watched: Int = 0,  // This and `has_faked` are about the bone that it's carrying.
  has_faked: Bool = false,
}

pub fn Brain.new(dog: Dog, temper: Temper, seed: Int) -> Brain {
  Brain { dog, temper, rng: random.stream(seed, 1 + Int(dog)) }
}

pub fn Brain.choose(edit self, mind: Mind) -> Action {
  // It never chooses a move that the rules would refuse.
  claim if knows_only_diggable_holes(mind.journal) { mind.view.body.refusal(result) is none }

  // It never hides a bone where it has dug or faked before, has seen another dog do so, or has
  // noticed loose earth.
  claim if result is :bury {
    every memory in mind.journal { memory.spot() != mind.view.body.spot }
  }

  // It digs only where it watched a burial or suspects one, or to move a bone that it thinks was
  // seen, and always keeps a dig to bury the bone with.
  claim if result is :dig {
    belief = mind.beliefs().get(mind.view.body.spot)
    mind.view.body.digs_left >= 2 and (is_tempting(belief) or belief?.contents == :suspected)
  }

  // Alone, and able to move a bone that it thinks was seen, it makes for a hole to dig up.
  claim if mind.view.body.carrying is none and has_chance_to_rescue(mind.view, mind.beliefs()) {
    @plan is :dig_up(hole)
      and is_tempting(mind.beliefs().get(hole))
      and result
        == if mind.view.body.spot == hole { Action.dig } else { walk(mind.view.body.spot, hole) }
  }

  // It doesn't lie in the grass while it could be following up a suspicion.
  claim if mind.view.body.carrying is none and has_chance_to_probe(mind.view, mind.beliefs()) {
    @plan is not :spy(_)
  }

  body = mind.view.body
  if mind.view.time.turn == 0 { @plan = :idle }
  if body.carrying is not none {
    return if body.digs_left > 0 { @hide_bone(mind) } else { @spy(mind) }
  }

  if (@next_errand(mind) else @pastime(mind)) is some(errand) {
    @run(errand, body.spot)
  } else {
    @spy(mind)
  }
}

spec fn is_exposed(belief: Belief?) -> Bool {
  belief is some(held)
    and held.contents is :known(_)
    and (held.is_disturbed or not held.witnesses.is_empty())
}

spec fn is_tempting(belief: Belief?) -> Bool {
  is_exposed(belief) or belief?.contents is some(:some_bone(_))
}

spec fn has_chance_to_rescue(view: View, beliefs: Map<Spot, Belief>) -> Bool {
  view.body.digs_left >= 2
    and view.dogs_in_sight().is_empty()
    and any spot: Spot { is_exposed(beliefs.get(spot)) }
}

spec fn has_chance_to_probe(view: View, beliefs: Map<Spot, Belief>) -> Bool {
  view.body.digs_left >= 2 and any spot: Spot { beliefs.get(spot)?.contents == :suspected }
}

fn Brain.hide_bone(edit self, mind: Mind) -> Action {
  proved require mind.view.body.carrying is not none and mind.view.body.digs_left > 0
  claim mind.view.body.refusal(result) is none

  here = mind.view.body.spot
  is_watched = not mind.view.dogs_in_sight().is_empty()
  is_good_ground = here.is_diggable() and mind.is_fresh_ground(here)
  if is_watched { @turns_watched += 1 }

  if is_good_ground and @wants_to_fake(mind) {
    @has_faked = true
    @plan = :idle
    return :fake
  }

  has_arrived = @plan == :hide(here)
  if is_good_ground and ((has_arrived and not is_watched) or @is_in_a_hurry(mind)) {
    // It starts afresh now, since a full hole would put another bone straight in its mouth.
    @plan = :idle
    @turns_watched = 0
    @has_faked = false
    return :bury
  }

  hideout = if @plan is :hide(spot) and not has_arrived { spot } else { @pick_hideout(mind) }
  @plan = :hide(hideout)
  walk(here, hideout)
}

// A fake needs an audience.
fn Brain.wants_to_fake(self, mind: Mind) -> Bool {
  view = mind.view
  has_audience =
    Dog.all.any(dog => view.spot_of(dog) is some(spot) and can_watch(spot, view.body.spot))
  has_audience and not @has_faked and view.body.digs_left >= @temper.digs_to_fake
}

// A hurried dog buries in front of anyone, and hopes to move the bone later.
fn Brain.is_in_a_hurry(self, mind: Mind) -> Bool {
  @turns_watched > @temper.patience or mind.view.time.turn == turns_per_day - 1
}

// Picks fresh ground that's near, away from the landmarks, and hidden from where it last saw the
// others. Some chance is mixed in, so that its hideouts can't be worked out.
fn Brain.pick_hideout(edit self, mind: Mind) -> Spot {
  here = mind.view.body.spot
  distances = walking_distances(here)
  others = Dog.all.filter_map(dog => mind.last_spot_of(dog))
  costs = all_spots().filter(spot => spot.is_diggable() and spot != here).map(spot => {
    exposure = others.count(other => can_see(other, spot))
      + Landmark.all.count(landmark => landmark.spot.distance(spot) <= 1)
    (spot, (not mind.is_fresh_ground(spot), distances[spot] + 5 * exposure + @rng.below(10)))
  })

  cheapest(costs) else panic("the yard has earth")
}

type Errand = visit(Spot) | dig_up(Spot) | probe(suspicion: Spot)

fn Brain.next_errand(self, mind: Mind) -> Errand? {
  claim if result is some(:dig_up(spot)) {
    mind.view.body.digs_left >= 2 and is_tempting(mind.beliefs().get(spot))
  }

  claim if has_chance_to_rescue(mind.view, mind.beliefs()) { result is some(:dig_up(_)) }

  holes = @holes_worth_digging(mind)

  // Once it has set out for a hole, it goes on whoever turns up.
  if @plan is :dig_up(spot) and holes.has(spot) { return :dig_up(spot) }

  distances = walking_distances(mind.view.body.spot)
  in_sight = mind.view.dogs_in_sight()
  is_brazen = @temper is :rogue
  var rescues = List<Spot>(), raids = List<Spot>()
  for spot, belief in holes {
    invariant every each in rescues { holes.has(each) }
    invariant every each in raids { holes.has(each) }

    if belief.contents is :some_bone(digger) {
      if is_brazen or not in_sight.has(digger) { raids.push(spot) }
    } else if in_sight.is_empty() {
      rescues.push(spot)
    }
  }

  prove every spot: Spot {
    if in_sight.is_empty() and is_exposed(holes.get(spot)) { rescues.has(spot) }
  }

  rescue = nearest(rescues, distances).map(spot => Errand.dig_up(spot))
  raid = nearest(raids, distances).map(spot => Errand.dig_up(spot))
  forage = nearest(landmarks_to_visit(mind), distances).map(spot => Errand.visit(spot))
  match @temper {
    :worrier => rescue else forage else raid
    :rogue => raid else rescue else forage
  }
}

// What it would sooner do than lie in the grass, when it has no other errand.
fn Brain.pastime(edit self, mind: Mind) -> Errand? {
  claim result is not some(:dig_up(_))
  claim if result is some(:probe(spot)) {
    mind.view.body.digs_left >= 2 and mind.beliefs().get(spot)?.contents == :suspected
  }

  claim if has_chance_to_probe(mind.view, mind.beliefs()) { result is some(:probe(_)) }

  body = mind.view.body
  if body.digs_left < digs_to_move_a_bone { return none }
  beliefs = mind.beliefs()
  suspicions = beliefs.keys().filter(spot => beliefs[spot].contents is :suspected)
  if not suspicions.is_empty() {
    return :probe(try nearest(suspicions, walking_distances(body.spot)))
  }

  if @temper is :rogue { :visit(try @pick_unsearched(mind)) } else { none }
}

// Picks the nearest earth that it hasn't been on or beside today. Chance settles a tie, so that no
// corner of the yard is always left until last.
fn Brain.pick_unsearched(edit self, mind: Mind) -> Spot? {
  distances = walking_distances(mind.view.body.spot)
  unsearched = all_spots().filter(spot => spot.is_diggable() and not mind.has_been_near_today(spot))
  cheapest(unsearched.map(spot => (spot, (distances[spot], @rng.below(100)))))
}

// These are its own caches that it thinks were seen, and the burials that it watched.
fn Brain.holes_worth_digging(self, mind: Mind) -> Map<Spot, Belief> {
  claim every spot, _ in result {
    mind.view.body.digs_left >= 2 and is_tempting(mind.beliefs().get(spot))
  }

  claim every spot: Spot {
    if mind.view.body.digs_left >= 2 and is_exposed(mind.beliefs().get(spot)) {
      result.get(spot) == mind.beliefs().get(spot)
    }
  }

  if mind.view.body.digs_left < digs_to_move_a_bone { return Map() }
  var holes = mind.beliefs()
  holes.retain((_, belief) => match belief.contents {
    :nothing | :suspected => false
    :known(_) => belief.may_have_been_seen()
    :some_bone(digger) => @times_fooled_today(mind, digger) < max_times_fooled
  })

  holes
}

// Counts the holes that it has found empty today, where it last saw that dog burying.
fn Brain.times_fooled_today(self, mind: Mind, trickster: Dog) -> Int {
  var last_diggers = Map<Spot, Dog>(), times = 0
  for memory in mind.journal {
    // Anyone may have left loose earth, so finding nothing below it counts against no dog.
    if memory is :loose_earth(_, spot) { _ = last_diggers.swap_remove(spot) }
    event = memory.event() else continue
    is_letdown = event.dog == @dog and event.deed is :found_nothing
    if is_letdown and event.time.day == mind.view.time.day {
      if last_diggers.get(event.spot) == trickster { times += 1 }
    }

    last_diggers[event.spot] = event.dog
  }

  times
}

// It goes for a find that it has seen, or else spends the morning looking for one.
fn landmarks_to_visit(mind: Mind) -> List<Spot> {
  stocked = mind.spots_with_finds()
  if not stocked.is_empty() { return stocked }
  if mind.view.time.turn >= turns_per_day / 2 { return [] }
  Landmark.all.filter(landmark => not mind.has_checked_today(landmark)).map(each => each.spot)
}

fn Brain.run(edit self, errand: Errand, here: Spot) -> Action {
  match errand {
    :visit(spot) => {
      @plan = :idle
      walk(here, spot)
    }
    :dig_up(spot) => {
      @plan = :dig_up(spot)
      if here == spot { :dig } else { walk(here, spot) }
    }
    :probe(spot) => {
      @plan = :idle
      if here == spot { :dig } else { walk(here, spot) }
    }
  }
}

// Lies in long grass near where it last saw the others, and now and then tries another patch.
fn Brain.spy(edit self, mind: Mind) -> Action {
  claim mind.view.body.refusal(result) is none

  here = mind.view.body.spot
  if @plan is :spy(lookout) and (lookout != here or @rng.below(8) > 0) {
    return walk(here, lookout)
  }

  distances = walking_distances(here)
  others = Dog.all.filter_map(dog => mind.last_spot_of(dog))
  costs = all_spots().filter(spot => spot.ground() is :long_grass).map(spot => {
    remoteness = others.map(other => other.distance(spot)).min() else 0
    (spot, distances[spot] + remoteness + @rng.below(8))
  })

  lookout = cheapest(costs) else panic("the yard has long grass")
  @plan = :spy(lookout)
  walk(here, lookout)
}

fn walk(from: Spot, to: Spot) -> Action {
  if from.direction_to(to) is some(direction) { :step(direction) } else { :wait }
}

fn nearest(spots: [Spot], distances: Map<Spot, Int>) -> Spot? {
  claim (result is none) == spots.is_empty()
  claim if result is some(spot) { spots.has(spot) }

  spots.min_by(spot => distances[spot])
}

fn cheapest<Cost: Ordered + Copy>(costs: [(Spot, Cost)]) -> Spot? {
  (spot, _) = try costs.min_by(((_, cost)) => cost)
  spot
}
