// What you're told of a round, and whether that's worth interrupting an order for. It all comes
// from your own Mind, so it can't leak a secret.
import ./belief { beliefs_from }
import ./cast { Dog }
import ./clock { Day }
import ./command { Order }
import ./mind { Mind }
import ./score { caches_lost }
import ./senses { Event }
import ./words { names, points, with_worth }
import ./yard { Landmark, Spot }

// Each field has the lines that tell of one kind of news.
pub type News {
  your_deeds: List<Text>,
  loose_earth: List<Text>,
  their_deeds: List<Text>,
  nosing: List<Text>,
  finds: List<Text>,
  arrivals: List<Text>,
}

pub fn between(before: Mind, now: Mind, order: Order) -> News {
  // Dogs flit in and out of sight, so that's only told if it will be the end of the order.
  is_wary = order is :once(_) | :go(_, some(_)) | :watch
  News {
    your_deeds: deeds(before, now, dog => dog is :you),
    loose_earth: noticings(before, now),
    their_deeds: deeds(before, now, dog => dog is not :you),
    nosing: nosings(before, now),
    finds: Landmark.all.filter_map(landmark => landmark_news(before, now, order, landmark)),
    arrivals: if is_wary { Dog.all.filter_map(dog => arrival(before, now, dog)) } else { [] },
  }
}

// Tells of those dogs' deeds, and straight after each, of the caches that it took from your notes.
fn deeds(before: Mind, now: Mind, is_wanted: fn(Dog) -> Bool) -> List<Text> {
  var lines = List<Text>()
  for at in before.journal.size..now.journal.size {
    :deed(event, witnesses) = now.journal[at] else continue
    if not is_wanted(event.dog) { continue }
    lines.push(tell_deed(event, witnesses))

    // You can't tell a fake, which leaves your bone be, from a swap.
    verb = if event.deed is :seemed_to_bury { "may be" } else { "is" }
    for (spot, bone) in caches_lost(now.journal, at).sorted_by(((hole, _)) => hole.notes_order()) {
      lines.push("Your {with_worth(bone)} {verb} gone from {spot}.")
    }
  }

  lines
}

// Tells of something that you did or watched.
pub fn tell_deed(event: Event, witnesses: [Dog]) -> Text {
  (dog, spot) = (event.dog, event.spot)
  s = if dog is :you { "" } else { "s" }
  story = match event.deed {
    :picked_up(bone) => return "{dog.title} pick{s} up the {with_worth(bone)} at {spot}."
    :buried(bone) => "bury the {bone.title} at {spot}"
    :swapped(left, found) => "bury the {left.title} at {spot}, and turn up the {with_worth(found)}"
    :faked => "make a great show of burying something at {spot}"
    :seemed_to_bury => "seems to bury something at {spot}"
    :unearthed(bone) => "dig{s} up the {with_worth(bone)} at {spot}"
    :found_nothing => "dig{s} at {spot}, and find{s} nothing"
  }

  audience = if not witnesses.is_empty() {
    " {names(witnesses)} may have seen."
  } else if dog is :you {
    " You see nobody."
  } else {
    ""
  }

  "{dog.title} {story}.{audience}"
}

fn noticings(before: Mind, now: Mind) -> List<Text> {
  now.journal[before.journal.size..]
    .filter_map(memory => if memory is :loose_earth(_, spot) { some(spot) } else { none })
    .sorted_by(spot => spot.notes_order())
    .map(spot => "You notice loose earth at {spot}.")
}

// A passer-by is nosing if it was a new witness to a cache that you had at that moment, even if
// the cache has since been dug up.
fn nosings(before: Mind, now: Mind) -> List<Text> {
  var nosers = List<(Spot, Dog)>()
  for at in before.journal.size..now.journal.size {
    :passer_by(_, spot, dog) = now.journal[at] else continue
    beliefs = beliefs_from(now.journal[..at])
    if beliefs.get(spot) is some(belief)
        and belief.contents is :known(_)
        and not belief.witnesses.has(dog) {
      nosers.push((spot, dog))
    }
  }

  nosers
    .sorted_by(((spot, dog)) => (spot.notes_order(), dog.turn_order()))
    .map(((spot, dog)) => "{dog.title} is nosing around your cache at {spot}.")
}

// A new find is always news, but a bare landmark is news only while you're on your way there.
fn landmark_news(before: Mind, now: Mind, order: Order, landmark: Landmark) -> Text? {
  (old_find, find) = (before.find_at(landmark), now.find_at(landmark))
  if find is some(bone) {
    return if old_find == bone {
      none
    } else {
      "You spot the {with_worth(bone)} by the {landmark}."
    }
  }

  had_hope = old_find is not none or not before.has_checked_today(landmark)
  is_on_the_way = order == :go(landmark.spot, none) and now.view.body.spot != landmark.spot
  if is_on_the_way and had_hope and now.has_checked_today(landmark) {
    "There's nothing by the {landmark}."
  } else {
    none
  }
}

fn arrival(before: Mind, now: Mind, dog: Dog) -> Text? {
  spot = try now.view.spot_of(dog)
  if before.view.spot_of(dog) is none { "{dog.title} comes into sight at {spot}." } else { none }
}

// You move first, so what came of your move is told before anything that came of the others'.
pub fn News.lines(self) -> List<Text> {
  @your_deeds + @loose_earth + @arrivals + @their_deeds + @nosing + @finds
}

pub fn News.interrupts(self, order: Order) -> Bool {
  has_event = not (@your_deeds + @loose_earth + @their_deeds + @nosing).is_empty()
  match order {
    :go(_, none) => has_event or not @finds.is_empty()
    :go(_, some(_)) | :watch => has_event or not @arrivals.is_empty()
    :follow(_) => has_event
    :once(_) | :rest => false
  }
}

pub fn day_result(day: Day, score: Int, last_nights_score: Int) -> Text {
  gain = score - last_nights_score
  change = if gain > 0 { "up {gain}" } else if gain < 0 { "down {-gain}" } else { "no change" }
  "You end {day.title} with {points(score)}, {change}."
}
