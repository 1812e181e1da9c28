// What you noticed during one round, and whether it's worth interrupting an order for.
import ./belief { beliefs_from }
import ./cast { Dog }
import ./command { Order }
import ./memory { Memory }
import ./mind { Mind }
import ./score { caches_lost }
import ./screen
import ./words { with_worth }
import ./yard { Landmark }

// Each field has the lines that tell of one kind of news.
pub type News {
  your_deeds: List<Text>,
  loose_earth: List<Text>,
  their_deeds: List<Text>,
  nosing: List<Text>,
  finds: List<Text>,
  arrivals: List<Text>,
}

pub fn between(before: Mind, now: Mind, order: Order) -> News {
  // Dogs flit in and out of sight, so that's only told if it will be the end of the order.
  is_wary = order is :once(_) | :go(_, some(_)) | :watch
  noticed = now.journal[before.journal.size..].filter(memory => memory is :loose_earth(_, _))
  News {
    your_deeds: deeds(before, now, dog => dog is :you),
    loose_earth: noticed.sorted_by(memory => memory.spot().notes_order()).map(screen.tell),
    their_deeds: deeds(before, now, dog => dog is not :you),
    nosing: new_witnesses(before, now).map(screen.tell),
    finds: Landmark.all.filter_map(landmark => landmark_news(before, now, order, landmark)),
    arrivals: if is_wary { Dog.all.filter_map(dog => arrival(before, now, dog)) } else { [] },
  }
}

// Tells of those dogs' deeds, and straight after each, of the caches that it took from your notes.
fn deeds(before: Mind, now: Mind, is_wanted: fn(Dog) -> Bool) -> List<Text> {
  var lines = List<Text>()
  for at in before.journal.size..now.journal.size {
    event = now.journal[at].event() else continue
    if not is_wanted(event.dog) { continue }
    lines.push(screen.tell(now.journal[at]))

    // You can't tell a fake, which leaves your bone be, from a swap.
    verb = if event.deed is :seemed_to_bury { "may be" } else { "is" }
    for (spot, bone) in caches_lost(now.journal, at).sorted_by(((hole, _)) => hole.notes_order()) {
      lines.push("Your {with_worth(bone)} {verb} gone from {spot}.")
    }
  }

  lines
}

// The passers-by who gave a cache of yours a new witness, even if it has since been dug up.
fn new_witnesses(before: Mind, now: Mind) -> List<Memory> {
  var found = List<Memory>()
  for at in before.journal.size..now.journal.size {
    :passer_by(_, spot, dog) = now.journal[at] else continue
    beliefs = beliefs_from(now.journal[..at])
    if beliefs.get(spot) is some(belief)
        and belief.contents is :known(_)
        and not belief.witnesses.has(dog) {
      found.push(now.journal[at])
    }
  }

  found.sorted_by(memory => (memory.spot().notes_order(), memory.counts(:otto)))
}

// A new find is always news, but a bare landmark is news only while you're on your way there.
fn landmark_news(before: Mind, now: Mind, order: Order, landmark: Landmark) -> Text? {
  (old_find, find) = (before.find_at(landmark), now.find_at(landmark))
  if find is some(bone) {
    return if old_find == bone {
      none
    } else {
      "You spot the {with_worth(bone)} by the {landmark}."
    }
  }

  had_hope = old_find is not none or not before.has_checked_today(landmark)
  is_on_the_way = order == :go(landmark.spot, none) and now.view.body.spot != landmark.spot
  if is_on_the_way and had_hope and now.has_checked_today(landmark) {
    "There's nothing by the {landmark}."
  } else {
    none
  }
}

fn arrival(before: Mind, now: Mind, dog: Dog) -> Text? {
  spot = try now.view.spot_of(dog)
  if before.view.spot_of(dog) is none { "{dog.title} comes into sight at {spot}." } else { none }
}

// You move first, so what came of your move is told before anything that came of the others'.
pub fn News.lines(self) -> List<Text> {
  @your_deeds + @loose_earth + @arrivals + @their_deeds + @nosing + @finds
}

pub fn News.interrupts(self, order: Order) -> Bool {
  has_event = not (@your_deeds + @loose_earth + @their_deeds + @nosing).is_empty()
  match order {
    :go(_, none) => has_event or not @finds.is_empty()
    :go(_, some(_)) | :watch => has_event or not @arrivals.is_empty()
    :follow(_) => has_event
    :once(_) | :rest => false
  }
}
