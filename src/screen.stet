// Your map and your notes. They're drawn from your own Mind, so they can't leak a secret.
import ./belief { Belief }
import ./cast { Dog }
import ./clock { turns_per_day }
import ./mind { Mind }
import ./score { believed_score }
import ./senses { can_see }
import ./words { name, names, points, with_worth }
import ./yard { Landmark, Spot }

// Draws the yard, with a line of the panel beside each row. Each square is three characters wide,
// and `mark` gives those that aren't just scenery.
pub fn draw_yard(panel: [Text], mark: fn(Spot) -> Text?) -> List<Text> {
  fence = "  +{"---".repeat(yard.width)}+"
  letters = List.filled_by(yard.width, column => "{Char(u8(Int('A') + column))}")
  var lines: List<Text> = ["    {letters.join("  ")}", fence]
  for row in 0..yard.height {
    var line = "{row + 1} |"
    for column in 0..yard.width {
      spot = Spot { column, row }
      line += mark(spot) else scenery(spot)
    }

    line += "| {panel.get(row) else ""}"
    lines.push(line.trim_end())
  }

  lines.push(fence)
  lines
}

fn scenery(spot: Spot) -> Text {
  match spot.ground() {
    :hedge => "###"
    :shed => "[=]"
    :long_grass => "'''"
    :earth => if spot.landmark() is none { "   " } else { " + " }
  }
}

pub fn look(mind: Mind) -> List<Text> {
  beliefs = mind.beliefs()
  draw_yard(panel(mind), spot => mark(mind, beliefs.get(spot), spot)) + [status(mind)]
}

fn mark(mind: Mind, belief: Belief?, spot: Spot) -> Text? {
  here = mind.view.body.spot
  var dogs = if spot == here { "@" } else { "" }
  for dog in Dog.all {
    if mind.view.spot_of(dog) == spot { dogs += dog.title[..1] }
  }

  if dogs.size == 1 { return "({dogs})" }
  if dogs.size > 1 { return dogs.pad_end(3) }
  if spot.landmark() is some(landmark) {
    return if mind.find_at(landmark) is none { none } else { " ! " }
  }

  if belief is some(hole) {
    match hole.contents {
      :known(_) => return if hole.may_have_been_seen() { " X " } else { " x " }
      :some_bone(_) => return " ? "
      :suspected => return " o "
      :nothing => {}
    }
  }

  if spot.ground() is :earth and can_see(here, spot) { " . " } else { none }
}

fn panel(mind: Mind) -> List<Text> {
  landmarks = Landmark.all.map(
    landmark => "{landmark.name.pad_end(5)} {landmark.spot}  {find_report(mind, landmark)}"
  )
  dogs = [Dog.mabel, Dog.otto].map(dog => "{dog.title.pad_end(5)} {whereabouts(mind, dog)}")
  landmarks + [""] + dogs + ["", "Your score: {points(believed_score(mind))}"]
}

fn find_report(mind: Mind, landmark: Landmark) -> Text {
  if mind.find_at(landmark) is some(bone) { return with_worth(bone) }
  if mind.has_checked_today(landmark) { "nothing" } else { "not checked" }
}

fn whereabouts(mind: Mind, dog: Dog) -> Text {
  if mind.view.spot_of(dog) is some(spot) { return "{spot}  IN SIGHT" }
  if mind.last_spot_of(dog) is some(spot) { "{spot}  when last seen" } else { "not seen today" }
}

fn status(mind: Mind) -> Text {
  (time, body) = (mind.view.time, mind.view.body)
  turns = (turns_per_day - time.turn).with_noun("turn", "turns")
  digs = body.digs_left.with_noun("dig", "digs")
  mouth = if body.carrying is some(bone) { "with the {with_worth(bone)}" } else { "empty-mouthed" }
  cover = if is_hidden(mind) { "hidden at" } else { "at" }
  "{time.day.title}: {turns}, {digs} left. You're {cover} {body.spot}, {mouth}."
}

// A dog who can see into your patch of grass is next to it, so it's always in your sight.
fn is_hidden(mind: Mind) -> Bool {
  here = mind.view.body.spot
  here.ground() is :long_grass
    and not Dog.all.any(dog => mind.view.spot_of(dog) is some(spot) and can_see(spot, here))
}

// Lists the holes where you believe or suspect that there's a bone.
pub fn notes(mind: Mind) -> List<Text> {
  var noted = List<(Spot, Text)>()
  for spot, belief in mind.beliefs() {
    if note(spot, belief) is some(line) { noted.push((spot, line)) }
  }

  if noted.is_empty() { return ["You know of no buried bones."] }
  noted.sort_by(((spot, _)) => spot.notes_order())
  var lines: List<Text> = ["You believe:"]
  for (_, line) in take noted { lines.push(line) }
  lines
}

fn note(spot: Spot, belief: Belief) -> Text? {
  what = match belief.contents {
    :known(bone) => "your {with_worth(bone)}"
    :some_bone(digger) => "{name(digger)} seemed to bury something"
    :suspected => "you noticed loose earth"
    :nothing => return none
  }

  warning = if belief.is_disturbed { " Someone has dug here since." } else { "" }
  reminder = belief.covered.map(bone => " Your {with_worth(bone)} was here.") else ""
  audience = if belief.witnesses.is_empty() {
    ""
  } else {
    " {names(belief.witnesses)} may have seen."
  }

  "  {spot}  {belief.since}: {what}.{warning}{reminder}{audience}"
}
