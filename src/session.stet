// Your side of the game. This turns each line that you type into turns, and says what you saw.
import ./command { Order }
import ./manual
import ./mind { Mind }
import ./news { News }
import ./score { believed_score }
import ./screen
import ./seat { Seat }
import ./world { Action, Body, Refusal }
import ./yard { Landmark, Spot }

pub type Session {
  seat: Seat,
  unfinished: Order? = none,  // An order that was interrupted, which an empty line takes up again.
  has_quit: Bool = false,
  last_nights_score: Int = 0,
}

pub fn Session.new(seed: Int) -> Session { Session { seat: Seat(seed) } }

pub fn Session.is_over(self) -> Bool { @has_quit or @seat.phase() is :over }

fn Session.mind(self) -> read Mind { @seat.mind() }

pub fn Session.look(self) -> List<Text> { screen.look(@mind()) }

// The reveal, for when there are no more turns to play.
pub fn Session.finish(take self) -> List<Text> { @seat.finish() }

// Returns the lines to print.
pub fn Session.respond(edit self, line: Str) -> List<Text> {
  require not @is_over()
  claim never uses Seat.finish

  typed = command.parse(line) else return ["You tilt your head. Type help for the commands."]
  match typed {
    :order(order) => @obey(order)
    :carry_on => @obey(@unfinished else :once(:wait))
    :look => @look()
    :notes => screen.notes(@mind())
    :help => [manual.help]
    :quit => {
      @has_quit = true
      []
    }
  }
}

// Why an order stopped.
type Stop = week_over | nightfall | done | interrupted

fn Session.obey(edit self, order: Order) -> List<Text> {
  if objection(order, @mind()) is some(reason) { return [reason] }

  var lines = List<Text>()
  stop = @play_rounds(order, edit lines)
  @unfinished = if stop is :interrupted { order } else { none }
  match stop {
    :week_over => return lines
    :nightfall => lines.append(@pass_night())
    :done => if order is :follow(dog) { lines.push("You've lost sight of {dog.title}.") }
    :interrupted => lines.push("You prick up your ears. (An empty line carries on.)")
  }

  lines + [""] + @look()
}

// Plays until something stops the order, and adds each round's news to the lines.
fn Session.play_rounds(edit self, order: Order, edit lines: List<Text>) -> Stop {
  loop {
    before = copy @mind()
    action = next_action(order, before)
    @seat.play_round(action)
    noticed = news.between(before, @mind(), order)
    lines.append(noticed.lines())
    if @reason_to_stop(order, action, noticed) is some(stop) { return stop }
  }
}

// The first reason that applies wins, so news can't interrupt an order that's over anyway.
fn Session.reason_to_stop(self, order: Order, last_action: Action, noticed: News) -> Stop? {
  if @seat.phase() is :over { return :week_over }
  if @seat.phase() is :night { return :nightfall }
  if is_done(order, last_action, @mind()) { return :done }
  if noticed.interrupts(order) { :interrupted } else { none }
}

// Starts the next day, and returns the lines that close this one.
fn Session.pass_night(edit self) -> List<Text> {
  score = believed_score(@mind())
  day_result = news.day_result(@mind().view.time.day, score, @last_nights_score)
  @last_nights_score = score
  @seat.start_day()
  [day_result, "Night falls, and everyone goes to bed. By dawn there are three new finds."]
}

// Says why an order can't be carried out, before it has cost a turn.
fn objection(order: Order, mind: Mind) -> Text? {
  body = mind.view.body
  match order {
    :once(action) => explain(try body.refusal(action))
    :go(goal, _) if goal.is_solid() => "There's a {goal.ground()} at {goal}."
    :go(goal, some(action)) => explain(try Body { ..body, spot: goal }.refusal(action))
    :follow(dog) if mind.last_spot_of(dog) is none => "You haven't seen {dog.title} today."
    :go(_, none) | :follow(_) | :watch | :rest => none
  }
}

table explain(refusal: Refusal) -> Str {
  :blocked     => "You can't go that way."
  :hard_ground => "You can't dig in long grass, or in the paving at a landmark."
  :sore_paws   => "Your paws are too sore to dig again today."
  :mouth_empty => "You have nothing to bury. You could fake it."
  :mouth_full  => "Your mouth is full. Bury that first."
}

fn next_action(order: Order, mind: Mind) -> Action {
  // An order to dig never steps onto a landmark where you believe that there's a find.
  claim if order is :go(_, some(:dig)) and result is :step(direction) {
    every landmark: Landmark {
      mind.find_at(landmark) is none or mind.view.body.spot.step(direction) != landmark.spot
    }
  }

  here = mind.view.body.spot
  (goal, on_arrival) = match order {
    :once(action) => return action
    :watch | :rest => return :wait
    :go(spot, then) => (spot, then else :wait)
    :follow(dog) => (mind.last_spot_of(dog) else panic("it was seen today"), Action.wait)
  }

  // A find would fill your mouth, and then you couldn't dig. You see one before you can step on it.
  avoiding: List<Spot> = if on_arrival is :dig { mind.spots_with_finds() } else { [] }
  if here.direction_to(goal, avoiding) is some(direction) { :step(direction) } else { on_arrival }
}

fn is_done(order: Order, last_action: Action, mind: Mind) -> Bool {
  here = mind.view.body.spot
  match order {
    :once(_) => true
    :go(goal, none) => here == goal
    :go(_, some(action)) => last_action == action
    :follow(dog) => mind.view.spot_of(dog) is none and mind.last_spot_of(dog) == here
    :watch | :rest => false
  }
}
