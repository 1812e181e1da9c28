// The lines that you can type.
import ./cast { Dog }
import ./world { Action }
import ./yard { Direction, Landmark, Spot }

// An order takes one turn or more.
pub type Order = once(Action) | go(goal: Spot, then: Action?) | follow(Dog) | watch | rest

pub type Command = order(Order) | carry_on | look | notes | help | quit

pub fn parse(line: Str) -> Command? {
  // This keeps a huge line from being split into a huger list.
  if line.words().get(2) is not none { return none }

  lowered = line.lower_ascii()
  match lowered.words().list() {
    [] => :carry_on
    ["look"] => :look
    ["notes"] => :notes
    ["help" | "?"] => :help
    ["quit"] => :quit
    ["wait"] => :order(:once(:wait))
    ["watch"] => :order(:watch)
    ["rest"] => :order(:rest)
    ["follow", name] => :order(:follow(try other_dog(name)))
    ["go", word] => :order(try movement(word))
    [word] => :order(if digging(word) is some(action) { :once(action) } else { try movement(word) })
    [word, place] => :order(:go(try destination(place), try digging(word)))
    else => none
  }
}

fn other_dog(name: Str) -> Dog? {
  dog = try Dog.from_name(name)
  if dog is :you { none } else { dog }
}

table digging(word: Str) -> Action? {
  "bury" => :bury
  "fake" => :fake
  "dig"  => :dig
  else   => none
}

fn movement(word: Str) -> Order? {
  if Direction.from_name(word) is some(direction) { return :once(:step(direction)) }
  :go(try destination(word), none)
}

fn destination(word: Str) -> Spot? { Landmark.from_name(word)?.spot else Spot.parse(word) }
