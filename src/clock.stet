// The game's time, which is counted in turns.

pub const turns_per_day = 30

pub table Day | title: Str {
  monday      | "Monday"
  tuesday     | "Tuesday"
  wednesday   | "Wednesday"
  thursday    | "Thursday"
  friday      | "Friday"
  saturday    | "Saturday"
  sunday      | "Sunday"
}

pub type Turn = Int where 0 <= it < turns_per_day

pub data Time { day: Day, turn: Turn }

Time is Shown {
  fn text(self) -> Text {
    part = ["morning", "afternoon", "evening"][3 * @turn / turns_per_day]
    "{@day.title} {part}"
  }
}

pub const start = Time { day: :monday, turn: 0 }

// Returns none when the week is over.
pub fn Time.next(self) -> Time? {
  if Turn.of(@turn + 1) is some(turn) { return Time { day: @day, turn } }
  Time { day: try Day.all.get(Int(@day) + 1), turn: 0 }
}

expect Time { day: :monday, turn: 29 }.next() == Time { day: :tuesday, turn: 0 }
expect Time { day: :sunday, turn: 29 }.next() is none
expect "{Time { day: :friday, turn: 10 }}" == "Friday afternoon"
