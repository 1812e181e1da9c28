// Phrases that the screen and the reveal share.
import ./cast { Bone, Dog }

// A dog's name in the middle of a sentence.
pub fn name(dog: Dog) -> Text {
  if dog is :you { "you" } else { dog.title }
}

pub fn names(dogs: [Dog]) -> Text {
  if dogs.is_empty() { "nobody" } else { dogs.map(name).join(" and ") }
}

pub fn with_worth(bone: Bone) -> Text { "{bone.title} ({bone.worth})" }

pub fn points(score: Int) -> Text { score.with_noun("point", "points") }

expect names([]) == "nobody" and names([:you, :otto]) == "you and Otto"
