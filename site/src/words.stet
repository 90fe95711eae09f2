// How the page puts things into words.
import ./rules/camp { Obstacle }
import ./rules/festival { Camper }
import ./rules/geometry { units_per_meter }
import ./rules/reviews { Review }

pub fn meters(length: Int) -> Text { "{(F64(length) / F64(units_per_meter)).to_fixed(1)} m" }

pub fn ropes(count: Int) -> Text {
  if count == 0 { "No ropes" } else { count.with_noun("rope", "ropes") }
}

pub fn gain(stars: Int) -> Text {
  if stars == 0 { return "No change" }
  "{if stars > 0 { "Gain" } else { "Lose" }} {stars.abs().with_noun("star", "stars")}"
}

// What the camp would earn, as the end of a sentence.
pub fn earnings(stars: Int, day: Str) -> Text {
  "would earn {stars.with_noun("star", "stars")} on {day} night."
}

// `guests` are those whose tents are already standing.
pub fn refusal(obstacle: Obstacle, guests: [Camper]) -> Text {
  match obstacle {
    :fence => "The fence is in the way."
    :tree => "A tree is in the way."
    :tap => "The tap has to be kept clear."
    :tent(index) => "{guests[index].name}’s tent is in the way."
    :gear(kind) => "A {kind.label} is in the way."
    :walled_in(index) if index < guests.size =>
      "That would cut {guests[index].name} off from the tap."
    :walled_in(_) => "There’s no way to the tap from that door. Try rotating the tent."
  }
}

// What a camper says about their night. `voice` picks among the ways of saying it.
pub fn remark(review: Review, voice: Size) -> Text {
  on_sleep = match review.sleep() {
    :snug => [
      "Was it windy? I never noticed.",
      "Slept like a log.",
      "So cozy that I missed the band.",
    ]
    :flapping => [
      "Like sleeping inside a drum.",
      "The canvas slapped me all night.",
      "I sat up holding the pole.",
    ]
    :flattened => [
      "My tent is now a blanket.",
      "A lovely view of the stars, suddenly.",
      "I woke up wearing the tent.",
    ]
  }

  "{on_sleep[voice % 3]} {remark_on_walk(review)}"
}

fn remark_on_walk(review: Review) -> Text {
  match review.ropes {
    0 if review.length > 15 * units_per_meter => "It’s a hike to the tap, but a safe one."
    0 => "An easy stroll to the tap."
    1 => "Stubbed my toe on the way to the tap."
    2 | 3 => "Spilled half my water on the ropes."
    else => "I counted {review.ropes} ropes with my shins."
  }
}

expect remark(Review { hold: 2, pull: 9, ropes: 4, length: 0 }, 3)
  == "My tent is now a blanket. I counted 4 ropes with my shins."

expect [2, 0, -1].map(gain) == ["Gain 2 stars", "No change", "Lose 1 star"]
expect meters(34) == "1.7 m"
