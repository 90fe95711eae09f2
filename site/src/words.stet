// How the page puts things into words.
import ./rules/camp { Obstacle }
import ./rules/festival { Camper }
import ./rules/geometry { units_per_meter }
import ./rules/reviews { Stars, most_stars }

pub fn star_row(stars: Stars) -> Text { "★".repeat(stars) + "☆".repeat(most_stars - stars) }

pub fn meters(length: Int) -> Text { "{(F64(length) / F64(units_per_meter)).to_fixed(1)} m" }

pub fn ropes(count: Int) -> Text {
  if count == 0 { "No ropes" } else { count.with_noun("rope", "ropes") }
}

pub fn gain(stars: Int) -> Text {
  if stars == 0 { return "No change" }
  "{if stars > 0 { "Gain" } else { "Lose" }} {stars.abs().with_noun("star", "stars")}"
}

// `guests` are those whose tents are already standing.
pub fn refusal(obstacle: Obstacle, guests: [Camper]) -> Text {
  match obstacle {
    :fence => "The fence is in the way."
    :tree => "A tree is in the way."
    :tap => "The tap has to be kept clear."
    :tent(index) => "{guests[index].name}’s tent is in the way."
    :walled_in(index) if index < guests.size =>
      "That would cut {guests[index].name} off from the tap."
    :walled_in(_) => "There’s no way to the tap from that door. Try rotating the tent."
  }
}

expect [2, 0, -1].map(gain) == ["Gain 2 stars", "No change", "Lose 1 star"]
expect meters(34) == "1.7 m"
