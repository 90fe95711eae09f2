// What each camper makes of a night, out of five stars.
import ./camp { Camp }
import ./rigging { Rope }
import ./wind { Wind }

pub const most_stars = 5
pub type Stars = Int where 0 <= it <= most_stars

pub table Sleep | label: Str {
  snug          | "Snug"
  flapping      | "Flapping"
  flattened     | "Blown flat"
}

// `hold` is the strength of all the tent's anchors, and `pull` is the wind's. `ropes` and `length`
// are for the walk to the tap.
pub data Review { hold: Size, pull: Size, ropes: Size, length: Int }

pub fn Review.sleep(self) -> Sleep {
  if @pull > @hold { :flattened } else if 2 * @pull > @hold { :flapping } else { :snug }
}

pub fn Review.stars(self) -> Stars {
  claim (result == 0) == (@pull > @hold)
  claim (result == 5) == (2 * @pull <= @hold and @ropes == 0)

  match @sleep() {
    :snug => max(most_stars - @ropes, 1)
    :flapping => max(most_stars - 2 - @ropes, 1)
    :flattened => 0
  }
}

// Better anchors, more shelter or a clearer path never cost the player a star.
pub proof fn care_is_never_punished(worse: Review, better: Review) {
  require better.hold >= worse.hold and better.pull <= worse.pull and better.ropes <= worse.ropes
  claim better.stars() >= worse.stars()
}

// Only a tent's own ropes hold it, and a loose one doesn't.
spec fn hold_from(camp: Camp, tent: Size, rope: Rope) -> Int {
  end = rope.end else return 0
  if rope.eyelet.tent == tent { rigging.strength_at(camp.site, camp.ropes, tent, end) } else { 0 }
}

fn hold(camp: Camp, tent: Size) -> Int {
  claim result == camp.ropes.sum(rope => hold_from(camp, tent, rope))

  var total = 0
  for rope in camp.ropes {
    if rope.eyelet.tent == tent and rope.end is some(end) {
      total += rigging.strength_at(camp.site, camp.ropes, tent, end)
    }
  }

  total
}

// Returns a review for each tent.
pub fn review_all(camp: Camp, wind: Wind) -> List<Review> {
  claim result.size == camp.site.tents.size
  claim every tent, review in result {
    review.hold == camp.ropes.sum(rope => hold_from(camp, tent, rope))
      and review.ropes == camp.routes[tent].ropes
      and review.length == camp.routes[tent].length
  }

  solids = camp.site.solids()
  List.filled_by(camp.site.tents.size, index => Review {
    hold: hold(camp, index),
    pull: wind.pull(solids, camp.site.tents[index].outline),
    ropes: camp.routes[index].ropes,
    length: camp.routes[index].length,
  })
}

pub fn total_stars(reviews: [Review]) -> Int {
  claim 0 <= result <= 5 * reviews.size

  reviews.sum(review => Int(review.stars()))
}
