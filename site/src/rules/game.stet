// A weekend in progress. It's worked out from the field's number and the player's moves, so those
// are all that has to be saved, and Undo only has to drop the last move.
import json { Json }
import ./camp { Camp }
import ./festival { Camper, Day, Festival, FieldNumber, arrivals_per_day }
import ./gear { Kind, Piece, Placing }
import ./reviews
import ./site { Site }
import ./tents { Placement, Tent }
import ./wind { Wind }

// `take_up` has the piece's number among those that are on the field at the time, oldest first.
pub type Move = pitch(Placement) | turn_away | place(Placing) | take_up(Size) | nightfall | morning
pub Move is Json

// It's evening once the day's campers are all dealt with, and the weekend is over on its last
// night.
pub type Phase = arrivals | evening | night | over

pub type OutOfTurn {}
pub type NoneLeft {}
pub type NoSuchPiece {}

// `guests` has the owner of each of the camp's tents, and `nights` the stars for each night so far.
pub type Game {
  pub readonly festival: Festival,
  pub readonly camp: Camp,
  pub readonly guests: List<Camper>,
  pub readonly arrived: Size,
  pub readonly day: Size,
  pub readonly nights: List<Int>,
  pub readonly phase: Phase,
}
  claim @camp.site.field == @festival.field
  claim have_own_tents(@guests, @camp.site.tents)
  claim is_on_schedule(@arrived, @day, @nights.size, @phase)
  claim are_in_range(@nights)
  claim is_within_supply(@camp.site.gear, @day)

spec fn have_own_tents(guests: [Camper], standing: [Tent]) -> Bool {
  guests.size == standing.size
    and every index, guest in guests { standing[index].shape == guest.shape }
}

// Six campers come on each of three days. Each night is scored once, after that day's last camper.
spec fn is_on_schedule(arrived: Int, day: Int, nights: Int, phase: Phase) -> Bool {
  waiting = 6 * (day + 1) - arrived
  0 <= day <= 2 and match phase {
    :arrivals => 1 <= waiting <= 6 and nights == day
    :evening => waiting == 0 and nights == day
    :night => waiting == 0 and nights == day + 1 and day < 2
    :over => waiting == 0 and nights == 3 and day == 2
  }
}

// No night scores more than five stars for each camper who has come.
spec fn are_in_range(nights: [Int]) -> Bool {
  every day, stars in nights { 0 <= stars <= 5 * 6 * (day + 1) }
}

// Each day so far has brought one piece of each kind.
spec fn is_within_supply(placed: [Piece], day: Int) -> Bool {
  every kind: Kind { placed.count(piece => piece.kind == kind) <= day + 1 }
}

fn unspent(kind: Kind, placed: [Piece], day: Size) -> Int {
  day + 1 - placed.count(piece => piece.kind == kind)
}

pub table allows(phase: Phase, move: Move) -> Bool {
  :arrivals or :evening | :place(_) or :take_up(_) => true
  :arrivals             | :pitch(_) or :turn_away  => true
  :evening              | :nightfall               => true
  :night                | :morning                 => true
  _                     | _                        => false
}

fn stars_for(ground: Site, wind: Wind) -> Int {
  reviews.total_stars(reviews.review_all(Camp(copy ground), wind))
}

// The pieces that these moves leave on the field, in the order that they were placed.
spec fn gear_after(moves: [Move]) -> [Piece] {
  last = moves.last() else return []
  before = gear_after(moves[..moves.size - 1])
  match last {
    :place(placing) => before + [Piece(placing)]
    :take_up(index) if index < before.size => before[..index] + before[index + 1..]
    else => before
  }
}

// Each tent is as it was pitched, whatever moves came later.
spec fn stand_as_pitched(standing: [Tent], moves: [Move]) -> Bool {
  every made, move in moves {
    if move is :pitch(placement) {
      pitched = moves[..made].count(it => it is :pitch(_))
      standing.get(pitched) is some(tent) and tent == Tent(tent.shape, placement)
    }
  }
}

// Each night has the stars of just those tents and pieces that were there when it fell.
spec fn are_scored_at_nightfall(
  plan: Festival,
  ground: Site,
  nights: [Int],
  moves: [Move],
) -> Bool {
  every made, move in moves {
    if move is :nightfall { is_scored_after(plan, ground, nights, moves[..made]) }
  }
}

spec fn is_scored_after(plan: Festival, ground: Site, nights: [Int], earlier: [Move]) -> Bool {
  night = earlier.count(move => move is :nightfall)
  pitched = earlier.count(move => move is :pitch(_))
  if pitched > ground.tents.size { return false }
  day = plan.days.get(night) else return false
  any placed: List<Piece> {
    then = Site { field: plan.field, tents: ground.tents[..pitched], gear: placed }
    placed == gear_after(earlier) and earns(then, day.wind, nights.get(night))
  }
}

spec fn earns(ground: Site, wind: Wind, stars: Int?) -> Bool {
  stars == (stars_for(ground, wind) catch _ { return false })
}

// Fails if a move is out of turn, spends or takes up gear that isn't there, or puts something where
// it can't go.
pub fn Game.new(number: FieldNumber, moves: [Move]) -> Game {
  claim if succeeds { result.guests.size == moves.count(move => move is :pitch(_)) }
  claim if succeeds {
    result.arrived == moves.count(move => move is :pitch(_) | :turn_away)
  }

  claim if succeeds { result.camp.site.gear == gear_after(moves) }
  claim if succeeds {
    stand_as_pitched(result.camp.site.tents, moves) and result.camp.is_afresh()
  }

  claim if succeeds {
    result.nights.size == moves.count(move => move is :nightfall)
      and are_scored_at_nightfall(result.festival, result.camp.site, result.nights, moves)
  }

  plan = Festival(number)
  var ground = Site { field: plan.field }, guests = List<Camper>(), nights = List<Int>()
  var arrived = 0, day = 0, phase = Phase.arrivals
  for made, move in moves {
    // The claims on a Game hold after every move.
    invariant have_own_tents(guests, ground.tents)
      and guests.size <= arrived
      and is_on_schedule(arrived, day, nights.size, phase)
      and are_in_range(nights)
      and is_within_supply(ground.gear, day)
      and guests.size == moves[..made].count(it => it is :pitch(_))
      and arrived == moves[..made].count(it => it is :pitch(_) | :turn_away)

    invariant ground.gear == gear_after(moves[..made])
      and nights.size == moves[..made].count(it => it is :nightfall)

    invariant stand_as_pitched(ground.tents, moves[..made])
    invariant are_scored_at_nightfall(plan, ground, nights, moves[..made])

    if not allows(phase, move) { fail OutOfTurn {} }
    if move is :pitch(placement) {
      ground.tents.push(Tent(plan.campers[arrived].shape, placement))
      guests.push(plan.campers[arrived])
    }

    match move {
      :pitch(_) | :turn_away => {
        arrived += 1
        if arrived % arrivals_per_day == 0 { phase = :evening }
      }
      :place(placing) => {
        if unspent(placing.kind, ground.gear, day) == 0 { fail NoneLeft {} }
        ground.gear.push(Piece(placing))
      }
      :take_up(index) => {
        if index >= ground.gear.size { fail NoSuchPiece {} }
        _ = ground.gear.remove(index)
      }
      :nightfall => {
        nights.push(stars_for(ground, plan.days[day].wind))
        phase = if nights.size == plan.days.size { :over } else { :night }
      }
      :morning => (day, phase) = (day + 1, :arrivals)
    }
  }

  Game { festival: plan, camp: Camp(ground), guests, arrived, day, nights, phase }
}

pub fn Game.today(self) -> Day { @festival.days[@day] }

// Today's campers who are still waiting at the gate, with the next one first.
pub fn Game.queue(self) -> List<Camper> {
  @festival.campers[@arrived..(@day + 1) * arrivals_per_day]
}

pub fn Game.gear_left(self, kind: Kind) -> Int {
  // No piece is lost or gained.
  claim result >= 0 and result + @camp.site.gear.count(piece => piece.kind == kind) == @day + 1

  unspent(kind, @camp.site.gear, @day)
}

pub fn Game.can_place(self, kind: Kind) -> Bool { not @is_dark() and @gear_left(kind) > 0 }

pub fn Game.can_take_up(self) -> Bool { not @is_dark() and not @camp.site.gear.is_empty() }

pub fn Game.is_dark(self) -> Bool { @phase is :night | :over }

pub fn Game.stars(self) -> Int { @nights.sum() }
