// A weekend in progress. It's worked out from the field's number and the player's moves, so those
// are all that has to be saved, and Undo only has to drop the last move.
import json { Json }
import ./camp { Camp }
import ./festival { Camper, Day, Festival, FieldNumber, arrivals_per_day }
import ./reviews
import ./site { Site }
import ./tents { Placement, Tent }

pub type Move = pitch(Placement) | turn_away | nightfall | morning
pub Move is Json

// It's evening once the day's campers are all dealt with, and the weekend is over on its last
// night.
pub type Phase = arrivals | evening | night | over

pub type OutOfTurn {}

// `guests` has the owner of each of the camp's tents, and `nights` the stars for each night so far.
pub type Game {
  pub readonly festival: Festival,
  pub readonly camp: Camp,
  pub readonly guests: List<Camper>,
  pub readonly arrived: Size,
  pub readonly day: Size,
  pub readonly nights: List<Int>,
  pub readonly phase: Phase,
}
  claim @camp.site.field == @festival.field
  claim have_own_tents(@guests, @camp.site.tents)
  claim is_on_schedule(@arrived, @day, @nights.size, @phase)
  claim are_in_range(@nights)

spec fn have_own_tents(guests: [Camper], standing: [Tent]) -> Bool {
  guests.size == standing.size
    and every index, guest in guests { standing[index].shape == guest.shape }
}

// Six campers come on each of three days. Each night is scored once, after that day's last camper.
spec fn is_on_schedule(arrived: Int, day: Int, nights: Int, phase: Phase) -> Bool {
  waiting = 6 * (day + 1) - arrived
  0 <= day <= 2 and match phase {
    :arrivals => 1 <= waiting <= 6 and nights == day
    :evening => waiting == 0 and nights == day
    :night => waiting == 0 and nights == day + 1 and day < 2
    :over => waiting == 0 and nights == 3 and day == 2
  }
}

// No night scores more than five stars for each camper who has come.
spec fn are_in_range(nights: [Int]) -> Bool {
  every day, stars in nights { 0 <= stars <= 5 * 6 * (day + 1) }
}

pub table allows(phase: Phase, move: Move) -> Bool {
  :arrivals | :pitch(_) or :turn_away => true
  :evening  | :nightfall              => true
  :night    | :morning                => true
  _         | _                       => false
}

// Fails if a move is out of turn, or puts a tent where it can't stand.
pub fn Game.new(number: FieldNumber, moves: [Move]) -> Game {
  claim if succeeds { result.guests.size == moves.count(move => move is :pitch(_)) }
  claim if succeeds {
    result.arrived == moves.count(move => move is :pitch(_) | :turn_away)
  }

  plan = Festival(number)
  var ground = Site { field: plan.field }, guests = List<Camper>(), nights = List<Int>()
  var arrived = 0, day = 0, phase = Phase.arrivals
  for made, move in moves {
    // The claims on a Game hold after every move.
    invariant have_own_tents(guests, ground.tents)
      and guests.size <= arrived
      and is_on_schedule(arrived, day, nights.size, phase)
      and are_in_range(nights)
      and guests.size == moves[..made].count(it => it is :pitch(_))
      and arrived == moves[..made].count(it => it is :pitch(_) | :turn_away)

    if not allows(phase, move) { fail OutOfTurn {} }
    if move is :pitch(placement) {
      ground.tents.push(Tent(plan.campers[arrived].shape, placement))
      guests.push(plan.campers[arrived])
    }

    match move {
      :pitch(_) | :turn_away => {
        arrived += 1
        if arrived % arrivals_per_day == 0 { phase = :evening }
      }
      :nightfall => {
        nights.push(reviews.total_stars(reviews.review_all(Camp(copy ground), plan.days[day].wind)))
        phase = if nights.size == plan.days.size { :over } else { :night }
      }
      :morning => (day, phase) = (day + 1, :arrivals)
    }
  }

  Game { festival: plan, camp: Camp(ground), guests, arrived, day, nights, phase }
}

pub fn Game.today(self) -> Day { @festival.days[@day] }

// Today's campers who are still waiting at the gate, with the next one first.
pub fn Game.queue(self) -> List<Camper> {
  @festival.campers[@arrived..(@day + 1) * arrivals_per_day]
}

pub fn Game.is_dark(self) -> Bool { @phase is :night | :over }

pub fn Game.stars(self) -> Int { @nights.sum() }
