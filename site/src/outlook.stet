// The camp that the page shows, which includes a tent or a piece that's being tried out, and how it
// would fare in the wind that the player is looking at.
import ./aim
import ./choice
import ./play
import ./rules/reviews { review_all, total_stars }
import ./rules/trials { Trial }

// A later night whose forecast the player has asked for, and the day on which they asked.
data Peek { day: Size, asked_on: Size }

var peek: Peek? = none

pub live day = match @peek {
  some(it) if it.asked_on == play.current.day and not play.current.is_dark() => it.day
  else => play.current.day
}

pub live forecast = play.current.festival.days[@day]
pub live trial = try_out()
pub live camp = if @trial is :fits(_, tried) { tried } else { play.current.camp }
pub live guests = (play.current.guests + play.current.queue())[..@camp.site.tents.size]
pub live verdicts = review_all(@camp, @forecast.wind)
pub live stars = total_stars(@verdicts)

// The reviews without what's being tried out.
pub live standing_verdicts = review_all(play.current.camp, @forecast.wind)

// The stars that the tents already standing would gain from it. For a tent those are its neighbors,
// and for gear they're the whole camp.
pub live standing_gain =
  total_stars(@verdicts[..@standing_verdicts.size]) - total_stars(@standing_verdicts)

fn try_out() -> Trial {
  standing = play.current.camp
  if choice.index is some(index) {
    cleared = standing.without_piece(index) catch _ { panic("it's proved to succeed") }
    return :fits(:take_up(standing.site.gear[index]), cleared)
  }

  if aim.piece is some(piece) {
    tried = standing.with_piece(piece) catch obstacle { return :refused(:place(piece), obstacle) }
    return :fits(:place(piece), tried)
  }

  tent = aim.tent else return :idle
  tried = standing.with_tent(tent) catch obstacle {
    return if aim.has_moved { :refused(:pitch(tent), obstacle) } else { :idle }
  }

  :fits(:pitch(tent), tried)
}

pub fn can_look_at(later: Size) -> Bool { later >= play.current.day and not play.current.is_dark() }

pub fn look_at(later: Size) { @peek = Peek { day: later, asked_on: play.current.day } }
