// What the player is trying out before they commit to it, and what would come of it.
import ./camp { Camp, Obstacle }
import ./gear { Piece }
import ./tents { Tent }

pub type Attempt = pitch(Tent) | place(Piece) | take_up(Piece)

// `fits` has the camp as it would then be. Taking up is never refused.
pub type Trial = idle | fits(Attempt, Camp) | refused(Attempt, Obstacle)
