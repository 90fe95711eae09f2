// What there is to draw, and how it stands at a given moment.
import ../rules/camp { Camp }
import ../rules/festival { Camper }
import ../rules/reviews { Review }
import ../rules/tents { Tent }
import ./air { Air }
import ./canopy { Pose }
import ./paint { at }
import ./trails { Trail }

// One tent and its camper. `change` is the stars that they'd gain from the tent that's being tried.
pub data Pitch { tent: Tent, camper: Camper, review: Review, trail: Trail, change: Int }

// `ghost` is the number of a tent that's only being tried out, and `misfit` is a tent that's being
// held where it can't stand.
pub data Scene { camp: Camp, air: Air, pitches: List<Pitch>, ghost: Size?, misfit: Tent? }

// In seconds. `ages` has how long each tent has stood.
pub data Timing { now: F64 = 0.0, ages: List<F64> = [] }

// How far a tent has got, from 0 to 1, through a part of its pitching that starts after `delay`.
pub fn Timing.progress(self, tent: Size, delay: F64) -> F64 {
  age = @ages.get(tent) else return 1.0
  ((age - delay) / 0.3).clamp(0.0, 1.0)
}

// The share of the tent's hold that the wind uses up, from 0 to 1.
pub fn Pitch.strain(self) -> F64 { min(F64(@review.pull) / F64(max(@review.hold, 1)), 1.0) }

pub fn Scene.pose(self, tent: Size, timing: Timing) -> Pose {
  pitch = @pitches[tent]
  raised = timing.progress(tent, 0.0)
  gust = @air.gust(at(pitch.tent.outline.center()), timing.now)
  Pose {
    hue: pitch.camper.hue,
    rise: raised + 6.0 * raised * (1.0 - raised),
    lean: gust * pitch.strain() * 1.5,
  }
}
