// What there is to draw, and how it stands at a given moment.
import ../rules/camp { Camp }
import ../rules/festival { Camper }
import ../rules/reviews { Review }
import ../rules/rigging { Rope }
import ../rules/tents { Tent }
import ../rules/trials { Trial }
import ./air { Air }
import ./canopy { Pose }
import ./paint { at }
import ./trails { Trail }
import ./walkers { Walker }

// One tent and its camper. `change` is the stars that they'd gain from what's being tried out.
pub data Pitch { tent: Tent, camper: Camper, review: Review, trail: Trail, change: Int }

// The camp and the pitches are as they would be after a `trial` that fits, so a tent that's being
// tried out is the last of them. `spotlight` is the number of a tent whose route is picked out.
pub data Scene {
  camp: Camp,
  air: Air,
  pitches: List<Pitch>,
  trial: Trial,
  spotlight: Size?,
  is_dark: Bool,
}

// These are in seconds. `ages` has how long each tent has stood, and `night` how long it's been
// dark. `darkness` runs from 0 to 1.
pub data Timing { now: F64 = 0.0, ages: List<F64> = [], night: F64 = 0.0, darkness: F64 = 0.0 }

pub fn Timing.advance(edit self, scene: Scene, seconds: F64) {
  @now += seconds
  standing = scene.pitches.size - (if scene.trial is :fits(:pitch(_), _) { 1 } else { 0 })
  @ages = List.filled_by(standing, i => (@ages.get(i) else 0.0) + seconds)
  @night = if scene.is_dark { @night + seconds } else { 0.0 }
  @darkness = (@darkness + (if scene.is_dark { seconds / 2.0 } else { -seconds })).clamp(0.0, 1.0)
}

// The campers leave their tents one after another, once it's fully dark.
pub fn Timing.since_setting_out(self, tent: Size) -> F64 { @night - 2.0 - 0.55 * F64(tent) }

// How far a tent has got, from 0 to 1, through a part of its pitching that starts after `delay`.
pub fn Timing.progress(self, tent: Size, delay: F64) -> F64 {
  age = @ages.get(tent) else return 1.0
  ((age - delay) / 0.3).clamp(0.0, 1.0)
}

// The share of the tent's hold that the wind uses up, from 0 to 1.
pub fn Pitch.strain(self) -> F64 { min(F64(@review.pull) / F64(max(@review.hold, 1)), 1.0) }

// A tent that can't take the wind holds out for a few seconds before it goes.
pub fn Scene.collapse(self, tent: Size, timing: Timing) -> F64 {
  if @pitches[tent].review.sleep() != :flattened { return 0.0 }
  ((timing.night - 3.0 - 0.2 * F64(tent)) / 0.4).clamp(0.0, 1.0)
}

pub fn Scene.pose(self, tent: Size, timing: Timing) -> Pose {
  pitch = @pitches[tent]
  (raised, collapse) = (timing.progress(tent, 0.0), @collapse(tent, timing))
  gust = @air.gust(at(pitch.tent.outline.center()), timing.now)
  shudder = if pitch.review.sleep() == :snug { 0.0 } else { (timing.now * 15.0 + F64(tent)).sin() }
  push = pitch.strain() * (1.2 + timing.darkness * (1.6 + 0.8 * shudder * (1.0 - collapse)))
  bounce = 6.0 * raised * (1.0 - raised)
  Pose { hue: pitch.camper.hue, rise: raised + bounce - collapse, lean: gust * push, collapse }
}

pub fn Scene.walker(self, tent: Size, timing: Timing) -> Walker? {
  walkers.walker_at(@camp.routes[tent].steps, timing.since_setting_out(tent))
}

// How hard a rope is pulled, from 0 to 1. Those that point into the wind take the strain.
pub fn Scene.tension(self, rope: Rope) -> F64 {
  line = rope.line() else return 0.0
  into_wind = (at(line.from) - at(line.to)).normalize_or_zero().dot(@air.downwind)
  @pitches[rope.eyelet.tent].strain() * (0.5 + into_wind).clamp(0.0, 1.0)
}
