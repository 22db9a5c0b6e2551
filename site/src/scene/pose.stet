// How the dancers stand at a moment in the music. A foot comes down on every step, so the lilt
// that's heard is the lilt that's seen.
import math { pi }
import ../rules/groove { Groove }

// `tilt` is in degrees to the right, and the lifts are in the drawing's units.
pub data Pose { tilt: F64 = 0.0, left_lift: F64 = 0.0, right_lift: F64 = 0.0 }

pub fn Pose.rise(self) -> F64 { (@left_lift + @right_lift) * 0.35 }

// `progress` is how far it is from this step to the next, from 0 to 1.
pub fn pose_at(step: Int, progress: F64, groove: Groove) -> Pose {
  // A long step gives the foot time to go higher.
  ticks = groove.moment(step + 1) - groove.moment(step)
  lift = 4.0 * progress * (1.0 - progress) * F64(ticks) * 0.013

  // They rock from side to side every two beats, and lift the foot that they're leaning away from.
  in_sway = step.floor_mod(4)
  tilt = ((F64(in_sway) + progress) * pi / 2.0).sin() * (1.0 + F64(groove.strength) * 0.018)
  if in_sway < 2 { Pose { tilt, left_lift: lift } } else { Pose { tilt, right_lift: lift } }
}
