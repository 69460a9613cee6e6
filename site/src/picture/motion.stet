// Moves what's on the screen toward where it belongs.
import ./geometry { mix, scatter }
import ./hull { Hull }
import ./weave { Pose, Reed, Weave }

// Returns a weave that's `part` of the way from `shown` to `target`. It has just the target's
// reeds, so even in mid-movement nobody is doubled or missing.
pub fn ease(shown: Weave, target: Weave, part: F64) -> Weave {
  claim result.reeds.size == target.reeds.size
  claim every i in 0..target.reeds.size {
    result.reeds[i].who == target.reeds[i].who
      and result.reeds[i].intake == target.reeds[i].intake
      and result.reeds[i].is_adrift == target.reeds[i].is_adrift
  }

  poses = Map.of(shown.reeds, reed => (reed.who, reed.pose))
  Weave {
    hull: mix_hulls(shown.hull, target.hull, part),
    reeds: target.reeds.map(reed => {
      from = poses.get(reed.who) else falling(reed)
      Reed { ..reed, pose: mix_poses(from, reed.pose, part) }
    }),
    bands: target.bands,
  }
}

// A newcomer's reed falls from above. One that's adrift, as after a jump in time, just fades in.
fn falling(reed: Reed) -> Pose {
  if reed.is_adrift { return Pose { ..reed.pose, opacity: 0.0 } }
  Pose { ..reed.pose, y: reed.pose.y - 70.0, tilt: 0.25 * scatter(reed.who, 6), opacity: 0.2 }
}

fn mix_poses(from: Pose, to: Pose, part: F64) -> Pose {
  Pose {
    x: mix(from.x, to.x, part),
    y: mix(from.y, to.y, part),
    length: mix(from.length, to.length, part),
    thickness: mix(from.thickness, to.thickness, part),
    tilt: mix(from.tilt, to.tilt, part),
    bend: mix(from.bend, to.bend, part),
    opacity: mix(from.opacity, to.opacity, part),
  }
}

fn mix_hulls(from: Hull, to: Hull, part: F64) -> Hull {
  Hull {
    center: mix(from.center, to.center, part),
    top: mix(from.top, to.top, part),
    width: mix(from.width, to.width, part),
    height: mix(from.height, to.height, part),
  }
}
