// The outline that the reeds are packed into. A place in it is given by `across`, from -1 at the
// left to 1 at the right, and by `depth`, from 0 at the top to 1 at the bottom.
import ./geometry { Extent, Point, mix }

const thickest_reed = 13.0
const share_above_water = 0.2

pub data Hull { center: F64, top: F64, width: F64, height: F64 }

pub fn waterline(stage: Extent) -> F64 { stage.height * 0.42 }

// The island grows with its members, and fills the stage when there are `most`.
pub fn Hull.new(stage: Extent, members: Size, most: Size) -> Hull {
  scale = (F64(members) / F64(max(max(members, most), 1))).pow(0.33)
  height = min(min(stage.height * 0.5, stage.width * 0.42) * scale, F64(members) * thickest_reed)
  Hull {
    center: stage.width * 0.53,
    top: waterline(stage) - max(height * share_above_water, min(height, thickest_reed) * 0.7),
    width: min(stage.width * 0.7, stage.height * 1.4) * max(scale, 0.25),
    height,
  }
}

// The hull is widest at the waterline, and its lower layers sag in the middle.
pub fn Hull.at(self, across: F64, depth: F64) -> Point {
  from_widest = (depth - share_above_water) / (1.0 - share_above_water)
  narrowing = from_widest * from_widest * (if from_widest < 0.0 { 1.8 } else { 0.62 })
  sag = mix(-0.03, 0.09, depth) * @height * (1.0 - across * across)
  Point { x: @center + across * (1.0 - narrowing) * @width / 2.0, y: @top + depth * @height + sag }
}
