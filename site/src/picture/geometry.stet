// All lengths in a picture are in CSS pixels, and y grows downward.
pub data Point { x: F64, y: F64 }
pub data Extent { width: F64, height: F64 }
pub data Area { left: F64, right: F64, top: F64, bottom: F64 }

pub fn xy(x: F64, y: F64) -> Point { Point { x, y } }

// Returns the number that's `part` of the way from `from` to `to`.
pub fn mix(from: F64, to: F64, part: F64) -> F64 { from + (to - from) * part }

// Returns a number from -1 to 1 that looks random, but is always the same for the same arguments.
pub fn scatter(seed: Int, purpose: Int) -> F64 {
  wave = (F64(seed) * 12.9898 + F64(purpose) * 78.233).sin_full_range() * 43758.5453
  wave.floor_mod(1.0) * 2.0 - 1.0
}
