// Reads a picture of the island back from its pixels, whether it's on the page or in a file.
import test_tabs { TestColor }
import ../picture/geometry { Extent, Point, xy }
import ../picture/hull { Hull, waterline }

// The founders are orange, and the others are anything from straw to green.
pub type Paint = founder | other | scenery

pub fn paint_of(color: TestColor) -> Paint {
  if color.b >= color.g or color.g - color.b < color.b - color.r { return :scenery }
  if max(color.r, color.g) - color.b < 30 { return :scenery }
  if 2 * (color.g - color.b) < color.r - color.b { :founder } else { :other }
}

// A reed is 13 pixels thick, and the sag in the middle of the hull spreads the rows by 12%.
const row_height = 14.5
const narrowest_gap = 5

// A small club has one reed to a row, so the height of each color counts its founders and others.
pub fn stacked_reeds(size: Extent, color_at: fn(Point) -> TestColor) -> (Int, Int) {
  top = xy(size.width * 0.47, size.height * 0.42 - 20.0)
  column = List.filled_by(110, i => paint_of(color_at(xy(top.x, top.y + F64(i)))))
  island = column[..keel_in(column)]
  (reeds_in(island, :founder), reeds_in(island, :other))
}

// The island ends at the first gap that's wider than the waterline. Any reed below that is adrift.
fn keel_in(column: [Paint]) -> Size {
  first = column.find_where(it => it != :scenery) else return 0
  for at in first..column.size - narrowest_gap {
    if column[at..at + narrowest_gap].all(it => it == :scenery) { return at }
  }

  column.size
}

fn reeds_in(column: [Paint], paint: Paint) -> Int {
  (F64(column.count(it => it == paint)) / row_height).round().to_int_clamped()
}

// Counts the separate pale marks along the waterline, first across the label of a lone reed and
// then on the open water beside it. A line is one mark, and joins up any digits that it crosses.
// `most` is the largest that the club has been.
pub fn waterline_marks(size: Extent, most: Size, color_at: fn(Point) -> TestColor) -> (Int, Int) {
  label_end = Hull(size, 1, most).at(-1.0, 0.5).x - 26.0
  is_pale = List.filled_by(62, i => {
    [-1.5, -0.5, 0.5, 1.5].any(dy => color_at(xy(label_end - F64(i), waterline(size) + dy)).r > 110)
  })

  (runs_in(is_pale[..31]), runs_in(is_pale[47..]))
}

fn runs_in(row: [Bool]) -> Int {
  List.filled_by(row.size, i => row[i] and (i == 0 or not row[i - 1])).count(it => it)
}
