// The lake, and what stands on the island. None of it is drawn as a reed, since reeds are people.
import browser
import ./geometry { Area, Extent, Point, scatter, xy }
import ./hull { Hull, waterline }
import ./inks
import ./pen { Pen, disc, line, shape }

pub fn paint_lake(pen: Pen, stage: Extent, seconds: F64) {
  surface = waterline(stage)
  wash(pen, stage, 0.0, surface + 4.0, ["#16384d", "#3f6b7c", "#b99b8b", "#fbd29b"])
  paint_sun(pen, xy(stage.width * 0.86, surface * 0.62))
  shape(pen, hills(stage, surface * 0.36, 1.0), "#6f7488")
  shape(pen, hills(stage, surface * 0.19, 4.0), "#41596d")
  wash(pen, stage, surface, stage.height, ["#2b7580", "#174b5a", "#0e3140", inks.deep])
  paint_sunbeams(pen, stage, seconds)
}

// Fills the stage from `top` to `bottom` with colors that fade into each other.
fn wash(pen: Pen, stage: Extent, top: F64, bottom: F64, colors: [Str]) {
  pen.fill_style = fading(pen, top, bottom, colors)
  pen.fill_rect(0, top, stage.width, bottom - top)
}

fn fading(pen: Pen, top: F64, bottom: F64, colors: [Str]) -> CanvasGradient {
  gradient = pen.create_linear_gradient(0, top, 0, bottom)
  for i, color in colors {
    gradient.add_color_stop(F64(i) / F64(colors.size - 1), color)
  }

  gradient
}

fn paint_sun(pen: Pen, center: Point) {
  glow = pen.create_radial_gradient(center.x, center.y, 10, center.x, center.y, 170)
  glow.add_color_stop(0, "rgb(255 226 170 / 0.7)")
  glow.add_color_stop(1, "rgb(255 226 170 / 0)")
  pen.fill_style = glow
  pen.fill_rect(center.x - 170.0, center.y - 170.0, 340, 340)
  disc(pen, center, 21.0, "#fff3d6")
}

fn hills(stage: Extent, height: F64, phase: F64) -> List<Point> {
  foot = waterline(stage) + 1.0
  ridge = List.filled_by(121, i => {
    x = stage.width * F64(i) / 120.0
    rise = 0.5 + 0.28 * (x / 150.0 + phase).sin() + 0.17 * (x / 67.0 + phase * 2.0).sin().abs()
    xy(x, foot - height * (rise + 0.04 * (x / 19.0).sin()))
  })

  ridge + [xy(stage.width, foot), xy(0.0, foot)]
}

fn paint_sunbeams(pen: Pen, stage: Extent, seconds: F64) {
  (top, bottom) = (waterline(stage), stage.height * 0.95)
  pen.fill_style = fading(pen, top, bottom, ["rgb(255 240 200 / 0.06)", "rgb(255 240 200 / 0)"])
  for beam in 0..9 {
    x = stage.width * (0.15 + F64(beam) * 0.11) + 18.0 * (seconds * 0.25 + F64(beam) * 2.0).sin()
    width = 30.0 + 20.0 * scatter(beam, 0)
    pen.begin_path()
    pen.move_to(x, top)
    pen.line_to(x + width, top)
    pen.line_to(x + width * 2.4 - 170.0, bottom)
    pen.line_to(x - 170.0, bottom)
    pen.fill()
  }
}

// This goes over the island, so that its lower layers look to be under water. The waterline
// breaks off around any of the `labels` that it would strike through.
pub fn paint_surface(pen: Pen, stage: Extent, seconds: F64, labels: [Area]) {
  surface = waterline(stage)
  wash(pen, stage, surface, stage.height, ["rgb(20 110 125 / 0.22)", "rgb(10 34 44 / 0)"])
  ripple = List.filled_by(161, i => {
    x = stage.width * F64(i) / 160.0
    xy(x, surface + 0.8 * (x / 27.0 - seconds * 1.3).sin() + 0.5 * (x / 11.0 + seconds).sin())
  })

  struck = labels.filter(label => label.top < surface < label.bottom)
  from = struck.min_by(label => label.left)?.left else F64.infinity()
  to = struck.max_by(label => label.right)?.right else F64.infinity()
  for part in [ripple.filter(it => it.x < from - 3.0), ripple.filter(it => it.x > to)] {
    line(pen, part, "rgb(255 240 210 / 0.75)", width: 1.5)
  }
}

// The clubhouse stands for as long as there's anyone to hold it up.
pub fn paint_clubhouse(pen: Pen, outline: Hull) {
  size = (outline.width / 520.0).clamp(0.5, 1.1)
  paint_hut(pen, outline.at(0.42, 0.0), size * 0.62)
  paint_hut(pen, outline.at(0.1, 0.0), size)
}

fn paint_hut(pen: Pen, foot: Point, size: F64) {
  pen.save()
  pen.translate(foot.x, foot.y + 4.0)
  pen.scale(size, size)
  shape(pen, [xy(-31.0, 0.0), xy(-29.0, -36.0), xy(29.0, -36.0), xy(31.0, 0.0)], "#6f4e33")
  shape(pen, [xy(-7.0, 0.0), xy(-7.0, -23.0), xy(7.0, -23.0), xy(7.0, 0.0)], "#ffd98a")
  shape(pen, [xy(-44.0, -28.0), xy(0.0, -72.0), xy(44.0, -28.0)], "#a97c45")
  shape(pen, [xy(12.0, -28.0), xy(0.0, -72.0), xy(44.0, -28.0)], "#d2a45f")
  line(pen, [xy(0.0, -70.0), xy(0.0, -98.0)], "#5b4029", width: 2.0)
  shape(pen, [xy(1.0, -98.0), xy(27.0, -91.0), xy(1.0, -84.0)], inks.ink)
  pen.restore()
}
