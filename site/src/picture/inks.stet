// The pictures' colors. style.css has the same `deep`, `ink`, `muted` and `founders`.
import ../rules/days { Day, day_of, days_per_year }
import ../rules/history { Intake }
import ./geometry { mix }

pub const deep = "#0a222c"
pub const ink = "#f4efe2"
pub const muted = "#a9c3c6"
pub const founders = "#ff8a50"
pub const sides: [Str; 2] = ["#ffd166", "#7fd8ff"]

// A layer's color, as a hue, a saturation and a lightness.
pub data Dye { hue: F64, saturation: F64, lightness: F64 }

pub fn Dye.color(self, lighter: F64 = 0.0, opacity: F64 = 1.0) -> Text {
  "hsl({@hue.round()} {@saturation.round()}% {(@lightness + lighter).round()}% / {opacity})"
}

// A layer is laid green, and as of `day` it has dried toward straw and then brown. Every other year
// or decade is darker, so that neighbors can be told apart. The founders are always orange.
pub fn dye_of(intake: Intake, day: Day) -> Dye {
  (laid, place) = match intake {
    :founders => return Dye { hue: 20.0, saturation: 100.0, lightness: 66.0 }
    :year(year) => (day_of(year), year)
    :decade(first) => (day_of(first + 5), first / 10)
  }

  age = max(F64(Int(day) - laid) / days_per_year, 0.0)
  (green, bright) = ((-age / 5.0).exp(), (-age / 25.0).exp())
  Dye {
    hue: mix(34.0, 104.0, green),
    saturation: mix(30.0, 68.0, bright) - 22.0 * green,
    lightness: mix(44.0, 62.0, bright) + (if place % 2 == 0 { 5.0 } else { -7.0 }),
  }
}
