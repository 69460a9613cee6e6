// A picture of the island to put in a newsletter or an invitation.
import browser
import widgets/toasts
import ./picture/geometry { Extent, Point, xy }
import ./picture/inks
import ./picture/island_picture { paint_island }
import ./picture/pen { Pen, sized_pen, write }
import ./picture/weave { weave_on }
import ./records
import ./rules/days { date_of }
import ./voyage
import ./words

const card = Extent { width: 1200.0, height: 675.0 }

// The caption is written through a port, so that a test can read its words.
pub port Caption {
  write(pen: Pen, text: Str, at: Point, color: Str)
}

pub data PaintedCaption {}

pub PaintedCaption is Caption {
  fn write(self, pen: Pen, text: Str, at: Point, color: Str) {
    write(pen, text, at, color, max_width: card.width - 80.0)
  }
}

pub action save() {
  skip if running

  canvas = document.create_element("canvas")
  pen = sized_pen(canvas, card, 2.0) else return
  woven = weave_on(records.history, voyage.day, card, voyage.most_members)
  paint_island(pen, card, voyage.day, woven, 0.0)
  paint_caption(pen)

  name = "{records.club.title()} {date_of(voyage.day)}.png"
  if await canvas.blob("image/png") is some(picture) {
    Files.download(File([picture], name, type: "image/png"))
  } else {
    toasts.show("This browser couldn't make the picture.", kind: :error)
  }
}

fn paint_caption(pen: Pen) {
  pen.font = "36px Palatino, Georgia, serif"
  Caption.write(pen, records.club.title(), xy(40.0, 52.0), inks.ink)
  pen.font = "16px system-ui, sans-serif"
  Caption.write(
    pen,
    "{words.long_date(voyage.day)} · {words.headcount(voyage.census, voyage.is_in_doubt)}",
    xy(40.0, 90.0),
    inks.ink,
  )
  legend = "Each reed is a member, and each layer a year's newcomers."
  write(pen, legend, xy(40.0, card.height - 32.0), inks.muted)
}
