// A field for a joining or a leaving, which can be typed roughly or picked from a calendar.
import browser
import icons { Icon }
import ../rules/days { date_of }
import ../rules/entry { TypedDates }
import ../rules/written_date { DateOrder, read_typed }
import ../words

// `locale` can't tell us this, since it goes by the page's language, which is always English.
var order = order_in(navigator.language)

pub fn local_order() -> DateOrder { @order }

// A language that puts the year first in figures, as Swedish does, goes by its dates in words.
fn order_in(language: Str) -> DateOrder {
  // The browser refuses a tag that's malformed, such as en-US@posix.
  in_figures = DateTimeFormat(language) catch _ { return :month_first }
  var parts = in_figures.format_to_parts(0)
  if parts[0].type == "year" {
    parts = DateTimeFormat(language, month: "long", day: "numeric").format_to_parts(0)
  }

  first = parts.first_where(part => part.type is "day" | "month")
  if first?.type == "day" { :day_first } else { :month_first }
}

pub view DateEntry(id: HtmlName, label: Str, edit text: Text) {
  live full_date = if read_typed(@text, local_order()) is some(:day(day)) {
    date_of(day)
  } else {
    none
  }

  fn open_calendar() {
    if document.element("#{id}-calendar").as<HTMLInputElement>() is some(field) {
      field.show_picker()
    }
  }

  <div class="date-entry">
    <label>
      {label}
      <input
        id={id}
        autocomplete="off"
        placeholder={if local_order() == :month_first { "mm/dd/yyyy" } else { "dd/mm/yyyy" }}
        value={edit @text}
      />
    </label>
    // The keyboard types the date, so it needn't stop here on its way to the next field.
    <span class="calendar">
      <Icon name={icons.calendar}/>
      <input
        type="date"
        id="{id}-calendar"
        tabindex="-1"
        aria-label="Calendar for “{label}”"
        value={@full_date}
        on.click={open_calendar()}
        on.input={@text = value.map(date => "{date}") else ""}
      />
    </span>
  </div>
}

// Says what can be typed, and how any date that could mean two days will be read.
pub view DateHints(spells: [TypedDates]) {
  <p class="muted date-hints" aria-live="polite">
    "A date can also be a month or a year, such as May 1981 or 1980, and a leaving can be “unknown”."
    for i, text in spells.flat_map(it => [copy it.joined, copy it.left]) key i {
      some(:day(day)) = read_typed(text, local_order()) else continue
      if read_typed(text, :day_first) != read_typed(text, :month_first) {
        " " <strong>"{text.trim()} means {words.long_date(day)}."</strong>
      }
    }
  </p>
}
