// The dialog for adding many people at once.
import locale
import uploads { DropZone, FileButton }
import widgets/dialog { AlertDialog }
import widgets/toasts
import ../records
import ../rules/club { Club, Details }
import ../rules/sheet/later_dates { UnreadColumn }
import ../rules/sheet/reading { Heading, Problem, read_sheet }
import ../rules/written_date { DateOrder }
import ../words
import ./date_entry { local_order }

const most_problems_shown = 4

// This is outside the view, so that closing the dialog by accident loses no corrections.
var text = ""

pub view SheetImport(on.close) {
  var order = local_order()

  // Real people are never mixed in with the made-up ones.
  live base = if records.club.is_sample { Club {} } else { records.club }
  live reading = read_sheet(@text, @order, @base.roll, records.today)
  live restores = @reading.restores(@base)

  // One bad row stops them all, since it may mean that days and months are swapped in the rest.
  live is_ready = (@reading.added > 0 or @restores) and @reading.problems.is_empty()
  live new_rows = @reading.added.with_noun("row", "rows")

  action open_files(files: List<File>) {
    restart if running

    var sheets = List<Text>()
    for file in files {
      contents = await Files.read_text(file) else {
        advice = "Save {Files.name(file)} as CSV UTF-8, or paste its cells."
        toasts.show("That file couldn't be read. {advice}", kind: :error)
        return
      }

      sheets.push(contents)
    }

    if not sheets.is_empty() { @text = sheets.join("\n") }
  }

  fn add_rows() {
    done = if @reading.added > 0 { "Added {@new_rows}." } else { "Restored the club." }
    if not records.club.is_sample {
      records.add_sheet(@text, @order)
    } else if not await records.replace_club(@reading.applied_to(@base)) {
      return
    }

    toasts.show(done)
    @text = ""
    await on.close()
  }

  <AlertDialog class="import" aria-labelledby="import-title" on.close={on.close()}>
    <form on.submit={await add_rows()}>
      <h2 id="import-title">"Import a spreadsheet"</h2>
      <p class="muted">
        "Paste three columns: name, joined and left. Leave the last blank for a current member, and "
        "give someone who rejoined a row for each time. A date can be a month or a year, and a "
        "leaving can be “unknown”."
        if records.club.is_sample { " These will replace the sample club." }
      </p>
      <DropZone class="stack" on.files={open_files(value)}>
        <textarea
          aria-label="Rows"
          wrap="off"
          placeholder="Ann Lee, 1987-04-03, 2001-09-30\nBo Marsh, 12 May 1990,\nCy Hale, 1980, unknown"
          value={edit @text}
        ></textarea>
        <FileButton accept=".csv,.tsv,.txt" multiple={false} on.files={open_files(value)}>
          "Open a CSV file"
        </FileButton>
      </DropZone>
      <label>
        "3/4/1987 means"
        <select value={edit @order}>
          for choice in DateOrder.all { <option value={choice.name}>{choice.label}</option> }
        </select>
      </label>
      if not @reading.problems.is_empty() { <Problems problems={@reading.problems}/> }
      if not @reading.unread.is_empty() {
        <p class="unread alert warning" role="status">{not_reading(@reading.unread)}</p>
      }
      if not @reading.rejoining.is_empty() { <Rejoiners names={@reading.rejoining}/> }
      if not @reading.headings.is_empty() { <p role="status">{skipping(@reading.headings)}</p> }
      if @restores {
        <p role="status">{restoring(@reading.details)}</p>
      } else if @reading.detail_rows > 0 {
        <p role="status">"This club has members, so it keeps its own name and founders' date."</p>
      }
      if @reading.repeated > 0 {
        <p role="status">
          "Skipping {@reading.repeated.with_noun("row", "rows")} already entered."
        </p>
      }
      <footer>
        <button type="button" on.click={on.close()}>"Cancel"</button>
        <button class="primary" disabled={not @is_ready}>
          if not @is_ready {
            "Add rows"
          } else if @reading.added > 0 {
            "Add {@new_rows}"
          } else {
            "Restore the club"
          }
        </button>
      </footer>
    </form>
  </AlertDialog>
}

view Problems(problems: [Problem]) {
  <ul class="problems danger" aria-live="polite">
    for i, problem in problems key i {
      if i < most_problems_shown { <li>{explanation(problem)}</li> }
    }
    if problems.size > most_problems_shown {
      <li>"And {problems.size - most_problems_shown} more."</li>
    }
  </ul>
}

view Rejoiners(names: [Text]) {
  <p role="status">
    "{names.size.with_noun("person", "people")} will have more than one spell, and so will count as "
    "rejoining. If a row is someone else's, add an initial or a nickname."
  </p>
  <ul class="rejoiners" aria-label="Who will count as rejoining" tabindex="0">
    for name in names { <li>{name}</li> }
  </ul>
}

fn skipping(headings: [Heading]) -> Text {
  places =
    headings.map(it => "line {it.line}" + if it.name.is_empty() { "" } else { " (“{it.name}”)" })
  "Skipping {headings.size.with_noun("heading", "headings")}: {locale.list(places)}."
}

fn not_reading(columns: [UnreadColumn]) -> Text {
  places = locale.list(
    columns.map(it => "{it.number}" + if it.title.is_empty() { "" } else { " (“{it.title}”)" })
  )
  subject = if columns.size == 1 { "Column {places} has" } else { "Columns {places} have" }
  "{subject} dates, but won't be read. "
    + "If any is a leaving or a return, put leavings third, and give each return its own row."
}

fn restoring(details: Details) -> Text {
  name = if details.name.is_empty() { "have no name" } else { "be called “{details.name}”" }
  day = details.founders_by.map(it => words.long_date(it)) else "the very first day"
  "The club will {name}, and its founders had all joined by {day}."
}

fn explanation(problem: Problem) -> Text {
  reason = match problem.fault {
    :broken_quotes => "A quotation mark or a line break is out of place."
    :bad_title(:third(title)) => {
      "The third column is for leaving dates, but is headed “{title}”. Move it, or head it “Left”."
    }
    :bad_title(:later(title)) => {
      "“{title}” wouldn't be read. Put leaving dates third, and give each return its own row."
    }
    :not_a_date(cell) => words.not_a_date(cell)
    :not_a_full_date(cell) => "“{cell}” isn't a full date, such as 1987-04-03."
    :two_names(first, second) => "The club is called both “{first}” and “{second}”. Keep one."
    :two_founders_dates(first, second) => {
      "The founders' date is both {words.short_date(first)} and {words.short_date(second)}. Keep one."
    }
    :other_leaving(clash) => {
      "{words.advice(:overlap(clash))} To change that leaving, correct their record instead, and "
        + "remove this row. If it's someone else, add an initial."
    }
    :refused(:joins_in_future) => "{words.advice(:joins_in_future)} Correct it, or remove the row."
    :refused(:overlap(clash)) => {
      "{words.advice(:overlap(clash))} Correct the overlap, or add an initial if it's someone else."
    }
    :refused(mistake) => words.advice(mistake)
  }

  whose = if problem.name.is_empty() { "" } else { ", {problem.name}" }
  "Line {problem.line}{whose}: {reason}"
}
