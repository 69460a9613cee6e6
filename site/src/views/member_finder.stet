import text_search
import widgets/combobox { Combobox }
import ../records
import ../rules/names { tidy }
import ../spotlight

const most_matches = 8

pub view MemberFinder() {
  var query = ""
  live typed = tidy(@query)
  live named = records.club.roll.find(@query).map(person => copy person.name)

  // Whoever has just that name comes first, since typing more couldn't bring them into the list.
  live matches = records.history.people
    .filter(person => @named == person.name or text_search.contains(person.name, @typed))
    .sorted_by(person => @named != person.name)

  <Combobox
    aria-label="Find a member"
    placeholder="Find someone's reed"
    mode={:auto_highlight}
    no_options="Nobody has that name."
    text={@query}
    options={@matches[..min(@matches.size, most_matches)]}
    on.input={@query = value}
    on.pick={
      spotlight.seek(value)
      @query = ""
    }
  >
    view row(person) { {person.name} }
  </Combobox>
}
