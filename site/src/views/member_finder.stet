import text_search
import widgets/combobox { Combobox }
import ../records
import ../spotlight

const most_matches = 8

pub view MemberFinder() {
  var query = ""
  live matches =
    records.history.people.filter(person => text_search.contains(person.name, @query.trim()))

  <Combobox
    aria-label="Find a member"
    placeholder="Find someone's reed"
    mode={:auto_highlight}
    no_options="Nobody has that name."
    text={@query}
    options={@matches[..min(@matches.size, most_matches)]}
    on.input={@query = value}
    on.pick={
      spotlight.seek(value)
      @query = ""
    }
  >
    view row(person) { {person.name} }
  </Combobox>
}
