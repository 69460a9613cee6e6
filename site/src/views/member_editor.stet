// The dialog for correcting or removing one person.
import icons { Icon }
import widgets/dialog { AlertDialog }
import widgets/toasts
import ../records
import ../rules/entry { Mistake, TypedDates }
import ../rules/names { key_of }
import ../rules/person { Person }
import ../rules/written_date { write_when }
import ../words
import ./date_entry { DateEntry, DateHints, local_order }

pub view MemberEditor(person: Person, on.close) {
  var name = person.name
  var spells = person.dates()
    .map(dates => TypedDates { joined: write_when(dates.joined), left: write_when(dates.left) })

  var mistake: Mistake? = none

  fn save() {
    records.correct_member(person, @name, @spells.map(it => it.read(local_order()))) catch refusal {
      @mistake = refusal
      return
    }

    on.close()
  }

  fn erase() {
    records.erase_member(person) catch refusal {
      @mistake = refusal
      return
    }

    toasts.show("Erased {person.name}. Undo will bring them back.")
    on.close()
  }

  <AlertDialog aria-labelledby="editor-title" on.close={on.close()}>
    <form on.submit={save()} on.input={@mistake = none}>
      <h2 id="editor-title">{person.name}</h2>
      <label>"Their name" <input autocomplete="off" value={edit @name}/></label>
      if records.club.roll.find(@name) is some(known) and key_of(@name) != key_of(person.name) {
        <p role="status">{words.rejoining(known.name)}</p>
      }
      for i in 0..@spells.size {
        <div class="spell">
          <DateEntry
            id="joined-{i}"
            label={if i == 0 { "Joined on" } else { "Rejoined on" }}
            text={edit @spells[i].joined}
          />
          <DateEntry id="left-{i}" label="Left on" text={edit @spells[i].left}/>
          <button
            type="button"
            class="ghost icon"
            aria-label="Remove spell {i + 1}"
            disabled={@spells.size == 1}
            on.click={_ = @spells.remove(i)}
          >
            <Icon name={icons.x}/>
          </button>
        </div>
      }
      <DateHints spells={@spells}/>
      <div>
        <button type="button" class="link" on.click={@spells.push(TypedDates {})}>
          "They came back"
        </button>
      </div>
      if @mistake is some(refusal) {
        <p class="alert danger" role="alert">{words.advice(refusal)}</p>
      }
      <footer>
        <button type="button" class="danger erase" on.click={erase()}>"Erase"</button>
        <button type="button" on.click={on.close()}>"Cancel"</button>
        <button class="primary">"Save"</button>
      </footer>
    </form>
  </AlertDialog>
}
