// The family's list of chores, in groups by how much they matter.
import icons { Icon }
import extra/sortable
import widgets/toasts
import ../rules/chore { Chore, Kind }
import ../rules/entry { Entry }
import ../rules/links
import ../state
import ./chore_form { ChoreForm }
import ./pictures { Emblem }
import ./words
import ../rules/units

type Form = closed | adding | editing(Entry)

table promise(kind: Kind) -> Str {
  :water    => "Always ready before any guest extra begins."
  :need     => "Done by hand on a poor day, if there’s a way."
  :extra    => "Only after the water, and only from spare power."
  :can_wait => "Only from spare power, or else another day."
}

fn move(moved: sortable.Move<Int>) {
  (id, kind, before) = (moved.id, Kind.all[moved.to.list], moved.before)
  entries = state.current.entries
  entry = entries.first_where(other => other.id == id) else return
  if links.clash(entries, id, Chore { ..entry.chore, kind }) is some(clash) {
    toasts.show(words.refusal(clash), kind: :warning)
    return
  }

  state.change("moving a chore", (lodge, _) => lodge.move_chore(id, kind, before))
}

pub view Chores() {
  var form = Form.closed
  live groups =
    Kind.all.map(kind => state.current.entries.filter(entry => entry.chore.kind == kind))
  live board =
    sortable.board(@groups, entry => entry.id, entry => entry.chore.name, on.move: move(value))

  <header class="intro">
    <div>
      <h2>"The lodge’s chores"</h2>
      <p>
        "Drag a chore to another group, or higher up for an earlier turn at the power. Water and needs that can’t be done by hand get the first turn, unless they follow another chore."
      </p>
    </div>
    <button class="primary" on.click={@form = :adding}>
      <Icon name={icons.plus}/>"Add a chore"
    </button>
  </header>
  <div class="groups">
    for index, kind in Kind.all key kind {
      <section class="panel kind-{kind.name}">
        <h2>{kind.label}</h2>
        <p>{promise(kind)}</p>
        <sortable.Column class="column" board={@board} index={index} label={kind.label}>
          view row(entry) {
            <ChoreCard entry={entry} on.open={@form = :editing(entry)}/>
          }
        </sortable.Column>
      </section>
    }
  </div>
  match @form {
    :closed => {}
    :adding => <ChoreForm key="new" entry={none} on.close={@form = :closed}/>
    :editing(entry) => <ChoreForm key={entry.id} entry={entry} on.close={@form = :closed}/>
  }
}

fn length(chore: Chore) -> Text {
  per_guest = "{words.duration(chore.minutes_per_guest)} a guest"
  if chore.minutes_per_guest == 0 { return words.duration(chore.minutes) }
  if chore.minutes == 0 { per_guest } else { "{words.duration(chore.minutes)} + {per_guest}" }
}

view ChoreCard(entry: Entry, on.open) {
  chore = entry.chore

  <div class="item chore">
    <Emblem chore={chore}/>
    <div>
      <b>{chore.name}</b>
      <small>"{words.watts(chore.watts)} · {length(chore)}"</small>
      <span class="tags">
        if entry.is_on() {
          <span class="badge success">"On now, so it can’t be edited"</span>
        }
        if entry.was_put_off { <span class="badge warning">"Put off last time"</span> }
        if links.first_of(state.current.entries, chore) is some(first) {
          <span class="badge first">"After {first.chore.name}"</span>
        }
        if chore.is_cycle { <span class="badge">"Uninterruptible"</span> }
        if chore.window != units.daytime { <span class="badge">{words.span(chore.window)}</span> }
        if chore.can_be_done_by_hand() { <span class="badge">"Or by hand"</span> }
      </span>
    </div>
    <button
      class="ghost icon"
      aria-label="Edit {chore.name}"
      disabled={entry.is_on()}
      on.click={on.open()}
    >
      <Icon name={icons.pencil}/>
    </button>
  </div>
}
