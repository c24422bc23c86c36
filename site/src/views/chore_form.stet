// The dialog for adding a chore or changing one.
import icons { Icon }
import unicode
import widgets/dialog
import ../rules/chore { Chore, Kind, Minutes, Picture }
import ../rules/entry { Entry }
import ../rules/links
import ../rules/units { Watts }
import ../state
import ./hours_field { HoursField }
import ./pictures
import ./words

// `entry` is none for a new chore.
pub view ChoreForm(entry: Entry?, on.close) {
  var name: Text = entry?.chore.name else ""
  var picture = entry?.chore.picture else Picture.plug
  var kind = entry?.chore.kind else Kind.need
  var typed_watts: Watts? = entry?.chore.watts
  var typed_minutes: Minutes? = entry?.chore.minutes
  var typed_per_guest: Minutes? = entry?.chore.minutes_per_guest else 0
  var is_cycle = entry?.chore.is_cycle else false
  var hours = hours_field.range_of(entry?.chore.window else units.daytime)
  var by_hand: Text = entry?.chore.by_hand else ""
  var after: Int? = entry?.chore.after
  var problem = ""

  // The numbers are read from named fields, so that one which is out of range is told the range.
  fn save(watts: Watts?, minutes: Minutes?, minutes_per_guest: Minutes?) {
    filled = Chore {
      name: chore.Name.of(unicode.trim(@name)) else return refuse("Give the chore a name."),
      picture: @picture,
      kind: @kind,
      watts: watts else return refuse("Say how many watts it draws."),
      minutes: minutes else 0,
      minutes_per_guest: minutes_per_guest else 0,
      is_cycle: @is_cycle,
      window: hours_field.span_of(@hours),
      by_hand: unicode.trim(@by_hand),
      after: @after,
    }

    if filled.minutes_for(1) == 0 { return refuse("Say how many minutes it runs for.") }
    if filled.minutes_for(1) > filled.window.minutes() {
      return refuse("Its hours are too short for it to finish.")
    }

    if links.clash(state.current.entries, entry?.id, filled) is some(clash) {
      return refuse(words.refusal(clash))
    }

    close_if(store(entry?.id, filled))
  }

  fn remove(id: Int, title: Str) {
    close_if(state.change("removing {title}", (lodge, _) => lodge.remove_chore(id)))
  }

  fn refuse(why: Str) { @problem = why }

  fn close_if(is_made: Bool) {
    if is_made {
      on.close()
    } else {
      refuse("This chore has been switched on or removed in the meantime.")
    }
  }

  title = if entry is none { "Add a chore" } else { "Edit the chore" }

  // A stray tap outside mustn't throw away a half-filled form.
  <dialog.AlertDialog role="dialog" aria-label={title} on.close={on.close()}>
    <form on.submit={save(form)}>
      <h2>{title}</h2>
      <div class="fields">
        <label>"Name" <input autofocus maxlength="40" value={edit @name}/></label>
        <label>
          "Group"
          <select value={edit @kind}>
            for choice in Kind.all { <option value={choice.name}>{choice.label}</option> }
          </select>
        </label>
      </div>
      <PicturePicker picture={edit @picture}/>
      <div class="fields">
        <label>"Watts" <input name="watts" inputmode="numeric" value={edit @typed_watts}/></label>
        <label>
          "Minutes a day" <input name="minutes" inputmode="numeric" value={edit @typed_minutes}/>
        </label>
        <label>
          "Minutes more a guest"
          <input name="minutes_per_guest" inputmode="numeric" value={edit @typed_per_guest}/>
        </label>
      </div>
      if @typed_watts is some(draw) and draw > state.current.system.spare_watts() {
        <p class="alert warning">
          "The system has only {words.watts(state.current.system.spare_watts())} to give, so this will never be prompted."
        </p>
      }
      <HoursField label="May run" hours={edit @hours} until={units.bedtime}/>
      <FirstPicker id={entry?.id} after={edit @after}/>
      <label>
        <input type="checkbox" role="switch" checked={edit @is_cycle}/>
        "It’s a cycle that can’t be interrupted"
      </label>
      <label>
        "How to do it by hand"
        <input maxlength="80" placeholder="Leave empty if there’s no way" value={edit @by_hand}/>
      </label>
      if not @problem.is_empty() { <p class="alert danger" role="alert">{@problem}</p> }
      <footer>
        if entry is some(saved) {
          <button type="button" class="ghost remove" on.click={remove(saved.id, saved.chore.name)}>
            <Icon name={icons.trash_2}/>"Remove"
          </button>
        }
        <button type="button" on.click={on.close()}>"Cancel"</button>
        <button class="primary">"Save"</button>
      </footer>
    </form>
  </dialog.AlertDialog>
}

fn store(id: Int?, filled: Chore) -> Bool {
  match id {
    some(known) =>
      state.change("editing {filled.name}", (lodge, _) => lodge.edit_chore(known, filled))
    none => state.change("adding {filled.name}", (lodge, _) => lodge.add_chore(filled))
  }
}

view FirstPicker(id: Int?, edit after: Int?) {
  entries = state.current.entries
  choices = links.choices(entries, id)
  followers = links.followers(entries, id).map(entry => entry.chore.name)

  <label>
    "Only after"
    <select value={edit @after} disabled={not followers.is_empty() and @after is none}>
      <option value=""></option>
      for first in choices { <option value="{first.id}">{first.chore.name}</option> }
      // Another tab may change the list while the form is open.
      if @after is some(named) and not choices.any(first => first.id == named) {
        <option value="{named}">"A chore that it can no longer follow"</option>
      }
    </select>
  </label>
  if not followers.is_empty() {
    <small class="hint">
      "It’s followed by {followers.join(" and ")}, so it can’t follow another chore."
    </small>
  }
}

view PicturePicker(edit picture: Picture) {
  <div class="pictures" role="group" aria-label="Picture">
    for choice in Picture.all {
      <button
        type="button"
        class="icon"
        aria-label={choice.name}
        aria-pressed={choice == @picture}
        on.click={@picture = choice}
      >
        <Icon name={pictures.icon(choice)}/>
      </button>
    }
  </div>
}
