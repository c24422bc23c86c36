// The less usual things to do with a chore today.
import icons { Icon }
import widgets/menus
import widgets/toasts
import ../rules/booking { Job }
import ../state

pub fn finish(job: Job) {
  id = job.id
  state.change("finishing {job.chore.name}", (lodge, _) => lodge.finish(id))
}

pub fn break_off(job: Job) {
  id = job.id
  state.change("breaking off {job.chore.name}", (lodge, _) => lodge.break_off(id))
}

fn pause(job: Job) {
  id = job.id
  state.change("pausing {job.chore.name}", (lodge, _) => lodge.switch_off(id))
}

fn skip(job: Job) {
  id = job.id
  state.change("skipping {job.chore.name}", (lodge, _) => lodge.set_skipped(id, true))
}

fn bring_forward(job: Job) {
  id = job.id
  label = "bringing forward {job.chore.name}"
  if not state.change(label, (lodge, _) => lodge.bring_forward(id), kind: :revision) {
    toasts.show(
      "{job.chore.name} can’t start yet without breaking one of the lodge’s rules or its own hours."
    )
  }
}

pub view ChoreMenu(job: Job, is_later: Bool = false) {
  <menus.Menu class="ghost icon" aria-label="More for {job.chore.name}">
    view label() { <Icon name={icons.ellipsis}/> }
    if is_later {
      <menus.MenuItem on.click={bring_forward(job)}>"Do it now instead"</menus.MenuItem>
    }
    if job.is_on and job.chore.is_cycle {
      <menus.MenuItem on.click={break_off(job)}>"It broke off"</menus.MenuItem>
    } else if job.is_on {
      <menus.MenuItem on.click={pause(job)}>"Pause, it’s off now"</menus.MenuItem>
    }
    <menus.MenuItem on.click={finish(job)}>
      if job.is_on { "It finished early, and is off" } else { "Mark as done" }
    </menus.MenuItem>
    if not job.is_on and job.chore.kind != :water {
      <menus.MenuItem on.click={skip(job)}>"Skip today"</menus.MenuItem>
    }
  </menus.Menu>
}
