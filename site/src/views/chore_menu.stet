// The less usual things to do with a chore today.
import icons { Icon }
import widgets/menus
import ../rules/booking { Job }
import ../state

pub fn finish(job: Job) {
  id = job.id
  state.change("finishing {job.chore.name}", lodge => lodge.finish(id))
}

fn skip(job: Job) {
  id = job.id
  state.change("skipping {job.chore.name}", lodge => lodge.set_skipped(id, true))
}

pub view ChoreMenu(job: Job) {
  <menus.Menu class="ghost icon" aria-label="More for {job.chore.name}">
    view label() { <Icon name={icons.ellipsis}/> }
    <menus.MenuItem on.click={finish(job)}>
      if job.is_on { "It finished early, and is off" } else { "Mark as done" }
    </menus.MenuItem>
    if not job.is_on and job.chore.kind != :water {
      <menus.MenuItem on.click={skip(job)}>"Skip today"</menus.MenuItem>
    }
  </menus.Menu>
}
