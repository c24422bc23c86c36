// A report changes much of the page, and on a phone the plan is above the controls that gave it.
// This keeps those controls where they are on the screen, so that the next tap finds them.
import browser
import page

// This is where style.css puts the page in one column.
const one_column = "(max-width: 62rem)"

// This makes up for a plan that has shrunk by more than the page can scroll.
var gap = 0.0

// This is none once they've gone, as they do if the day turns out to be over.
fn controls_top() -> F64? { page.rect(".controls")?.y }

// Call this just before a change. Once that's drawn, the page scrolls by as much as it has moved
// the controls.
pub action hold_controls() {
  overlap if running

  if not Window.matches_media(one_column) { return }
  was = controls_top() else return
  @gap = 0.0
  await next_draw()
  window.scroll_by(0, (controls_top() else return) - was)
  @gap = max(0.0, was - (controls_top() else return))
}

// The panel that has the controls. Any gap above it lasts while `is_held`, and until the family
// goes to another screen.
pub view SteadyPanel(label: Str, is_held: Bool, children: view()) {
  <section
    class="panel"
    class.steady={is_held}
    aria-label={label}
    style.margin-top="{if is_held { @gap } else { 0.0 }}px"
    on.mount={@gap = 0.0}
  >
    children()
  </section>
}
