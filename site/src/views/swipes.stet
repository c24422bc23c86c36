// A browser moves a slider to wherever a finger lands on it, even one that's there to scroll. This
// keeps every slider on the page as it was, unless the finger drags sideways.
import browser

// A finger that has moved by fewer pixels than this may yet go either way.
const wobble = 10.0

type Stage = landed | dragging | scrolling

// `value` is what the slider had before the finger landed at `x` and `y`.
data Contact { slider: HTMLInputElement, value: Text, x: F64, y: F64, stage: Stage = :landed }

var contacts = List<Contact>()

// These hear each event before the slider does.
pub fn guard_sliders(page: HTMLElement) {
  page.on_touchstart(event => land(event), capture: true, passive: true)
  page.on_touchmove(event => follow(event), capture: true, passive: true)
  page.on_input(event => hold_back(event), capture: true)
  page.on_touchend(event => lift(event), capture: true)
  page.on_touchcancel(event => lift(event), capture: true)
}

fn contact_for(event: Event) -> Size? {
  slider = try event.target?.as<HTMLInputElement>()
  @contacts.find_where(held => held.slider == slider)
}

fn land(event: TouchEvent) {
  slider = event.target?.as<HTMLInputElement>() else return
  finger = event.target_touches.first() else return
  if slider.type != "range" or contact_for(event) is not none { return }
  @contacts.push(Contact { slider, value: slider.value, x: finger.client_x, y: finger.client_y })
}

fn follow(event: TouchEvent) {
  (index, finger) = (contact_for(event) else return, event.target_touches.first() else return)
  edit held = @contacts[index]
  (across, down) = ((finger.client_x - held.x).abs(), (finger.client_y - held.y).abs())
  if held.stage == :landed and max(across, down) >= wobble {
    held.stage = if across > down { :dragging } else { :scrolling }
  }
}

// With its value put back, the slider has no change to send when the finger lifts.
fn hold_back(event: Event) {
  held = @contacts[contact_for(event) else return]
  if held.stage == :dragging { return }
  event.stop_propagation()
  held.slider.value = held.value
}

fn lift(event: TouchEvent) {
  if not event.target_touches.is_empty() { return }
  held = @contacts.remove(contact_for(event) else return)

  // Otherwise a tap would be passed on as a click of the mouse.
  if held.stage == :landed and event.cancelable { event.prevent_default() }
}
