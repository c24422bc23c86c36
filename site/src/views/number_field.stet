// A field for a whole number that's saved at once, with no form around it.
import json { Json }
import widgets/toasts

// Outside a form, a field for a T says only "This isn't valid". So this one takes any Int, and
// reads it as a T, which fails with the message that has T's range.
pub view NumberField<T: Json + Shown + Copy + Owned>(label: Str, number: T, on.change: T) {
  fn enter(typed: Int?) {
    text = json.encode(typed else return)
    checked = json.decode<T>(text) catch e {
      return toasts.show("{label}: {e.reason}", kind: :error)
    }

    on.change(checked)
  }

  <input
    aria-label={label}
    inputmode="numeric"
    value={"{number}".to_int()}
    on.change={enter(value)}
  />
}
