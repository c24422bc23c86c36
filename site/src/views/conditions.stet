// The three things that the family reports: the sky, the battery and the guests.
import icons { Icon }
import ../rules/sun { Sky }
import ../rules/units { Guests, Percent }
import ./number_field { NumberField }

table sky_icon(sky: Sky) -> icons.Drawing {
  :clear    => icons.sun
  :clouding => icons.sun_dim
  :patchy   => icons.cloud_sun
  :overcast => icons.cloudy
  :storm    => icons.cloud_rain
}

pub view SkyPicker(sky: Sky, on.pick: Sky) {
  <fieldset class="condition">
    <legend>"Sky"</legend>
    <div class="skies">
      for choice in Sky.all {
        <button
          type="button"
          aria-pressed={choice == sky}
          on.click={if choice != sky { on.pick(choice) }}
        >
          <Icon name={sky_icon(choice)}/>{choice.label}
        </button>
      }
    </div>
  </fieldset>
}

pub view GuestCounter(guests: Guests, on.change: Guests) {
  <fieldset class="condition">
    <legend>"Guests tonight"</legend>
    <div class="counter">
      <button
        type="button"
        aria-label="One guest fewer"
        disabled={guests == 0}
        on.click={on.change(guests - 1)}
      >
        <Icon name={icons.minus}/>
      </button>
      <NumberField label="Guests" number={guests} on.change={on.change(value)}/>
      <button
        type="button"
        aria-label="One guest more"
        disabled={guests == units.max_guests}
        on.click={on.change(guests + 1)}
      >
        <Icon name={icons.plus}/>
      </button>
    </div>
  </fieldset>
}

// `on.slide` hears each move of the thumb, and `on.change` hears where it's let go.
pub view BatterySlider(label: Str, percent: Percent, on.slide: Percent, on.change: Percent) {
  <fieldset class="condition">
    <legend>{label}</legend>
    <div class="reading">
      <input
        type="range"
        aria-label="Battery reading"
        min="0"
        max="100"
        value={percent}
        on.input={on.slide(value)}
        on.change={on.change(value)}
      />
      <output>"{percent}%"</output>
    </div>
  </fieldset>
}
