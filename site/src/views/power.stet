// The lodge's power system, and how the night's reserve follows from it. Each field saves itself.
import json { Json }
import widgets/toasts
import ../rules/system { System }
import ../rules/units { Guests }
import ../state
import ./hours_field { HoursField }
import ./morning
import ./number_field { NumberField }
import ./words

fn save(changed: System) {
  if changed == state.current.system { return }
  if not state.change("the change to the power system", (lodge, _) => lodge.set_system(changed)) {
    toasts.show(
      "That wasn’t saved, since what’s on now would be over the watt limit.",
      kind: :error,
    )
  }
}

pub view Power() {
  live saved = state.current.system

  <header class="intro">
    <div>
      <h2>"The power system"</h2>
      <p>
        "Copy these from the labels on the panels, the battery and the inverter. Each is saved as you go."
      </p>
    </div>
  </header>
  <div class="parts">
    <Panels saved={@saved}/>
    <Battery saved={@saved}/>
    <Lamps saved={@saved}/>
    <Reserve saved={@saved} guests={state.current.day?.guests() else morning.morning.guests}/>
  </div>
}

view Setting<T: Json + Shown + Copy + Owned>(label: Str, number: T, on.change: T) {
  <label>{label}<NumberField label={label} number={number} on.change={on.change(value)}/></label>
}

view Panels(saved: System) {
  var sunlit = hours_field.range_of(saved.sunlit)

  // This brings the slider back after an Undo, or a change in another tab.
  task follow_saved {
    restart on saved.sunlit

    @sunlit = hours_field.range_of(saved.sunlit)
  }

  <section class="panel stack">
    <h2>"Panels and inverter"</h2>
    <div class="fields">
      <Setting
        label="Panels (W)"
        number={saved.panel_watts}
        on.change={save(System { ..saved, panel_watts: value })}
      />
      <Setting
        label="Watt limit (W)"
        number={saved.watt_limit}
        on.change={save(System { ..saved, watt_limit: value })}
      />
      <Setting
        label="Always on (W)"
        number={saved.standby_watts}
        on.change={save(System { ..saved, standby_watts: value })}
      />
    </div>
    <HoursField
      label="The sun clears the ridges"
      hours={edit @sunlit}
      until={units.dusk}
      on.change={save(System { ..saved, sunlit: hours_field.span_of(@sunlit) })}
    />
  </section>
}

view Battery(saved: System) {
  <section class="panel stack">
    <h2>"Battery bank"</h2>
    <div class="fields">
      <Setting
        label="Capacity (Wh)"
        number={saved.battery_watt_hours}
        on.change={save(System { ..saved, battery_watt_hours: value })}
      />
      <Setting
        label="Floor (%)"
        number={saved.floor_percent}
        on.change={save(System { ..saved, floor_percent: value })}
      />
    </div>
    <small class="muted">
      "Capacity is volts times amp-hours, so 24 V and 150 Ah make 3,600 Wh. The floor is the lowest that the battery should ever go."
    </small>
  </section>
}

view Lamps(saved: System) {
  <section class="panel stack">
    <h2>"Lamps"</h2>
    <div class="fields">
      <Setting
        label="House lamps (W)"
        number={saved.lamp_watts}
        on.change={save(System { ..saved, lamp_watts: value })}
      />
      <Setting
        label="For each guest (W)"
        number={saved.lamp_watts_per_guest}
        on.change={save(System { ..saved, lamp_watts_per_guest: value })}
      />
      <Setting
        label="Hours a night"
        number={saved.lamp_hours}
        on.change={save(System { ..saved, lamp_hours: value })}
      />
    </div>
    <small class="muted">"Count the hours before dawn as well as those after dusk."</small>
  </section>
}

view Reserve(saved: System, guests: Guests) {
  reserve = saved.reserve(guests)

  <section class="panel stack reserve">
    <h2>"The night’s reserve, for {guests.with_noun("guest", "guests")}"</h2>
    <dl>
      <dt>"Lamps, {words.watts(saved.lighting_watts(guests))} for {saved.lamp_hours} h"</dt>
      <dd>{words.energy(saved.lighting(guests))}</dd>
      <dt>"Always on, from dusk to dawn"</dt>
      <dd>{words.energy(saved.night_standby())}</dd>
      <dt>"The battery’s floor"</dt>
      <dd>{words.energy(saved.floor())}</dd>
      <dt class="total">"Needed at dusk, {saved.percent_needed(reserve)}% of the battery"</dt>
      <dd class="total">{words.energy(reserve)}</dd>
    </dl>
    if reserve > saved.capacity() {
      <p class="alert warning">
        "That’s more than the battery holds, so no optional chore can be offered before dusk."
      </p>
    }
  </section>
}
