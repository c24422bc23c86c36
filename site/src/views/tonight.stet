// Whether the battery will see the lamps through the night.
import icons { Icon }
import ../rules/guide { Guide }
import ../rules/night { Night }
import ./words
import ../rules/units

pub view Tonight(guide: Guide) {
  // A practice day may stop at dusk.
  is_evening = if guide.day.is_practice { guide.day.now > units.dusk } else { guide.is_night() }

  if is_evening { <FromNow night={guide.night}/> } else { <FromDusk night={guide.night}/> }
}

view FromDusk(night: Night) {
  wanted = words.duration(night.minutes_wanted())
  explanation = if night.is_covered() {
    "{wanted} of light, with {words.energy(night.spare())} to spare."
  } else {
    shortage(night, "the usual {wanted}")
  }

  <Verdict is_covered={night.is_covered()} explanation={explanation}>
    <dl>
      <div><dt>"At dusk"</dt><dd>"{night.percent()}%"</dd></div>
      <div><dt>"Reserve"</dt><dd>"{night.percent_needed()}%"</dd></div>
      <SetAside night={night}/>
    </dl>
  </Verdict>
}

view FromNow(night: Night) {
  (wanted, spare) = (words.duration(night.minutes_wanted()), words.energy(night.spare()))
  are_hours_up = night.minutes_wanted() == 0
  explanation: Text = match (night.is_covered(), are_hours_up) {
    (true, false) => "{wanted} of light to come, with {spare} to spare."
    (true, true) => "Their hours are up, with {spare} to spare."
    (false, false) => shortage(night, "the remaining {wanted}")
    (false, true) => "The lamps’ hours are up, but there’s too little for what’s always on."
  }

  <Verdict is_covered={night.is_covered()} are_hours_up={are_hours_up} explanation={explanation}>
    <dl>
      <div>
        <dt>"Battery now"</dt>
        <dd>"{night.percent()}% "<small>{words.energy(night.charge)}</small></dd>
      </div>
      <div>
        <dt>"Still needed"</dt>
        <dd>"{night.percent_needed()}% "<small>{words.energy(night.needed())}</small></dd>
      </div>
      <SetAside night={night}/>
    </dl>
  </Verdict>
}

view SetAside(night: Night) {
  if night.set_aside == 0 { return }

  <div><dt>"Set aside for chores"</dt><dd>{words.energy(night.set_aside)}</dd></div>
}

view Verdict(is_covered: Bool, explanation: Str, children: view(), are_hours_up: Bool = false) {
  <section class="tonight" class.short={not is_covered} aria-label="Tonight">
    <Icon name={if is_covered { icons.lamp_ceiling } else { icons.triangle_alert }}/>
    <div><h2>{headline(is_covered, are_hours_up)}</h2><p>{explanation}</p></div>
    children()
  </section>
}

table headline(is_covered: Bool, are_hours_up: Bool) -> Str {
  true  | _     => "Tonight’s lamps are covered"
  false | false => "Tonight’s lamps will run short"
  false | true  => "The battery will reach its floor before dawn"
}

fn shortage(night: Night, wanted: Str) -> Text {
  minutes = night.lamp_minutes()
  light = if minutes == 0 {
    "Nothing is left for them"
  } else {
    "Only {words.duration(minutes)} of {wanted}"
  }

  "{light}. Have candles ready."
}
