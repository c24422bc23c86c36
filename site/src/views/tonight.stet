// Whether the battery will see the lamps through the night.
import icons { Icon }
import ../rules/guide { Guide }
import ./words

pub view Tonight(guide: Guide) {
  <section class="tonight" class.short={not guide.has_reserve()} aria-label="Tonight">
    <Icon name={if guide.has_reserve() { icons.lamp_ceiling } else { icons.triangle_alert }}/>
    <div>
      <h2>
        if guide.has_reserve() {
          "Tonight’s lamps are covered"
        } else {
          "Tonight’s lamps will run short"
        }
      </h2>
      <p>{explanation(guide)}</p>
    </div>
    <dl>
      <div><dt>"At dusk"</dt><dd>"{guide.percent_at_dusk()}%"</dd></div>
      <div><dt>"Reserve"</dt><dd>"{guide.reserve_percent()}%"</dd></div>
    </dl>
  </section>
}

fn explanation(guide: Guide) -> Text {
  outlook = guide.plan.outlook
  wanted = words.duration(outlook.system.lamp_hours * 60)
  if guide.has_reserve() {
    return "{wanted} of light, with {words.energy(guide.charge_at_dusk() - outlook.reserve())} to spare."
  }

  minutes = outlook.system.lamp_minutes(outlook.guests, guide.charge_at_dusk())
  light = if minutes == 0 {
    "Nothing is left for them"
  } else {
    "Only {words.duration(minutes)} of the usual {wanted}"
  }

  "{light}. Have candles ready."
}
