// The day from dawn to dusk: the sun and the load, the battery, and a row for each chore.
import ../rules/chore { Kind }
import ../rules/guide { Guide, Line }
import ../rules/units { dawn, dusk }
import ./curves { across }
import ./pictures { Emblem }
import ./words

pub view Timeline(guide: Guide) {
  <section class="timeline" aria-label="The whole day">
    <div class="lanes" aria-hidden="true">
      for minute in dawn..=dusk by 120 {
        <span class="hour" style.left="{across(minute)}%">{words.time(minute)}</span>
      }
      <NowLine now={guide.day.now}/>
    </div>
    <PowerChart guide={guide}/>
    <BatteryChart guide={guide}/>
    <ul>
      for line in guide.lines { <ChoreRow line={line} now={guide.day.now}/> }
    </ul>
  </section>
}

view NowLine(now: Int) {
  if dawn < now < dusk { <span class="now" style.left="{across(now)}%"></span> }
}

view PowerChart(guide: Guide) {
  top = curves.top_watts(guide)
  outlook = guide.plan.outlook
  limit = outlook.system.watt_limit

  <div class="lane">
    <p class="caption">
      <b>"Sun and load"</b><small>"{words.energy(outlook.sun.sum())} of sun"</small>
    </p>
    <div class="track power">
      <svg
        viewBox="{dawn} {-top} {dusk - dawn} {top}"
        preserveAspectRatio="none"
        role="img"
        aria-label="The chores’ load under the sun’s curve"
      >
        <polygon class="sunlight" points={curves.area(curves.sunlight(guide))}/>
        for kind in Kind.all.reversed() {
          <polygon class="load kind-{kind.name}" points={curves.area(curves.load(guide, kind))}/>
        }
        <polyline class="sun-edge" points={curves.outline(curves.sunlight(guide))}/>
      </svg>
      <span class="mark" style.bottom="{F64(limit) * 100.0 / F64(top)}%">
        <span>"Limit {words.watts(limit)}"</span>
      </span>
      <NowLine now={guide.day.now}/>
    </div>
  </div>
}

view BatteryChart(guide: Guide) {
  points = curves.battery(guide)
  first = guide.plan.outlook.system.percent_of(guide.charges[0])
  reserve = min(100, guide.at_dusk().percent_needed())

  <div class="lane">
    <p class="caption">
      <b>"Battery"</b><small>"{first}% → {guide.at_dusk().percent()}%"</small>
    </p>
    <div class="track battery">
      <svg
        viewBox="{dawn} -1000 {dusk - dawn} 1000"
        preserveAspectRatio="none"
        role="img"
        aria-label="The battery’s level through the day"
      >
        <polygon class="charge" points={curves.area(points)}/>
        <polyline class="charge-edge" points={curves.outline(points)}/>
      </svg>
      // The label keeps to the side of the mark that the battery's line isn't on.
      <span class="mark" class.below={guide.has_reserve()} style.bottom="{reserve}%">
        <span>"Night’s reserve"</span>
      </span>
      <NowLine now={guide.day.now}/>
    </div>
  </div>
}

view ChoreRow(line: Line, now: Int) {
  chore = line.entry.chore

  <li class="lane kind-{chore.kind.name}">
    <p class="caption named">
      <Emblem chore={chore}/><b>{chore.name}</b><small>{words.arrangement(line, now)}</small>
    </p>
    <div class="track" class.unpowered={line.outcome is :by_hand(_)} aria-hidden="true">
      for i, stint in line.past key i {
        <Bar from={stint.span.from} to={stint.span.to} is_past={true}/>
      }
      for i, span in line.ahead key i { <Bar from={span.from} to={span.to} is_past={false}/> }
      <NowLine now={now}/>
    </div>
  </li>
}

view Bar(from: Int, to: Int, is_past: Bool) {
  <span
    class="bar"
    class.past={is_past}
    style.left="{across(from)}%"
    style.width="{across(to) - across(from)}%"
  ></span>
}
