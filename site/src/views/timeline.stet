// The day from dawn to its last hour: the sun and the load, the battery, and a row for each chore.
import ../rules/chore { Kind }
import ../rules/guide { Guide, Line }
import ../rules/units { dawn, dusk }
import ./curves { across }
import ./pictures { Emblem }
import ./words

pub view Timeline(guide: Guide) {
  (now, end) = (guide.day.now, guide.ends_at())

  <section class="timeline" aria-label="The whole day">
    <div class="lanes" aria-hidden="true">
      <span class="dusk" style.left="{across(dusk, end)}%"><span>"Dusk"</span></span>
      for minute in dawn..=end by 120 {
        <span class="hour" style.left="{across(minute, end)}%">{words.time(minute)}</span>
      }
      <NowLine now={now} end={end}/>
    </div>
    <PowerChart guide={guide}/>
    <BatteryChart guide={guide}/>
    <ul>
      for line in guide.lines { <ChoreRow line={line} now={now} end={end}/> }
    </ul>
  </section>
}

view NowLine(now: Int, end: Int) {
  if dawn < now < end { <span class="now" style.left="{across(now, end)}%"></span> }
}

view PowerChart(guide: Guide) {
  (top, end) = (curves.top_watts(guide), guide.ends_at())
  outlook = guide.plan.outlook
  limit = outlook.system.watt_limit

  <div class="lane">
    <p class="caption">
      <b>"Sun and load"</b><small>"{words.energy(outlook.sun.sum())} of sun"</small>
    </p>
    <div class="track power">
      <svg
        viewBox="{dawn} {-top} {end - dawn} {top}"
        preserveAspectRatio="none"
        role="img"
        aria-label="The chores’ load under the sun’s curve"
      >
        <polygon class="sunlight" points={curves.area(curves.sunlight(guide))}/>
        for kind in Kind.all.reversed() {
          <polygon class="load kind-{kind.name}" points={curves.area(curves.load(guide, kind))}/>
        }
        <polyline class="sun-edge" points={curves.outline(curves.sunlight(guide))}/>
      </svg>
      <span class="mark" style.bottom="{F64(limit) * 100.0 / F64(top)}%">
        <span>"Limit {words.watts(limit)}"</span>
      </span>
      <NowLine now={guide.day.now} end={end}/>
    </div>
  </div>
}

view BatteryChart(guide: Guide) {
  (points, end, outlook) = (curves.battery(guide), guide.ends_at(), guide.plan.outlook)
  first = outlook.system.percent_of(guide.charges[0])
  reserve = min(100, outlook.system.percent_needed(outlook.reserve()))

  <div class="lane">
    <p class="caption">
      <b>"Battery"</b>
      <small>
        "{first}%"
        if not points.is_empty() { " → {guide.night_at(end).percent()}%" }
      </small>
    </p>
    <div class="track battery">
      <svg
        viewBox="{dawn} -1000 {end - dawn} 1000"
        preserveAspectRatio="none"
        role="img"
        aria-label="The battery’s level through the day"
      >
        <polygon class="charge" points={curves.area(points)}/>
        <polyline class="charge-edge" points={curves.outline(points)}/>
      </svg>
      // The mark stops at dusk, when the lamps begin to use the reserve. Its label keeps to the
      // side that the battery's line isn't on.
      <span
        class="mark"
        class.below={guide.night_at(dusk).is_covered()}
        style.bottom="{reserve}%"
        style.right="{100.0 - across(dusk, end)}%"
      >
        <span>"Night’s reserve"</span>
      </span>
      <NowLine now={guide.day.now} end={end}/>
    </div>
  </div>
}

view ChoreRow(line: Line, now: Int, end: Int) {
  chore = line.entry.chore

  <li class="lane kind-{chore.kind.name}">
    <p class="caption named">
      <Emblem chore={chore}/><b>{chore.name}</b><small>{words.arrangement(line, now)}</small>
    </p>
    <div class="track" class.unpowered={line.outcome is :by_hand(_)} aria-hidden="true">
      for i, stint in line.past key i {
        <Bar from={stint.span.from} to={stint.span.to} end={end} is_past={true}/>
      }
      for i, span in line.ahead key i {
        <Bar from={span.from} to={span.to} end={end} is_past={false}/>
      }
      <NowLine now={now} end={end}/>
    </div>
  </li>
}

view Bar(from: Int, to: Int, end: Int, is_past: Bool) {
  <span
    class="bar"
    class.past={is_past}
    style.left="{across(from, end)}%"
    style.width="{across(to, end) - across(from, end)}%"
  ></span>
}
