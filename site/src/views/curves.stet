// The shapes in the day's charts. Across is the minute of the day, and up is watts or percent.
import ../rules/chore { Kind }
import ../rules/guide { Guide, Line }
import ../rules/units { dawn, dusk }

pub data Point { minute: Int, value: Int }

// The scale leaves some room above the watt limit and the best of the sun.
pub fn top_watts(guide: Guide) -> Int {
  outlook = guide.plan.outlook
  max(100, max(outlook.system.watt_limit, outlook.sun.max() else 0)) * 115 / 100
}

pub fn sunlight(guide: Guide) -> List<Point> {
  List.filled_by(dusk - dawn, i => Point {
    minute: dawn + i,
    value: guide.plan.outlook.sun[dawn + i],
  })
}

// The load of standby, the lamps and the chores up to this kind, so that the kinds can be stacked.
pub fn load(guide: Guide, up_to: Kind) -> List<Point> {
  lines = guide.lines.filter(line => Int(line.entry.chore.kind) <= Int(up_to))
  (system, end) = (guide.plan.outlook.system, guide.ends_at())
  var corners = List<Point>(), level = 0
  for minute in dawn..end {
    chores = lines.sum(line => watts_at(line, minute))
    watts = if chores == 0 { 0 } else { chores + guide.day.base_watts(system, minute) }
    if watts != level {
      corners.extend([Point { minute, value: level }, Point { minute, value: watts }])
    }

    level = watts
  }

  corners.push(Point { minute: end, value: level })
  corners
}

fn watts_at(line: Line, minute: Int) -> Int {
  if line.ahead.any(span => span.covers(minute)) { return line.entry.chore.watts }
  line.past.sum(stint => stint.watts_at(minute))
}

// This is in tenths of a percent, which keeps the line smooth.
pub fn battery(guide: Guide) -> List<Point> {
  (from, end) = (max(dawn, guide.day.began), guide.ends_at())
  if from > end { return [] }
  List.filled_by(end - from + 1, i => Point {
    minute: from + i,
    value: guide.plan.outlook.system.percent_of(guide.charge_at(from + i) * 10),
  })
}

// An SVG's y runs downward, so the values are negated.
pub fn outline(points: [Point]) -> Text {
  points.map(point => "{point.minute},{-point.value}").join(" ")
}

pub fn area(points: [Point]) -> Text {
  (first, last) = (points.first() else return "", points.last() else return "")
  "{first.minute},0 {outline(points)} {last.minute},0"
}

// How far a minute is from dawn to `end`, in percent.
pub fn across(minute: Int, end: Int) -> F64 {
  F64(minute.clamp(dawn, end) - dawn) * 100.0 / F64(end - dawn)
}
