// What the family has reported today, and what that implies about the battery.
import time { Date }
import ./forecast { Outlook }
import ./sun { Sky }
import ./system { System }
import ./units { ClockMinute, ClockSpan, Energy, Guests, Minute, Percent, Watts, dusk }

pub data Morning { sky: Sky, battery: Percent, guests: Guests }

// Something that the family notices later in the day.
pub type Report = sky(Sky) | battery(Percent) | guests(Guests)

// A time for which an appliance was really on.
pub data Stint { id: Int, watts: Watts, span: ClockSpan }

pub fn Stint.watts_at(self, minute: Int) -> Int {
  if @span.from <= minute < @span.to { @watts } else { 0 }
}

pub data Day {
  date: Date,
  // A practice day's clock is moved by hand.
  is_practice: Bool = false,
  began: Minute,
  now: ClockMinute,
  morning: Morning,
  reports: List<(ClockMinute, Report)> = [],
  stints: List<Stint> = [],
} where began <= now

// The sky, the guests and the battery's last reading, as they were known at that minute.
pub fn Day.known_at(self, minute: Int) -> Morning {
  claim result == latest(@morning, @reports, minute)

  var known = @morning
  for (at, report) in @reports {
    if at > minute { continue }
    match report {
      :sky(sky) => known.sky = sky
      :battery(percent) => known.battery = percent
      :guests(guests) => known.guests = guests
    }
  }

  known
}

// The last of each kind of report that had been given by that minute, or else the morning's.
pub spec fn latest(morning: Morning, reports: [(ClockMinute, Report)], minute: Int) -> Morning {
  (at, report) = reports.last() else return morning
  before = latest(morning, reports[..reports.size - 1], minute)
  if at > minute { return before }
  match report {
    :sky(sky) => Morning { ..before, sky }
    :battery(battery) => Morning { ..before, battery }
    :guests(guests) => Morning { ..before, guests }
  }
}

// Once every report has been given, what's known stays the same.
pub proof fn stays_known(
  morning: Morning,
  reports: [(ClockMinute, Report)],
  first: Int,
  second: Int,
) {
  about latest(morning, reports, first), latest(morning, reports, second)
  claim if every (at, _) in reports { at <= first and at <= second } {
    latest(morning, reports, first) == latest(morning, reports, second)
  }

  if reports.size > 0 {
    stays_known(morning, reports[..reports.size - 1], first, second)
  }
}

pub fn Day.guests(self) -> Guests { @known_at(@now).guests }
pub fn Day.sky(self) -> Sky { @known_at(@now).sky }

// The panels' watts for each minute. The latest sky is taken to last until dusk.
fn Day.sun(self, system: System) -> List<Int> {
  List.filled_by(dusk, minute => sun.watts(system, @known_at(minute).sky, minute))
}

// The estimated charge at each minute from the morning's reading until now. `running` has the
// stints that haven't ended yet.
pub fn Day.charges(self, system: System, running: [Stint]) -> List<Energy> {
  claim result.size == @now - @began + 1
  claim every charge in result { 0 <= charge <= system.capacity() }
  claim result[0] == system.charge_at(latest(@morning, @reports, @began).battery)
  claim every minute in @began..@now {
    result[minute + 1 - @began]
      == @after(system, minute, result[minute - @began], drawn(@stints + running, minute))
  }

  (sunlight, stints) = (@sun(system), @stints + running.list())
  var charges = [system.charge_at(@known_at(@began).battery)].list()
  for minute in @began..@now {
    invariant charges[minute - @began] <= system.capacity()
    invariant every past in @began..minute {
      charges[past + 1 - @began]
        == @after(system, past, charges[past - @began], drawn(stints, past))
    }

    load = @base_watts(system, minute) + stints.sum(stint => stint.watts_at(minute))
    surplus = if minute < dusk { sunlight[minute] - load } else { -load }
    estimate = forecast.step(system, charges[minute - @began], surplus)
    charges.push(
      if @was_read_at(minute + 1) {
        system.charge_at(@known_at(minute + 1).battery)
      } else {
        estimate
      }
    )
  }

  charges
}

// The charge as a minute ends. A reading replaces it. Or else it gains the sun and loses all that's
// on, a tenth of any surplus is lost, and it stays between empty and full.
pub spec fn Day.after(self, system: System, minute: Int, charge: Int, chore_watts: Int) -> Int {
  if any (at, report) in @reports { at == minute + 1 and report is :battery(_) } {
    return system.charge_at(latest(@morning, @reports, minute + 1).battery)
  }

  known = latest(@morning, @reports, minute)
  are_lamps_on = 18 * 60 <= minute < (18 + system.lamp_hours) * 60
  lamps = if are_lamps_on { system.lighting_watts(known.guests) } else { 0 }
  sunlight = if minute < 18 * 60 { sun.watts(system, known.sky, minute) } else { 0 }
  surplus = sunlight - system.standby_watts - lamps - chore_watts
  max(0, min(charge + min(surplus, surplus * 9 / 10), system.battery_watt_hours * 60))
}

// What the appliances drew in that minute.
pub spec fn drawn(stints: [Stint], minute: Int) -> Int {
  stints.sum(stint => if stint.span.from <= minute < stint.span.to { stint.watts } else { 0 })
}

// The always-on load, and the lamps for the guests who were known at that minute.
pub fn Day.base_watts(self, system: System, minute: Int) -> Int {
  system.base_watts(@known_at(minute).guests, minute)
}

fn Day.was_read_at(self, minute: Int) -> Bool {
  @reports.any(((at, report)) => at == minute and report is :battery(_))
}

// What a plan starts from.
pub fn Day.outlook(self, system: System, running: [Stint]) -> Outlook {
  claim result.system == system and result.now == @now and result.guests == @guests()
  claim result.charge == @charges(system, running)[result.now - @began]

  // The rest of the day is forecast from the latest sky.
  claim if every (at, _) in @reports { at <= @now } {
    every minute in result.now..dusk { result.sun[minute] == sun.watts(system, @sky(), minute) }
  }

  charge = @charges(system, running)[@now - @began]
  Outlook { system, guests: @guests(), now: @now, charge, sun: @sun(system) }
}

// With nothing on and nothing reported since some minute of the evening, what was then over the
// night's needs still is.
pub proof fn keeps_its_spare(day: Day, system: System, since: ClockMinute) {
  require max(dusk, day.began) <= since <= day.now

  spec outlook = day.outlook(system, [])
  spec spare = day.charges(system, [])[since - day.began] - outlook.needed_at(since)

  claim if day.is_quiet([], since) and spare >= 0 {
    outlook.charge - outlook.needed_at(day.now) == spare
  }

  quiet_evening(day, system, [], day.charges(system, []), since, day.now)
  need_falls(system, day.guests(), since, day.now)
}

proof fn need_falls(system: System, guests: Guests, since: ClockMinute, now: ClockMinute) {
  require since <= now

  spec lit = max(0, min(now, system.lamps_out()) - since)

  claim system.needed_at(guests, now) >= 0
  claim system.needed_at(guests, since) - system.needed_at(guests, now)
    == system.standby_watts * (now - since) + system.lighting_watts(guests) * lit
}

// Since that minute, nothing has been on and nothing has been reported.
pub spec fn Day.is_quiet(self, running: [Stint], since: Int) -> Bool {
  running.is_empty()
    and @stints.all(stint => stint.span.to <= since)
    and @reports.all(((at, _)) => at <= since)
}

// Each quiet minute takes from the battery just what it takes from the need.
proof fn quiet_evening(
  day: Day,
  system: System,
  running: [Stint],
  charges: [Energy],
  since: Int,
  now: Int,
) {
  require max(dusk, day.began) <= since <= now <= day.now
  require charges == day.charges(system, running)

  spec first = charges[since - day.began]
  spec lit = max(0, min(now, system.lamps_out()) - since)
  spec used = system.standby_watts * (now - since) + system.lighting_watts(day.guests()) * lit

  claim if day.is_quiet(running, since) and first >= used {
    charges[now - day.began] == first - used
  }

  if now > since { quiet_evening(day, system, running, charges, since, now - 1) }
}
