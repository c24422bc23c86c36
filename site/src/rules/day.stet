// What the family has reported today, and what that implies about the battery.
import time { Date }
import ./forecast { Outlook }
import ./night { Night }
import ./sun { Sky }
import ./system { System }
import ./units { ClockMinute, ClockSpan, Energy, Guests, Minute, Percent, Watts, dusk }

pub data Morning { sky: Sky, battery: Percent, guests: Guests }

// Something that the family notices later in the day.
pub type Report = sky(Sky) | battery(Percent) | guests(Guests)

// A time for which an appliance was really on.
pub data Stint { id: Int, watts: Watts, span: ClockSpan }

pub fn Stint.watts_at(self, minute: Int) -> Int {
  if @span.from <= minute < @span.to { @watts } else { 0 }
}

pub data Day {
  date: Date,
  // A practice day's clock is moved by hand.
  is_practice: Bool = false,
  began: Minute,
  now: ClockMinute,
  morning: Morning,
  reports: List<(ClockMinute, Report)> = [],
  stints: List<Stint> = [],
} where began <= now

// The sky, the guests and the battery's last reading, as they were known at that minute.
pub fn Day.known_at(self, minute: Int) -> Morning {
  var known = @morning
  for (at, report) in @reports {
    if at > minute { break }
    match report {
      :sky(sky) => known.sky = sky
      :battery(percent) => known.battery = percent
      :guests(guests) => known.guests = guests
    }
  }

  known
}

pub fn Day.guests(self) -> Guests { @known_at(@now).guests }
pub fn Day.sky(self) -> Sky { @known_at(@now).sky }

// The panels' watts for each minute. The latest sky is taken to last until dusk.
fn Day.sun(self, system: System) -> List<Int> {
  List.filled_by(dusk, minute => sun.watts(system, @known_at(minute).sky, minute))
}

// The estimated charge at each minute from the morning's reading until now. `running` has the
// stints that haven't ended yet.
pub fn Day.charges(self, system: System, running: [Stint]) -> List<Energy> {
  (sunlight, stints) = (@sun(system), @stints + running.list())
  var charges = [system.charge_at(@known_at(@began).battery)].list()
  for minute in @began..@now {
    load = system.standby_watts
      + @lamp_watts(system, minute)
      + stints.sum(stint => stint.watts_at(minute))
    surplus = if minute < dusk { sunlight[minute] - load } else { -load }
    estimate = forecast.step(system, charges[minute - @began], surplus)
    charges.push(
      if @was_read_at(minute + 1) {
        system.charge_at(@known_at(minute + 1).battery)
      } else {
        estimate
      }
    )
  }

  charges
}

fn Day.lamp_watts(self, system: System, minute: Int) -> Int {
  if dusk <= minute < system.lamps_out() {
    system.lighting_watts(@known_at(minute).guests)
  } else {
    0
  }
}

fn Day.was_read_at(self, minute: Int) -> Bool {
  @reports.any(((at, report)) => at == minute and report is :battery(_))
}

// What a plan starts from. In the evening that's still dusk, with no time left for any chore.
pub fn Day.outlook(self, system: System, running: [Stint]) -> Outlook {
  claim result.system == system and result.now == min(@now, dusk) and result.guests == @guests()

  now = min(@now, dusk)
  charge = @charges(system, running)[now - @began]
  Outlook { system, guests: @guests(), now, charge, sun: @sun(system) }
}

// The rest of the night, once a real day has reached dusk.
pub fn Day.evening(self, system: System, running: [Stint]) -> Night? {
  if @is_practice or @now < dusk { return none }
  Night { system, guests: @guests(), now: @now, charge: @charges(system, running)[@now - @began] }
}
