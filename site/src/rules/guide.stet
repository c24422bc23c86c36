// The whole day as the page shows it: what has happened, and what's to become of each chore.
import ./booking { Booking }
import ./day { Day, Stint }
import ./entry { Entry }
import ./links
import ./lodge { Lodge }
import ./night { Night }
import ./obstacle { Obstacle }
import ./plan { Plan }
import ./promises
import ./taps
import ./units { Energy, Minute, Span, bedtime, dusk }

pub type Outcome =
  | powered
  | in_part(Obstacle)
  | by_hand(Obstacle)
  | after_water
  // This has the name of the chore that it follows.
  | after(Text)
  | put_off(Obstacle)
  | left_out(Obstacle)
  | done
  | skipped
  | not_needed

// If a second cycle is owed while the first is on, `outcome` and `ahead` take that in too.
pub data Line {
  key id: Int,
  entry: Entry,
  booking: Booking,
  outcome: Outcome,
  past: List<Stint>,
  ahead: List<Span>,
  // It follows another, and will leave the lamps short once that's finished.
  will_dim_lamps: Bool,
}

pub fn Line.obstacle(self) -> Obstacle? {
  match @outcome {
    :in_part(obstacle) | :by_hand(obstacle) | :put_off(obstacle) | :left_out(obstacle) => obstacle
    :after_water => :water_first
    :after(_) => :follows
    else => none
  }
}

pub data Guide {
  day: Day,
  plan: Plan,
  lines: List<Line>,
  watts_now: Int,
  // The estimate for each minute from the morning's reading until now, and then the forecast.
  charges: List<Energy>,
  // The word on the lamps: from dusk, or from now if that's later.
  night: Night,
}

pub fn of(lodge: Lodge) -> Guide? {
  claim (result is none) == (lodge.day is none)
  claim if result is some(guide) {
    guide.day == lodge.day
      and guide.plan == lodge.advice()?.plan
      and guide.watts_now == lodge.watts_now()
  }

  // The estimate starts from the morning's reading, and follows the lodge's own system and all that
  // has been switched on.
  claim if result is some(guide) {
    (day, charges) = (guide.day, guide.charges)
    charges[0] == lodge.system.charge_at(day.known_at(day.began).battery)
      and every minute in day.began..day.now {
        drew = taps.drew(day, lodge.entries, minute)
        charges[minute + 1 - day.began]
          == day.after(lodge.system, minute, charges[minute - day.began], drew)
      }
  }

  // The plan starts from that estimate. The word on the lamps is for this lodge's system and
  // guests, and for what the whole plan leaves at 6:00.
  claim if result is some(guide) {
    (day, plan, night) = (guide.day, guide.plan, guide.night)
    plan.outlook.charge == guide.charge_now()
      and night.system == lodge.system
      and night.guests == day.guests()
      and night.now == max(dusk, day.now)
      and night.charge == promises.charge(plan.outlook, plan.bookings, night.now)
      and night.charge - night.set_aside - lodge.system.needed_at(day.guests(), night.now)
        == promises.spare(plan.outlook, plan.bookings)
  }

  // Every chore has a line.
  claim if result is some(guide) {
    every entry in lodge.entries {
      any line in guide.lines { line.id == entry.id and line.entry == entry }
    }
  }

  // The family is told of all that gets less than its time, even a second cycle. Nothing that has
  // time left to run is said to be off the list.
  claim if result is some(guide) {
    every line in guide.lines {
      every booking in guide.plan.bookings {
        job = booking.job
        has_its_time = job.is_under_way() or booking.minutes() == job.minutes
        if job.id == line.id {
          match line.outcome {
            :powered => has_its_time
            :done | :skipped | :not_needed => job.minutes == 0
            else => true
          }
        }
      }
    }
  }

  // An extra that's done by hand waits for this too.
  claim if result is some(guide) {
    guide.is_water_ready() == taps.is_water_ready(lodge.entries, guide.day.guests(), guide.day.now)
  }

  (day, advice) = (try lodge.day, try lodge.advice())
  running = lodge.running(day.now)
  stints = day.stints + running
  var lines = List.filled_by(lodge.entries.size, index => {
    (entry, booking) = (lodge.entries[index], advice.plan.bookings[index])
    own = advice.plan.bookings.filter(other => other.job.id == entry.id)
    Line {
      id: entry.id,
      entry,
      booking,
      outcome: outcome_of(lodge, entry, own, advice.obstacles.get(entry.id)),
      past: stints.filter(stint => stint.id == entry.id),
      ahead: own.flat_map(other => other.spans),
      will_dim_lamps: advice.dimmers.has(entry.id),
    }
  })

  lines.sort_by(line => Int(line.entry.chore.kind))
  plan = advice.plan
  charges = day.charges(lodge.system, running) + plan.charges(max(day.now, bedtime))[1..].list()
  Guide { day, plan, lines, watts_now: lodge.watts_now(), charges, night: plan.night() }
}

fn outcome_of(lodge: Lodge, entry: Entry, bookings: [Booking], obstacle: Obstacle?) -> Outcome {
  if bookings.first_where(booking => booking.is_short()) is some(short) {
    if obstacle == :follows and links.first_of(lodge.entries, entry.chore) is some(first) {
      return :after(first.chore.name)
    }

    return fallback(short, obstacle else panic("whatever is left short has a reason"))
  }

  if bookings.any(booking => booking.job.minutes > 0) { return :powered }
  if entry.is_skipped() { return :skipped }
  if entry.is_on() or entry.today.minutes_done > 0 { :done } else { :not_needed }
}

// What happens to a chore that the power can't cover.
fn fallback(booking: Booking, obstacle: Obstacle) -> Outcome {
  chore = booking.job.chore
  if obstacle == :water_first { return :after_water }
  if not booking.spans.is_empty() { return :in_part(obstacle) }
  if chore.kind == :can_wait { return :put_off(obstacle) }
  if chore.can_be_done_by_hand() { :by_hand(obstacle) } else { :left_out(obstacle) }
}

pub fn Guide.charge_now(self) -> Energy { @charges[@day.now - @day.began] }

// The chart and a practice day go on to the latest hour of any chore, and at least to dusk.
pub fn Guide.ends_at(self) -> Minute {
  max(dusk, @lines.map(line => line.entry.chore.window.to).max() else dusk)
}

// The estimate or the forecast for a minute of the chart. The forecast may lack more than there is.
pub fn Guide.charge_at(self, minute: Int) -> Energy { max(0, @charges[minute - @day.began]) }

// The battery against the night's needs at that minute of the evening, or when the day began if
// that was later.
pub fn Guide.night_at(self, minute: Minute) -> Night {
  now = max(minute, @day.began)
  Night { system: @night.system, guests: @night.guests, now, charge: @charge_at(now) }
}

pub fn Guide.percent_now(self) -> Int { @plan.outlook.system.percent_of(@charge_now()) }

pub fn Guide.is_night(self) -> Bool { @day.now >= dusk }

pub fn Guide.is_practice_over(self) -> Bool { @day.is_practice and @day.now >= @ends_at() }

pub fn Guide.has_more_to_run(self) -> Bool {
  @plan.bookings.any(booking => not booking.spans.is_empty())
}

pub fn Guide.is_water_ready(self) -> Bool {
  @plan.bookings.all(booking => booking.job.chore.kind != :water or booking.job.minutes == 0)
}

// An extra waits for the drinking water even if it's done by hand.
pub fn Guide.waits_for_water(self, line: Line) -> Bool {
  line.entry.chore.kind == :extra and not @is_water_ready()
}

pub fn Guide.line(self, id: Int) -> Line {
  @lines.first_where(line => line.id == id) else panic("every job has a line")
}

pub fn Guide.by_hand(self) -> List<Line> { @lines.filter(line => line.outcome is :by_hand(_)) }

// The chores that get less than they need, and aren't to be done by hand.
pub fn Guide.waiting(self) -> List<Line> {
  @lines.filter(
    line => line.outcome is :in_part(_) | :after_water | :after(_) | :put_off(_) | :left_out(_)
  )
}

pub fn Guide.settled(self) -> List<Line> {
  @lines.filter(line => line.outcome is :done | :skipped and not line.entry.is_on())
}
