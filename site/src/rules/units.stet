// Times and amounts. Everything is a whole number, so that no rounding can hide a broken rule.

// The sun is up from dawn until dusk, and the night takes up the rest of the 24 hours.
pub const dawn = 6 * 60
pub const dusk = 18 * 60
pub const night_hours = 12
pub const next_dawn = 24 * 60 + dawn

// No chore's hours end later than this.
pub const bedtime = 22 * 60

// A time of day, in minutes since midnight.
pub type ClockMinute = Int where 0 <= it < 24 * 60

// One that a chore's hours can use.
pub type Minute = Int where 0 <= it <= bedtime

pub type Watts = Int where 0 <= it <= 20_000, "Enter from 0 to 20,000 watts."
pub type Percent = Int where 0 <= it <= 100, "Enter from 0 to 100."
pub type Guests = Int where 0 <= it <= max_guests, "Enter from 0 to 60 guests."

pub const max_guests = 60

// An amount of energy, in watt-minutes.
pub type Energy = Int

pub fn watt_hours(energy: Energy) -> Int { energy / 60 }

// A stretch of time that includes the minute `from`, and ends as the minute `to` begins.
pub data Span { from: Minute, to: Minute } where from <= to

pub fn Span.minutes(self) -> Int { @to - @from }
pub fn Span.covers(self, minute: Int) -> Bool { @from <= minute < @to }

// Like a Span, but it may go on past bedtime.
pub data ClockSpan { from: ClockMinute, to: ClockMinute } where from <= to

pub const daytime = Span { from: dawn, to: dusk }
