// How times, amounts and reasons are put into words.
import ../rules/guide { Line, Outcome }
import ../rules/links { Clash }
import ../rules/obstacle { Obstacle }
import ../rules/units { Energy, Span }

pub fn time(minute: Int) -> Text { "{minute / 60}:{(minute % 60).zero_pad(2)}" }

pub fn span(times: Span) -> Text { "{time(times.from)}–{time(times.to)}" }

pub fn duration(minutes: Int) -> Text {
  if minutes < 60 { return "{minutes} min" }
  if minutes % 60 == 0 { "{minutes / 60} h" } else { "{minutes / 60} h {minutes % 60} min" }
}

pub fn watts(amount: Int) -> Text { "{amount.with_commas()} W" }

pub fn energy(amount: Energy) -> Text { "{units.watt_hours(amount).with_commas()} Wh" }

expect [time(7 * 60 + 5), time(13 * 60)] == ["7:05", "13:00"]
expect [duration(59), duration(60), duration(135)] == ["59 min", "1 h", "2 h 15 min"]

pub table reason(obstacle: Obstacle) -> Str {
  :too_strong  => "It draws more than the system can give."
  :follows     => "The chore that it follows comes first."
  :water_first => "Drinking water comes first."
  :no_time     => "There isn’t enough time left for it."
  :lamps       => "With the lamps on, it would be over the watt limit."
  :crowded     => "Other chores fill the watt limit."
  :low_battery => "The battery would run too low."
  :reserve     => "The battery is being saved for tonight."
}

pub table refusal(clash: Clash) -> Str {
  :first_is_gone     => "The chore that it was to follow has been removed."
  :chain             => "A chore that follows another can’t itself be followed."
  :water_after_extra => "Drinking water can’t follow a guest extra, since extras wait for the water."
}

pub table outcome(what: Outcome) -> Text {
  :powered     => "On power"
  :in_part(_)  => "Only in part"
  :by_hand(_)  => "By hand"
  :after_water => "After the water"
  :after(name) => "After {name}"
  :put_off(_)  => "Put off"
  :left_out(_) => "Not today"
  :done        => "Done"
  :skipped     => "Skipped"
  :not_needed  => "Not needed"
}

// A chore's times, or else what's to become of it.
pub fn arrangement(line: Line, now: Int) -> Text {
  times = line.ahead
    .map(times => {
      is_running = line.entry.is_on() and line.booking.covers(now) and times.from == now
      if is_running { "On until {time(times.to)}" } else { span(times) }
    })
    .join(", ")

  match line.outcome {
    :powered => times
    :in_part(_) => "{times}, in part"
    _ if times.is_empty() => outcome(line.outcome)
    :after(name) => "{times}, then after {name}"
    else => "{times}, then {outcome(line.outcome).lower_ascii()}"
  }
}
