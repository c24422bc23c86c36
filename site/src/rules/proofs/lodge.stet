// Why the lodge accepts every prompt to switch on, and why a move breaks no link.
part of lodge

// Each prompt is for a chore that's off, and never for a second cycle during the first.
proof fn prompts_are_for_entries(plan: Plan, count: Size, now: ClockMinute) {
  spec jobs = plan.bookings.map(booking => booking.job)

  require plan.outlook.now == now and count <= jobs.size
  require second_cycles_wait(jobs, count, now)

  claim every booking in prompts.to_switch_on(plan) {
    not booking.job.is_on and any index in 0..count { booking.job == jobs[index] }
  }

  prove every index in count..jobs.size {
    if jobs[index].chore.window.covers(now) { prompts.to_switch_on(plan).is_empty() }
  }
}

proof fn links_hold_in_any_order(before: [Entry], after: [Entry]) {
  require taps.are_links_sound(before)
  require every entry in before { after.has(entry) }
  require every entry in after { before.has(entry) }

  claim taps.are_links_sound(after)
}
