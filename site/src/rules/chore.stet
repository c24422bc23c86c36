// A chore, as the family describes it.
import ./units { Guests, Span, Watts }

// These are in order of importance. An optional chore never uses the night's reserve.
pub table Kind | label: Str       | is_optional: Bool {
  water        | "Drinking water" | false
  need         | "Daily needs"    | false
  extra        | "Guest extras"   | true
  can_wait     | "Can wait"       | true
}

pub type Picture = pump | glass | pot | radio | cold | phone | shower | laundry | grain | plug

pub type Name = Text where not it.is_blank(), "Give the chore a name."
pub type Minutes = Int where 0 <= it <= 720, "Enter from 0 to 720 minutes."

pub data Chore {
  name: Name,
  picture: Picture = :plug,
  kind: Kind,
  watts: Watts,
  minutes: Minutes,
  minutes_per_guest: Minutes = 0,
  // A cycle is uninterruptible: once it's started, it runs to its end.
  is_cycle: Bool = false,
  window: Span = units.daytime,
  // How to do it without power. This is empty if there's no way to.
  by_hand: Text = "",
  // The id of the chore that has to be finished first.
  after: Int? = none,
}

pub fn Chore.can_be_done_by_hand(self) -> Bool { not @by_hand.is_empty() }

pub fn Chore.minutes_for(self, guests: Guests) -> Int {
  if @kind == :extra and guests == 0 { 0 } else { @minutes + @minutes_per_guest * guests }
}
