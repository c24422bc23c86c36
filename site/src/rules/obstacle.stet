// Why a job can't have its time. Of several, the last one here is the one that's given.
pub type Obstacle =
  | too_strong
  | follows
  | water_first
  | no_time
  | lamps
  | crowded
  | low_battery
  | reserve

// The job hasn't been tried yet, since another has to be finished first.
pub fn Obstacle.is_a_wait(self) -> Bool { self is :follows | :water_first }
