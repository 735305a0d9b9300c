// Works out how fast the line may go with a given amount of room ahead of it.
//
// Distances here are in mm times the ticks per second. A tick at a speed then covers exactly that
// number, so there are no fractions to lose.

pub type Speed = Int where 0 <= it <= 1_000_000

// Whether one tick at this speed, and then ticks that are each slower by the step until at rest,
// stay within the room. Past an end the room is negative, and only rest fits.
pub fn fits(speed: Speed, step: Int, room: i128) -> Bool {
  require step >= 1

  // The speeds fall evenly, so their mean is that of the first and the last.
  ticks = speed / step + 1
  last_speed = speed % step
  speed == 0 or ticks * (speed + last_speed) / 2 <= room
}

// Returns the highest speed that fits, up to the one that's wanted.
pub fn highest_fit(wanted: Speed, step: Int, room: i128) -> Speed {
  require step >= 1

  if fits(wanted, step, room) { return wanted }

  // This is a binary search, which settles one of a speed's 20 bits on each pass.
  var speed: Speed = 0
  for bit in reverse 0..20 {
    faster = speed + (1 << bit)
    if faster <= wanted and fits(faster, step, room) { speed = faster }
  }

  speed
}
