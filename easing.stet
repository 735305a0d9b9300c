// Works out how fast the line may go with a given amount of room ahead of it.
//
// Distances here are in mm times the ticks per second. A tick at a speed then covers exactly that
// number, so there are no fractions to lose.

pub type Speed = Int where 0 <= it <= 1_000_000

// How far the line goes in one tick at this speed, and then ticks that are each slower by the step
// until it's at rest.
pub spec fn travel(speed: Int, step: Int) -> Int {
  require step >= 1

  claim result >= max(speed, 0)

  if speed <= 0 { 0 } else { speed + travel(speed - step, step) }
}

// The highest speed that fits, up to the one that's wanted, found by trying each in turn.
pub spec fn slowed_to_fit(wanted: Int, step: Int, room: Int) -> Int {
  require wanted >= 0 and step >= 1

  claim 0 <= result <= wanted and (result == 0 or travel(result, step) <= room)
  claim every faster in result + 1..=wanted { travel(faster, step) > room }

  if wanted == 0 or travel(wanted, step) <= room { return wanted }
  slowed_to_fit(wanted - 1, step, room)
}

// Whether the line can slow from this speed to rest within the room. Past an end the room is
// negative, and only rest fits.
pub fn fits(speed: Speed, step: Int, room: i128) -> Bool {
  require step >= 1

  claim result == (speed == 0 or travel(speed, step) <= room)

  proof travel_is_a_series(speed, step, speed / step, speed % step)

  // The speeds fall evenly, so their mean is that of the first and the last.
  ticks = speed / step + 1
  last_speed = speed % step
  speed == 0 or ticks * (speed + last_speed) / 2 <= room
}

// Returns the highest speed that fits, up to the one that's wanted.
pub fn highest_fit(wanted: Speed, step: Int, room: i128) -> Speed {
  require step >= 1

  claim result == slowed_to_fit(wanted, step, room)

  if fits(wanted, step, room) { return wanted }

  // This is a binary search, which settles one of a speed's 20 bits on each pass.
  var speed: Speed = 0
  for bit in reverse 0..20 {
    // The speed fits, and the bits that are left can reach any higher one that does.
    invariant speed <= wanted and (speed == 0 or travel(speed, step) <= room)
    invariant speed + (1 << bit) > wanted or travel(speed + (1 << bit), step) > room

    faster = speed + (1 << bit)
    if faster <= wanted and fits(faster, step, room) { speed = faster }
  }

  speed
}

// A lower speed, or a larger step, never takes more line.
pub proof fn travel_grows(slow: Int, fast: Int, large_step: Int, small_step: Int) {
  require slow <= fast and 1 <= small_step <= large_step

  about travel(slow, large_step), travel(fast, small_step)

  claim travel(slow, large_step) <= travel(fast, small_step)

  if slow > 0 {
    travel_grows(slow - large_step, fast - small_step, large_step, small_step)
  }
}

proof fn travel_is_a_series(speed: Int, step: Int, drops: Int, last_speed: Int) {
  require drops >= 0 and 0 <= last_speed < step and speed == drops * step + last_speed

  claim 2 * travel(speed, step) == (drops + 1) * (speed + last_speed)

  if drops > 0 {
    travel_is_a_series(speed - step, step, drops - 1, last_speed)
  }
}
