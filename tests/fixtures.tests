// The settings and helpers that the test files share. A test that needs other settings says how
// they differ from these.

import kite_winch { Command, Limits, Motor, Newtons, Rate, Settings, Winch }

// README.md's settings, less the one that has a default.
pub const without_lowest_reading = Settings {
  ramp_limit: 100,
  tension_cap: 900,
  relief_rate: 150,
  gust_tension: 1500,
  gust_rise: 600,
  signal_timeout: 3,
  release_readings: 2,
}

// README.md's settings, which have no limits and no soft cap.
pub const usual = Settings { ..without_lowest_reading, lowest_reading: -20 }

// README.md's limits, for a line of 300 m.
pub const long_line = Limits {
  shortest: 5000,
  longest: 300_000,
  top_reel_in: 2000,
  top_payout: 4000,
  slowing: 50,
  ticks_per_second: 50,
}

// A line of 9 m, on which a landing takes only a few ticks.
pub const short_line = Limits {
  shortest: 1000,
  longest: 9000,
  top_reel_in: 300,
  top_payout: 400,
  slowing: 50,
  ticks_per_second: 10,
}

// The longest and fastest line that's allowed, with the least slowing.
pub const widest_line = Limits {
  shortest: 0,
  longest: 100_000_000,
  top_reel_in: 1_000_000,
  top_payout: 1_000_000,
  slowing: 1,
  ticks_per_second: 10_000,
}

pub const on_long_line = Settings { ..usual, limits: long_line }
pub const on_short_line = Settings { ..usual, limits: short_line }
pub const softened = Settings { ..usual, soft_cap: 700 }

// What a new winch commands on its first tick.
pub const first: Command = :brake(:no_signal)

// Runs a tick for each reading, and returns the commands.
pub fn feed_readings(edit winch: Winch, readings: List<Newtons?>, requested: Rate) -> List<Command>
    uses Motor {
  readings.map(reading => winch.step(reading, requested))
}

// Writes readings down as a recording, with a line for each.
pub fn recording_of(readings: [Int?]) -> Text {
  readings.map(reading => if reading is some(tension) { "{tension}\n" } else { "-\n" }).join("")
}
