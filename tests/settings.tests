// Builds settings as a rig would, from numbers that it only has at run time.

import kite_winch { Settings }
import sim
import tasks

// Each setting is on the edge of its range.
const tightest = Settings {
  ramp_limit: 1,
  tension_cap: 900,
  relief_rate: 0,
  gust_tension: 900,
  gust_rise: 0,
  signal_timeout: 1,
  release_readings: 1,
  lowest_reading: 900,
}

type Limit = ramp | relief | gust | rise | timeout | release | lowest

// Moves one setting past its limit by the given amount.
fn past(limit: Limit, excess: Int) -> Settings {
  match limit {
    :ramp => Settings { ..tightest, ramp_limit: 1 - excess }
    :relief => Settings { ..tightest, relief_rate: -excess }
    :gust => Settings { ..tightest, gust_tension: 900 - excess }
    :rise => Settings { ..tightest, gust_rise: -excess }
    :timeout => Settings { ..tightest, signal_timeout: 1 - excess }
    :release => Settings { ..tightest, release_readings: 1 - excess }
    :lowest => Settings { ..tightest, lowest_reading: 900 + excess }
  }
}

test "a setting may be on its limit, and panics just past it" {
  sim.allow_panics(1)
  limit = each(Limit.all)
  expect past(limit, 0) == tightest
  expect tasks.isolated(() => past(limit, 1)) fails tasks.StopReport { reason: :panic, .. }
}

test "changing the cap afterward panics too, if that puts it out of range" {
  sim.allow_panics(1)
  cap = each(899, 901)
  expect tasks.isolated(() => {
    var settings = tightest
    settings.tension_cap = cap
    settings
  }) fails tasks.StopReport { reason: :panic, .. }
}
