// Builds settings as a rig would, from numbers that it only has at run time.

import kite_winch { Limits, Settings }
import sim
import tasks

// Each setting is on the edge of its range.
const tightest = Settings {
  ramp_limit: 1,
  tension_cap: 900,
  relief_rate: 0,
  gust_tension: 900,
  gust_rise: 0,
  signal_timeout: 1,
  release_readings: 1,
  lowest_reading: 900,
}

type Limit = ramp | relief | gust | rise | timeout | release | lowest

// Moves one setting past its limit by the given amount.
fn past(limit: Limit, excess: Int) -> Settings {
  match limit {
    :ramp => Settings { ..tightest, ramp_limit: 1 - excess }
    :relief => Settings { ..tightest, relief_rate: -excess }
    :gust => Settings { ..tightest, gust_tension: 900 - excess }
    :rise => Settings { ..tightest, gust_rise: -excess }
    :timeout => Settings { ..tightest, signal_timeout: 1 - excess }
    :release => Settings { ..tightest, release_readings: 1 - excess }
    :lowest => Settings { ..tightest, lowest_reading: 900 + excess }
  }
}

test "a setting may be on its limit, and panics just past it" {
  sim.allow_panics(1)
  limit = each(Limit.all)
  expect past(limit, 0) == tightest
  expect tasks.isolated(() => past(limit, 1)) fails tasks.StopReport { reason: :panic, .. }
}

test "changing the cap afterward panics too, if that puts it out of range" {
  sim.allow_panics(1)
  cap = each(899, 901)
  expect tasks.isolated(() => {
    var settings = tightest
    settings.tension_cap = cap
    settings
  }) fails tasks.StopReport { reason: :panic, .. }
}

const wide = Settings { ..tightest, lowest_reading: -20 }

fn with_soft_cap(soft_cap: Int) -> Settings { Settings { ..wide, soft_cap } }

test "a soft cap may be the lowest reading or the cap, and panics just past either" {
  sim.allow_panics(1)
  (edge, outward) = each((-20, -1), (900, 1))
  expect with_soft_cap(edge).soft_cap == edge
  expect tasks.isolated(() => with_soft_cap(edge + outward)) fails tasks.StopReport {
    reason: :panic,
    ..,
  }
}

test "moving the cap or the lowest reading past the soft cap panics too" {
  sim.allow_panics(1)
  moves_cap = each(false, true)
  expect tasks.isolated(() => {
    var settings = with_soft_cap(700)
    if moves_cap { settings.tension_cap = 699 } else { settings.lowest_reading = 701 }
    settings
  }) fails tasks.StopReport { reason: :panic, .. }
}

const least = Limits {
  shortest: 0,
  longest: 0,
  top_reel_in: 1,
  top_payout: 1,
  slowing: 1,
  ticks_per_second: 1,
}

const most = Limits {
  shortest: 100_000_000,
  longest: 100_000_000,
  top_reel_in: 1_000_000,
  top_payout: 1_000_000,
  slowing: 100,
  ticks_per_second: 10_000,
}

type Field = shortest | longest | top_reel_in | top_payout | slowing | ticks_per_second

// Adds to one of the limits, in settings whose ramp limit is 100.
fn moved(limits: Limits, field: Field, change: Int) -> Settings {
  var changed = limits
  match field {
    :shortest => changed.shortest += change
    :longest => changed.longest += change
    :top_reel_in => changed.top_reel_in += change
    :top_payout => changed.top_payout += change
    :slowing => changed.slowing += change
    :ticks_per_second => changed.ticks_per_second += change
  }

  Settings { ..tightest, ramp_limit: 100, limits: changed }
}

test "a limit may be at either end of its range, and panics just past it" {
  sim.allow_panics(1)
  field = each(Field.all)
  (limits, outward) = each((least, -1), (most, 1))
  expect moved(limits, field, 0).limits == limits
  expect tasks.isolated(() => moved(limits, field, outward)) fails tasks.StopReport {
    reason: :panic,
    ..,
  }
}

test "the shortest length may equal the longest, and panics above it" {
  sim.allow_panics(1)
  limits = Limits { ..least, shortest: 1000, longest: 9000 }
  expect moved(limits, :shortest, 8000).limits?.shortest == 9000
  expect tasks.isolated(() => moved(limits, :shortest, 8001)) fails tasks.StopReport {
    reason: :panic,
    ..,
  }
}

test "lowering the ramp limit below the slowing panics too" {
  sim.allow_panics(1)
  expect tasks.isolated(() => {
    var settings = moved(most, :slowing, 0)
    settings.ramp_limit -= 1
    settings
  }) fails tasks.StopReport { reason: :panic, .. }
}
