// Compares the winch with a plain model, which keeps no counters and searches the whole run
// instead.

import kite_winch { Cause, Command, End, FakeMotor, Limits, Motor, Settings, Winch }
import random

// The ranges are small, so that values often land exactly on a limit.
type Few = Int where 1 <= it <= 3
type Reading = Int where -2 <= it <= 8
type Request = Int where -6 <= it <= 6
type Length = Int where -1 <= it <= 9

// Inputs are held for a few ticks, so that runs get up to speed and dropouts last.
data Stretch { reading: Reading?, requested: Request, length: Length?, ticks: Few }

type Action = ticks(Stretch) | stop | resume

data Model {
  settings: Settings,
  readings: List<Int?> = [],
  lengths: List<Int?> = [],
  // The rate that each tick commanded.
  moves: List<Int> = [],
  rate: Int = 0,
  cut_by: End? = none,
  trips: List<Trip> = [],
  is_stopped: Bool = false,
}

// A tick on which something called for the brake.
data Trip { tick: Int, cause: Cause }

fn Model.valid_readings_from(self, tick: Int) -> List<Int> {
  @readings[max(tick, 0)..]
    .filter_map(reading => reading)
    .filter(tension => tension >= @settings.lowest_reading)
}

fn Model.is_gust_now(self) -> Bool {
  [tension] = @valid_readings_from(@readings.size - 1) else return false
  valid = @valid_readings_from(0)
  rise = if valid.size > 1 { tension - valid[valid.size - 2] } else { 0 }
  tension > @settings.gust_tension or rise > @settings.gust_rise
}

fn Model.has_lost_length(self) -> Bool {
  @settings.limits is not none
    and @lengths.last_items(@settings.signal_timeout).all(length => length is none)
}

// Plays out every move since the last length, and then the slowing down, a tick at a time.
fn Model.fits(self, limits: Limits, rate: Int, step: Int) -> Bool {
  if rate == 0 { return true }
  tick = @lengths.find_last_where(length => length is not none) else return false
  measured = @lengths[tick] else panic("it was just found")
  var moved = @moves[tick..].sum(), speed = rate.abs()
  while speed > 0 {
    moved += speed * rate.sign()
    speed -= step
  }

  if rate > 0 {
    moved <= (limits.longest - measured) * limits.ticks_per_second
  } else {
    moved >= (limits.shortest - measured) * limits.ticks_per_second
  }
}

// Slows a reel-in by one at a time, until it's within its share or the ramp limit. That takes no
// division.
fn Model.share(self, rate: Int) -> Int {
  soft_cap = @settings.soft_cap else return rate
  tension = @valid_readings_from(0).last() else return rate
  cap = @settings.tension_cap
  var share = rate
  if rate < 0 and soft_cap < tension <= cap {
    while -share > @settings.ramp_limit and -share * (cap - soft_cap) > -rate * (cap - tension) {
      share += 1
    }
  }

  share
}

// Returns the aim, and the end that cut it.
fn Model.aim(self, wanted: Int) -> (Int, End?) {
  limits = @settings.limits else return (@share(wanted), none)
  var aim = wanted, cut_by: End? = none
  while aim > limits.top_payout or -aim > limits.top_reel_in { aim -= aim.sign() }
  aim = @share(aim)
  while not @fits(limits, aim, limits.slowing) {
    cut_by = if aim > 0 { End.longest } else { End.shortest }
    aim -= aim.sign()
  }

  (aim, cut_by)
}

fn Model.step(edit self, reading: Int?, requested: Int, length: Int?) -> Command {
  @readings.push(reading)
  @lengths.push(length)
  @cut_by = none
  command = @decide(requested)
  @rate = if command is :run(rate) { rate } else { 0 }
  @moves.push(@rate)
  command
}

fn Model.decide(edit self, requested: Int) -> Command {
  tick = @readings.size - 1
  if @is_stopped { return :brake(:stopped) }

  is_over_cap = @valid_readings_from(0).last() is some(tension) and tension > @settings.tension_cap
  allowed = range_of(@rate - @settings.ramp_limit, @rate + @settings.ramp_limit)
    .filter(rate => rate >= 0 or not is_over_cap)
  wanted = if is_over_cap and requested < @settings.relief_rate {
    @settings.relief_rate
  } else {
    requested
  }

  (aim, cut_by) = @aim(wanted)
  next = allowed.min_by(rate => (rate - aim).abs()) else 0

  if @is_gust_now() {
    @trips.push(Trip { tick, cause: :gust })
  } else if @valid_readings_from(tick + 1 - @settings.signal_timeout).is_empty() {
    @trips.push(Trip { tick, cause: :no_signal })
  } else if @has_lost_length() {
    @trips.push(Trip { tick, cause: :no_length })
  } else if allowed.is_empty() {
    @trips.push(Trip { tick, cause: :overload })
  } else if @settings.limits is some(limits) and not @fits(limits, next, @settings.ramp_limit) {
    @trips.push(Trip { tick, cause: :end_of_line })
  }

  trip = @trips.last() else Trip { tick: -1, cause: :no_signal }
  if tick == 0 or @valid_readings_from(trip.tick + 1).size < @settings.release_readings {
    return :brake(trip.cause)
  }

  @cut_by = cut_by
  :run(next)
}

fn Model.stop(edit self) -> Command {
  @is_stopped = true
  @rate = 0
  @cut_by = none
  :brake(:stopped)
}

// Calm readings only count from the resume, as if the tick before it had tripped the brake.
fn Model.resume(edit self) {
  if @is_stopped {
    @trips.push(Trip { tick: @readings.size - 1, cause: :stopped })
  }

  @is_stopped = false
}

fn range_of(low: Int, high: Int) -> List<Int> { List.filled_by(high - low + 1, i => low + i) }

data Tuning { ramp_limit: Few, signal_timeout: Few, release_readings: Few }

fn expect_model_commands(
  actions: [Action],
  tuning: Tuning,
  limits: Limits? = none,
  soft_cap: Int? = none,
) {
  settings = Settings {
    ramp_limit: tuning.ramp_limit,
    tension_cap: 3,
    relief_rate: each(0, 2),
    gust_tension: 6,
    gust_rise: 4,
    signal_timeout: tuning.signal_timeout,
    release_readings: tuning.release_readings,
    lowest_reading: -1,
    limits,
    soft_cap,
  }

  var winch = Winch.new(settings), model = Model { settings }, expected = List<Command>()
  for action in actions {
    match action {
      :ticks(stretch) => for _ in 0..stretch.ticks {
        expected.push(model.step(stretch.reading, stretch.requested, stretch.length))
        expect winch.step(stretch.reading, stretch.requested, stretch.length) == expected.last()
        expect winch.cut_by == model.cut_by
      }
      :stop => {
        expected.push(model.stop())
        winch.stop()
      }
      :resume => {
        model.resume()
        winch.resume()
      }
    }

    expect winch.is_stopped == model.is_stopped and Motor.commands == expected
    expect winch.cut_by == model.cut_by
  }
}

with Motor = FakeMotor {}

// Runs with stops seldom get up to speed, so these have none.
test "the motor gets the model's commands" (stretches: List<Stretch>, tuning: Tuning) {
  expect_model_commands(stretches.map(stretch => Action.ticks(stretch)), tuning)
}

test "it gets them in any order of stops, resumes and ticks" (
  actions: List<Action>,
  tuning: Tuning,
) {
  expect_model_commands(actions, tuning)
}

type Top = Int where 1 <= it <= 5

data Line {
  shortest: Few,
  span: Few?,
  top_reel_in: Top,
  top_payout: Top,
  slowing: Few,
  ticks_per_second: Few,
}

fn Line.limits(self, tuning: Tuning) -> Limits {
  Limits {
    shortest: @shortest,
    longest: @shortest + 2 * (@span else 0),
    top_reel_in: @top_reel_in,
    top_payout: @top_payout,
    slowing: min(@slowing, tuning.ramp_limit),
    ticks_per_second: @ticks_per_second,
  }
}

test "it gets them with limits too" (actions: List<Action>, tuning: Tuning, line: Line) {
  expect_model_commands(actions, tuning, line.limits(tuning))
}

// Those runs are short and mostly braked, so these are long and mostly calm, with bold requests.
test "it gets them while it runs between the ends" (seed: u64, tuning: Tuning, line: Line) {
  var rng = random.new(seed)
  actions = List.filled_by(60, _ => match rng.below(30) {
    0 => Action.stop
    1..=5 => Action.resume
    else => Action.ticks(Stretch {
      reading: match rng.below(20) {
        0 => none
        1 => some(7)
        2..=4 => some(4)
        else => some(3)
      },
      requested: if rng.below(2) == 0 { -6 } else { 6 },
      length: if rng.below(5) == 0 { none } else { some(rng.below(11) - 1) },
      ticks: rng.below(3) + 1,
    })
  })

  expect_model_commands(actions, tuning, line.limits(tuning))
}

type SoftCap = Int where -1 <= it <= 3

test "it gets them with a soft cap too" (
  actions: List<Action>,
  tuning: Tuning,
  line: Line?,
  soft_cap: SoftCap,
) {
  expect_model_commands(actions, tuning, line.map(given => given.limits(tuning)), soft_cap)
}

// These are long too, and mostly reel in with the tension near the caps.
test "it gets them while it eases off" (seed: u64, tuning: Tuning, line: Line?, soft_cap: SoftCap) {
  var rng = random.new(seed)
  actions = List.filled_by(40, _ => Action.ticks(Stretch {
    reading: if rng.below(10) == 0 { none } else { some(rng.below(6) - 1) },
    requested: rng.below(9) - 6,
    length: if rng.below(5) == 0 { none } else { some(rng.below(11) - 1) },
    ticks: rng.below(3) + 1,
  }))

  expect_model_commands(actions, tuning, line.map(given => given.limits(tuning)), soft_cap)
}
