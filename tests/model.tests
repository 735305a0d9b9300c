// Compares the winch with a plain model, which keeps no counters and searches the whole run
// instead.

import kite_winch { Cause, Command, FakeMotor, Motor, Settings, Winch }

// The ranges are small, so that values often land exactly on a limit.
type Few = Int where 1 <= it <= 3
type Reading = Int where -2 <= it <= 8
type Request = Int where -6 <= it <= 6

// Inputs are held for a few ticks, so that runs get up to speed and dropouts last.
data Stretch { reading: Reading?, requested: Request, ticks: Few }

type Action = ticks(Stretch) | stop | resume

data Model {
  settings: Settings,
  readings: List<Int?> = [],
  rate: Int = 0,
  trips: List<Trip> = [],
  is_stopped: Bool = false,
}

// A tick on which something called for the brake.
data Trip { tick: Int, cause: Cause }

fn Model.valid_readings_from(self, tick: Int) -> List<Int> {
  @readings[max(tick, 0)..]
    .filter_map(reading => reading)
    .filter(tension => tension >= @settings.lowest_reading)
}

fn Model.is_gust_now(self) -> Bool {
  [tension] = @valid_readings_from(@readings.size - 1) else return false
  valid = @valid_readings_from(0)
  rise = if valid.size > 1 { tension - valid[valid.size - 2] } else { 0 }
  tension > @settings.gust_tension or rise > @settings.gust_rise
}

fn Model.step(edit self, reading: Int?, requested: Int) -> Command {
  tick = @readings.size
  @readings.push(reading)
  if @is_stopped { return :brake(:stopped) }

  is_over_cap = @valid_readings_from(0).last() is some(tension) and tension > @settings.tension_cap
  allowed = range_of(@rate - @settings.ramp_limit, @rate + @settings.ramp_limit)
    .filter(rate => rate >= 0 or not is_over_cap)

  if @is_gust_now() {
    @trips.push(Trip { tick, cause: :gust })
  } else if @valid_readings_from(tick + 1 - @settings.signal_timeout).is_empty() {
    @trips.push(Trip { tick, cause: :no_signal })
  } else if allowed.is_empty() {
    @trips.push(Trip { tick, cause: :overload })
  }

  trip = @trips.last() else Trip { tick: -1, cause: :no_signal }
  if tick == 0 or @valid_readings_from(trip.tick + 1).size < @settings.release_readings {
    @rate = 0
    return :brake(trip.cause)
  }

  wanted = if is_over_cap and requested < @settings.relief_rate {
    @settings.relief_rate
  } else {
    requested
  }

  @rate = allowed.min_by(rate => (rate - wanted).abs()) else panic("that would be an overload")
  :run(@rate)
}

fn Model.stop(edit self) -> Command {
  @is_stopped = true
  @rate = 0
  :brake(:stopped)
}

// Calm readings only count from the resume, as if the tick before it had tripped the brake.
fn Model.resume(edit self) {
  if @is_stopped {
    @trips.push(Trip { tick: @readings.size - 1, cause: :stopped })
  }

  @is_stopped = false
}

fn range_of(low: Int, high: Int) -> List<Int> { List.filled_by(high - low + 1, i => low + i) }

data Limits { ramp_limit: Few, signal_timeout: Few, release_readings: Few }

fn expect_model_commands(actions: [Action], limits: Limits) {
  settings = Settings {
    ramp_limit: limits.ramp_limit,
    tension_cap: 3,
    relief_rate: each(0, 2),
    gust_tension: 6,
    gust_rise: 4,
    signal_timeout: limits.signal_timeout,
    release_readings: limits.release_readings,
    lowest_reading: -1,
  }

  var winch = Winch.new(settings), model = Model { settings }, expected = List<Command>()
  for action in actions {
    match action {
      :ticks(stretch) => for _ in 0..stretch.ticks {
        expected.push(model.step(stretch.reading, stretch.requested))
        expect winch.step(stretch.reading, stretch.requested) == expected.last()
      }
      :stop => {
        expected.push(model.stop())
        winch.stop()
      }
      :resume => {
        model.resume()
        winch.resume()
      }
    }

    expect winch.is_stopped == model.is_stopped and Motor.commands == expected
  }
}

with Motor = FakeMotor {}

// Runs with stops seldom get up to speed, so these have none.
test "the motor gets the model's commands" (stretches: List<Stretch>, limits: Limits) {
  expect_model_commands(stretches.map(stretch => Action.ticks(stretch)), limits)
}

test "it gets them in any order of stops, resumes and ticks" (
  actions: List<Action>,
  limits: Limits,
) {
  expect_model_commands(actions, limits)
}
