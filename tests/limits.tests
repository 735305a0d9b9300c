// Runs a winch that has limits.

import kite_winch { Command, FakeMotor, Limits, Motor, Settings, Winch }

with Motor = FakeMotor {}

const limits = Limits {
  shortest: 1000,
  longest: 9000,
  top_reel_in: 300,
  top_payout: 400,
  slowing: 50,
  ticks_per_second: 10,
}

const usual = Settings {
  ramp_limit: 100,
  tension_cap: 900,
  relief_rate: 150,
  gust_tension: 1500,
  gust_rise: 600,
  signal_timeout: 3,
  release_readings: 2,
  lowest_reading: -20,
  limits,
}

// What a new winch commands on its first tick.
const first: Command = :brake(:no_signal)

test "the winch ramps up to its top payout speed, and no further" {
  var winch = Winch.new(usual)
  for _ in 0..6 { _ = winch.step(500, 1000) }
  expect Motor.commands == [first, :run(100), :run(200), :run(300), :run(400), :run(400)]
}

test "the top speeds hold for the most extreme requests, and for relief" {
  (tension, requested, top) =
    each((500, Int.min_value(), -300), (500, Int.max_value(), 400), (1000, -300, 400))
  var winch = Winch.new(Settings { ..usual, relief_rate: 5000 })
  for _ in 0..6 { _ = winch.step(tension, requested) }
  expect Motor.rates()[4..] == [top, top]
}
