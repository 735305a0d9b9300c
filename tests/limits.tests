// Runs a winch that has limits.

import kite_winch { Cause, Command, FakeMotor, Limits, Motor, Settings, Winch }

with Motor = FakeMotor {}

const limits = Limits {
  shortest: 1000,
  longest: 9000,
  top_reel_in: 300,
  top_payout: 400,
  slowing: 50,
  ticks_per_second: 10,
}

const usual = Settings {
  ramp_limit: 100,
  tension_cap: 900,
  relief_rate: 150,
  gust_tension: 1500,
  gust_rise: 600,
  signal_timeout: 3,
  release_readings: 2,
  lowest_reading: -20,
  limits,
}

// What a new winch commands on its first tick.
const first: Command = :brake(:no_signal)

// Runs a tick for each length, and returns the commands.
fn feed(
  edit winch: Winch,
  lengths: List<Int?>,
  requested: Int,
  tension: Int = 500,
) -> List<Command> {
  lengths.map(length => winch.step(tension, requested, length))
}

// Returns a new winch that has had some ticks at a length of 5000, which is far from both ends.
fn midway(ticks: Size, requested: Int, settings: Settings = usual) -> Winch {
  var winch = Winch.new(settings)
  _ = feed(edit winch, List.filled(ticks, some(5000)), requested)
  winch
}

test "the winch ramps up to its top payout speed, and no further" {
  _ = midway(6, 1000)
  expect Motor.commands == [first, :run(100), :run(200), :run(300), :run(400), :run(400)]
}

test "the top speeds hold for the most extreme requests, and for relief" {
  (tension, requested, top) =
    each((500, Int.min_value(), -300), (500, Int.max_value(), 400), (1000, -300, 400))
  var winch = Winch.new(Settings { ..usual, relief_rate: 5000 })
  for _ in 0..6 { _ = winch.step(tension, requested, 5000) }
  expect Motor.rates()[4..] == [top, top]
}

test "a winch without limits has no top speed, and ignores lengths" {
  var winch = Winch.new(Settings { ..usual, limits: none })
  length: Int? = each(some(5000), some(Int.max_value()), some(Int.min_value()), none)
  expect feed(edit winch, List.filled(6, length), 1000)
    == [first, :run(100), :run(200), :run(300), :run(400), :run(500)]
}

test "a new winch brakes until it has a length, and only then counts its hold" {
  var winch = Winch.new(usual)
  expect feed(edit winch, [none, none, 5000, 5000], 250)
    == [:brake(:no_length), :brake(:no_length), :brake(:no_length), :run(100)]
}

test "a length that's slower than the tick still releases the brake" {
  var winch = Winch.new(usual)
  expect feed(edit winch, [5000, none, none, 5030, none, none, none], 250)
    == [first, :run(100), :run(200), :run(250), :run(250), :run(250), :brake(:no_length)]
}

test "a lost signal is reported over a lost length" {
  var winch = Winch.new(usual)
  expect winch.step(none, 250) == :brake(:no_signal)
}

test "a gust is reported over a lost length, and that over an overload" {
  (tension, cause) = each((1800, Cause.gust), (1000, Cause.no_length))
  var winch = midway(4, -1000)
  expect feed(edit winch, [none, none], -1000) == [:run(-300), :run(-300)]
  expect winch.step(tension, -1000) == :brake(cause)
}

test "a replay gives no lengths, so a winch with limits never runs in one" {
  expect kite_winch.replay(usual, "500 500 500", 250).commands == List.filled(3, :brake(:no_length))
}
