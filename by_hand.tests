import ./kite_winch { FakeMotor }

with Motor = FakeMotor {}

const usual = Settings {
  ramp_limit: 100,
  tension_cap: 900,
  relief_rate: 150,
  gust_tension: 1500,
  gust_rise: 600,
  signal_timeout: 3,
  release_readings: 2,
  lowest_reading: -20,
}

// Runs some ticks that have the same reading and length, and returns the commands.
fn feed(edit winch: Winch, ticks: Size, reading: Newtons?, length: Int? = none) -> List<Command> {
  List.filled_by(ticks, _ => tick_by_hand(edit winch, reading, -800, length))
}

// Returns a new winch that its crew has started, and that's reeling in at 500 mm/s.
fn reeling_in(settings: Settings, length: Int? = none) -> Winch {
  var winch = Winch.new(settings)
  _ = feed(edit winch, 1, 500, length)
  winch.resume()
  expect feed(edit winch, 6, 500, length).last() == :run(-500)
  winch
}

// Expects a calm line to leave the winch braked, until a resume starts it from rest.
fn expect_wait_for_hand(edit winch: Winch, length: Int? = none) {
  expect feed(edit winch, 100, 500, length).all(command => command is :brake(_))
  winch.resume()
  expect feed(edit winch, 2, 500, length) == [:brake(:stopped), :run(-100)]
}

test "a resume while the sensor is dead doesn't start the winch when it comes back" {
  var winch = reeling_in(usual)
  expect feed(edit winch, 3, none) == [:run(-600), :run(-700), :brake(:no_signal)]
  winch.resume()
  expect feed(edit winch, 30_000, none).all(command => command is :brake(_))
  expect_wait_for_hand(edit winch)
}

test "a resume during a long gust doesn't start the winch when it ends" {
  var winch = reeling_in(usual)
  expect feed(edit winch, 3, 1800) == [:brake(:gust), :brake(:stopped), :brake(:stopped)]
  winch.resume()
  expect feed(edit winch, 30_000, 1800).all(command => command is :brake(_))
  expect_wait_for_hand(edit winch)
}

test "a new winch waits for its crew, even on a calm line" {
  var winch = Winch.new(usual)
  expect_wait_for_hand(edit winch)
}

const limits = Limits {
  shortest: 5000,
  longest: 300_000,
  top_reel_in: 2000,
  top_payout: 4000,
  slowing: 50,
  ticks_per_second: 50,
}

test "a resume while the length is lost doesn't start the winch when it comes back" {
  var winch = reeling_in(Settings { ..usual, limits }, 100_000)
  expect feed(edit winch, 3, 500, none).last() == :brake(:no_length)
  winch.resume()
  expect feed(edit winch, 2, 500, none) == [:brake(:no_length), :brake(:stopped)]
  expect_wait_for_hand(edit winch, 100_000)
}

test "an overload and the end of the line wait for the crew too" {
  (tension, length, cause) = each((901, 100_000, Cause.overload), (500, 5000, Cause.end_of_line))
  var winch = reeling_in(Settings { ..usual, limits }, 100_000)
  expect feed(edit winch, 1, tension, length) == [:brake(cause)]
  expect_wait_for_hand(edit winch, 100_000)
}
