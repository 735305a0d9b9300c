import ./kite_winch { FakeMotor }
import ./tests/fixtures { on_long_line, usual }

with Motor = FakeMotor {}

// Runs some ticks that have the same reading and length, and returns the commands.
fn ticks_by_hand(
  edit winch: Winch,
  ticks: Size,
  reading: Newtons?,
  length: Int? = none,
) -> List<Command> {
  List.filled_by(ticks, _ => tick_by_hand(edit winch, reading, -800, length))
}

// Returns a new winch that its crew has started, and that's reeling in at 500 mm/s.
fn started_by_hand(settings: Settings, length: Int? = none) -> Winch {
  var winch = Winch.new(settings)
  _ = ticks_by_hand(edit winch, 1, 500, length)
  winch.resume()
  expect ticks_by_hand(edit winch, 6, 500, length).last() == :run(-500)
  winch
}

// Expects a calm line to leave the winch braked, until a resume starts it from rest.
fn expect_wait_for_hand(edit winch: Winch, length: Int? = none) {
  expect ticks_by_hand(edit winch, 100, 500, length).all(command => command is :brake(_))
  winch.resume()
  expect ticks_by_hand(edit winch, 2, 500, length) == [:brake(:stopped), :run(-100)]
}

test "a resume while the sensor is dead doesn't start the winch when it comes back" {
  var winch = started_by_hand(usual)
  expect ticks_by_hand(edit winch, 3, none) == [:run(-600), :run(-700), :brake(:no_signal)]
  winch.resume()
  expect ticks_by_hand(edit winch, 30_000, none).all(command => command is :brake(_))
  expect_wait_for_hand(edit winch)
}

test "a resume during a long gust doesn't start the winch when it ends" {
  var winch = started_by_hand(usual)
  expect ticks_by_hand(edit winch, 3, 1800) == [:brake(:gust), :brake(:stopped), :brake(:stopped)]
  winch.resume()
  expect ticks_by_hand(edit winch, 30_000, 1800).all(command => command is :brake(_))
  expect_wait_for_hand(edit winch)
}

test "a new winch waits for its crew, even on a calm line" {
  var winch = Winch.new(usual)
  expect_wait_for_hand(edit winch)
}

test "a resume while the length is lost doesn't start the winch when it comes back" {
  var winch = started_by_hand(on_long_line, 100_000)
  expect ticks_by_hand(edit winch, 3, 500, none).last() == :brake(:no_length)
  winch.resume()
  expect ticks_by_hand(edit winch, 2, 500, none) == [:brake(:no_length), :brake(:stopped)]
  expect_wait_for_hand(edit winch, 100_000)
}

test "an overload and the end of the line wait for the crew too" {
  (tension, length, cause) = each((901, 100_000, Cause.overload), (500, 5000, Cause.end_of_line))
  var winch = started_by_hand(on_long_line, 100_000)
  expect ticks_by_hand(edit winch, 1, tension, length) == [:brake(cause)]
  expect_wait_for_hand(edit winch, 100_000)
}

test "even with the shortest hold, an overload waits for a resume before it's relieved" {
  var winch = Winch.new(Settings { ..usual, release_readings: 1 })
  expect ticks_by_hand(edit winch, 2, 500) == [:brake(:no_signal), :brake(:stopped)]

  winch.resume()
  expect ticks_by_hand(edit winch, 2, 500) == [:run(-100), :run(-200)]
  expect ticks_by_hand(edit winch, 2, 901) == [:brake(:overload), :brake(:stopped)]

  winch.resume()
  expect ticks_by_hand(edit winch, 1, 901) == [:run(100)]
}

test "a resume only starts the winch once its sensor is back" {
  var winch = Winch.new(usual)
  expect tick_by_hand(edit winch, none, -800, none) == :brake(:no_signal)

  winch.resume()  // This is too soon, so the next tick stops the winch again.
  expect tick_by_hand(edit winch, none, -800, none) == :brake(:no_signal)
  for _ in 0..100 {
    expect tick_by_hand(edit winch, 500, -800, none) == :brake(:stopped)
  }

  winch.resume()
  expect tick_by_hand(edit winch, 500, -800, none) == :brake(:stopped)
  expect tick_by_hand(edit winch, 500, -800, none) == :run(-100)
}
