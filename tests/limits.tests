// Runs a winch that has limits.

import kite_winch { Cause, Command, End, FakeMotor, Limits, Motor, Settings, Winch }
import ./fixtures { first, on_short_line, short_line, usual, widest_line }

with Motor = FakeMotor {}

// Runs a tick for each length, and returns the commands.
fn feed_lengths(
  edit winch: Winch,
  lengths: List<Int?>,
  requested: Int,
  tension: Int = 500,
) -> List<Command> {
  lengths.map(length => winch.step(tension, requested, length))
}

// Runs a tick for each length, and expects each to be cut by the same end, or by neither.
fn feed_cut_by(
  end: End?,
  edit winch: Winch,
  lengths: List<Int?>,
  requested: Int,
  tension: Int = 500,
) -> List<Command> {
  lengths.map(length => {
    command = winch.step(tension, requested, length)
    expect winch.cut_by == end
    command
  })
}

// Returns a new winch that has had some ticks at a length of 5000, which is far from both ends.
fn midway(ticks: Size, requested: Int, settings: Settings = on_short_line) -> Winch {
  var winch = Winch.new(settings)
  _ = feed_lengths(edit winch, List.filled(ticks, some(5000)), requested)
  winch
}

test "the winch ramps up to its top payout speed, and no further" {
  var winch = Winch.new(on_short_line)
  expect feed_cut_by(none, edit winch, List.filled(6, some(5000)), 1000)
    == [first, :run(100), :run(200), :run(300), :run(400), :run(400)]
}

test "the top speeds hold for the most extreme requests, and for relief" {
  (tension, requested, top) =
    each((500, Int.min_value(), -300), (500, Int.max_value(), 400), (1000, -300, 400))
  var winch = Winch.new(Settings { ..on_short_line, relief_rate: 5000 })
  for _ in 0..6 { _ = winch.step(tension, requested, 5000) }
  expect Motor.rates()[4..] == [top, top]
}

test "a winch without limits has no top speed, and ignores lengths" {
  var winch = Winch.new(usual)
  length: Int? = each(some(5000), some(Int.max_value()), some(Int.min_value()), none)
  expect feed_cut_by(none, edit winch, List.filled(6, length), 1000)
    == [first, :run(100), :run(200), :run(300), :run(400), :run(500)]
}

test "a new winch brakes until it has a length, and only then counts its hold" {
  var winch = Winch.new(on_short_line)
  expect feed_lengths(edit winch, [none, none, 5000, 5000], 250)
    == [:brake(:no_length), :brake(:no_length), :brake(:no_length), :run(100)]
}

test "a length that's slower than the tick still releases the brake" {
  var winch = Winch.new(on_short_line)
  expect feed_lengths(edit winch, [5000, none, none, 5030, none, none, none], 250)
    == [first, :run(100), :run(200), :run(250), :run(250), :run(250), :brake(:no_length)]
}

test "a lost signal is reported over a lost length" {
  var winch = Winch.new(on_short_line)
  expect winch.step(none, 250) == :brake(:no_signal)
}

test "a gust is reported over a lost length, and that over an overload" {
  (tension, cause) = each((1800, Cause.gust), (1000, Cause.no_length))
  var winch = midway(4, -1000)
  expect feed_lengths(edit winch, [none, none], -1000) == [:run(-300), :run(-300)]
  expect winch.step(tension, -1000) == :brake(cause)
}

test "a landing eases to rest at the shortest length, and moves away when asked" {
  var winch = Winch.new(on_short_line)
  expect feed_cut_by(none, edit winch, [1165, 1165, 1155, 1135, 1105], -1000)
    == [first, :run(-100), :run(-200), :run(-300), :run(-300)]
  expect feed_cut_by(:shortest, edit winch, [1075, 1050, 1030, 1015, 1005, 1000, 1000], -1000)
    == [:run(-250), :run(-200), :run(-150), :run(-100), :run(-50), :run(0), :run(0)]
  expect feed_cut_by(none, edit winch, [1000], 250) == [:run(100)]
}

// Returns a winch that has just begun to slow for the shortest length.
fn landing() -> Winch {
  var winch = Winch.new(on_short_line)
  expect feed_lengths(edit winch, [1165, 1165, 1155, 1135, 1105, 1075], -1000).last() == :run(-250)
  winch
}

test "without a length the winch goes on easing by its reckoning, until the timeout" {
  var winch = landing()
  expect feed_lengths(edit winch, [none, none, none, 1015, 1015], -1000)
    == [:run(-200), :run(-150), :brake(:no_length), :brake(:no_length), :run(-100)]
}

test "reckoning keeps fractions of a millimeter" {
  var winch = Winch.new(Settings { ..on_short_line, signal_timeout: 100 })
  _ = winch.step(500, 3, 8999)
  expect feed_lengths(edit winch, List.filled(5, none), 3)
    == [:run(3), :run(3), :run(3), :run(1), :run(0)]
}

test "a length that jumps is ridden out if the ramp can just stop the line" {
  var winch = midway(5, 1000)
  expect winch.command == :run(400) and winch.step(500, 1000, 8940) == :run(300)
}

test "if the ramp can't, the winch brakes, and then rests past the end until it's asked back" {
  var winch = midway(5, 1000)
  expect feed_cut_by(none, edit winch, [8945, 8990], 1000)
    == [:brake(:end_of_line), :brake(:end_of_line)]
  expect feed_cut_by(:longest, edit winch, [9020, 9020], 1000) == [:run(0), :run(0)]
  expect winch.step(500, -1000, 9020) == :run(-100)
}

test "it brakes for the end that the line is heading for, even if the request has turned" {
  var winch = midway(5, 1000)
  expect winch.step(500, -1000, 8945) == :brake(:end_of_line)
}

test "relief runs out of line" {
  var winch = Winch.new(on_short_line)
  expect feed_cut_by(none, edit winch, [8970, 8970], -300, tension: 1000) == [first, :run(100)]
  expect feed_cut_by(:longest, edit winch, [8980, 8992, 8999, 9000, 9000], -300, tension: 1000)
    == [:run(116), :run(65), :run(10), :run(0), :run(0)]
}

test "a length that's lost during relief brakes the winch, which then relieves again" {
  var winch = Winch.new(on_short_line)
  expect feed_lengths(edit winch, [5000, 5000, none, none, none, 5040, 5040], -300, tension: 1000)
    == [first, :run(100), :run(150), :run(150), :brake(:no_length), :brake(:no_length), :run(100)]
}

test "a gust and an overload are each reported over the end of the line" {
  (tension, cause) = each((500, Cause.end_of_line), (1000, Cause.overload), (1800, Cause.gust))
  var winch = midway(4, -1000)
  expect winch.command == :run(-300) and winch.step(tension, -1000, 1000) == :brake(cause)
}

test "a stopped winch reports only the stop, but still takes in its lengths" {
  var winch = midway(2, 250)
  expect winch.command == :run(100)
  winch.stop()
  expect feed_lengths(edit winch, [none, none, 9000], 250) == List.filled(3, :brake(:stopped))

  winch.resume()
  expect feed_lengths(edit winch, [none, none, none], 250)
    == [:brake(:stopped), :run(0), :brake(:no_length)]
}

test "after a stop neither end cuts the aim, and the last tick's move still counts" {
  var winch = Winch.new(Settings { ..on_short_line, release_readings: 1 })
  expect feed_lengths(edit winch, [1005, 1005], -1000) == [first, :run(-50)]
    and winch.cut_by == :shortest
  winch.stop()
  expect winch.cut_by is none

  winch.resume()
  expect winch.step(500, -1000) == :run(0)
}

test "however far past an end the line is, it only moves when it's asked back" {
  (length, away) = each((Int.min_value(), 100), (999, 100), (9001, -100), (Int.max_value(), -100))
  var winch =
    Winch.new(Settings { ..usual, limits: Limits { ..short_line, ticks_per_second: 10_000 } })
  expect feed_cut_by(none, edit winch, [length, length], 0) == [first, :run(0)]
  expect winch.step(500, -away, length) == :run(0)
  expect feed_lengths(edit winch, [length, none], away) == [:run(away), :run(away)]
}

test "at ends that are equal, the line goes neither way" {
  var winch = Winch.new(Settings { ..usual, limits: Limits { ..short_line, shortest: 9000 } })
  expect feed_lengths(edit winch, [9000, 9000], each(-1000, 1000)) == [first, :run(0)]
}

// Trying each speed, or adding up each tick of the slowing, would take far too long to pass.
test "ticks are quick at the widest limits, with the least slowing" {
  // The speeds from 499,999 down to 1 take 12,499,975 mm.
  var winch = Winch.new(Settings { ..usual, ramp_limit: Int.max_value(), limits: widest_line })
  commands = feed_lengths(edit winch, List.filled(100_000, some(12_499_975)), Int.min_value())
  expect commands[1..].all(command => command == :run(-499_999))
}
