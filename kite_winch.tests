import ./tests/fixtures { feed_readings, usual, without_lowest_reading }

with Motor = FakeMotor {}

// Returns a winch that has settled at a rate, with 500 N on its line. The test's own motor doesn't
// see those ticks.
fn running_at(rate: Rate, settings: Settings = usual) -> Winch {
  var winch = Winch.new(settings)
  with Motor = FakeMotor {} {
    _ = feed_readings(edit winch, List.filled(20, some(500)), rate)
  }

  expect winch.command == :run(rate)
  winch
}

test "the rate ramps to each request, and doesn't overshoot" {
  var winch = running_at(0)
  for requested in [250, 250, 250, 250, -120, -120, -120, -120] { _ = winch.step(500, requested) }
  expect Motor.rates() == [100, 200, 250, 250, 150, 50, -50, -120]
}

test "the most extreme requests are ramped like any other" {
  var winch = running_at(0, Settings { ..usual, ramp_limit: Int.max_value() })
  for requested in [Int.max_value(), Int.min_value(), Int.min_value(), Int.min_value()] {
    _ = winch.step(500, requested)
  }

  expect Motor.rates() == [Int.max_value(), 0, -Int.max_value(), Int.min_value()]
}

test "a new winch stays braked until it has had enough readings" {
  var winch = Winch.new(usual)
  expect feed_readings(edit winch, [none, 500, 500], 300)
    == [:brake(:no_signal), :brake(:no_signal), :run(100)]
}

test "the winch runs through a short dropout" {
  var winch = running_at(300)
  expect feed_readings(edit winch, [none, none, 500, none, none], 300)
    .all(command => command == :run(300))
}

test "the brake is on at the timeout, whether readings are missing or faulty" {
  var winch = running_at(300, without_lowest_reading)
  bad: Newtons? = each(none, some(-1), some(Int.min_value()))
  expect feed_readings(edit winch, [bad, bad, bad], 300)
    == [:run(300), :run(300), :brake(:no_signal)]
}

test "a slack line may read as low as the settings allow" {
  var winch = running_at(-100, Settings { ..usual, signal_timeout: 1 })
  expect feed_readings(edit winch, [-20, -21], -100) == [:run(-100), :brake(:no_signal)]
}

test "a sensor that's slower than the tick still releases the brake" {
  var winch = Winch.new(usual)
  _ = feed_readings(edit winch, [500, none, none, 500, none, none], 300)
  expect Motor.rates() == [0, 0, 0, 100, 200, 300]
}

test "losing the signal again starts the hold again" {
  var winch = Winch.new(usual)
  _ = feed_readings(edit winch, [500, none, none, none, 500, 500], 300)
  expect Motor.rates() == [0, 0, 0, 0, 0, 100]
}

test "a reading above the gust tension brakes at once, from any rate" {
  rate = each(-800, 0, 800)
  var winch = running_at(rate, Settings { ..usual, gust_tension: 900 })
  expect feed_readings(edit winch, [900, 901], rate) == [:run(rate), :brake(:gust)]
}

test "a sharp rise brakes at once, even across a dropout" {
  var winch = running_at(300)
  expect feed_readings(edit winch, [0, 600, 0, none, 601], 300)[3..] == [:run(300), :brake(:gust)]
}

test "a faulty reading isn't where a rise starts, but the lowest valid one is" {
  (low, high, expected) =
    each((-21, 1100, Command.run(250)), (-21, 1101, :brake(:gust)), (-20, 581, :brake(:gust)))
  var winch = Winch.new(usual)
  expect feed_readings(edit winch, [500, 500, low, high], 250)
    == [:brake(:no_signal), :run(100), :run(200), expected]
}

test "a first reading isn't a rise, and nor is a fall" {
  var winch = Winch.new(usual)
  expect feed_readings(edit winch, [900, 0], 300) == [:brake(:no_signal), :run(100)]
}

test "a reading that's off the scale is a gust, and not a dropout" {
  var winch = running_at(300, Settings { ..usual, lowest_reading: Int.min_value() })
  expect feed_readings(edit winch, [Int.max_value(), Int.min_value(), 0], 300)
    .all(command => command == :brake(:gust))
}

test "the brake holds until a gust has passed, and then the rate ramps from rest" {
  var winch = running_at(300)
  _ = feed_readings(edit winch, [1600, 1600, 1400, 1600, 900, none, 900, 900], 300)
  expect Motor.rates() == [0, 0, 0, 0, 0, 0, 100, 200]
}

test "at the cap itself the winch still reels in" {
  var winch = running_at(-300)
  expect winch.step(900, -300) == :run(-300)
}

test "above the cap a slow reel-in ramps into payout, and resumes below it" {
  var winch = running_at(-100)
  _ = feed_readings(edit winch, [901, 901, 901, 900, 900, 900], -100)
  expect Motor.rates() == [0, 100, 150, 50, -50, -100]
  expect Motor.commands.all(command => command is :run(_))
}

test "above the cap a fast reel-in is braked, and then pays out" {
  var winch = running_at(-101)
  expect feed_readings(edit winch, [901, 901, 901], -101)
    == [:brake(:overload), :brake(:overload), :run(100)]
}

test "a held brake reports its latest cause" {
  var winch = running_at(-300)
  expect feed_readings(edit winch, [901, 1600, none, none, none, 901, 901], -300) == [
    :brake(:overload),
    :brake(:gust),
    :brake(:gust),
    :brake(:gust),
    :brake(:no_signal),
    :brake(:no_signal),
    :run(100),
  ]
}

test "above the cap a faster payout than the relief rate is allowed" {
  var winch = running_at(400)
  expect winch.step(1000, 400) == :run(400)
}

test "with no relief rate the winch only stops" {
  var winch = running_at(-50, Settings { ..usual, relief_rate: 0 })
  expect feed_readings(edit winch, [1000, 1000], -50) == [:run(0), :run(0)]
}

test "a dropout doesn't lift the cap" {
  var winch = running_at(0, without_lowest_reading)
  expect feed_readings(edit winch, [1000, none, -1], -300) == [:run(100), :run(150), :run(150)]
}

test "a winch that replaces a running one brakes before it runs" {
  quick = Settings { ..usual, release_readings: 1 }
  var winch = running_at(-800, quick)
  winch = Winch.new(quick)
  expect feed_readings(edit winch, [1400, 1400], -800) == [:brake(:no_signal), :run(100)]
}

test "the first tick's brake doesn't cost an extra reading" {
  var winch = Winch.new(Settings { ..usual, release_readings: 1 })
  readings: List<Newtons?> = each([none, 500], [500, none])
  expect feed_readings(edit winch, readings, 300) == [:brake(:no_signal), :run(100)]
}

test "after a rig has braked the motor itself, a new winch ramps from rest" {
  var winch = running_at(-800)
  Motor.set(:brake(:no_signal))
  winch = Winch.new(winch.settings)
  _ = feed_readings(edit winch, [500, 500, 500], -800)
  expect Motor.rates() == [0, 0, -100, -200]
}

test "a stop brakes at once, holds until it's resumed, and then ramps from rest" {
  var winch = Winch.new(usual)
  expect feed_readings(edit winch, List.filled(9, some(500)), -800).last() == :run(-800)

  winch.stop()
  expect winch.is_stopped and Motor.commands[9..] == [:brake(:stopped)]
  expect feed_readings(edit winch, List.filled(100, some(500)), -800)
    .all(command => command == :brake(:stopped))

  winch.resume()
  expect Motor.commands.size == 110
  expect feed_readings(edit winch, [500, 500, 500], -800)
    == [:brake(:stopped), :run(-100), :run(-200)]
}

test "a stopped winch reports only the stop, but still takes in its readings" {
  var winch = Winch.new(usual)
  _ = feed_readings(edit winch, [500, 500], 250)
  winch.stop()
  expect feed_readings(edit winch, [1800, none, none, none, 700, 500], 250)
    .all(command => command == :brake(:stopped))

  winch.resume()
  expect feed_readings(edit winch, [1200, 1200, 1200], 250)
    == [:brake(:gust), :brake(:gust), :run(100)]
}

test "each stop commands the brake, and one resume undoes them all" {
  var winch = Winch.new(usual)
  _ = feed_readings(edit winch, [500, 500], 250)
  winch.stop()
  winch.stop()
  expect Motor.commands[2..] == [:brake(:stopped), :brake(:stopped)]

  winch.resume()
  expect not winch.is_stopped
  expect feed_readings(edit winch, [none, none, none, 500, 500], 250)
    == [:brake(:stopped), :brake(:stopped), :brake(:no_signal), :brake(:no_signal), :run(100)]
}

test "resuming a winch that isn't stopped doesn't change its hold" {
  var winch = Winch.new(usual)
  expect feed_readings(edit winch, [500, 500, 1800], 250)
    == [:brake(:no_signal), :run(100), :brake(:gust)]
  for expected in [Command.brake(:gust), :run(100)] {
    if each(false, true) { winch.resume() }
    expect winch.step(500, 250) == expected
  }
}

test "resuming a winch that isn't stopped doesn't lift the cap" {
  var winch = Winch.new(usual)
  expect feed_readings(edit winch, [1000, 1000], -300) == [:brake(:no_signal), :run(100)]
  if each(false, true) { winch.resume() }
  expect feed_readings(edit winch, [none, none], -300) == [:run(150), :run(150)]
}

test "resuming a winch that isn't stopped doesn't put off its timeout" {
  var winch = Winch.new(usual)
  expect feed_readings(edit winch, [500, 500, none, none], 250).last() == :run(250)
  if each(false, true) { winch.resume() }
  expect winch.step(none, 250) == :brake(:no_signal)
}

test "a stop and a resume don't spare a new winch its first tick's brake" {
  var winch = Winch.new(Settings { ..usual, release_readings: 1 })
  winch.stop()
  winch.resume()
  expect feed_readings(edit winch, [500, 500], 250) == [:brake(:stopped), :run(100)]
}

test "replacing a stopped winch ends its stop" {
  var winch = running_at(-800)
  winch.stop()
  winch = Winch.new(winch.settings)
  expect not winch.is_stopped
  expect feed_readings(edit winch, [500, 500], -800) == [:brake(:no_signal), :run(-100)]
}
