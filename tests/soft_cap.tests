// Runs a winch that has a soft cap.

import kite_winch { FakeMotor, Limits, Motor, Settings, Winch }
import ./fixtures { feed_readings, first, short_line, softened, usual }

with Motor = FakeMotor {}

// Returns a new winch that has reached its full speed of 400 mm/s, with 700 N on its line.
fn reeling_in(settings: Settings) -> Winch {
  var winch = Winch.new(settings)
  expect feed_readings(edit winch, List.filled(5, some(700)), -400).last() == :run(-400)
  winch
}

test "as the line loads up, a reel-in slows to the ramp limit, and is relieved above the cap" {
  var winch = reeling_in(softened)
  expect feed_readings(edit winch, [750, 800, 850, 900, 901, 901], -400)
    == [:run(-300), :run(-200), :run(-100), :run(-100), :run(0), :run(100)]
}

test "without a soft cap, the same line ends in an overload" {
  var winch = reeling_in(usual)
  expect feed_readings(edit winch, [750, 800, 850, 900, 901, 901], -400)
    == [:run(-400), :run(-400), :run(-400), :run(-400), :brake(:overload), :brake(:overload)]
}

test "as the line eases, the reel-in gets back its whole speed and no more" {
  var winch = Winch.new(softened)
  expect feed_readings(edit winch, [850, 850, 800, 750, 700, 500], -400)
    == [first, :run(-100), :run(-200), :run(-300), :run(-400), :run(-400)]
}

test "the share is rounded down to a whole speed, and is at least the ramp limit" {
  var winch = Winch.new(softened)
  expect feed_readings(edit winch, [800, 800, 800, 849, 850], -399)
    == [first, :run(-100), :run(-199), :run(-101), :run(-100)]

  winch = Winch.new(softened)
  expect feed_readings(edit winch, [899, 899], -200) == [first, :run(-100)]
}

test "a request that's slower than the ramp limit keeps its whole speed, and gains none" {
  var winch = Winch.new(softened)
  expect feed_readings(edit winch, [800, 800, 900], -99) == [first, :run(-99), :run(-99)]

  winch = Winch.new(softened)
  expect feed_readings(edit winch, [850, 850], 0) == [first, :run(0)]
}

test "a payout keeps its whole speed" {
  var winch = Winch.new(softened)
  expect feed_readings(edit winch, [850, 850, 850, 850], 250)
    == [first, :run(100), :run(200), :run(250)]
}

test "through a dropout, the last valid reading sets the share" {
  var winch = Winch.new(softened)
  expect feed_readings(edit winch, [800, 800, none, -21, none], -200)
    == [first, :run(-100), :run(-100), :run(-100), :brake(:no_signal)]
}

test "after a stop, the winch ramps from rest to its share" {
  var winch = Winch.new(softened)
  expect feed_readings(edit winch, List.filled(5, some(700)), -600).last() == :run(-400)
  winch.stop()
  expect winch.step(800, -600) == :brake(:stopped)

  winch.resume()
  expect feed_readings(edit winch, [800, none, 800, none, none, 800], -600)
    == [:brake(:stopped), :brake(:stopped), :run(-100), :run(-200), :run(-300), :run(-300)]
}

test "the share is of the top speed, and an end only cuts the aim if it cuts the share" {
  var winch = Winch.new(Settings { ..softened, limits: short_line })
  commands = [(700, 5000), (700, 5000), (700, 5000), (800, 5000), (800, 1030)].map(
    ((tension, length)) => {
      command = winch.step(tension, -3000, length)
      expect winch.cut_by is none
      command
    }
  )

  expect commands == [first, :run(-100), :run(-200), :run(-150), :run(-150)]
  expect winch.step(800, -3000, 1015) == :run(-100) and winch.cut_by == :shortest
}

test "an end slows a reel-in below the ramp limit" {
  var winch = Winch.new(Settings { ..softened, limits: short_line })
  expect winch.step(890, -3000, 5000) == first and winch.cut_by is none
  expect winch.step(890, -3000, 5000) == :run(-100) and winch.cut_by is none
  expect winch.step(890, -3000, 1005) == :run(-50) and winch.cut_by == :shortest
  expect winch.step(890, -3000, 1000) == :run(0) and winch.cut_by == :shortest
}

test "a top speed that's below the ramp limit still holds" {
  var winch = Winch.new(Settings { ..softened, limits: Limits { ..short_line, top_reel_in: 60 } })
  expect winch.step(890, -3000, 5000) == first
  expect winch.step(890, -3000, 5000) == :run(-60)
}

test "even at the cap, it's the end that rests a line at its shortest" {
  var winch = Winch.new(Settings { ..softened, limits: short_line })
  _ = winch.step(900, -3000, 1000)
  expect winch.step(900, -3000, 1000) == :run(0) and winch.cut_by == :shortest
  expect winch.step(899, -3000, 1000) == :run(0) and winch.cut_by == :shortest
}

test "a soft cap that's equal to the cap has no effect" {
  var winch = Winch.new(Settings { ..usual, soft_cap: 900 })
  expect feed_readings(edit winch, [900, 900, 900, 901], -100)
    == [first, :run(-100), :run(-100), :run(0)]
}

test "a soft cap may be as low as the lowest reading" {
  var winch = Winch.new(Settings { ..usual, soft_cap: -20 })
  expect feed_readings(edit winch, [440, 440, 440], -300) == [first, :run(-100), :run(-150)]
}

test "a sharp rise is ramped toward its share, and can still end in an overload" {
  var winch = reeling_in(softened)
  expect feed_readings(edit winch, [900, 900, 901], -400)
    == [:run(-300), :run(-200), :brake(:overload)]
}

test "the share is exact for the fastest request, with the caps as far apart as they can be" {
  (lowest, highest) = (Int.min_value(), Int.max_value())
  (ramp_limit, tension, share) = each(
    (1 << 61, lowest + 1, -highest),
    (1 << 61, -1, -(1 << 62)),
    (1, highest - 4, -2),
    (1, highest - 3, -1),
    (1, highest - 2, -1),
    (1, highest - 1, -1),
    (highest, highest, -highest),
  )

  var winch = Winch.new(Settings {
    ..usual,
    ramp_limit,
    lowest_reading: lowest,
    soft_cap: lowest,
    tension_cap: highest,
    gust_tension: highest,
  })

  // The ramp takes up to four ticks to get there.
  expect feed_readings(edit winch, List.filled(6, some(tension)), lowest)[4..]
    == [:run(share), :run(share)]
}
