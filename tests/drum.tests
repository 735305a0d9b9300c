// Rehearses landings with the fake drum, as a rig builder would.

import kite_winch { Command, FakeDrum, Limits, Motor, Settings, Winch }
import ./fixtures { first, long_line, on_long_line, on_short_line, short_line, usual, widest_line }

test "the drum keeps fractions, and reports the nearest millimeter"
    with Motor = FakeDrum.new(0, 10) {
  commands: List<Command> = [:run(4), :run(1), :brake(:gust), :run(-10), :run(-1), :run(1006)]
  lengths = commands.map(command => {
    Motor.set(command)
    Motor.length()
  })

  expect lengths == [0, 1, 1, 0, -1, 100]
}

test "a drum reports the length that it starts at" (length: Int) {
  expect FakeDrum.new(length, each(1, 3, 10_000)).length() == length
}

// The command that a tick gave, and the length that the drum reported after it.
data Row { command: Command, length: Int }

// Runs a new winch on a drum. The tension on each tick follows from the rate that the line has.
fn rehearse(
  settings: Settings,
  start: Int,
  ticks: Size,
  requested: Int,
  tension_at: fn(Int) -> Int,
) -> List<Row> {
  given = settings.limits else panic("a rehearsal needs limits")
  var winch = Winch.new(settings), rows = List<Row>()
  with Motor = FakeDrum.new(start, given.ticks_per_second) {
    for _ in 0..ticks {
      command = winch.step(tension_at(winch.command.rate()), requested, Motor.length())
      rows.push(Row { command, length: Motor.length() })
    }
  }

  rows
}

test "a landing from 200 m ends at rest on the shortest length" {
  rows = rehearse(on_long_line, 200_000, 6000, -3000, _ => 500)
  expect rows[0].command == first
  expect rows[1..].all(row => row.command is :run(rate) and rate >= -2000 and row.length >= 5000)
  expect rows.last() == Row { command: :run(0), length: 5000 }
}

// The last millimeter allows 116 mm/s here, and the ramp can't shed that when the length rounds
// down.
test "at 200 ticks per second, rounding trips the brake even with half the ramp limit as slowing" {
  settings = Settings { ..usual, limits: Limits { ..long_line, ticks_per_second: 200 } }
  rows = rehearse(settings, 8000, 600, -3000, _ => 500)
  expect rows[1..].filter(row => row.command is :brake(_))
    == List.filled(2, Row { command: :brake(:end_of_line), length: 5000 })
  expect rows.last() == Row { command: :run(0), length: 5000 }
}

test "a strong wind only pays out as far as the longest length" {
  rows = rehearse(on_long_line, 290_000, 6000, -3000, _ => 1000)
  expect rows[1..].all(row => row.command is :run(rate) and rate >= 0 and row.length <= 300_000)
  expect rows.last() == Row { command: :run(0), length: 300_000 }
}

test "a payout between the caps eases to the longest length"
    with Motor = FakeDrum.new(8900, short_line.ticks_per_second) {
  var winch = Winch.new(Settings { ..on_short_line, soft_cap: 700 })
  expect winch.step(850, 1000, Motor.length()) == first
  for rate in [100, 200, 240, 190, 140, 90, 40, 0] {
    expect winch.step(850, 1000, Motor.length()) == :run(rate) and winch.cut_by == :longest
  }

  expect Motor.length() == 9000
}

test "the longest line lands from the highest speed" {
  limits = Limits { ..widest_line, slowing: 500, ticks_per_second: 100 }
  settings = Settings { ..usual, ramp_limit: 1000, limits }
  rows = rehearse(settings, 100_000_000, 12_000, Int.min_value(), _ => 500)
  expect rows[1..].all(row => row.command is :run(_) and row.length >= 0)
  expect rows.any(row => row.command == :run(-1_000_000))
  expect rows.last() == Row { command: :run(0), length: 0 }
}

// Reels in from 100 m, for five minutes by default, in a wind that pulls with the given tension.
// Each 4 mm/s of reeling in adds a newton.
fn land_in_wind(settings: Settings, wind: Int, ticks: Size = 15_000) -> List<Row> {
  rehearse(settings, 100_000, ticks, -3000, rate => wind - rate / 4)
}

test "a soft cap lands a kite without the brake, in a wind that otherwise keeps tripping it" {
  expect land_in_wind(on_long_line, 750).count(row => row.command == :brake(:overload)) > 1000

  rows = land_in_wind(Settings { ..on_long_line, soft_cap: 700 }, 750)
  expect rows[1..].all(row => row.command is :run(rate) and rate <= 0)
  expect rows.last() == Row { command: :run(0), length: 5000 }
}

test "a wind that holds the line near the cap makes for a slow landing" {
  rows = land_in_wind(Settings { ..on_long_line, soft_cap: 700 }, 880)
  expect rows[1..].all(row => row.command is :run(rate) and rate <= 0)
  expect rows.last()?.length == 85_000
}

test "a wind just under the cap doesn't take line from a landing" {
  rows = land_in_wind(Settings { ..on_long_line, soft_cap: 700 }, 899)
  expect rows.last()?.length == 85_000
  expect rows[0].command == first
  for tick in 1..rows.size {
    expect rows[tick].command == :run(if tick % 2 == 1 { -100 } else { 0 })
  }
}

type UpToCap = Int where 0 <= it <= 900

test "no soft cap pays out in a steady wind that's within the cap" (soft_cap: UpToCap) {
  wind = each(0, 500, 850, 876, 890, 895, 899, 900)
  rows = land_in_wind(Settings { ..on_long_line, soft_cap }, wind, ticks: 100)
  expect rows.all(row => row.command.rate() <= 0)
  expect rows.last() is some(row) and row.length < 100_000
}
