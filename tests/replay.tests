// Replays recordings to a winch, as a rig builder would. recording.tests is about reading them.

import kite_winch {
  BadRecording, FakeMotor, FakeSensor, Motor, NoLengths, Settings, TensionSensor, Winch,
}
import ./fixtures { first, long_line, on_short_line, recording_of, short_line, usual }

test "the sample gust trips the brake as it starts, and the winch recovers" {
  motor = kite_winch.replay(usual, kite_winch.sample_gust, -300)
  expect motor.first_trip() == 11 and motor.commands[11] == :brake(:gust)
  expect motor.rates()[10..]
    == [-300, 0, 0, 0, 0, 0, 0, 100, 150, 50, -50, -150, -250] + List.filled(5, -300)
}

test "with a soft cap, a replay eases off until the sample gust trips it" {
  motor = kite_winch.replay(Settings { ..usual, soft_cap: 500 }, kite_winch.sample_gust, -300)
  expect motor.rates()[..12] == [0, -100, -200, -296, -277, -288, -300, -281, -270, -255, -195, 0]
  expect motor.first_trip() == 11
}

type Few = Int where 1 <= it <= 5
type Calm = Int where 0 <= it <= 900

test "a replay reports a gust or a lost signal that follows a calm" (
  release_readings: Few,
  signal_timeout: Few,
  soft_cap: Calm?,
  calm: Calm,
  requested: Int,
) {
  settings = Settings { ..usual, release_readings, signal_timeout, soft_cap }
  (trouble, delay) = each<(Int?, Int)>((1600, 0), (none, signal_timeout - 1))
  recording = recording_of(List.filled(10, some(calm)) + List.filled(10, trouble))
  expect kite_winch.replay(settings, recording, requested).first_trip() == 10 + delay
}

test "a replay refuses a bad recording" {
  expect kite_winch.replay(usual, "500\noops", -300) fails BadRecording { line_number: 2 }
}

test "any replay with limits is refused for those, and says to leave them out" (
  release_readings: Few,
  signal_timeout: Few,
  soft_cap: Calm?,
  readings: List<Int?>,
  requested: Int,
) {
  limits = each(long_line, short_line)
  settings = Settings { ..usual, release_readings, signal_timeout, soft_cap, limits }
  recording = each<Text>(kite_winch.sample_gust, "500\noops", "", recording_of(readings))
  expect kite_winch.replay(settings, recording, requested) fails NoLengths {}
  expect "{NoLengths {}}"
    == "a recording has no lengths, so a winch with limits would never run. Leave the limits out"
}

test "a space between thousands makes two ticks, and a gust before the winch has run is no trip" {
  motor = kite_winch.replay(usual, "500\n500\n1 600\n500", -300)
  expect motor.commands.size == 5 and motor.first_trip() is none
  expect kite_winch.replay(usual, "500 1600 1600 1600", -300).first_trip() is none
}

test "only the long dropout in the sample trips the brake" {
  motor = kite_winch.replay(usual, kite_winch.sample_dropouts, 300)
  expect motor.first_trip() == 12 and motor.commands[12] == :brake(:no_signal)
  expect motor.rates()[20..24] == [0, 100, 200, 300]
}

test "the brake that a winch starts with isn't a trip" {
  expect kite_winch.replay(usual, each("", "- - 500 500 500"), 300).first_trip() is none
}

test "of several trips, the first is reported" {
  motor = kite_winch.replay(usual, "500 500 1600 500 500 - - -", 300)
  expect motor.commands[6..] == [:run(300), :brake(:no_signal)]
  expect motor.first_trip() == 2
}

test "the fake motor counts a stop as a tick" with Motor = FakeMotor {} {
  var winch = Winch.new(usual)
  for _ in 0..2 { _ = winch.step(500, 300) }
  winch.stop()
  expect Motor.rates() == [0, 100, 0] and Motor.first_trip() == 2
}

test "a replay gives the commands that the winch itself would" (
  readings: List<Int?>,
  requested: Int,
) with Motor = FakeMotor {} {
  // With no limit on the ramp, the whole request shows in the commands.
  chosen = Settings { ..usual, ramp_limit: each(100, Int.max_value()) }
  var winch = Winch.new(chosen)
  commands = readings.map(reading => winch.step(reading, requested))
  expect kite_winch.replay(chosen, recording_of(readings), requested).commands == commands
}

test "a rig's own loop runs against both fakes"
    with Motor = FakeMotor {}, TensionSensor = FakeSensor.replaying("500 500 - 1600") {
  var winch = Winch.new(usual)
  while not TensionSensor.is_finished() { _ = winch.step(TensionSensor.read(), 300) }
  expect Motor.commands == [first, :run(100), :run(200), :brake(:gust)]
  expect TensionSensor.read() is none
}

test "a rig's own loop may play a recording with limits"
    with Motor = FakeMotor {}, TensionSensor = FakeSensor.replaying("500 500 1600") {
  var winch = Winch.new(on_short_line)
  while not TensionSensor.is_finished() { _ = winch.step(TensionSensor.read(), 250, 5000) }
  expect Motor.commands == [first, :run(100), :brake(:gust)]
}
