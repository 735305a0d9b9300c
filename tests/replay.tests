// Uses the fakes as a rig builder would.

import kite_winch { BadRecording, FakeMotor, FakeSensor, Motor, Settings, TensionSensor, Winch }

const settings = Settings {
  ramp_limit: 100,
  tension_cap: 900,
  relief_rate: 150,
  gust_tension: 1500,
  gust_rise: 600,
  signal_timeout: 3,
  release_readings: 2,
}

test "the sample gust trips the brake as it starts, and the winch recovers" {
  motor = kite_winch.replay(settings, kite_winch.sample_gust, -300)
  expect motor.first_trip() == 11 and motor.commands[11] == :brake(:gust)
  expect motor.rates()[10..]
    == [-300, 0, 0, 0, 0, 0, 0, 100, 150, 50, -50, -150, -250] + List.filled(5, -300)
}

test "only the long dropout in the sample trips the brake" {
  motor = kite_winch.replay(settings, kite_winch.sample_dropouts, 300)
  expect motor.first_trip() == 12 and motor.commands[12] == :brake(:no_signal)
  expect motor.rates()[20..24] == [0, 100, 200, 300]
}

test "the brake that a winch starts with isn't a trip" {
  expect kite_winch.replay(settings, each("", "- - 500 500 500"), 300).first_trip() is none
}

test "a rig's own loop runs against both fakes"
    with Motor = FakeMotor {}, TensionSensor = FakeSensor.replaying("500 500 - 1600") {
  var winch = Winch.new(settings)
  while not TensionSensor.is_finished() { _ = winch.step(TensionSensor.read(), 300) }
  expect Motor.commands == [:brake(:no_signal), :run(100), :run(200), :brake(:gust)]
  expect TensionSensor.read() is none
}

test "a recording may have comments, tabs, negative readings and Windows line endings" {
  sensor = FakeSensor.replaying("# Tuesday\r\n5\t- -7 # slack\r\n9\r\n")
  expect sensor.readings == [5, none, -7, 9]
}

test "a line that might hide a tick is refused" {
  line = each("", "  ", "12.5", "NaN", "5,6", "99999999999999999999")
  expect FakeSensor.replaying("500\n{line}\n500") fails BadRecording { line_number: 2 }
}

test "any readings can be written down and replayed" (readings: List<Int?>) {
  lines = readings.map(reading => if reading is some(tension) { "{tension}\n" } else { "-\n" })
  expect FakeSensor.replaying(lines.join("")).readings == readings
}
