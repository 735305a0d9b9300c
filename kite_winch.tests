with Motor = FakeMotor {}

const settings = Settings { ramp_limit: 100 }

test "the rate ramps to each request, and doesn't overshoot" {
  var winch = Winch.new(settings)
  for requested in [250, 250, 250, 250, -120, -120, -120, -120] { _ = winch.step(requested) }
  expect Motor.rates() == [100, 200, 250, 250, 150, 50, -50, -120]
}

test "the most extreme requests are ramped like any other" {
  var winch = Winch.new(Settings { ..settings, ramp_limit: Int.max_value() })
  for requested in [Int.max_value(), Int.min_value(), Int.min_value(), Int.min_value()] {
    _ = winch.step(requested)
  }

  expect Motor.rates() == [Int.max_value(), 0, -Int.max_value(), Int.min_value()]
}
