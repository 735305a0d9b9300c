// Controls a kite line winch. A rig's program calls `Winch.step` once on each control tick.

pub module

// A crash would leave the motor running at its last rate.
must not panic

// Millimeters of line per second. A positive rate pays out, and a negative one reels in.
pub type Rate = Int

pub data Settings {
  // The most that the rate may change from one tick to the next.
  ramp_limit: Int where it >= 1,
}

// What the motor is to do until the next tick. It can't be told to run against its brake.
pub type Command = run(Rate) | brake

pub fn Command.rate(self) -> Rate {
  match self {
    :run(rate) => rate
    :brake => 0
  }
}

pub port Motor {
  // For :run, releases the brake and turns at that rate. For :brake, stops and engages the brake.
  set(command: Command)
}

// It's unique because a copy would ramp from a rate that the motor no longer has.
pub unique type Winch { pub readonly settings: Settings, pub readonly command: Command }

// A new winch takes its drum to be at rest.
pub fn Winch.new(settings: Settings) -> Winch { Winch { settings, command: :brake } }

// Runs one control tick, and returns the command that it gave the motor.
pub fn Winch.step(edit self, requested: Rate) -> Command uses Motor {
  claim Motor.set.calls.size == 1 and Motor.set(result) called
  claim if result is :run(rate) { (rate - (old @command).rate()).abs() <= @settings.ramp_limit }

  @command = :run(ramp(@command.rate(), requested, @settings.ramp_limit))
  Motor.set(@command)
  @command
}

// Returns the rate that's nearest to the target, of those within the limit of the current one.
fn ramp(current: Rate, target: Rate, limit: Int) -> Rate {
  require limit >= 1

  change = i128(target) - current
  if change > limit { current + limit } else if change < -limit { current - limit } else { target }
}
