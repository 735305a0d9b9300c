// Fakes for testing a rig without its hardware.

// A motor that keeps each command that it's given.
pub data FakeMotor { commands: List<Command> = [] }

pub FakeMotor is Motor {
  fn set(edit self, command: Command) { @commands.push(command) }
}

// The rate on each tick so far, which is 0 while the brake is on.
pub fn FakeMotor.rates(self) -> List<Rate> { @commands.map(command => command.rate()) }
