// Fakes for testing a rig without its hardware.

// A motor that keeps each command that it's given. It can't tell a call of `Winch.stop` from a
// tick, so its methods count each stop as one.
pub data FakeMotor { commands: List<Command> = [] }

pub FakeMotor is Motor {
  fn set(edit self, command: Command) { @commands.push(command) }
}

// The rate on each tick so far, which is 0 while the brake is on.
pub fn FakeMotor.rates(self) -> List<Rate> { @commands.map(command => command.rate()) }

// The first tick, counting from 0, on which the brake stopped a running winch.
pub fn FakeMotor.first_trip(self) -> Int? {
  for tick in 1..@commands.size {
    if @commands[tick - 1] is :run(_) and @commands[tick] is :brake(_) { return tick }
  }

  none
}

// A motor with a line on its drum. Each tick at a rate moves the line by exactly that rate divided
// by the ticks per second, and the brake stops it at once. It has no ends of its own.
pub type FakeDrum { ticks_per_second: Int where it >= 1, scaled_length: i128 }

pub fn FakeDrum.new(length: Millimeters, ticks_per_second: Int) -> FakeDrum {
  FakeDrum { ticks_per_second, scaled_length: i128(length) * ticks_per_second }
}

pub FakeDrum is Motor {
  fn set(edit self, command: Command) { @scaled_length += command.rate() }
}

// The length of line that's out, to the nearest mm. A half rounds up.
pub fn FakeDrum.length(self) -> Millimeters {
  Int((@scaled_length + @ticks_per_second / 2).floor_div(@ticks_per_second))
}

// A sensor that gives the next of its readings on each call. After the last, it's silent for good.
pub data FakeSensor { readings: List<Newtons?>, ticks_played: Size = 0 }

pub FakeSensor is TensionSensor {
  fn read(edit self) -> Newtons? {
    if @is_finished() { return none }
    @ticks_played += 1
    @readings[@ticks_played - 1]
  }
}

pub fn FakeSensor.is_finished(self) -> Bool { @ticks_played >= @readings.size }

pub data BadRecording { line_number: Int }

BadRecording is Shown {
  fn text(self) -> Text {
    "line {@line_number} of the recording should have whole newtons, or - for a dropout. "
      + "Write - for an error value like #N/A, and put a space after the # of a comment"
  }
}

// Reads a recording, which has a word for each tick: whole newtons, or - for a dropout. Words are
// separated by spaces, tabs or lines, and a # starts a comment before a space, a tab or a line's
// end. Outside a comment a tab also separates two cells, and no cell may be empty.
pub fn FakeSensor.replaying(recording: Str) -> FakeSensor fails BadRecording {
  var readings = List<Newtons?>()
  text = with_line_feeds(recording)
  for index, line in text.lines() { read_line(line, index + 1, edit readings) }

  FakeSensor { readings }
}

// Some serial loggers end a line with a bare carriage return, which `lines` doesn't split at.
fn with_line_feeds(recording: Str) -> Text { recording.replace("\r\n", "\n").replace("\r", "\n") }

// Adds a line's ticks to the readings, a cell at a time.
fn read_line(line: Str, line_number: Int, edit readings: List<Newtons?>) fails BadRecording {
  for cell in line.split('\t') {
    (ticks, after_hash) = cell.cut('#')
    size_before = readings.size
    for word in ticks.words() { readings.push(read_word(word, line_number)) }

    if after_hash is some(rest) {
      if not is_comment(rest) { fail BadRecording { line_number } }
      return  // A comment takes the rest of its line, tabs and all.
    }

    // A log may have a dropout as a blank line or an empty cell, and skipping it would hide the
    // dropout.
    if readings.size == size_before { fail BadRecording { line_number } }
  }
}

fn read_word(word: Str, line_number: Int) -> Newtons? fails BadRecording {
  if word == "-" { none } else { some(word.to_int() else fail BadRecording { line_number }) }
}

// Whether a # starts a comment, given the rest of its cell. A spreadsheet's error value, such as
// #N/A, stands for a tick and mustn't pass for one.
fn is_comment(after_hash: Str) -> Bool { after_hash.is_empty() or after_hash.starts_with(" ") }

pub data NoLengths {}

NoLengths is Shown {
  fn text(self) -> Text {
    "a recording has no lengths, so a winch with limits would never run. Leave the limits out"
  }
}

// Plays a whole recording to a new winch, with one request throughout, and returns its motor.
pub fn replay(settings: Settings, recording: Str, requested: Rate) -> FakeMotor
    fails BadRecording | NoLengths {
  // A winch that never runs never trips, which would read as all clear.
  if settings.limits is not none { fail NoLengths {} }

  var winch = Winch.new(settings), motor = FakeMotor {}
  sensor = FakeSensor.replaying(recording)
  with Motor = edit motor {
    for reading in sensor.readings { _ = winch.step(reading, requested) }
  }

  motor
}

// These two samples are made up, and are for starting out until a rig has recordings of its own.
pub const sample_gust = """
  510 495 520 505 530 515 500 525 540 560  # a steady wind
  640 1380 1920 2240 2100 1760 1410 1120   # the gust, from tick 11
  930 780 660 590 550 530 515 520 505 510  # it dies away
  """

pub const sample_dropouts = """
  510 495 520 505 - 515 500 - - 525  # a loose connector
  - - - - - - - - - -                # it comes out, after the reading on tick 9
  540 530 515 520 505 510 500 515    # it's plugged in again
  """
