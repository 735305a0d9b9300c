// Uses the fakes as a rig builder would.

import kite_winch {
  BadRecording, FakeMotor, FakeSensor, Motor, NoLengths, Settings, TensionSensor, Winch,
}
import ./fixtures { long_line, on_long_line, usual }

fn recording_of(readings: [Int?]) -> Text {
  readings.map(reading => if reading is some(tension) { "{tension}\n" } else { "-\n" }).join("")
}

test "the sample gust trips the brake as it starts, and the winch recovers" {
  motor = kite_winch.replay(usual, kite_winch.sample_gust, -300)
  expect motor.first_trip() == 11 and motor.commands[11] == :brake(:gust)
  expect motor.rates()[10..]
    == [-300, 0, 0, 0, 0, 0, 0, 100, 150, 50, -50, -150, -250] + List.filled(5, -300)
}

test "with a soft cap, a replay eases off until the sample gust trips it" {
  motor = kite_winch.replay(Settings { ..usual, soft_cap: 500 }, kite_winch.sample_gust, -300)
  expect motor.rates()[..12] == [0, -100, -200, -296, -277, -288, -300, -281, -270, -255, -195, 0]
  expect motor.first_trip() == 11
}

test "a replay refuses a bad recording, but refuses limits first" {
  expect kite_winch.replay(usual, "500\noops", -300) fails BadRecording { line_number: 2 }
  expect kite_winch.replay(on_long_line, each("500\noops", ""), -300) fails NoLengths {}
}

test "a replay with limits is refused, and says to leave them out" {
  _ = kite_winch.replay(on_long_line, kite_winch.sample_gust, -300) catch problem {
    expect "{problem}"
      == "a recording has no lengths, so a winch with limits would never run. Leave the limits out"
    return
  }

  panic("the replay was accepted")
}

type Few = Int where 1 <= it <= 5
type Calm = Int where 0 <= it <= 900

test "a replay that isn't refused reports a gust or a lost signal that follows a calm" (
  release_readings: Few,
  signal_timeout: Few,
  soft_cap: Calm?,
  calm: Calm,
  requested: Int,
) {
  chosen = Settings {
    ..usual,
    release_readings,
    signal_timeout,
    soft_cap,
    limits: each(none, some(long_line)),
  }

  (trouble, delay) = each<(Int?, Int)>((1600, 0), (none, signal_timeout - 1))
  recording = recording_of(List.filled(10, some(calm)) + List.filled(10, trouble))
  motor = kite_winch.replay(chosen, recording, requested) catch _ {
    expect chosen.limits is not none
    return
  }

  expect motor.first_trip() == 10 + delay
}

test "a space between thousands makes two ticks, and a gust before the winch has run is no trip" {
  motor = kite_winch.replay(usual, "500\n500\n1 600\n500", -300)
  expect motor.commands.size == 5 and motor.first_trip() is none
  expect kite_winch.replay(usual, "500 1600 1600 1600", -300).first_trip() is none
}

test "only the long dropout in the sample trips the brake" {
  motor = kite_winch.replay(usual, kite_winch.sample_dropouts, 300)
  expect motor.first_trip() == 12 and motor.commands[12] == :brake(:no_signal)
  expect motor.rates()[20..24] == [0, 100, 200, 300]
}

test "the brake that a winch starts with isn't a trip" {
  expect kite_winch.replay(usual, each("", "- - 500 500 500"), 300).first_trip() is none
}

test "of several trips, the first is reported" {
  motor = kite_winch.replay(usual, "500 500 1600 500 500 - - -", 300)
  expect motor.commands[6..] == [:run(300), :brake(:no_signal)]
  expect motor.first_trip() == 2
}

test "the fake motor counts a stop as a tick" with Motor = FakeMotor {} {
  var winch = Winch.new(usual)
  for _ in 0..2 { _ = winch.step(500, 300) }
  winch.stop()
  expect Motor.rates() == [0, 100, 0] and Motor.first_trip() == 2
}

test "a replay gives the commands that the winch itself would" (
  readings: List<Int?>,
  requested: Int,
) with Motor = FakeMotor {} {
  // With no limit on the ramp, the whole request shows in the commands.
  chosen = Settings { ..usual, ramp_limit: each(100, Int.max_value()) }
  var winch = Winch.new(chosen)
  commands = readings.map(reading => winch.step(reading, requested))
  expect kite_winch.replay(chosen, recording_of(readings), requested).commands == commands
}

test "the sensor plays every tick of an hour at 50 Hz, and then stays silent" {
  readings = List.filled_by(180_000, tick => if tick % 1000 == 999 { none } else { some(tick) })
  with TensionSensor = FakeSensor.replaying(recording_of(readings)) {
    for reading in readings {
      expect not TensionSensor.is_finished() and TensionSensor.read() == reading
    }

    for _ in 0..3 {
      expect TensionSensor.is_finished() and TensionSensor.read() is none
    }
  }
}

test "a rig's own loop runs against both fakes"
    with Motor = FakeMotor {}, TensionSensor = FakeSensor.replaying("500 500 - 1600") {
  var winch = Winch.new(usual)
  while not TensionSensor.is_finished() { _ = winch.step(TensionSensor.read(), 300) }
  expect Motor.commands == [:brake(:no_signal), :run(100), :run(200), :brake(:gust)]
  expect TensionSensor.read() is none
}

test "a recording may have comments, tabs, negative readings and Windows line endings" {
  sensor = FakeSensor.replaying("# Tuesday\r\n5\t- -7 # slack\r\n9\r\n")
  expect sensor.readings == [5, none, -7, 9]
}

test "a bare carriage return ends a line, so a comment can't swallow the ticks after it" {
  expect FakeSensor.replaying("# Tuesday\r5 # slack\r-\r1600\r").readings == [5, none, 1600]
  expect FakeSensor.replaying("500\r\r500") fails BadRecording { line_number: 2 }
}

test "line endings may be mixed, but LF and then CR is two of them" {
  expect FakeSensor.replaying("500\r\n510\r520\n530\r").readings == [500, 510, 520, 530]
  expect FakeSensor.replaying("500\r\n510\r520\n\r530") fails BadRecording { line_number: 4 }
}

test "a line that might hide a tick is refused" {
  line = each("", "  ", "12.5", "NaN", "5,6", "99999999999999999999")
  expect FakeSensor.replaying("500\n{line}\n500") fails BadRecording { line_number: 2 }
}

test "a spreadsheet's error value is refused, and isn't skipped as a comment" {
  log = "500\n500\n#N/A\n#N/A\n#N/A\n500"
  expect FakeSensor.replaying(log) fails BadRecording { line_number: 3 }

  line = each("500 500 #N/A 1800 1900", "#DIV/0!", "####", "500 #gust")
  expect FakeSensor.replaying(line) fails BadRecording { line_number: 1 }
}

test "a # starts a comment before a space or the end of its line, and the comment may hold more" {
  sensor = FakeSensor.replaying("# flight 3\n500 510# steady #1\n#\n- 520 # see #N/A")
  expect sensor.readings == [500, 510, none, 520]
}

test "an empty cell is refused, even at either end of a line or beside a note" {
  line = each("500\t500\t\t\t\t500", "\t500", "500\t", "500\t \t510", "500\t\t# note")
  expect FakeSensor.replaying(line) fails BadRecording { line_number: 1 }
  expect FakeSensor.replaying("500\n500\n\t# note") fails BadRecording { line_number: 3 }
}

test "a cell may hold several ticks or a comment, and a tab in a comment makes no cell" {
  log = "500\t-\t510 520\n530\t# a\t\tnote\n  540  # indented with spaces"
  expect FakeSensor.replaying(log).readings == [500, none, 510, 520, 530, 540]
}

test "a refusal names its line, counting comments, and says what to write instead" {
  word = each("oops", "#N/A", "#gust", "\t\t530")
  _ = FakeSensor.replaying("# Tuesday\n500 510\n520 {word}") catch problem {
    expect "{problem}"
      == "line 3 of the recording should have whole newtons, or - for a dropout. "
        + "Write - for an error value like #N/A, and put a space after the # of a comment"
    return
  }

  panic("the recording was accepted")
}

test "any readings can be written down and replayed" (readings: List<Int?>) {
  expect FakeSensor.replaying(recording_of(readings)).readings == readings
}

// A spreadsheet's errors vary with its language and version, so any character may follow the #.
type ErrorStart = Char where it is not ' ' | '\t' | '\n' | '\r'
type OneLine = Text where not it.has('\n') and not it.has('\r')
type Cell = reading(Int?) | error(ErrorStart, OneLine)
type Comment = bare | after_space(OneLine) | after_tab(OneLine)
data Row { cells: List<Cell>, comment: Comment? } where not cells.is_empty() or comment is not none

fn Row.text(self, gap: Str) -> Text {
  words: List<Text> = @cells.map(cell => match cell {
    :reading(some(tension)) => "{tension}"
    :reading(none) => "-"
    :error(first, rest) => "#{first}{rest}"
  })

  words.join(gap) + match @comment {
    none => ""
    some(:bare) => "#"
    some(:after_space(remark)) => "{gap}# {remark}"
    some(:after_tab(remark)) => "{gap}#\t{remark}"
  }
}

// A tab before a comment that's alone on its line leaves an empty cell.
fn Row.is_refused(self, gap: Str) -> Bool {
  @cells.any(cell => cell is :error(_, _)) or @text(gap).starts_with("\t")
}

test "a log plays a tick for every cell, or is refused at its first bad line" (rows: List<Row>) {
  gap = each(" ", "\t")
  ending = each("\n", "\r\n", "\r")
  log = rows.map(row => row.text(gap)).join(ending)
  if rows.find_where(row => row.is_refused(gap)) is some(index) {
    expect FakeSensor.replaying(log) fails BadRecording { line_number } and line_number == index + 1
  } else {
    played = FakeSensor.replaying(log).readings
    expect played.map(reading => Cell.reading(reading)) == rows.flat_map(row => row.cells)
  }
}

type Padding = Int where 0 <= it <= 2

// A spreadsheet's cell, which has spaces around it, and is empty if it has no ticks.
data Padded { before: Padding, ticks: List<Int?>, after: Padding }

// A note is a cell too, and takes the rest of its row.
data SheetRow { cells: List<Padded>, note: (Padding, OneLine)? }
  where not cells.is_empty() or note is not none

fn SheetRow.text(self) -> Text {
  var cells: List<Text> = @cells.map(cell => {
    words = recording_of(cell.ticks).trim().replace("\n", " ")
    " ".repeat(cell.before) + words + " ".repeat(cell.after)
  })

  if @note is some((indent, remark)) { cells.push(" ".repeat(indent) + "# {remark}") }
  cells.join("\t")
}

test "a sheet plays all of its cells, or is refused at its first empty one" (rows: List<SheetRow>) {
  ending = each("\n", "\r\n", "\r")
  log = rows.map(row => row.text() + ending).join("")
  if rows.find_where(row => row.cells.any(cell => cell.ticks.is_empty())) is some(index) {
    expect FakeSensor.replaying(log) fails BadRecording { line_number } and line_number == index + 1
  } else {
    expect FakeSensor.replaying(log).readings
      == rows.flat_map(row => row.cells.flat_map(cell => cell.ticks))
  }
}
