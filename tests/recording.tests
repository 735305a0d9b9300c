// Reads recordings into a fake sensor.

import kite_winch { BadRecording, FakeSensor, TensionSensor }
import ./fixtures { recording_of }

test "a recording may have comments, tabs, negative readings and Windows line endings" {
  sensor = FakeSensor.replaying("# Tuesday\r\n5\t- -7 # slack\r\n9\r\n")
  expect sensor.readings == [5, none, -7, 9]
}

test "a bare carriage return ends a line, so a comment can't swallow the ticks after it" {
  expect FakeSensor.replaying("# Tuesday\r5 # slack\r-\r1600\r").readings == [5, none, 1600]
  expect FakeSensor.replaying("500\r\r500") fails BadRecording { line_number: 2 }
}

test "line endings may be mixed, but LF and then CR is two of them" {
  expect FakeSensor.replaying("500\r\n510\r520\n530\r").readings == [500, 510, 520, 530]
  expect FakeSensor.replaying("500\r\n510\r520\n\r530") fails BadRecording { line_number: 4 }
}

test "a line that might hide a tick is refused" {
  line = each("", "  ", "12.5", "NaN", "5,6", "99999999999999999999")
  expect FakeSensor.replaying("500\n{line}\n500") fails BadRecording { line_number: 2 }
}

test "a spreadsheet's error value is refused, and isn't skipped as a comment" {
  log = "500\n500\n#N/A\n#N/A\n#N/A\n500"
  expect FakeSensor.replaying(log) fails BadRecording { line_number: 3 }

  line = each("500 500 #N/A 1800 1900", "#DIV/0!", "####", "500 #gust")
  expect FakeSensor.replaying(line) fails BadRecording { line_number: 1 }
}

test "a # starts a comment before a space or the end of its line, and the comment may hold more" {
  sensor = FakeSensor.replaying("# flight 3\n500 510# steady #1\n#\n- 520 # see #N/A")
  expect sensor.readings == [500, 510, none, 520]
}

test "an empty cell is refused, even at either end of a line or beside a note" {
  line = each("500\t500\t\t\t\t500", "\t500", "500\t", "500\t \t510", "500\t\t# note")
  expect FakeSensor.replaying(line) fails BadRecording { line_number: 1 }
  expect FakeSensor.replaying("500\n500\n\t# note") fails BadRecording { line_number: 3 }
}

test "a cell may hold several ticks or a comment, and a tab in a comment makes no cell" {
  log = "500\t-\t510 520\n530\t# a\t\tnote\n  540  # indented with spaces"
  expect FakeSensor.replaying(log).readings == [500, none, 510, 520, 530, 540]
}

test "a refusal names its line, counting comments, and says what to write instead" {
  word = each("oops", "#N/A", "#gust", "\t\t530")
  _ = FakeSensor.replaying("# Tuesday\n500 510\n520 {word}") catch problem {
    expect "{problem}"
      == "line 3 of the recording should have whole newtons, or - for a dropout. "
        + "Write - for an error value like #N/A, and put a space after the # of a comment"
    return
  }

  panic("the recording was accepted")
}

test "any readings can be written down and replayed" (readings: List<Int?>) {
  expect FakeSensor.replaying(recording_of(readings)).readings == readings
}

test "the sensor plays every tick of an hour at 50 Hz, and then stays silent" {
  readings = List.filled_by(180_000, tick => if tick % 1000 == 999 { none } else { some(tick) })
  with TensionSensor = FakeSensor.replaying(recording_of(readings)) {
    for reading in readings {
      expect not TensionSensor.is_finished() and TensionSensor.read() == reading
    }

    for _ in 0..3 {
      expect TensionSensor.is_finished() and TensionSensor.read() is none
    }
  }
}

// A spreadsheet's errors vary with its language and version, so any character may follow the #.
type ErrorStart = Char where it is not ' ' | '\t' | '\n' | '\r'
type OneLine = Text where not it.has('\n') and not it.has('\r')
type Padding = Int where 0 <= it <= 2

type Word = reading(Int?) | error(ErrorStart, OneLine)
type Comment = bare | after_space(OneLine) | after_tab(OneLine)

// A cell has spaces around its words.
data Cell { before: Padding, words: List<Word>, after: Padding }

// A line of a log. A note is one more cell, which ends in a comment and so needs no words.
data Row { cells: List<Cell>, note: (Cell, Comment)? }
  where not cells.is_empty() or note is not none

fn Cell.text(self) -> Text {
  words: List<Text> = @words.map(word => match word {
    :reading(some(tension)) => "{tension}"
    :reading(none) => "-"
    :error(start, rest) => "#{start}{rest}"
  })

  " ".repeat(@before) + words.join(" ") + " ".repeat(@after)
}

fn Row.text(self) -> Text {
  var cells = @cells.map(cell => cell.text())
  if @note is some((cell, comment)) {
    cells.push(
      cell.text() + match comment {
        :bare => "#"
        :after_space(remark) => "# {remark}"
        :after_tab(remark) => "#\t{remark}"
      }
    )
  }

  cells.join("\t")
}

fn Row.words(self) -> List<Word> {
  var words = @cells.flat_map(cell => cell.words)
  if @note is some((cell, _)) { words.extend(cell.words) }
  words
}

fn Row.is_refused(self) -> Bool {
  @cells.any(cell => cell.words.is_empty()) or @words().any(word => word is :error(_, _))
}

// These two write - in place of a fault, as README.md says to.
fn Row.mend_empty_cells(edit self) {
  for edit cell in @cells {
    if cell.words.is_empty() { cell.words.push(:reading(none)) }
  }
}

fn Row.mend_errors(edit self) {
  for edit cell in @cells { cell.mend_errors() }
  if edit @note is some((cell, _)) { cell.mend_errors() }
}

fn Cell.mend_errors(edit self) {
  for edit word in @words {
    if word is :error(_, _) { word = :reading(none) }
  }
}

test "a log plays a tick for every word, or is refused at its first bad line" (drawn: List<Row>) {
  // Most drawn logs have both faults, so each is also tried with either one, and with neither.
  var rows = drawn
  if each(false, true) {
    for edit row in rows { row.mend_empty_cells() }
  }

  if each(false, true) {
    for edit row in rows { row.mend_errors() }
  }

  // The last line needs no ending, unless there's nothing else on it.
  ending = each("\n", "\r\n", "\r")
  var log = rows.map(row => row.text()).join(ending)
  if rows.last() is some(last) and (last.text().is_empty() or each(false, true)) { log.add(ending) }

  if rows.find_where(row => row.is_refused()) is some(index) {
    expect FakeSensor.replaying(log) fails BadRecording { line_number } and line_number == index + 1
  } else {
    played = FakeSensor.replaying(log).readings
    expect played.map(reading => Word.reading(reading)) == rows.flat_map(row => row.words())
  }
}
