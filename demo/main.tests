import sim
import sockets
import system { FakeLog, FakeStdout }
import unix

with Signals = sockets.FakeSignals.new()

// The rows that it prints when no signal comes.
const whole_run = """
  00   500 N  brake (no_signal)
  01   500 N  -100 mm/s
  02   550 N  -200 mm/s
  03   600 N  -300 mm/s
  04   650 N  -300 mm/s
  05   650 N  -300 mm/s
  06   650 N  -300 mm/s
  07  1850 N  brake (gust)
  08  1700 N  brake (gust)
  09  1700 N  brake (gust)
  10   500 N  brake (gust)
  11   500 N  -100 mm/s
  12   550 N  -200 mm/s
  13   600 N  -300 mm/s
  14   650 N  -300 mm/s
  15   650 N  -300 mm/s
  16  1090 N  brake (overload)
  17   940 N  brake (overload)
  18   940 N  100 mm/s
  19   890 N  0 mm/s
  20   940 N  100 mm/s
  21   890 N  0 mm/s
  22   940 N  100 mm/s
  23   890 N  0 mm/s
  24   500 N  -100 mm/s
  25   550 N  -200 mm/s
  26   600 N  -300 mm/s
  27   650 N  -300 mm/s
  28   650 N  -300 mm/s
  29   650 N  -300 mm/s
  30       -  -300 mm/s
  31       -  -300 mm/s
  32       -  brake (no_signal)
  33       -  brake (no_signal)
  34       -  brake (no_signal)
  35   500 N  brake (no_signal)
  36   500 N  -100 mm/s
  37   550 N  -200 mm/s
  38   600 N  -300 mm/s
  39   650 N  -300 mm/s
  """

// What the demo printed, what it told the motor, and how long it took.
data Run { printed: Text, commands: List<Command>, time: Duration }

fn run_demo() -> Run {
  var stdout = FakeStdout.new()
  started = Clock.monotonic()
  with Console = edit stdout, Log = FakeLog.new() { main() }

  Run {
    printed: stdout.out.utf8_lossy(),
    commands: Motor.set.calls.map(call => call.args.command),
    time: Clock.monotonic() - started,
  }
}

// Expects a run to have printed the whole run's first rows, given the motor just those rows'
// commands, and then stopped it.
fn Run.expect_ticks(self, ticks: Size) {
  rows = whole_run.lines()[..ticks]
  expect @printed == rows.join("\n") + "\n"
  expect @commands.size == ticks + 1 and @commands[ticks] == :brake(:stopped)
  for tick, row in rows {
    expect row.ends_with(match @commands[tick] {
      :run(rate) => " {rate} mm/s"
      :brake(cause) => "({cause.name})"
    })
  }
}

test "the demo brakes for each cause, and keeps to its tick rate" {
  run = run_demo()
  run.expect_ticks(40)
  expect run.time == 800ms
}

// Left alone, every other signal ends or suspends a program.
const harmless: List<unix.SignalKind> = [:chld, :cont, :urg, :winch]
const harmful = unix.SignalKind.all.filter(kind => kind.can_be_received and not harmless.has(kind))

type DuringRun = Int where 0 <= it < 800

test "a harmful signal brakes at once, and ends the demo with its rows so far" (drawn: DuringRun) {
  sim.set_max_delay(0ms)
  expect [unix.SignalKind.int, :tstp, :usr1, :usr2, :alrm].all(kind => harmful.has(kind))
  (ms, signal) = (each(90, drawn), each(harmful))
  Signals.after(Duration.from_ms(ms), signal)

  // Every tick that was due before the signal has run. One that's due with it may come first or
  // not.
  run = run_demo()
  ticks = run.commands.size - 1
  expect 20 * (ticks - 1) <= ms <= 20 * ticks
  run.expect_ticks(ticks)
  expect run.time == Duration.from_ms(ms) and Signals.exit_signal == signal
}

test "a harmless signal doesn't stop the demo" {
  Signals.after(90ms, each(harmless))
  run_demo().expect_ticks(40)
  expect Signals.exit_signal is none
}

// A busy computer, which wakes the loop late by each of these in turn, and after that on time.
type LateTimer { delays: List<Duration>, tick_times: List<MonotonicTime> = [] }

LateTimer is Timer {
  fn sleep(edit self, time: Duration) -> Timer.sleep {
    // The loop sleeps straight after each tick.
    delay = @delays.get(@tick_times.size) else 0s
    @tick_times.push(Clock.monotonic())
    Timer.sleep(time + delay)
  }

  fn block_core(self, time: Duration) { Timer.block_core(time) }
}

test "the ticks that a stall missed aren't run all at once"
    with Timer = LateTimer { delays: [500ms] } {
  _ = run_demo()

  // These three ticks take the motor from rest to 300 mm/s.
  expect Timer.tick_times[3] - Timer.tick_times[1] >= 30ms
}

type Stall = Int where 0 <= it <= 100
type Jitter = Int where 0 <= it <= 10

test "however late the loop wakes, no ticks gain over half a period" (stalls: List<Stall>)
    with Timer = LateTimer { delays: stalls.map(ms => Duration.from_ms(ms)) } {
  _ = run_demo()
  times = Timer.tick_times
  expect times.size == 40
  for later in 1..times.size {
    for earlier in 0..later {
      expect times[later] - times[earlier] >= 20ms * (later - earlier) - 10ms
    }
  }
}

test "waking a little late doesn't make the rate drift" (jitters: List<Jitter>)
    with Timer = LateTimer { delays: jitters.map(ms => Duration.from_ms(ms)) } {
  sim.set_max_delay(0ms)
  _ = run_demo()
  times = Timer.tick_times
  for tick in 1..40 {
    expect times[tick] - times[0] == 20ms * tick + (Timer.delays.get(tick - 1) else 0s)
  }
}
