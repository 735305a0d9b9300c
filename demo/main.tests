import sim
import sockets
import system { FakeLog, FakeStdout }
import unix

with Signals = sockets.FakeSignals.new()

const whole_run = """
  00   500 N  brake (no_signal)
  01   500 N  -100 mm/s
  02   550 N  -200 mm/s
  03   600 N  -300 mm/s
  04   650 N  -300 mm/s
  05   650 N  -300 mm/s
  06   650 N  -300 mm/s
  07  1850 N  brake (gust)
  08  1700 N  brake (gust)
  09  1700 N  brake (gust)
  10   500 N  brake (gust)
  11   500 N  -100 mm/s
  12   550 N  -200 mm/s
  13   600 N  -300 mm/s
  14   650 N  -300 mm/s
  15   650 N  -300 mm/s
  16  1090 N  brake (overload)
  17   940 N  brake (overload)
  18   940 N  100 mm/s
  19   890 N  0 mm/s
  20   940 N  100 mm/s
  21   890 N  0 mm/s
  22   940 N  100 mm/s
  23   890 N  0 mm/s
  24   500 N  -100 mm/s
  25   550 N  -200 mm/s
  26   600 N  -300 mm/s
  27   650 N  -300 mm/s
  28   650 N  -300 mm/s
  29   650 N  -300 mm/s
  30       -  -300 mm/s
  31       -  -300 mm/s
  32       -  brake (no_signal)
  33       -  brake (no_signal)
  34       -  brake (no_signal)
  35   500 N  brake (no_signal)
  36   500 N  -100 mm/s
  37   550 N  -200 mm/s
  38   600 N  -300 mm/s
  39   650 N  -300 mm/s
  """

test "the demo brakes for each cause, and keeps to its tick rate" {
  var stdout = FakeStdout.new()
  started = Clock.monotonic()
  with Console = edit stdout, Log = FakeLog.new() { main() }
  expect Clock.monotonic() - started == 800ms

  expect stdout.out.utf8_lossy() == "{whole_run}\n"
  expect Motor.set.calls.size == 41 and Motor.set.calls[40].args.command == :brake(:stopped)
}

test "Ctrl-C brakes the motor before the demo ends" {
  Signals.after(90ms, :int)
  with Console = FakeStdout.new(), Log = FakeLog.new() { main() }
  expect Motor.set.calls.size == 6
  expect Motor.set.calls[4].args.command == :run(-300)
  expect Motor.set.calls[5].args.command == :brake(:stopped)
}

test "Ctrl-Z, SIGUSR1, SIGUSR2 and SIGALRM brake at once, and end the demo with its rows so far" {
  sim.set_max_delay(0ms)
  signal: unix.SignalKind = each(:tstp, :usr1, :usr2, :alrm)
  Signals.after(90ms, signal)
  var stdout = FakeStdout.new()
  started = Clock.monotonic()
  with Console = edit stdout, Log = FakeLog.new() { main() }

  expect Clock.monotonic() - started == 90ms
  expect Motor.set.calls.map(call => call.args.command)[4..] == [:run(-300), :brake(:stopped)]
  printed = stdout.out.utf8_lossy()
  expect printed.lines().size == 5 and printed.ends_with("04   650 N  -300 mm/s\n")
  expect Signals.exit_signal == signal
}

type DuringRun = Int where 0 <= it < 800

// Left alone, every other signal ends or suspends a program.
const harmless: List<unix.SignalKind> = [:chld, :cont, :urg, :winch]

test "any harmful signal that can be caught brakes at once, and ends the demo" (ms: DuringRun) {
  sim.set_max_delay(0ms)
  signal = each(unix.SignalKind.all.filter(kind => kind.can_be_received and not harmless.has(kind)))
  Signals.after(Duration.from_ms(ms), signal)
  started = Clock.monotonic()
  with Console = FakeStdout.new(), Log = FakeLog.new() { main() }

  expect Clock.monotonic() - started == Duration.from_ms(ms)
  expect Motor.set.calls.last()?.args.command == :brake(:stopped)
  expect Signals.exit_signal == signal
}

test "a harmless signal doesn't stop the demo" {
  Signals.after(90ms, each(harmless))
  with Console = FakeStdout.new(), Log = FakeLog.new() { main() }
  expect Motor.set.calls.size == 41 and Signals.exit_signal is none
}

// A busy computer, which wakes the loop late by each of these in turn, and after that on time.
type LateTimer { delays: List<Duration>, tick_times: List<MonotonicTime> = [] }

LateTimer is Timer {
  fn sleep(edit self, time: Duration) -> Timer.sleep {
    // The loop sleeps straight after each tick.
    delay = @delays.get(@tick_times.size) else 0s
    @tick_times.push(Clock.monotonic())
    Timer.sleep(time + delay)
  }

  fn block_core(self, time: Duration) { Timer.block_core(time) }
}

test "the ticks that a stall missed aren't run all at once"
    with Timer = LateTimer { delays: [500ms] } {
  with Console = FakeStdout.new(), Log = FakeLog.new() { main() }

  // These three ticks take the motor from rest to 300 mm/s.
  expect Timer.tick_times[3] - Timer.tick_times[1] >= 30ms
}

type Stall = Int where 0 <= it <= 100
type Jitter = Int where 0 <= it <= 10

test "however late the loop wakes, no ticks gain over half a period" (stalls: List<Stall>)
    with Timer = LateTimer { delays: stalls.map(ms => Duration.from_ms(ms)) } {
  with Console = FakeStdout.new(), Log = FakeLog.new() { main() }

  times = Timer.tick_times
  expect times.size == 40
  for later in 1..times.size {
    for earlier in 0..later {
      expect times[later] - times[earlier] >= 20ms * (later - earlier) - 10ms
    }
  }
}

test "waking a little late doesn't make the rate drift" (jitters: List<Jitter>)
    with Timer = LateTimer { delays: jitters.map(ms => Duration.from_ms(ms)) } {
  sim.set_max_delay(0ms)
  with Console = FakeStdout.new(), Log = FakeLog.new() { main() }

  times = Timer.tick_times
  for tick in 1..40 {
    expect times[tick] - times[0] == 20ms * tick + (Timer.delays.get(tick - 1) else 0s)
  }
}
