// A rig's program. It reels in through a gust, a strong wind and a sensor dropout. To start a rig
// of your own, replace SimulatedRig with providers that talk to your hardware.
import kite_winch { Command, Motor, Newtons, Rate, Settings, TensionSensor, Winch }
import sockets
import tasks
import unix { SignalKind }

const tick_period = 20ms
const tick_count = 40

const settings = Settings {
  ramp_limit: 100,
  tension_cap: 900,
  relief_rate: 150,
  gust_tension: 1500,
  gust_rise: 600,
  signal_timeout: 3,
  release_readings: 2,
}

// Its wind repeats after tick_count ticks.
type SimulatedRig { tick: Int = 0, rate: Rate = 0 } where 0 <= tick < tick_count

SimulatedRig is TensionSensor {
  fn read(edit self) -> Newtons? {
    wind = try wind_pull(@tick)

    // Reeling in tightens the line, and paying out eases it.
    wind - @rate / 2
  }
}

SimulatedRig is Motor {
  fn set(edit self, command: Command) {
    @rate = command.rate()
    @tick = (@tick + 1) % tick_count
  }
}

// The tension on a drum that's at rest, or none while the sensor is unplugged.
table wind_pull(tick: Int) -> Newtons? {
  7..=9   => 1700
  16..=23 => 940
  30..=34 => none
  else    => 500
}

data Row { reading: Newtons?, command: Command }

// These claims extend the package's promise to this rig's own providers.
fn run_tick(edit winch: Winch, requested: Rate) -> Row {
  claim never allocates
  claim never frees

  reading = TensionSensor.read()
  Row { reading, command: winch.step(reading, requested) }
}

fn print_row(tick: Int, row: Row) {
  reading = if row.reading is some(tension) { "{tension} N" } else { "-" }
  action = match row.command {
    :run(rate) => "{rate} mm/s"
    :brake(cause) => "brake ({cause.name})"
  }

  Console.print("{tick.zero_pad(2)} {reading.pad_start(7)}  {action}")
}

// Runs the winch until its ticks are done or it's canceled, and returns what happened on each.
fn run_winch() -> List<Row> {
  // It never returns with the motor running.
  claim last SimulatedRig.set(_, command) returned _ and command == :brake(:stopped)

  var winch = Winch.new(settings), rows = List<Row>()
  rows.reserve(tick_count)  // Keeping a row then needs no memory either.

  with Motor, TensionSensor = SimulatedRig {} {
    var deadline = Clock.monotonic()
    for _ in 0..tick_count {
      rows.push(run_tick(edit winch, -300))

      // Each deadline follows from the last one, so that the rate doesn't drift. But ticks that a
      // stall missed are dropped, since running them all at once would rush the ramp and the hold.
      now = Clock.monotonic()
      deadline = max(deadline + tick_period, now + tick_period / 2)
      :woke = Timer.sleep(deadline - now) else break
    }

    // The winch only acts when it's called, so don't leave the motor running.
    winch.stop()
  }

  rows
}

// Left alone, these signals would end the program before it could brake.
const stop_requests: List<SignalKind> = [:int, :term, :hup, :quit, :xcpu]

// These, such as Ctrl-Z, would end or suspend it too, but `until_signal` doesn't take them.
const other_signals = SignalKind.all.filter(kind => {
  kind.can_be_received and not stop_requests.has(kind) and kind is not :chld | :cont | :winch
})

// The loop brakes as soon as it's canceled, so this only matters if it hangs. A stop request then
// ends the program after this long, and leaves the braking to the rig's watchdog.
const time_to_stop = 5s

// The rows so far, and the signal that cut the run short, if one did.
data Outcome { rows: List<Row>, signal: SignalKind? }

// Runs the winch, and cancels it at any of the other signals.
fn run_until_other_signal() -> Outcome {
  sockets.receive_signals(other_signals, queue => {
    (rows, signal) = tasks.race(run_winch, () => queue.next())
    Outcome { rows, signal }
  })
}

// Cancels it at a stop request too. If both kinds of signal come, that's the one to end by.
fn run_until_any_signal() -> Outcome {
  (outcome, request) = sockets.until_signal(stop_requests, time_to_stop, run_until_other_signal)
  Outcome { ..outcome, signal: request else outcome.signal }
}

fn main() {
  // The program never returns with the motor running.
  claim last SimulatedRig.set(_, command) returned _ and command == :brake(:stopped)

  outcome = run_until_any_signal()

  // Printing allocates and may block, so it waits until the brake is on.
  for tick, row in outcome.rows { print_row(tick, row) }
  if outcome.signal is some(signal) { Signals.exit_with_signal(signal) }
}
