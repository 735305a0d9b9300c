# kite_winch

A Stet package that controls a kite line winch. A rig's program calls it on every control tick with
the latest tension reading and the requested payout rate, and it sets the motor and the brake. It
ramps the rate, caps the tension, and brakes on a gust, a lost signal or a stop. Given limits and the
line's length, it also keeps to top speeds and eases to rest at either end. Given a soft cap, it eases
off a reel-in as the line loads up.

## Using it

Add it to your project with `stet add PATH/TO/THIS/FOLDER rig/kite_winch`. Then provide the `Motor`
port, and call `step` at a fixed rate:

```stet file=src/main.stet
import rig/kite_winch { Command, Motor, Newtons, Rate, Settings, Winch }

const settings = Settings {
  ramp_limit: 100,      // The rate changes by at most 100 mm/s per tick.
  tension_cap: 900,     // Above 900 N it doesn't reel in,
  relief_rate: 150,     // and ramps to paying out at 150 mm/s or more. With 0 it only stops.
  gust_tension: 1500,   // A reading above 1500 N is a gust,
  gust_rise: 600,       // and so is a rise of over 600 N from one valid reading to the next.
  signal_timeout: 3,    // The brake is on 3 ticks after the last valid reading.
  release_readings: 2,  // It releases on the second calm reading.
  lowest_reading: -20,  // A lower reading is a sensor fault. The default is 0.
}

// This stands for your motor's driver.
type Drive { rate: Rate = 0, is_braked: Bool = true }

Drive is Motor {
  fn set(edit self, command: Command) {
    @rate = command.rate()
    @is_braked = command is :brake(_)
  }
}

// With these claims, your release checks your driver for heap use too.
fn run_tick(edit winch: Winch, reading: Newtons?, requested: Rate) -> Command {
  claim never allocates
  claim never frees

  winch.step(reading, requested)
}

fn main() {
  var winch = Winch.new(settings)
  readings: List<Newtons?> = [500, 510, none, 520, 1800]
  with Motor = Drive {} {
    for reading in readings { Console.print("{run_tick(edit winch, reading, 250)}") }
  }
}
```

That prints `brake(no_signal)`, `run(100)`, `run(200)`, `run(250)` and `brake(gust)`.
[demo/main.stet](demo/main.stet) is a whole rig with a 50 Hz loop. Build it with
`stet build demo/main.stet -o tmp/demo`, and run `tmp/demo`.

- Tension is in newtons. Rates are in mm/s, and a negative one reels in. The numbers above are only
  an example, so choose your own for your line and tick rate.
- Pass `none` on a tick with no new reading. An old one that's repeated looks like a live sensor.
- The brake has six causes, and if several come on one tick, the first of these is reported:
  `stopped`, `gust`, `no_signal`, `no_length`, `overload` and `end_of_line`. An overload is tension
  above the cap while the winch is reeling in too fast to stop within the ramp limit. Only a winch
  with limits has `no_length` and `end_of_line`.
- A gust locks the drum, so **your rig needs a brake that slips** below the line's breaking load.
- Readings aren't filtered, so one noise spike is a gust.
- A new winch's first command is to brake, so to change the settings, replace the winch.
- Unless the winch is stopped or has lost its length, **the brake releases by itself** after
  `release_readings` calm readings, which are valid ones that aren't gusts. The rate then ramps from
  0. To have it wait for the crew instead, see [Restarting by hand](#restarting-by-hand).
- The package acts only when it's called, so your rig needs a watchdog that brakes if the commands
  stop. Without limits it doesn't know the line's length or the motor's top speed.
- `Motor.set` can't wait. The compiler also counts any call to the host or to C as heap use, so a
  driver that makes one can't be under those two claims. It can store the command as `Drive` does,
  for your loop to send straight after the tick or the stop.

### The demo and signals

The demo brakes at once at Ctrl-C, Ctrl-Z, SIGUSR1, SIGUSR2, SIGALRM and every other signal that it
can catch and that would end or suspend it. It then prints its rows so far, and ends with a status
other than 0. Once the brake is on, a further signal may have its usual effect.

**These can still leave its motor running,** so a rig that's copied from it needs its watchdog:

- SIGSTOP, SIGTTIN, SIGTTOU or a debugger suspends it. The middle two come when a background job uses
  its terminal.
- SIGKILL ends it, as when the system runs out of memory. So do a panic, a crash, and the signals that
  Stet can't catch: SIGABRT, SIGBUS, SIGFPE, SIGILL, SIGSEGV, SIGSTKFLT, SIGSYS, SIGTRAP, and Linux's 32
  and 33.
- The computer may also lose power or go to sleep, and a driver that hangs keeps the loop from braking.

### Stopping it

Between any two ticks, `winch.stop()` brakes the motor at once. Every tick then commands
`brake(stopped)` until you call `winch.resume()`, and `winch.is_stopped` is true
meanwhile. Go on calling `step`, so that the winch keeps up with the line.

**If anything else brakes the motor, stop the winch** before the next tick. It can't tell otherwise,
and would go straight back to its last rate. This test shows it, with the `FakeMotor` from below:

```stet file=src/main.tests
import rig/kite_winch { FakeDrum, FakeMotor, FakeSensor, Limits, TensionSensor }

test "after the watchdog has braked, the winch waits for its crew and ramps from rest"
  with Motor = FakeMotor {} {
  var winch = Winch.new(settings)
  for _ in 0..4 { _ = run_tick(edit winch, 500, -800) }
  Motor.set(:brake(:no_signal))  // This is the watchdog.
  winch.stop()
  for _ in 0..100 { expect run_tick(edit winch, 500, -800) == :brake(:stopped) }

  winch.resume()
  expect run_tick(edit winch, 500, -800) == :brake(:stopped)
  expect run_tick(edit winch, 500, -800) == :run(-100)
}
```

- A resume gives the motor no command. The brake stays on until there have been `release_readings`
  calm readings since then. Resuming a winch that isn't stopped changes nothing.
- **A stop has no least time.** With `release_readings: 1`, a stop and a resume just before a tick
  brake the motor for almost no time, and that tick ramps from 0 though the drum may still be turning.
  So choose a `release_readings` whose hold is long enough for your drum to stop.
- One resume undoes any number of stops, so a watchdog that resumes would end the crew's stop too.
- **Replacing a stopped winch ends its stop,** since a new winch isn't stopped. If the old one's
  `is_stopped` is true, stop the new one before its first tick.

### Restarting by hand

To have the winch wait for its crew after any brake, stop it after **every tick that brakes for a cause
other than `stopped`,** even if the brake was already on:

```stet file=src/main.tests
fn tick_by_hand(edit winch: Winch, reading: Newtons?, requested: Rate, length: Int?) -> Command {
  command = winch.step(reading, requested, length)
  if command is :brake(cause) and cause is not :stopped { winch.stop() }
  command
}

test "a resume only starts the winch once its sensor is back" with Motor = FakeMotor {} {
  var winch = Winch.new(settings)
  expect tick_by_hand(edit winch, none, -800, none) == :brake(:no_signal)

  winch.resume()  // This is too soon, so the next tick stops the winch again.
  expect tick_by_hand(edit winch, none, -800, none) == :brake(:no_signal)
  for _ in 0..100 { expect tick_by_hand(edit winch, 500, -800, none) == :brake(:stopped) }

  winch.resume()
  expect tick_by_hand(edit winch, 500, -800, none) == :brake(:stopped)
  expect tick_by_hand(edit winch, 500, -800, none) == :run(-100)
}
```

- Call it in place of `step` on every tick, such as inside the first example's `run_tick`.
- A resume is undone if anything calls for the brake after it, as a sensor that's still dead does. The
  crew then has to resume again.
- A new winch's first tick brakes, so it waits for a resume too.
- The tick that stops the winch returns the cause, and later ones only say `stopped`. So keep that
  cause if you want to show it to the crew.

### Keeping the line between its ends

Give the settings `limits`, and pass `step` the measured length in whole mm, or `none` if there's no
new one. This test rehearses a landing with `FakeDrum`, a motor whose line moves as each tick commands
and which reports its length to the nearest mm:

```stet file=src/main.tests
const limits = Limits {
  shortest: 5000,        // At least 5 m of line stays out,
  longest: 300_000,      // and at most 300 m.
  top_reel_in: 2000,     // It never reels in faster than 2000 mm/s,
  top_payout: 4000,      // or pays out faster than 4000.
  slowing: 50,           // Near an end it sheds 50 mm/s per tick.
  ticks_per_second: 50,  // This is how often the rig calls `step`.
}

test "a landing from 200 m eases to rest at 5 m"
  with Motor = FakeDrum.new(200_000, limits.ticks_per_second) {
  var winch = Winch.new(Settings { ..settings, limits })
  for tick in 0..6000 {
    command = winch.step(500, -3000, Motor.length())
    expect tick == 0 or (command is :run(rate) and rate >= -2000)
    expect Motor.length() >= 5000
  }

  expect winch.command == :run(0) and winch.cut_by == :shortest and Motor.length() == 5000
}
```

The winch cuts its aim, which is the request or the relief rate, to the top speed, and takes any soft
cap's share of that. It then cuts it to the highest speed that the slowing can shed by the end that
it's heading for, and ramps toward that. If even the ramp couldn't stop the line there, it brakes with
`end_of_line`, and holds as it does for an overload. So at or past an end it rests at `run(0)`, and
moves away when it's asked to.

- **The cap can't be relieved at the longest length,** since there's no line left to pay out.
- **A frozen length is trusted,** as any other number is, so **your rig still needs an end switch.**
- **Keep the slowing to half the ramp limit or less,** lest rounding or lag trip the brake. A high tick
  rate or a late length can need much less, so rehearse your own numbers. At 200 ticks per second, the
  landing above would brake in its last millimeter.
- On a tick with no length, the winch reckons from the last one and its ticks' commands since. It
  brakes with `no_length` before the first length, and `signal_timeout` ticks after the last. Each
  such tick starts the hold again. A stopped winch still takes in its lengths.
- `winch.cut_by` is `:shortest` or `:longest` if that end cut the latest tick's aim further than the
  top speed and the soft cap did. Otherwise, and while the brake is on, it's `none`.
- A winch without limits ignores lengths.

### Easing off near the cap

A winch reels in at full speed right up to the cap, so a stiff wind can trip an overload again and
again. To ease off first, give the settings a `soft_cap`, in newtons from `lowest_reading` to
`tension_cap`. While the latest valid reading is above it, and not above the cap, a reel-in aims for
only this share of its speed, rounded down to a whole mm/s:

    speed × (tension_cap − tension) ÷ (tension_cap − soft_cap)

That's the full speed at the soft cap, and half of it halfway. But the soft cap never slows a reel-in
below `ramp_limit`, since the winch can stop from that speed in one tick. So the speed is the share or
the ramp limit, whichever is higher, and never more than the whole speed:

```stet file=src/main.tests
test "a reel-in slows as the line loads up" with Motor = FakeMotor {} {
  var winch = Winch.new(Settings { ..settings, soft_cap: 700 })
  for tension in [700, 700, 700, 700, 700, 750, 800, 850, 900] { _ = winch.step(tension, -400) }
  expect Motor.rates()[4..] == [-400, -300, -200, -100, -100]
}
```

- **A wind that holds the line near the cap makes for a slow landing,** and **one that's often above the
  cap can still take line,** since the winch pays out to relieve it.
- **Such a wind can still trip an overload.** The winch ramps toward its share, so after a sharp rise
  it reels in faster than that, and the tension can pass the cap before it has slowed.
- With limits, the share is of the speed after the cut to the top speed, and easing to an end comes
  after it. Either may slow a reel-in below the ramp limit.
- A soft cap doesn't change paying out, or relief above the cap. One that's equal to the cap has no
  effect.

## Testing a rig

Your tests can import fakes from the package. A recording has a word for each tick, which is whole
newtons or `-` for a dropout. A `#` starts a comment if a space, a tab or the end of the line follows
it. Any other `#` is refused, so change a spreadsheet's `#N/A` to `-`. A blank line is refused too.
Outside a comment, a tab separates two cells. **A cell that's empty or has only spaces is refused,** even
at either end of a line, so write `-` for a dropout, and indent with spaces. A cell that holds a comment
isn't empty.

Remove any column of times from a log, or it's played as tension. A lone `#` is a comment, so a tick
is lost if a spreadsheet shows its cell that way, as it does in a column that's one character wide.

```stet file=src/main.tests
test "these settings brake on the first tick of a gust" {
  motor = kite_winch.replay(settings, kite_winch.sample_gust, -300)
  expect motor.first_trip() == 11
}

test "my tick rides out two missing readings, and brakes on the third"
  with Motor = FakeMotor {}, TensionSensor = FakeSensor.replaying("500 500 - - -") {
  var winch = Winch.new(settings)
  while not TensionSensor.is_finished() { _ = run_tick(edit winch, TensionSensor.read(), 250) }
  expect Motor.rates() == [0, 100, 200, 250, 0]
}
```

`sample_gust` and `sample_dropouts` are made up. Load a recording of your own with
`const storm: Str = embed "storm.txt"`. `FakeMotor` counts each call of `stop` as a tick.
A recording has no lengths, so `replay` refuses settings with limits. Leave the limits out, or write a
loop of your own over the fakes, and pass `step` a length.

**No trip doesn't always mean all clear:**

- A space between thousands can't be told from any other, so `1 600` is two ticks, of 1 N and 600 N.
  Write `1600`.
- A trip is a brake that stops a running winch, so a gust that comes before the winch has run isn't one.
  `500 1600 1600 1600` has no trip. Begin with enough calm readings to release the brake.

## What's proved

These rules are about the commands that the motor gets. They hold for all settings, readings, lengths
and requests, and for any number of ticks, stops and resumes in any order
([proved.stet](proved.stet)). Those about lengths, ends and top speeds are for a winch with limits.

- From a stop until the next resume, every command is `brake(stopped)`.
- The commanded rate changes by at most the ramp limit per tick, unless the command is to brake.
- The winch is never told to reel in while the latest valid reading is above the cap.
- It's never told to exceed a top speed.
- It's never told to run toward an end faster than its ramp could stop it there, going by the last
  length and the commands since.
- The brake is commanded on the tick that measures a gust, and `signal_timeout` ticks after the last
  valid reading or the last length. It's also on until the first length. Only those, an overload, the
  end of the line and a stop brake a running winch.
- The brake stays on until there have been `release_readings` calm readings since anything last called
  for it. After a stop, they count from the resume. It releases on the last of them, or a tick later if
  that was the winch's first tick.
- The reported cause is the latest thing that called for the brake. If several do on one tick, it's
  the first in the order above. Until anything has, a new winch reports `no_signal`.
- A running winch gets as near to its aim as the ramp allows. The aim is worked out in this order:
  1. It's the request. Above the cap, it's the relief rate if that's higher.
  2. It's cut to the top speed.
  3. Between a soft cap and the cap, a reel-in that's faster than the ramp limit is cut to exactly the
     share above, or to the ramp limit if that's higher.
  4. It's cut to the highest whole speed that the slowing can shed by the end that it's heading for.
- `cut_by` names an end exactly when step 4 lowers the speed, and is `none` while the brake is on.

In case one of those rules is itself mistaken, these are stated and proved separately
([harms.stet](harms.stet)):

- Putting the brake on:
  - A reading above the cap or `gust_tension` is never dismissed as a sensor fault.
  - A new winch's first command is to brake.
  - No request, stop or resume keeps the winch running after `signal_timeout` ticks with no reading, or
    with no length.
- Releasing the brake:
  - A stopped winch is never told to run until it's resumed.
  - After a reading above `gust_tension`, no stops or resumes get the winch to run in fewer than
    `release_readings` ticks.
  - Unless the winch is stopped, a steady line frees the brake. The winch is running, if only at
    `run(0)`, after `release_readings` + 1 ticks with the same calm reading and the same length.
  - If the lengths jump about instead, it runs on at least one of those ticks.
- The ends of the line:
  - If the line moves just as each tick commands, it's never driven further past an end than the
    largest error in the lengths so far, however many go missing. A line that starts further past gets
    no further.
  - On a tick with a valid reading, a winch at rest moves only the way that it's asked, or to pay out
    above the cap.
- The soft cap:
  - On a tick with a valid reading that isn't above the cap, a request to reel in never makes the winch
    start or speed up a payout, or speed up beyond the request.
  - On such a tick, a winch that isn't paying out and is asked to reel in does so at the ramp limit or
    faster, unless it brakes, an end cuts its aim, or the request or the top speed is slower.
  - All else being equal, a higher valid reading never makes a tick reel in faster, unless the lower one
    would have braked.

These are proved of `tick_by_hand`, for a winch in any state ([by_hand.stet](by_hand.stet)):

- Once anything has called for the brake, the winch isn't told to run until a later resume.
- A resume does start a stopped winch that has had a tick, if its last reading was calm and stays the
  same. It runs on the last of `release_readings` such ticks. With limits, they need a steady length too.

These are proved too:

- Each `step` gives the motor exactly one command, and returns it. Each `stop` gives it one too. A
  `resume` gives it none, and changes nothing unless the winch is stopped.
- The package's own code in those three never allocates or frees memory, never panics and always ends.
- `Command.rate` gives a command's rate, or 0 for the brake.
- All settings that are in range are accepted, and no others can exist.
- When the demo returns, its last command was `brake(stopped)`.
- No public method that takes `edit self`, even one that's added later, changes its winch's settings.
  Only `resume` ends a stop. Only `step` changes the latest tension, the length or their timeouts. Only
  `step` or a stop changes the command, `cut_by` or the hold.

### Where the proofs stop

- They end at `Motor.set`. They don't cover your driver, your tick rate, whether the sensors tell the
  truth, or how fast the real brake bites.
- **They don't show that a reel-in gains line.** Reeling in raises the tension, and above the cap the
  winch pays out. It can let out more than it brings in if the wind is often above the cap, or is just
  under it while the request, the top speed or an end keeps the reel-in below the ramp limit.
- They take each tick to move the line by its whole command, even if it's late or a stop cuts it short.
- They count ticks, and not time. A loop that runs late ticks back to back rushes the ramp and the
  hold, so drop the missed ones, as the demo does.
- They follow one winch, and take it to be all that commands the motor. A winch that replaces another
  knows nothing of its stop, its hold or its last reading, so it misses a sharp rise across the change.
- They don't cover a program that's killed, is suspended, or panics outside the package. Each leaves the
  motor running until your watchdog acts.
- Your driver's heap use is only checked if your program has the first example's two claims, and then
  by `stet prove` or `stet release`. `stet build` doesn't check it, and nor does a JavaScript build.
- A function that's added to kite_winch.stet could get around the rules, unless it's one of those
  `edit self` methods.

### Checked at run time

Settings are checked whenever they're built or changed, and ones that are out of range panic there. A
constant that's out of range doesn't compile. `ramp_limit`, `signal_timeout` and `release_readings`
are at least 1, `relief_rate` and `gust_rise` are at least 0, and
`lowest_reading <= tension_cap <= gust_tension`. A soft cap is from `lowest_reading` to `tension_cap`.
In the limits, `0 <= shortest <= longest <= 100_000_000`, the top speeds are from 1 to 1,000,000,
`slowing` is from 1 to `ramp_limit`, and `ticks_per_second` is from 1 to 10,000.

### Only tested

- The fakes, and reading a recording.
- That a tick is quick at any limits. Its only loop is a search of 20 passes.
- That a landing gets all the way to its end, and whether rounding trips the brake on the way.
- That a soft cap spares the brake on a landing, and that a fast request gains line in a wind that's
  within the cap. Both are tried in simple, steady winds.
- That the compiler refuses a program that copies a `Winch`, builds one without `Winch.new` or sets
  its fields, and one whose driver allocates under those two claims.
- That the proofs refuse the harmful methods in [test/later_methods.sh](test/later_methods.sh).
- This page's examples, and the demo's output and timing.
- That the demo brakes at once at each signal that it catches, and then ends.

[test/importer.sh](test/importer.sh) tries the refusals and the examples in a new project, so run the
tests with `stet test --scripts`.
