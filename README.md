# kite_winch

This Stet package controls a kite line winch. A rig's program calls it on every control tick with the
latest tension reading and the requested payout rate, and it sets the motor and the brake. It ramps
the rate, caps the tension, and brakes on a gust, a lost signal or a stop. It can also keep the line
between its ends, and ease off a reel-in as the line loads up.

Before you fly, read [what your rig must provide](#what-your-rig-must-provide),
[what's proved](#whats-proved) and [what's only tested](#whats-only-tested).

## Running a winch

Make a project with `stet new my_rig tool empty`. In its folder, add the package with
`stet add PATH/TO/THIS/FOLDER rig/kite_winch`.

Your program provides the `Motor` port, and calls `step` at a fixed rate. Save this one as
src/main.stet. Tension is in newtons, and rates are in mm/s, where a negative one reels in. The numbers
are only an example, so choose your own for your line and tick rate.

```stet file=src/main.stet
import rig/kite_winch { Command, Motor, Newtons, Rate, Settings, Winch }

const settings = Settings {
  ramp_limit: 100,      // The rate changes by at most 100 mm/s per tick.
  tension_cap: 900,     // Above 900 N it doesn't reel in,
  relief_rate: 150,     // and ramps to paying out at 150 mm/s or more. With 0 it only stops.
  gust_tension: 1500,   // A reading above 1500 N is a gust,
  gust_rise: 600,       // and so is a rise of over 600 N from one valid reading to the next.
  signal_timeout: 3,    // The brake is on 3 ticks after the last valid reading.
  release_readings: 2,  // It releases on the second calm reading.
  lowest_reading: -20,  // A lower reading is a sensor fault. The default is 0.
}

// This stands for your motor's driver.
type Drive { rate: Rate = 0, is_braked: Bool = true }

Drive is Motor {
  fn set(edit self, command: Command) {
    @rate = command.rate()
    @is_braked = command is :brake(_)
  }
}

// With these claims, your release checks your driver for heap use too.
fn run_tick(edit winch: Winch, reading: Newtons?, requested: Rate) -> Command {
  claim never allocates
  claim never frees

  winch.step(reading, requested)
}

fn main() {
  var winch = Winch.new(settings)
  readings: List<Newtons?> = [500, 510, none, 520, 1800]
  with Motor = Drive {} {
    for reading in readings { Console.print("{run_tick(edit winch, reading, 250)}") }
  }
}
```

`stet run src/main.stet` prints the command for each tick:

```text file=printed
brake(no_signal)
run(100)
run(200)
run(250)
brake(gust)
```

- Pass `none` on a tick with no new reading. An old one that's repeated looks like a live sensor.
- A new winch's first command is to brake, so to change the settings, replace the winch.
- `Motor.set` can't wait. The compiler also counts any call to the host or to C as heap use, so a
  driver that makes one can't be under `run_tick`'s two claims. It can store the command as `Drive`
  does, for your loop to send straight after the tick or the stop.

## What your rig must provide

- **It needs a brake that slips** below the line's breaking load, since a gust locks the drum.
- **It needs a watchdog** that brakes if the commands stop, since the package acts only when it's
  called. A program that's killed, is suspended or panics leaves the motor running. So does a driver
  that hangs, or a computer that loses power or goes to sleep.
- **It needs an end switch.** Without limits, the winch doesn't know the line's length or the motor's
  top speed. With them, it trusts a frozen length as it does any other number.

## Stopping the winch

Between any two ticks, `winch.stop()` brakes the motor at once. Every tick then commands
`brake(stopped)` until you call `winch.resume()`, and `winch.is_stopped` is true meanwhile. Go on
calling `step`, so that the winch keeps up with the line.

**If anything else brakes the motor, stop the winch** before the next tick. It can't tell otherwise,
and would go straight back to its last rate. This example, like the later ones, goes in src/main.tests
for `stet test` to run, and uses the package's [fakes](#testing-a-rig):

```stet file=src/main.tests
import rig/kite_winch { FakeDrum, FakeMotor, FakeSensor, Limits, TensionSensor }

test "after the watchdog has braked, the winch waits for its crew and ramps from rest"
  with Motor = FakeMotor {} {
  var winch = Winch.new(settings)
  for _ in 0..4 { _ = run_tick(edit winch, 500, -800) }
  Motor.set(:brake(:no_signal))  // This is the watchdog.
  winch.stop()
  for _ in 0..100 { expect run_tick(edit winch, 500, -800) == :brake(:stopped) }

  winch.resume()
  expect run_tick(edit winch, 500, -800) == :brake(:stopped)
  expect run_tick(edit winch, 500, -800) == :run(-100)
}
```

- After a resume, the brake stays on for a whole [hold](#when-it-brakes), which counts from then.
- **A stop has no least time.** With `release_readings: 1`, a stop and a resume just before a tick
  brake the motor for almost no time, and that tick ramps from 0 though the drum may still be turning.
  So choose a `release_readings` whose hold is long enough for your drum to stop.
- One resume undoes any number of stops, so a watchdog that resumes would end the crew's stop too.
- **Replacing a stopped winch ends its stop,** since a new winch isn't stopped. If the old one's
  `is_stopped` is true, stop the new one before its first tick.

## When it brakes

These six things call for the brake. If several come on one tick, the first in this table is reported.

| Cause | When it comes |
|-|-|
| `stopped` | The rig has stopped the winch. |
| `gust` | A valid reading is above `gust_tension`, or over `gust_rise` above the one before. Readings aren't filtered, so one noise spike is a gust. |
| `no_signal` | There has been no valid reading yet, or none for `signal_timeout` ticks. |
| `no_length` | The winch has limits, and has had no length yet, or none for `signal_timeout` ticks. |
| `overload` | The tension is above the cap, and the winch is reeling in too fast to stop within the ramp limit. |
| `end_of_line` | The winch has limits, and even the ramp couldn't stop the line by the end that it's heading for. |

**The brake releases by itself** after a hold of `release_readings` calm readings, which are valid ones
that aren't gusts. Each tick that calls for the brake starts the hold again. The rate then ramps from 0.

### Restarting by hand

To have the winch wait for its crew instead, stop it after **every tick that brakes for a cause other
than `stopped`,** even if the brake was already on:

```stet file=src/main.tests
fn tick_by_hand(edit winch: Winch, reading: Newtons?, requested: Rate, length: Int?) -> Command {
  command = winch.step(reading, requested, length)
  if command is :brake(cause) and cause is not :stopped { winch.stop() }
  command
}
```

- Call it in place of `step` on every tick, such as inside `run_tick`.
- A resume is undone if anything calls for the brake after it, as a sensor that's still dead does. The
  crew then has to resume again.
- A new winch waits for a resume too.
- The tick that stops the winch returns the cause, and later ones only say `stopped`. So keep that
  cause if you want to show it to the crew.

## How it chooses a rate

A running winch ramps toward an aim, which it works out on each tick in this order:

1. The aim is the request. Above the cap, it's the relief rate if that's higher.
2. With limits, it's cut to the top speed.
3. Above a soft cap, and not above the cap, a reel-in that's faster than the ramp limit is cut to its
   [share](#easing-off-near-the-cap), or to the ramp limit if that's higher.
4. With limits, it's cut to the highest whole speed that the slowing can shed by the end that it's
   heading for.

**A reel-in can lose line,** with a soft cap or without. Reeling in raises the tension, and above the
cap the winch pays out. It can let out more than it brings in if the wind is often above the cap, or is
just under it while the request, the top speed or an end keeps the reel-in below the ramp limit.

### Keeping the line between its ends

Give the settings `limits`, and pass `step` the measured length in whole mm, or `none` if there's no
new one. The winch then eases to rest at either end. At or past an end it rests at `run(0)`, and moves
away when it's asked to. A winch without limits ignores lengths.

```stet file=src/main.tests
const limits = Limits {
  shortest: 5000,        // At least 5 m of line stays out,
  longest: 300_000,      // and at most 300 m.
  top_reel_in: 2000,     // It never reels in faster than 2000 mm/s,
  top_payout: 4000,      // or pays out faster than 4000.
  slowing: 50,           // Near an end it sheds 50 mm/s per tick.
  ticks_per_second: 50,  // This is how often the rig calls `step`.
}

test "a landing from 200 m eases to rest at 5 m"
  with Motor = FakeDrum.new(200_000, limits.ticks_per_second) {
  var winch = Winch.new(Settings { ..settings, limits })
  for tick in 0..6000 {
    command = winch.step(500, -3000, Motor.length())
    expect tick == 0 or (command is :run(rate) and rate >= -2000)
    expect Motor.length() >= 5000
  }

  expect winch.command == :run(0) and winch.cut_by == :shortest and Motor.length() == 5000
}
```

- **The cap can't be relieved at the longest length,** since there's no line left to pay out.
- **Keep the slowing to half the ramp limit or less,** lest rounding or lag trip the brake. A high tick
  rate or a late length can need much less, so rehearse your own numbers. At 200 ticks per second, the
  landing above would brake in its last millimeter.
- On a tick with no length, the winch reckons from the last one and its ticks' commands since. A stopped
  winch still takes in its lengths.
- `winch.cut_by` is `:shortest` or `:longest` if that end lowered the latest tick's aim in step 4.
  Otherwise, and while the brake is on, it's `none`.

### Easing off near the cap

A winch reels in at full speed right up to the cap, so a stiff wind can trip an overload again and
again. To ease off first, give the settings a `soft_cap` in newtons. A reel-in's share in step 3 goes by
the latest valid reading, and is rounded down to a whole mm/s:

    speed × (tension_cap − tension) ÷ (tension_cap − soft_cap)

That's the full speed at the soft cap, and half of it halfway. The ramp limit is a floor under it
because the winch can stop from that speed in one tick.

```stet file=src/main.tests
test "a reel-in slows as the line loads up" with Motor = FakeMotor {} {
  var winch = Winch.new(Settings { ..settings, soft_cap: 700 })
  for tension in [700, 700, 700, 700, 700, 750, 800, 850, 900] { _ = winch.step(tension, -400) }
  expect Motor.rates()[4..] == [-400, -300, -200, -100, -100]
}
```

- **A wind that holds the line near the cap makes for a slow landing.**
- **Such a wind can still trip an overload.** The winch ramps toward its share, so after a sharp rise
  it reels in faster than that, and the tension can pass the cap before it has slowed.
- A soft cap doesn't change paying out, or relief above the cap. One that's equal to the cap has no
  effect.

## The settings' ranges

Settings are checked at run time whenever they're built or changed, and ones that are out of range
panic there. A constant that's out of range doesn't compile. `ramp_limit`, `signal_timeout` and
`release_readings` are at least 1, and `relief_rate` and `gust_rise` are at least 0. The cap is from
`lowest_reading` to `gust_tension`, and a soft cap is from `lowest_reading` to the cap. In the limits,
`0 <= shortest <= longest <= 100_000_000`, the top speeds are from 1 to 1,000,000, `slowing` is from 1 to
`ramp_limit`, and `ticks_per_second` is from 1 to 10,000.

## Testing a rig

Your tests can import three fakes. `FakeMotor` keeps each command, and counts each call of `stop` as a
tick. `FakeDrum` is a motor whose line moves as each tick commands, and it reports its length to the
nearest mm. `FakeSensor` plays a recording, and `replay` plays a whole one to a new winch.

```stet file=src/main.tests
test "these settings brake on the first tick of a gust" {
  motor = kite_winch.replay(settings, kite_winch.sample_gust, -300)
  expect motor.first_trip() == 11
}

test "my tick rides out two missing readings, and brakes on the third"
  with Motor = FakeMotor {}, TensionSensor = FakeSensor.replaying("500 500 - - -") {
  var winch = Winch.new(settings)
  while not TensionSensor.is_finished() { _ = run_tick(edit winch, TensionSensor.read(), 250) }
  expect Motor.rates() == [0, 100, 200, 250, 0]
}
```

`sample_gust` and `sample_dropouts` are made up. Load a recording of your own with
`const storm: Str = embed "storm.txt"`. A recording has no lengths, so `replay` refuses settings with
limits. Leave the limits out, or write a loop of your own over the fakes, and pass `step` a length.

**No trip doesn't always mean all clear.** A trip is a brake that stops a running winch, so a gust that
comes before the winch has run isn't one, and `500 1600 1600 1600` has no trip. Begin with enough calm
readings to release the brake. A recording that's misread, as below, can hide a trip too.

### Writing a recording

A recording has a word for each tick, which is whole newtons or `-` for a dropout.

- A `#` starts a comment if a space, a tab or the end of the line follows it. Any other `#` is refused,
  so change a spreadsheet's `#N/A` to `-`.
- Outside a comment, a tab separates two cells. **A cell that's empty or has only spaces is refused,**
  even at either end of a line, and so is a blank line. Write `-` for a dropout, and indent with spaces.
  A cell that holds a comment isn't empty.
- A lone `#` is a comment, so a tick is lost if a spreadsheet shows its cell that way, as it does in a
  column that's one character wide.
- Remove any column of times from a log, or it's played as tension.
- A space between thousands can't be told from any other, so `1 600` is two ticks, of 1 N and 600 N.
  Write `1600`.

## The demo

[demo/main.stet](demo/main.stet) is a whole rig with a 50 Hz loop, which you can copy. Build it with
`stet build demo/main.stet -o tmp/demo`, and run `tmp/demo`.

It brakes at once at Ctrl-C, Ctrl-Z, SIGUSR1, SIGUSR2, SIGALRM and every other signal that it can catch
and that would end or suspend it. It then prints its rows so far, and ends with a status other than 0.
Once the brake is on, a further signal may have its usual effect. **These still leave its motor running**
until a watchdog acts:

- SIGSTOP, SIGTTIN, SIGTTOU or a debugger suspends it. The middle two come when a background job uses
  its terminal.
- SIGKILL ends it, as when the system runs out of memory. So do a panic, a crash, and the signals that
  Stet can't catch: SIGABRT, SIGBUS, SIGFPE, SIGILL, SIGSEGV, SIGSTKFLT, SIGSYS, SIGTRAP, and Linux's 32
  and 33.

## What's proved

These rules are about the commands that the motor gets. They hold for all settings, readings, lengths
and requests, and for any number of ticks, stops and resumes in any order
([proved.stet](proved.stet)). Those about lengths, ends and top speeds are for a winch with limits.

- The commanded rate changes by at most the ramp limit per tick, unless the command is to brake.
- The winch is never told to reel in while the latest valid reading is above the cap.
- The brake is commanded on the very tick of a gust, a lost signal or any other cause in
  [the table](#when-it-brakes). Nothing else brakes a running winch.
- From a stop until the next resume, every command is `brake(stopped)`.
- The winch is never told to exceed a top speed, or to run toward an end faster than its ramp could stop
  it there, going by the last length and the commands since.
- The brake stays on for the whole hold. It releases on the hold's last reading, or a tick later if that
  was the winch's first tick.
- The reported cause is the latest thing that called for the brake, with ties in the table's order.
  Until anything has, a new winch reports `no_signal`.
- A running winch gets as near as the ramp allows to exactly [the aim above](#how-it-chooses-a-rate), and
  `cut_by` is as that section says.

In case one of those rules is itself mistaken, these are stated and proved separately, in the order of
[harms.stet](harms.stet):

- **The brake goes on.** A reading above the cap or `gust_tension` is never dismissed as a sensor fault.
  A new winch's first command is to brake. No request, stop or resume keeps the winch running after
  `signal_timeout` ticks with no reading, or with no length.
- **It isn't released early.** A stopped winch is never told to run until it's resumed. After a reading
  above `gust_tension`, no stops or resumes get the winch to run in fewer than `release_readings` ticks.
- **It doesn't stick.** Unless the winch is stopped, it's running, if only at `run(0)`, after
  `release_readings` + 1 ticks with the same calm reading and the same length. If the lengths jump
  about, it runs on at least one of those ticks.
- **The ends hold.** If the line moves just as each tick commands, it's never driven further past an end
  than the largest error in the lengths so far, however many go missing. A line that starts further past
  gets no further. On a tick with a valid reading, a winch at rest moves only the way that it's asked, or
  to pay out above the cap.
- **A soft cap only eases off.** On a tick with a valid reading that isn't above the cap, a request to
  reel in never makes the winch start or speed up a payout, or speed up beyond the request. If it isn't
  paying out, it reels in at the ramp limit or faster, unless it brakes, an end cuts its aim, or the
  request or the top speed is slower. All else being equal, a higher valid reading never makes a tick
  reel in faster, unless the lower one would have braked.

These are proved of `tick_by_hand`, for a winch in any state ([by_hand.stet](by_hand.stet)):

- Once anything has called for the brake, the winch isn't told to run until a later resume.
- A resume does start a stopped winch that has had a tick, if its last reading was calm and stays the
  same. It runs on the last of `release_readings` such ticks. With limits, they need a steady length too.

These are proved too:

- Each `step` gives the motor exactly one command, and returns it. Each `stop` gives it one too. A
  `resume` gives it none, and changes nothing unless the winch is stopped.
- The package's own code in those three never allocates or frees memory, never panics and always ends.
- `Command.rate` gives a command's rate, or 0 for the brake.
- All settings that are in range are accepted, and no others can exist ([ranges.stet](ranges.stet)).
- When the demo returns, its last command was `brake(stopped)`.
- No public method that takes `edit self`, even one that's added later, changes its winch's settings.
  Only `resume` ends a stop. Only `step` changes the latest tension, the length or their timeouts. Only
  `step` or a stop changes the command, `cut_by` or the hold.

### Where the proofs stop

- They end at `Motor.set`. They don't cover your driver, your tick rate, whether the sensors tell the
  truth, how fast the real brake bites, or a program that stops calling the winch.
- They don't show that a reel-in gains line.
- They take each tick to move the line by its whole command, even if it's late or a stop cuts it short.
- They count ticks, and not time. A loop that runs late ticks back to back rushes the ramp and the
  hold, so drop the missed ones, as the demo does.
- They follow one winch, and take it to be all that commands the motor. A winch that replaces another
  knows nothing of its hold or its last reading, so it misses a sharp rise across the change.
- Your driver's heap use is only checked if your program has `run_tick`'s two claims, and then by
  `stet prove` or `stet release`. `stet build` doesn't check it, and nor does a JavaScript build.
- A function that's added to kite_winch.stet could get around the rules, unless it's one of those
  `edit self` methods.

## What's only tested

`stet test --scripts` runs the tests of these:

- The fakes work, and read a recording, as described above.
- A tick is quick at any limits. Its only loop is a search of 20 passes.
- A landing gets all the way to its end. Whether rounding trips the brake on the way is only tested too.
- A soft cap spares the brake on a landing, and a fast request gains line in a wind that's within the
  cap. Both are tried in simple, steady winds.
- This page's examples run in a new project. There the compiler refuses a program that copies a `Winch`,
  builds one without `Winch.new` or sets its fields, and one whose driver allocates under `run_tick`'s
  claims ([test/importer.sh](test/importer.sh)).
- The proofs refuse the harmful methods in [test/later_methods.sh](test/later_methods.sh).
- The demo prints the right rows, and keeps to its tick rate. It brakes at once at each signal that it
  catches, and then ends.
