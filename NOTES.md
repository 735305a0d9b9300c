# Notes

## Open questions
- **Should a rig be able to tell the winch to stop?** The spec has no such input. If a watchdog or an
  end stop brakes the motor, the next tick goes from rest straight back to the old rate, unless the
  rig replaces the winch. Such a stop has no cause of its own either, so the demo's last brake says
  `no_signal`. A stop method and a fourth cause would mend both, but rigs that match on the cause
  would have to add it.
- **Can the brake slip?** The spec brakes on a gust, and a locked drum can't relieve the line. The
  package follows the spec, so a rig needs a brake that slips below the line's breaking load.
- **Should a person have to release the brake?** The spec gives the operator no input but a rate, so
  the brake releases by itself after enough calm readings, and the winch ramps to the current
  request. A rig that wants a manual restart has to request 0 until its operator says so.
- **What is a gust?** The spec doesn't say. Here it's one reading that is above a limit, or too far
  above the valid reading before it. Nothing is filtered, so a noise spike brakes too.
- **Should the winch pay out unasked to cap the tension?** Here it does, at a rate that the rig
  chooses. The package doesn't know how much line is left, so that rate may be 0.
- **May a rig change its settings while it runs?** The spec doesn't say, and here it takes a new
  winch, which brakes the motor and then ramps from rest.
- **What do real recordings look like?** The spec gives no format. Here every word is a tick, so a
  column of times is played as tension, and a spreadsheet's `#N/A` is a comment, which hides that
  dropout. Refusing those would also refuse several ticks on a line, and a comment like `#gust`.

## Rules that must always hold
1. The winch never jerks the line: its rate changes by at most the ramp limit per tick, unless it
   brakes.
2. The winch never reels in while the measured tension is above the cap.
3. A gust puts the brake on, in the tick that measures it.
4. The winch never runs blind for long: the brake is on within a fixed number of ticks of the last
   valid reading.
5. The brake stays on until the line has been calm and no longer, and otherwise the winch does as I
   ask.
6. Braking never waits for memory: a tick doesn't allocate or free any, and doesn't crash.
7. The reported cause of a brake is what really happened.
8. Nothing gets around these rules: settings can't be out of range, and a rig can't copy a winch or
   change its state between ticks.

## Other rules
- Through a dropout that's shorter than the timeout, the last valid reading stands, and the winch
  goes on following the request.
- Such a dropout pauses the count of calm readings. A gust or a lost signal starts it again.
- An overload holds the brake as long as a gust does, so that the drum stops before it reverses.
- A reading above the cap can be calm, so the brake can release to pay out.
- A rise across a dropout counts in full, as if it had come in one tick. A first reading is no rise.
- No reading is too high to be valid, so a sensor that's off its scale counts as a gust.
- A reading exactly at the cap or a gust limit isn't above it.
- After its recording ends, the fake sensor gives no readings.
- A recording's lines may end with LF, CR LF or a bare CR.
- The demo makes up for a late tick by at most half a period.
