# Notes

## Open questions
- **Should a stop keep the brake on for some least time?** Its hold counts readings since the resume,
  as the owner asked. So with `release_readings: 1`, a stop and a resume just before a tick brake the
  motor for almost no time, and that tick ramps from 0 though the drum may still be turning. With 2
  or more, the brake is on for at least a whole tick.
- **Should a line that's just `#` be refused?** It's a comment, as the owner asked. But a spreadsheet
  fills a column that's too narrow with `#`, and at a width of one, that tick can't be told from a
  comment. `##` and anything wider are refused.

## Rules that must always hold
1. The winch never jerks the line: its rate changes by at most the ramp limit per tick, unless it
   brakes.
2. The winch never reels in while the measured tension is above the cap.
3. A gust puts the brake on, in the tick that measures it.
4. The winch never runs blind for long: the brake is on within a fixed number of ticks of the last
   valid reading.
5. The brake stays on until the line has been calm. Unless I've stopped the winch, it stays on no
   longer, and otherwise the winch does as I ask.
6. Braking never waits for memory: a tick, a stop or a resume doesn't allocate or free any, and
   doesn't crash.
7. The reported cause of a brake is what really happened.
8. Nothing gets around these rules: settings can't be out of range, and a rig can't copy a winch or
   change its state between ticks, except by a stop or a resume.
9. Once I've stopped the winch, it doesn't move until I resume it.
10. No order of stops, resumes and ticks jerks the line, shortens a hold, or gets around any other
    rule.
11. A recording never loses a tick to a spreadsheet's error value.

## Other rules
- Through a dropout that's shorter than the timeout, the last valid reading stands, and the winch
  goes on following the request.
- Such a dropout pauses the count of calm readings. A gust or a lost signal starts it again.
- An overload holds the brake as long as a gust does, so that the drum stops before it reverses.
- A reading above the cap can be calm, so the brake can release to pay out.
- A rise across a dropout counts in full, as if it had come in one tick. A first reading is no rise.
- No reading is too high to be valid, so a sensor that's off its scale counts as a gust.
- A reading exactly at the cap or a gust limit isn't above it.
- A stopped winch still takes in its readings, so a rise or a timeout is judged across the stop.
- After a resume the cause stays `stopped`, until the brake releases or something else calls for it.
- A winch's first tick brakes, even if a stop has already given the motor a command.
- The fake motor counts a stop of a running winch as a trip.
- After its recording ends, the fake sensor gives no readings.
- A recording's lines may end with LF, CR LF or a bare CR.
- The demo makes up for a late tick by at most half a period.
