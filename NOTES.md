# Notes

## Rules that must always hold
1. The winch never jerks the line: its rate changes by at most the ramp limit per tick, unless it
   brakes.
2. The winch never reels in while the measured tension is above the cap.
3. A gust puts the brake on, in the tick that measures it.
4. The winch never runs blind for long: the brake is on within a fixed number of ticks of the last
   valid reading.
5. The brake stays on while I have the winch stopped, while it has limits and no length, and until
   the line has been calm. It stays on no longer, and the winch then does as I ask, as far as its caps
   and its limits allow.
6. With README.md's restart by hand, once anything has called for the brake, the winch doesn't run
   until a later resume.
7. The reported cause of a brake is what really happened.
8. The winch is never told to exceed a top speed, or to run toward an end faster than its ramp could
   stop it there, by the length that it knows. Being past an end never moves it by itself.
9. The soft cap never slows a reel-in below the ramp limit, never speeds one up, and never turns one
   into a payout. A higher tension never gives a larger share.
10. Braking never waits for memory: a tick, a stop or a resume doesn't allocate or free any, and
    doesn't crash. A tick is quick at any limits.
11. A recording never loses a tick to a spreadsheet's error value, or to an empty cell.
12. Nothing shortens a hold or gets around these rules. They hold with limits and a soft cap too, and
    for any order of stops, resumes and ticks. Settings can't be out of range, and a rig can't copy a
    winch or change its state between ticks, except by a stop or a resume.

## Other rules
- Through a dropout that's shorter than the timeout, the last valid reading stands, the count of calm
  readings pauses, and the winch goes on following the request.
- A rise across a dropout counts in full, as if it had come in one tick. A first reading is no rise.
- No reading is too high to be valid, so a sensor that's off its scale counts as a gust.
- A stopped winch still takes in its readings, so a rise or a timeout is judged across the stop.
- A winch's first tick brakes, even if a stop has already given the motor a command.
- A tick with no length can still be calm, until the length times out.
- The reckoned length counts a tick's whole move, even if a stop cuts that tick short.
- An end only cuts an aim that heads for it, so an aim of 0 is cut by neither.
- Easing to an end leaves no margin for rounding.
- The fake drum rounds half a millimeter up.
- After its recording ends, the fake sensor gives no readings.
- A recording's lines may end with LF, CR LF or a bare CR.
- After a signal, the demo ends by that signal. After Ctrl-Z it exits with 148 instead.
- The demo makes up for a late tick by at most half a period.
