# Notes

## Open questions
None.

## Rules that must always hold
1. The winch never jerks the line: its rate changes by at most the ramp limit per tick, unless it
   brakes.
2. The winch never reels in while the measured tension is above the cap.
3. A gust puts the brake on, in the tick that measures it.
4. The winch never runs blind for long: the brake is on within a fixed number of ticks of the last
   valid reading.
5. The brake stays on until the line has been calm. Unless I've stopped the winch, or it has limits
   and no length, it stays on no longer. Otherwise the winch does as I ask, as far as its limits and its
   soft cap allow.
6. Braking never waits for memory: a tick, a stop or a resume doesn't allocate or free any, and
   doesn't crash. A tick is quick at any limits.
7. The reported cause of a brake is what really happened.
8. Nothing gets around these rules: settings can't be out of range, and a rig can't copy a winch or
   change its state between ticks, except by a stop or a resume.
9. Once I've stopped the winch, it doesn't move until I resume it.
10. No order of stops, resumes and ticks jerks the line, shortens a hold, or gets around any other
    rule.
11. A recording never loses a tick to a spreadsheet's error value, or to an empty cell.
12. The winch is never told to run toward an end faster than its ramp could stop it there, by the
    length that it knows.
13. It's never told to exceed a top speed.
14. Being past an end never moves the winch by itself.
15. Every rule here holds with limits too, and with a soft cap.
16. The soft cap never slows a reel-in below the ramp limit, never speeds one up, and never turns one
    into a payout.
17. A higher tension never gives a larger share.
18. A winch without a soft cap answers exactly as it did before there was such a setting.
19. With README.md's restart by hand, once anything has called for the brake, the winch doesn't run
    until a later resume.

## Other rules
- Through a dropout that's shorter than the timeout, the last valid reading stands, and the winch
  goes on following the request.
- Such a dropout pauses the count of calm readings. A gust, a lost signal or a lost length starts it
  again.
- An overload holds the brake as long as a gust does, so that the drum stops before it reverses.
- A reading above the cap can be calm, so the brake can release to pay out.
- A rise across a dropout counts in full, as if it had come in one tick. A first reading is no rise.
- No reading is too high to be valid, so a sensor that's off its scale counts as a gust.
- A reading exactly at the cap or a gust limit isn't above it.
- A stopped winch still takes in its readings, so a rise or a timeout is judged across the stop.
- After a resume the cause stays `stopped`, until the brake releases or something else calls for it.
- A winch's first tick brakes, even if a stop has already given the motor a command.
- A tick with no length can still be calm, until the length times out.
- The reckoned length counts a tick's whole move, even if a stop cuts that tick short.
- An end only cuts an aim that heads for it, so an aim of 0 is cut by neither.
- Easing to an end leaves no margin for rounding.
- The fake drum rounds half a millimeter up.
- The fake motor counts a stop of a running winch as a trip.
- After its recording ends, the fake sensor gives no readings.
- A recording's lines may end with LF, CR LF or a bare CR.
- After a signal, the demo ends by that signal. After Ctrl-Z it exits with 148 instead.
- The demo makes up for a late tick by at most half a period.
