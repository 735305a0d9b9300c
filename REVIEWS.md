# Reviews

## 2027-01-07, at 6b5a44f

**No bug was found.** All of this but the demo was tried from a new project that imports the package.

- Two million ticks, stops and resumes, over 20,000 random settings, against a separate model of
  README.md's rules. They took in limits, soft caps, each rule's edge and the widest numbers. Every
  command and `cut_by` matched.
- Landings from 2000 starting lengths, at 1 to 10,000 ticks per second, with late lengths, and in
  winds up to the cap.
- Recordings with odd spaces, signs, line endings and byte order marks, and a day's log at 50 Hz,
  which replays in under three seconds.
- Ten ways to copy a winch or change its state, and a driver that allocates. Each was refused.
- The built demo, with single and repeated signals.

### For the owner to decide

Each of these follows the rules as they're written, but could hurt a user. The worst is first. The
settings and limits are README.md's.

1. **With a soft cap, a landing can lose line.** Take a soft cap of 700, a request of -3000, a start at
   100 m, and the tests' own wind, in which each 4 mm/s of reeling in adds a newton at once. In a steady
   899 N the winch alternates `run(-10)` and `run(90)`, since each reel-in passes the cap and is relieved.
   After five minutes the line is at 112 m, with no brake. At 895 N it has come in 1 mm. Without a soft
   cap, both come in to 85 m. The soft cap's own section of README.md warns only of a slow landing, a
   share of 0 and an overload.
2. **A frozen or false reading is trusted.** With the length stuck at 200 m, the winch was still at
   `run(-2000)` after a minute. With the tension falling from 850 to a steady 0, it went on at `run(-800)`.
3. **Nothing relieves a gust, or the cap at the longest length.** The drum stays locked at 3000 N, and
   rests at `run(0)` with 1400 N at 300 m. The line then depends on a brake that slips.
4. **A winch knows only its own history.** One that replaces a stopped winch runs on its second tick.
   One that's replaced between readings of 200 and 850 misses that gust. After a watchdog's brake with
   no `stop`, the next tick goes straight to `run(-800)`.
5. **A stop has no least time.** With `release_readings: 1`, a stop and a resume between two ticks let
   `run(-800)` be followed by `run(100)`, with the brake on for almost no time.
6. **Ctrl-Z suspends the demo with its motor running,** at -300 mm/s in this try. SIGUSR1 and SIGALRM
   kill it unbraked. A rig that's copied from it depends on its watchdog then.
7. **A recording can hide a dropout or a trip without a word.** `500⇥500⇥⇥⇥⇥500`, a spreadsheet's row
   with three empty cells, plays three ticks and never trips, though the same cells in a column are
   refused. README.md doesn't warn of that one. An empty cell with a `# note` beside it, or a lone `#`,
   loses its tick too, and a column of times plays as tension. With limits, `replay` stays braked, so
   `first_trip()` is `none` even for `sample_gust`.
8. **README.md's own landing has little margin.** It trips `end_of_line` at 100 ticks per second, or if
   the length is one tick late. Ten ticks late, it ends 167 mm past the end. A stop that cuts a tick
   short misleads the reckoning too: with no new length, the winch was told to go 1.5 mm past the end.
9. **A soft cap doesn't spare the brake on a sharp rise or a stiff line.** At full speed, 700, 900, 900,
   901 ends in an overload. If each mm/s adds a newton, a steady 750 N trips 3750 in five minutes.

## 2027-01-07, at 8dd17aa

**No bug was found.** This review looked where the one above didn't. All but the demo and the
package's release was tried from new projects that import the package.

- The package beside its own version from before the soft cap (e7bd37a), over 1.8 million ticks with
  stops, resumes and the widest numbers. With no soft cap, or one equal to the cap, every command and
  `cut_by` matched.
- That same run as a development build, as JavaScript and as Wasm. They matched there too, and gave
  the native build's checksum of the rates with a soft cap. It builds for 64-bit ARM, but wasn't run there.
- Landings with a springy line, a motor that lags, a noisy or coarse length, and a wrong tick rate. In
  nine mixes of spring and wind, a soft cap of 700 never braked. Without it, eight tripped 600 to 3000 times.
- Settings that are read from JSON, or edited in place. Ones that were out of range were refused, and
  so were saving a winch as JSON and editing it through an optional field or a `Frozen`.
- A second task that stops and resumes a winch while the first one ticks it.
- Ten million ticks at the widest limits, which took 1.2 s. A million made no more system calls than one.
- The demo with its output closed or full, under `nohup`, and asked to stop while it was suspended.
- `stet release` of the package, `stet prove deps` in an importer, and an embedded recording.

### For the owner to decide

These follow the rules as they're written too, and the worst is first. The settings and limits are
README.md's.

1. **A resume never expires, so a restart by hand can come long after the hand.** The sensor dies, the
   rig stops the winch as README.md advises, and the crew resumes it while the sensor is still dead.
   It stays braked for the next 30,000 ticks, ten minutes at 50 Hz. Two readings of 500 then give
   `run(-100)`, perhaps just as someone at the winch plugs the sensor in. README.md's advice is to stop
   it when it goes from running to braked, which doesn't happen here.
2. **Noise near the cap lets line out unasked.** With readings spread evenly from 870 to 910, whatever
   the speed, a request of 0 pays out 9.2 m in five minutes. A request of -100 pays out 7.4 m with a
   soft cap of 700, and reels in 18 m without one. So the lost line in the first review's item 1 doesn't
   need a tension that follows the speed.
3. **Relief can be lost with line to spare.** At 10 m and 1400 N, three ticks with no length turn
   `run(150)` into `brake(no_length)`. A tension that swings between 700 and 1400 on each tick holds
   `brake(gust)` throughout. And a `top_payout` below `relief_rate` is accepted, and cuts the relief.
4. **A rehearsal can report no trip for a recording that has a gust.** A space between thousands makes
   two ticks of one, so the lines `500`, `500`, `1 600`, `500` never brake a running winch, though with
   `1600` they trip on tick 2. Also, `first_trip()` is `none` for `500 1600 1600 1600`, since the winch
   hasn't run yet. README.md warns of neither.
5. **A misspelled setting in a rig's JSON file turns its protection off.** `json.decode` ignores the
   keys `limit` and `softcap`, and both settings default to `none`. The winch then has no ends, and
   ignores the lengths that it's given. The package has no reader of its own, so this is the rig's to catch.
6. **Slight sensor error ends README.md's landing with the brake.** From 20 m, it trips `end_of_line`
   with 1 mm of noise in the length, with lengths in steps of 2 mm, or with a motor that closes half
   the gap to its command on each tick. Each still came to rest within 1 mm of the end.
