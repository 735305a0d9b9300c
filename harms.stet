// Proves that the worst things can't happen to a winch, whatever has happened to it before. These
// claims use none of vocabulary.stet's spec functions, so a mistake in the rules of a run can't
// hide here. README.md lists them in the same order.
part of proved

// ---- Putting the brake on ----

// A high reading is never dismissed, whether as a sensor fault or for any other reason.
pub fn never_dismisses_a_high_reading(
  edit winch: Winch,
  tension: Newtons,
  requested: Rate,
  length: Millimeters?,
) -> Command uses Motor {
  claim if tension > winch.settings.gust_tension { result is :brake(_) }
  claim if tension > winch.settings.tension_cap and result is :run(rate) { rate >= 0 }

  winch.step(tension, requested, length)
}

// A new winch can't jerk the line or run into a gust, whatever the motor was doing before it.
pub fn brakes_first_when_new(settings: Settings, tick: Tick) uses Motor {
  claim Motor.set.calls.size == 1 and last Motor.set(command) returned _ and command is :brake(_)

  var winch = Winch.new(settings)
  _ = winch.step(tick.reading, tick.requested, tick.length)
}

pub type Sensor = tension | length

// No request, stop or resume keeps the winch running once a sensor that it needs has died.
pub fn brakes_when_a_sensor_dies(edit winch: Winch, dead: Sensor, events: [Event]) uses Motor {
  require dead is :tension or winch.settings.limits is not none
  require every event in events {
    if event is :tick(tick) {
      (if dead is :tension { tick.reading } else { tick.length }) is none
    }
  }

  require events.count(event => event is :tick(_)) >= winch.settings.signal_timeout

  claim last Motor.set(command) returned _ and command is :brake(_)

  for done, event in events {
    invariant (if dead is :tension {
      winch.ticks_to_timeout
    } else {
      winch.ticks_to_length_timeout
    }) <= max(winch.settings.signal_timeout - events[..done].count(each => each is :tick(_)), 0)

    invariant if events[..done].count(each => each is :tick(_)) >= winch.settings.signal_timeout {
      winch.command is :brake(_) and last Motor.set(command) returned _ and command is :brake(_)
    }

    _ = play(edit winch, event)
  }
}

// ---- Releasing the brake ----

// A winch that has been stopped doesn't move until it's resumed, whatever its line does.
pub fn stays_stopped_until_resumed(edit winch: Winch, events: [Event]) uses Motor {
  require not events.has(:resume)

  claim Motor.set called
  claim before Motor.set(command) { command is :brake(_) }

  winch.stop()
  for event in events {
    invariant winch.is_stopped

    _ = play(edit winch, event)
  }
}

// No stops or resumes free the drum early after a gust.
pub fn never_runs_early_after_a_gust(
  edit winch: Winch,
  gust: Newtons,
  requested: Rate,
  length: Millimeters?,
  events: [Event],
) uses Motor {
  require gust > winch.settings.gust_tension
  require events.count(event => event is :tick(_)) < winch.settings.release_readings

  claim before Motor.set(command) { command is :brake(_) }

  _ = winch.step(gust, requested, length)
  for done, event in events {
    invariant winch.readings_to_release
      >= winch.settings.release_readings - events[..done].count(each => each is :tick(_))

    _ = play(edit winch, event)
  }
}

// Unless the winch is stopped or lacks a length, the brake never sticks: a steady line frees it,
// even above the cap or past an end. That takes one reading more than a hold does, since the first
// may be a sharp rise, an overload or the end of the line.
pub fn runs_again_on_a_steady_line(
  edit winch: Winch,
  tension: Newtons,
  length: Millimeters?,
  requests: [Rate],
) uses Motor {
  require not winch.is_stopped
  require length is not none or winch.settings.limits is none
  require winch.settings.lowest_reading <= tension <= winch.settings.gust_tension
  require requests.size > winch.settings.release_readings

  claim last Motor.set(command) returned _ and command is :run(_)

  for done, requested in requests {
    invariant if done > 0 {
      winch.has_started
        and winch.tension == tension
        and winch.readings_to_release <= max(winch.settings.release_readings + 1 - done, 0)
        and (tension <= winch.settings.tension_cap or winch.command.rate() >= 0)
        and (length is not some(measured)
          or winch.settings.limits is not some(limits)
          or can_stop(winch.settings, measured * limits.ticks_per_second, winch.command.rate()))
    }

    _ = winch.step(tension, requested, length)
  }
}

// No lengths keep the brake on, however they jump about. They can only trip it again once it's off.
pub fn runs_again_at_any_lengths(edit winch: Winch, tension: Newtons, ticks: [Tick]) uses Motor {
  require not winch.is_stopped
  require winch.settings.lowest_reading <= tension <= winch.settings.gust_tension
  require every tick in ticks { tick.reading == tension and tick.length is not none }
  require ticks.size > winch.settings.release_readings

  claim last Motor.set(command) returned _ and command is :run(_)

  for done, tick in ticks {
    invariant if done > 0 {
      winch.has_started
        and winch.tension == tension
        and winch.command is :brake(_)
        and winch.readings_to_release <= winch.settings.release_readings + 1 - done
        and done <= winch.settings.release_readings
    }

    if winch.step(tick.reading, tick.requested, tick.length) is :run(_) { return }
  }
}

// ---- The ends of the line ----

// The line is never driven past an end by more than its lengths are wrong, whatever is asked and
// however many go missing. This follows a drum that moves as each tick commands, until a length is
// wrong by more than the tolerance, and returns where its line is then. The start, the tolerance
// and the result are in mm times the ticks per second.
pub fn never_overruns_an_end(
  settings: Settings,
  limits: Limits,
  start: Int,
  tolerance: Int,
  events: [Event],
) -> i128 uses Motor {
  require settings.limits == limits and tolerance >= 0

  spec lowest = min(start, limits.shortest * limits.ticks_per_second - tolerance)
  spec highest = max(start, limits.longest * limits.ticks_per_second + tolerance)
  claim lowest <= result <= highest

  var winch = Winch.new(settings), line = i128(start)
  for event in events {
    invariant winch.ticks_to_length_timeout == 0 or (winch.scaled_length - line).abs() <= tolerance

    if event is :tick(Tick { length: some(length), .. }) {
      if (i128(length) * limits.ticks_per_second - line).abs() > tolerance { break }
    }

    command = play(edit winch, event)
    if event is :tick(_) { line += command.rate() }
  }

  line
}

// Wherever the line is, a winch at rest only moves the way that it's asked, or to relieve the cap.
pub fn leaves_rest_only_as_asked(
  edit winch: Winch,
  tension: Newtons,
  requested: Rate,
  length: Millimeters?,
) -> Command uses Motor {
  require winch.command is :brake(_) | :run(0) and tension >= winch.settings.lowest_reading

  claim if result is :run(rate) and rate < 0 { requested < 0 }
  claim if result is :run(rate) and rate > 0 {
    requested > 0 or tension > winch.settings.tension_cap
  }

  winch.step(tension, requested, length)
}

// ---- The soft cap ----

// Up to the cap, no soft cap makes a reel-in faster than was asked, or turns it into a payout. The
// rate stays between the request and rest, once the ramp has brought it there.
pub fn never_hastens_or_reverses_a_reel_in(
  edit winch: Winch,
  tension: Newtons,
  requested: Rate,
  length: Millimeters?,
) -> Command uses Motor {
  require winch.settings.lowest_reading <= tension <= winch.settings.tension_cap
  require requested <= 0

  claim if result is :run(rate) {
    min(requested, old winch.command.rate()) <= rate <= max(0, old winch.command.rate())
  }

  winch.step(tension, requested, length)
}

// Up to the cap, no soft cap slows a reel-in below the ramp limit. A slower one would lose line,
// since relief on the next tick could ramp past rest. Only the request, the top speed or an end may
// slow it further.
pub fn never_slows_a_reel_in_below_the_ramp_limit(
  edit winch: Winch,
  tension: Newtons,
  requested: Rate,
  length: Millimeters?,
) -> Command uses Motor {
  require winch.settings.lowest_reading <= tension <= winch.settings.tension_cap
  require requested <= 0 and winch.command.rate() <= 0

  claim if result is :run(rate) and winch.cut_by is none {
    -rate >= winch.settings.ramp_limit
      or rate <= requested
      or (winch.settings.limits is some(limits) and -rate == limits.top_reel_in)
  }

  winch.step(tension, requested, length)
}

// A higher tension never makes a winch reel in faster. This gives two winches that are in the same
// state the same tick, but for its reading, and returns their commands.
pub fn never_reels_in_faster_at_a_higher_tension(
  edit slack: Winch,
  edit taut: Winch,
  low: Newtons,
  high: Newtons,
  requested: Rate,
  length: Millimeters?,
) -> (Command, Command) uses Motor {
  proved require identical(slack, taut)
  require slack.settings.lowest_reading <= low <= high

  claim if result is (:run(slack_rate), :run(taut_rate)) { taut_rate >= slack_rate }

  (slack.step(low, requested, length), taut.step(high, requested, length))
}
