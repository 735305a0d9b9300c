// README.md's restart by hand. test/importer.sh checks that the two have the same tick.
part of proved

fn tick_by_hand(edit winch: Winch, reading: Newtons?, requested: Rate, length: Int?) -> Command {
  command = winch.step(reading, requested, length)
  if command is :brake(cause) and cause is not :stopped { winch.stop() }
  command
}

// Once anything has called for the brake, the winch doesn't run until a later resume. This gives a
// tick to a winch in any state, even one that's been resumed and is still braked, and goes on with
// any ticks and stops.
pub fn wait_for_hand(edit winch: Winch, tick: Tick, later: [Event]) -> Command uses Motor {
  require not later.has(:resume)

  spec settings = old winch.settings
  spec is_gust = tick.reading is some(tension)
    and tension >= settings.lowest_reading
    and (tension > settings.gust_tension
      or tension - ((old winch.tension) else tension) > settings.gust_rise)
  spec loses_signal = (tick.reading is not some(tension) or tension < settings.lowest_reading)
    and old winch.ticks_to_timeout <= 1
  spec loses_length =
    settings.limits is not none and tick.length is none and old winch.ticks_to_length_timeout <= 1

  claim if is_gust or loses_signal or loses_length or old winch.is_stopped {
    every Motor.set(command) returned _ { command is :brake(_) }
  }

  // An overload and the end of the line only come to a running winch.
  claim if old winch.command is :run(_) and result is :brake(_) {
    every Motor.set(command) returned _ { command is :brake(_) }
  }

  first = tick_by_hand(edit winch, tick.reading, tick.requested, tick.length)
  spec is_held = winch.is_stopped
  for event in later {
    invariant if is_held {
      winch.is_stopped and every Motor.set(command) returned _ { command is :brake(_) }
    }

    if event is :tick(next) {
      _ = tick_by_hand(edit winch, next.reading, next.requested, next.length)
    } else {
      winch.stop()
    }
  }

  first
}

// The brake doesn't stick either. On a steady line, a resume starts the winch once its hold is
// over, and the tick that runs doesn't stop it again.
pub fn start_by_hand(edit winch: Winch, tension: Newtons, length: Millimeters?, requests: [Rate])
    uses Motor {
  require winch.is_stopped and winch.has_started and winch.tension == tension
  require length is not none or winch.settings.limits is none
  require winch.settings.lowest_reading <= tension <= winch.settings.gust_tension
  require requests.size == winch.settings.release_readings

  claim last Motor.set(command) returned _ and command is :run(_)
  claim not winch.is_stopped

  winch.resume()
  for done, requested in requests {
    invariant not winch.is_stopped and winch.has_started and winch.tension == tension
    invariant winch.readings_to_release == requests.size - done
    invariant if done < requests.size { winch.command == :brake(:stopped) }

    _ = tick_by_hand(edit winch, tension, requested, length)
  }
}
