// Links a winch's fields to the run that it has had, one event at a time. These are only steps in
// proved.stet's proofs, and none of its rules is stated by them.
part of proved

// Makes one call, and returns the command that's then in force.
fn play(edit winch: Winch, event: Event) -> Command {
  claim result == winch.command and winch.settings == old winch.settings
  claim Motor.set.calls.map(call => call.args.command)
    == if event is :resume { [] } else { [result] }
  claim takes_in(old winch, event, winch)
  claim decides(old winch, event, winch)

  match event {
    :tick(tick) => return winch.step(tick.reading, tick.requested, tick.length)
    :stop => winch.stop()
    :resume => winch.resume()
  }

  winch.command
}

// What one event does to a winch's knowledge of its line.
spec fn takes_in(before: Winch, event: Event, after: Winch) -> Bool {
  settings = before.settings
  :tick(tick) = event
    else return after.tension == before.tension
      and after.ticks_to_timeout == before.ticks_to_timeout
      and after.scaled_length == before.scaled_length
      and after.ticks_to_length_timeout == before.ticks_to_length_timeout
      and after.has_started == before.has_started
      and after.is_stopped == (event is :stop)

  reading = valid_reading(settings, event)
  after.has_started
    and after.is_stopped == before.is_stopped
    and after.tension == (reading else before.tension)
    and after.ticks_to_timeout
      == (if reading is none {
        max(before.ticks_to_timeout - 1, 0)
      } else {
        settings.signal_timeout
      })
    and (settings.limits is none
      or (after.ticks_to_length_timeout
          == (if tick.length is none {
            max(before.ticks_to_length_timeout - 1, 0)
          } else {
            settings.signal_timeout
          })
        and after.scaled_length
          == (scaled_measurement(settings, event) else before.scaled_length)
            + rate_of(after.command)))
}

// What one event does to its command and its hold.
spec fn decides(before: Winch, event: Event, after: Winch) -> Bool {
  settings = before.settings
  if after.is_stopped { return is_tripped(after, :stopped) }
  :tick(tick) = event
    else return after.command == before.command
      and after.readings_to_release == before.readings_to_release

  reading = valid_reading(settings, event)
  if reading is some(n)
      and (n > settings.gust_tension or n - (before.tension else n) > settings.gust_rise) {
    return is_tripped(after, :gust)
  }

  if after.ticks_to_timeout == 0 { return is_tripped(after, :no_signal) }
  if settings.limits is not none and after.ticks_to_length_timeout == 0 {
    return is_tripped(after, :no_length)
  }

  readings_owed = max(before.readings_to_release - if reading is none { 0 } else { 1 }, 0)
  if readings_owed > 0 or not before.has_started {
    return after.command == before.command and after.readings_to_release == readings_owed
  }

  length = scaled_measurement(settings, event) else before.scaled_length
  rate_before = rate_of(before.command)
  if is_overload(settings, after.tension, rate_before) { return is_tripped(after, :overload) }

  course = course_for(settings, tick.requested, after.tension, length, rate_before)
  if not can_stop(settings, length, course.rate) {
    return rate_before != 0 and is_tripped(after, :end_of_line)
  }

  after.command is :run(sent)
    and sent == course.rate
    and (sent >= 0 or not is_over_cap(settings, after.tension))
    and after.readings_to_release == 0
    and names_its_cut(course, after.cut_by)
}

spec fn is_tripped(winch: Winch, cause: Cause) -> Bool {
  winch.command == :brake(cause) and winch.readings_to_release == winch.settings.release_readings
}

// How a winch's state follows from the events that it has had, and the commands that it gave.
spec fn has_seen(winch: Winch, settings: Settings, events: [Event], commands: [Command]) -> Bool {
  require commands.size == events.size

  readings_owed = settings.release_readings - readings_since_trip(settings, events, commands)
  is_held = readings_owed > 0 or tick_count(events) <= 1
  cause = latest_trip(settings, events, commands)

  winch.settings == settings
    and winch.command == latest_command(commands)
    and winch.tension == latest_tension(settings, events)
    and winch.ticks_to_timeout == max(settings.signal_timeout - silent_ticks(settings, events), 0)
    and (settings.limits is none
      or (winch.scaled_length == reckoned_length(settings, events, commands)
        and winch.ticks_to_length_timeout
          == max(settings.signal_timeout - ticks_without_length(settings, events), 0)))
    and winch.readings_to_release == max(readings_owed, 0)
    and winch.has_started == (tick_count(events) > 0)
    and winch.is_stopped == is_stopped(events)
    and (rate_of(winch.command) >= 0 or not is_over_cap(settings, winch.tension))
    and if is_held { winch.command == :brake(cause) } else { winch.command is :run(_) }
}

// A winch that has seen all but the last event has seen them all once it's had that one.
proof fn keeps_up(
  before: Winch,
  after: Winch,
  settings: Settings,
  events: [Event],
  commands: [Command],
) {
  require events.size > 0 and commands.size == events.size
  require has_seen(before, settings, events[..events.size - 1], commands[..events.size - 1])
  require after.settings == settings and after.command == commands[events.size - 1]
  require takes_in(before, events[events.size - 1], after)
  require decides(before, events[events.size - 1], after)

  claim has_seen(after, settings, events, commands)
}
