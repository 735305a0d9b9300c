// Proves the rules for a run of any length. They're stated by the rig's inputs and the motor's
// commands, and not by the winch's own fields. This file is only here for its proofs, and users
// can't import it.
import ./kite_winch { Cause, Command, Motor, Newtons, Rate, Settings, Winch }

part harms

pub data Tick { reading: Newtons?, requested: Rate }

// A call that a rig can make.
pub type Event = tick(Tick) | stop | resume

// Runs a new winch, and returns the command that's in force after each event. The claims are about
// the last event. Every event of a run is the last of some shorter one, so they cover them all.
pub fn run(settings: Settings, events: [Event]) -> List<Command> uses Motor {
  require events.size > 0

  // The motor gets one command for each tick and each stop, and no others.
  claim result.size == events.size
  claim Motor.set.calls.map(call => call.args.command) == sent_commands(events, result)

  spec event = events[events.size - 1]
  spec command = latest_command(result)
  spec command_before = latest_command(result[..events.size - 1])
  spec rate = rate_of(command)
  spec rate_before = rate_of(command_before)
  spec is_braked = command is :brake(_)
  spec is_over_cap = latest_tension(settings, events) is some(n) and n > settings.tension_cap

  // A stop holds until a resume, which leaves the motor as it was.
  claim if is_stopped(events) { command == :brake(:stopped) }
  claim if event is :resume { command == command_before }

  // The line is never jerked, or reeled in above the cap.
  claim is_braked or (rate - rate_before).abs() <= settings.ramp_limit
  claim if is_over_cap { rate >= 0 }

  // A gust, a lost signal or a stop puts the brake on until the line has been calm.
  claim if ends_in_gust(settings, events) { is_braked }
  claim if silent_ticks(settings, events) >= settings.signal_timeout { is_braked }
  claim if calm_readings(settings, events) < settings.release_readings { is_braked }

  // Nothing else stops a running winch, unless the ramp couldn't end a reel-in above the cap.
  claim if command_before is :run(_) and calm_readings(settings, events) > 0 {
    is_braked == (is_over_cap and rate_before < -settings.ramp_limit)
  }

  // Once the line has been calm, the brake can only be on for an overload, or for the first tick.
  claim if tick_count(events) > 1 and calm_readings(settings, events) >= settings.release_readings {
    command is :run(_) | :brake(:overload)
  }

  // The first tick brakes. After it, a hold of any cause lasts exactly the set number of readings.
  claim is_braked
    == (tick_count(events) <= 1
      or readings_since_trip(settings, events, result) < settings.release_readings)

  // The cause that's reported is the latest thing that called for the brake.
  claim if command is :brake(cause) { cause == latest_trip(settings, events, result) }

  // A running winch gets as near to the request as the ramp allows, or to the relief rate.
  claim if event is :tick(tick) and not is_braked {
    wanted = if is_over_cap { max(tick.requested, settings.relief_rate) } else { tick.requested }
    rate == max(rate_before - settings.ramp_limit, min(wanted, rate_before + settings.ramp_limit))
  }

  var winch = Winch.new(settings), commands = List<Command>()
  earlier = events[..events.size - 1]
  for done, next in earlier {
    invariant commands.size == done and has_seen(winch, settings, events[..done], commands)
    invariant Motor.set.calls.map(call => call.args.command)
      == sent_commands(events[..done], commands)

    commands.push(play(edit winch, next))
  }

  commands.push(play(edit winch, events[earlier.size]))
  commands
}

// Makes one call, and returns the command that's then in force.
fn play(edit winch: Winch, event: Event) -> Command {
  match event {
    :tick(tick) => return winch.step(tick.reading, tick.requested)
    :stop => winch.stop()
    :resume => winch.resume()
  }

  winch.command
}

// A rig's driver reads its speed from Command.rate.
pub proof fn driver_gets_the_commanded_rate(command: Command) {
  claim command.rate() == rate_of(command)
}

// Settings that are out of range can't exist. With a cap below the lowest reading, for example, a
// real overload would pass for a sensor fault.
pub proof fn settings_are_in_range(settings: Settings) {
  claim settings.lowest_reading <= settings.tension_cap <= settings.gust_tension
  claim settings.ramp_limit >= 1 and settings.signal_timeout >= 1 and settings.release_readings >= 1
  claim settings.relief_rate >= 0 and settings.gust_rise >= 0
}

// All other settings are accepted, so the claims about a run leave none of them out.
pub fn start_winch(
  ramp_limit: Int,
  tension_cap: Int,
  relief_rate: Int,
  gust_tension: Int,
  gust_rise: Int,
  signal_timeout: Int,
  release_readings: Int,
  lowest_reading: Int,
) -> Winch {
  require lowest_reading <= tension_cap <= gust_tension
  require ramp_limit >= 1 and signal_timeout >= 1 and release_readings >= 1
  require relief_rate >= 0 and gust_rise >= 0

  claim never panics

  Winch.new(Settings {
    ramp_limit,
    tension_cap,
    relief_rate,
    gust_tension,
    gust_rise,
    signal_timeout,
    release_readings,
    lowest_reading,
  })
}

// How a winch's state follows from the events that it has had, and the commands that it gave.
spec fn has_seen(winch: Winch, settings: Settings, events: [Event], commands: [Command]) -> Bool {
  require commands.size == events.size

  readings_owed = settings.release_readings - readings_since_trip(settings, events, commands)
  is_held = readings_owed > 0 or tick_count(events) <= 1
  is_over_cap = winch.tension is some(tension) and tension > settings.tension_cap
  cause = latest_trip(settings, events, commands)

  winch.settings == settings
    and winch.command == latest_command(commands)
    and winch.tension == latest_tension(settings, events)
    and winch.ticks_to_timeout == max(settings.signal_timeout - silent_ticks(settings, events), 0)
    and winch.readings_to_release == max(readings_owed, 0)
    and winch.has_started == (tick_count(events) > 0)
    and winch.is_stopped == is_stopped(events)
    and (rate_of(winch.command) >= 0 or not is_over_cap)
    and if is_held { winch.command == :brake(cause) } else { winch.command is :run(_) }
}

// Nothing depends on the motor's rate before a run, since the first tick brakes.
spec fn latest_command(commands: [Command]) -> Command { commands.last() else :brake(:no_signal) }

// This isn't Command.rate, since the code uses that, and a slip there would change both sides.
spec fn rate_of(command: Command) -> Rate {
  if command is :run(rate) { rate } else { 0 }
}

spec fn sent_commands(events: [Event], commands: [Command]) -> [Command] {
  require commands.size == events.size

  last = events.last() else return []
  earlier = sent_commands(events[..events.size - 1], commands[..events.size - 1])
  if last is :resume { earlier } else { earlier + [commands[events.size - 1]] }
}

spec fn tick_count(events: [Event]) -> Int {
  claim result >= 0

  last = events.last() else return 0
  tick_count(events[..events.size - 1]) + if last is :tick(_) { 1 } else { 0 }
}

// Whether there has been a stop with no resume since.
spec fn is_stopped(events: [Event]) -> Bool {
  last = events.last() else return false
  if last is :tick(_) { is_stopped(events[..events.size - 1]) } else { last is :stop }
}

spec fn valid_reading(settings: Settings, event: Event) -> Newtons? {
  :tick(tick) = event else return none
  if tick.reading is some(tension) and tension >= settings.lowest_reading { tension } else { none }
}

spec fn latest_tension(settings: Settings, events: [Event]) -> Newtons? {
  last = try events.last()
  valid_reading(settings, last) else latest_tension(settings, events[..events.size - 1])
}

spec fn ends_in_gust(settings: Settings, events: [Event]) -> Bool {
  last = events.last() else return false
  tension = valid_reading(settings, last) else return false
  previous = latest_tension(settings, events[..events.size - 1]) else tension
  tension > settings.gust_tension or tension - previous > settings.gust_rise
}

// The ticks since the last valid reading. A run starts as if its signal had just timed out.
spec fn silent_ticks(settings: Settings, events: [Event]) -> Int {
  claim result >= 0

  last = events.last() else return settings.signal_timeout
  if valid_reading(settings, last) is not none { return 0 }
  silent_ticks(settings, events[..events.size - 1]) + if last is :tick(_) { 1 } else { 0 }
}

// The valid readings since the last gust or lost signal, and since the last stop was resumed.
spec fn calm_readings(settings: Settings, events: [Event]) -> Int {
  claim result >= 0

  last = events.last() else return 0
  if is_stopped(events) or ends_in_gust(settings, events) { return 0 }
  if silent_ticks(settings, events) >= settings.signal_timeout { return 0 }
  earlier = calm_readings(settings, events[..events.size - 1])
  if valid_reading(settings, last) is none { earlier } else { earlier + 1 }
}

// What calls for the brake at the last event, if anything does. An overload depends on the rate
// that the motor had until then.
spec fn trip(settings: Settings, events: [Event], rate_before: Rate) -> Cause? {
  if is_stopped(events) { return :stopped }
  if events.last() is some(:resume) { return none }
  if ends_in_gust(settings, events) { return :gust }
  if silent_ticks(settings, events) >= settings.signal_timeout { return :no_signal }
  tension = try latest_tension(settings, events)
  if tension > settings.tension_cap and rate_before < -settings.ramp_limit {
    :overload
  } else {
    none
  }
}

// A run starts as if its signal had just been lost.
spec fn latest_trip(settings: Settings, events: [Event], commands: [Command]) -> Cause {
  require commands.size == events.size

  if events.size == 0 { return :no_signal }
  earlier = commands[..events.size - 1]
  trip(settings, events, rate_of(latest_command(earlier)))
    else latest_trip(settings, events[..events.size - 1], earlier)
}

// The valid readings since anything last called for the brake.
spec fn readings_since_trip(settings: Settings, events: [Event], commands: [Command]) -> Int {
  require commands.size == events.size

  claim 0 <= result <= calm_readings(settings, events)
  claim result == calm_readings(settings, events)
    or latest_trip(settings, events, commands) is :overload

  last = events.last() else return 0
  earlier = commands[..events.size - 1]
  if trip(settings, events, rate_of(latest_command(earlier))) is not none { return 0 }
  count = readings_since_trip(settings, events[..events.size - 1], earlier)
  if valid_reading(settings, last) is none { count } else { count + 1 }
}
