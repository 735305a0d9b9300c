// Proves the rules for a run of any length. They're stated by the rig's inputs and the motor's
// commands, and not by the winch's own fields. This file is only here for its proofs, and users
// can't import it.
import ./kite_winch { Cause, Command, Motor, Newtons, Rate, Settings, Winch }

part harms

pub data Tick { reading: Newtons?, requested: Rate }

// Runs a new winch, and returns its commands. The claims are about the last tick. Every tick of a
// run is the last of some shorter one, so they cover them all.
pub fn run(settings: Settings, ticks: [Tick]) -> List<Command> uses Motor {
  require ticks.size > 0

  // The motor gets one command for each tick, and no others.
  claim result.size == ticks.size
  claim Motor.set.calls.map(call => call.args.command) == result

  spec command = latest_command(result)
  spec command_before = latest_command(result[..ticks.size - 1])
  spec rate = rate_of(command)
  spec rate_before = rate_of(command_before)
  spec is_braked = command is :brake(_)
  spec is_over_cap = latest_tension(settings, ticks) is some(n) and n > settings.tension_cap
  spec requested = ticks[ticks.size - 1].requested

  // The line is never jerked, or reeled in above the cap.
  claim is_braked or (rate - rate_before).abs() <= settings.ramp_limit
  claim if is_over_cap { rate >= 0 }

  // A gust or a lost signal puts the brake on, and it stays on until the line has been calm.
  claim if ends_in_gust(settings, ticks) { is_braked }
  claim if silent_ticks(settings, ticks) >= settings.signal_timeout { is_braked }
  claim if calm_readings(settings, ticks) < settings.release_readings { is_braked }

  // Nothing else stops a running winch, unless the ramp couldn't end a reel-in above the cap.
  claim if command_before is :run(_) and calm_readings(settings, ticks) > 0 {
    is_braked == (is_over_cap and rate_before < -settings.ramp_limit)
  }

  // Once the line has been calm, the brake can only be on for an overload, or on the first tick.
  claim if ticks.size > 1 and calm_readings(settings, ticks) >= settings.release_readings {
    command is :run(_) | :brake(:overload)
  }

  // The first tick brakes. After it, a hold of any cause lasts exactly the set number of readings.
  claim is_braked
    == (ticks.size == 1 or readings_since_trip(settings, ticks, result) < settings.release_readings)

  // The cause that's reported is the latest thing that called for the brake.
  claim if command is :brake(cause) { cause == latest_trip(settings, ticks, result) }

  // A running winch gets as near to the request as the ramp allows, or to the relief rate.
  spec wanted = if is_over_cap { max(requested, settings.relief_rate) } else { requested }

  claim is_braked
    or rate
      == max(rate_before - settings.ramp_limit, min(wanted, rate_before + settings.ramp_limit))

  var winch = Winch.new(settings), commands = List<Command>()
  earlier = ticks[..ticks.size - 1]
  for done, tick in earlier {
    invariant commands.size == done and has_seen(winch, settings, ticks[..done], commands)
    invariant Motor.set.calls.map(call => call.args.command) == commands

    commands.push(winch.step(tick.reading, tick.requested))
  }

  last = ticks[earlier.size]
  commands.push(winch.step(last.reading, last.requested))
  commands
}

// A rig's driver reads its speed from Command.rate.
pub proof fn driver_gets_the_commanded_rate(command: Command) {
  claim command.rate() == rate_of(command)
}

// Settings that are out of range can't exist. With a cap below the lowest reading, for example, a
// real overload would pass for a sensor fault.
pub proof fn settings_are_in_range(settings: Settings) {
  claim settings.lowest_reading <= settings.tension_cap <= settings.gust_tension
  claim settings.ramp_limit >= 1 and settings.signal_timeout >= 1 and settings.release_readings >= 1
  claim settings.relief_rate >= 0 and settings.gust_rise >= 0
}

// All other settings are accepted, so the claims about a run leave none of them out.
pub fn start_winch(
  ramp_limit: Int,
  tension_cap: Int,
  relief_rate: Int,
  gust_tension: Int,
  gust_rise: Int,
  signal_timeout: Int,
  release_readings: Int,
  lowest_reading: Int,
) -> Winch {
  require lowest_reading <= tension_cap <= gust_tension
  require ramp_limit >= 1 and signal_timeout >= 1 and release_readings >= 1
  require relief_rate >= 0 and gust_rise >= 0

  claim never panics

  Winch.new(Settings {
    ramp_limit,
    tension_cap,
    relief_rate,
    gust_tension,
    gust_rise,
    signal_timeout,
    release_readings,
    lowest_reading,
  })
}

// How a winch's state follows from the ticks that it has had, and the commands that it gave.
spec fn has_seen(winch: Winch, settings: Settings, ticks: [Tick], commands: [Command]) -> Bool {
  require commands.size == ticks.size

  readings_owed = settings.release_readings - readings_since_trip(settings, ticks, commands)
  is_held = readings_owed > 0 or ticks.size <= 1
  cause = latest_trip(settings, ticks, commands)

  winch.settings == settings
    and winch.command == latest_command(commands)
    and winch.tension == latest_tension(settings, ticks)
    and winch.ticks_to_timeout == max(settings.signal_timeout - silent_ticks(settings, ticks), 0)
    and winch.readings_to_release == max(readings_owed, 0)
    and winch.has_started == (ticks.size > 0)
    and if is_held { winch.command == :brake(cause) } else { winch.command is :run(_) }
}

// Nothing depends on the motor's rate before a run, since the first tick brakes.
spec fn latest_command(commands: [Command]) -> Command { commands.last() else :brake(:no_signal) }

// This isn't Command.rate, since the code uses that, and a slip there would change both sides.
spec fn rate_of(command: Command) -> Rate {
  if command is :run(rate) { rate } else { 0 }
}

spec fn valid_reading(settings: Settings, tick: Tick) -> Newtons? {
  if tick.reading is some(tension) and tension >= settings.lowest_reading { tension } else { none }
}

spec fn latest_tension(settings: Settings, ticks: [Tick]) -> Newtons? {
  last = try ticks.last()
  valid_reading(settings, last) else latest_tension(settings, ticks[..ticks.size - 1])
}

spec fn ends_in_gust(settings: Settings, ticks: [Tick]) -> Bool {
  last = ticks.last() else return false
  tension = valid_reading(settings, last) else return false
  previous = latest_tension(settings, ticks[..ticks.size - 1]) else tension
  tension > settings.gust_tension or tension - previous > settings.gust_rise
}

// The ticks since the last valid reading. A run starts as if its signal had just timed out.
spec fn silent_ticks(settings: Settings, ticks: [Tick]) -> Int {
  claim result >= 0

  last = ticks.last() else return settings.signal_timeout
  if valid_reading(settings, last) is not none { return 0 }
  silent_ticks(settings, ticks[..ticks.size - 1]) + 1
}

// The valid readings since the last gust or lost signal.
spec fn calm_readings(settings: Settings, ticks: [Tick]) -> Int {
  claim result >= 0

  last = ticks.last() else return 0
  if ends_in_gust(settings, ticks) { return 0 }
  if silent_ticks(settings, ticks) >= settings.signal_timeout { return 0 }
  earlier = calm_readings(settings, ticks[..ticks.size - 1])
  if valid_reading(settings, last) is none { earlier } else { earlier + 1 }
}

// What calls for the brake on the last tick, if anything does. An overload depends on the rate that
// the motor had until then.
spec fn trip(settings: Settings, ticks: [Tick], rate_before: Rate) -> Cause? {
  if ends_in_gust(settings, ticks) { return :gust }
  if silent_ticks(settings, ticks) >= settings.signal_timeout { return :no_signal }
  tension = try latest_tension(settings, ticks)
  if tension > settings.tension_cap and rate_before < -settings.ramp_limit {
    :overload
  } else {
    none
  }
}

// A run starts as if its signal had just been lost.
spec fn latest_trip(settings: Settings, ticks: [Tick], commands: [Command]) -> Cause {
  require commands.size == ticks.size

  if ticks.size == 0 { return :no_signal }
  earlier = commands[..ticks.size - 1]
  trip(settings, ticks, rate_of(latest_command(earlier)))
    else latest_trip(settings, ticks[..ticks.size - 1], earlier)
}

// The valid readings since anything last called for the brake.
spec fn readings_since_trip(settings: Settings, ticks: [Tick], commands: [Command]) -> Int {
  require commands.size == ticks.size

  claim 0 <= result <= calm_readings(settings, ticks)
  claim result == calm_readings(settings, ticks)
    or latest_trip(settings, ticks, commands) is :overload

  last = ticks.last() else return 0
  earlier = commands[..ticks.size - 1]
  if trip(settings, ticks, rate_of(latest_command(earlier))) is not none { return 0 }
  count = readings_since_trip(settings, ticks[..ticks.size - 1], earlier)
  if valid_reading(settings, last) is none { count } else { count + 1 }
}
