// Proves the rules for a run of any length. They're stated by the rig's own inputs, and not by the
// winch's counters. This file is only here for its proofs, and users can't import it.
import ./kite_winch { Command, Motor, Newtons, Rate, Settings, Winch }

pub data Tick { reading: Newtons?, requested: Rate }

// The command from before a run's last tick, and the one that the tick gave.
pub data Ending { before: Command, command: Command }

// Runs a new winch. Every tick of a run is the last of some shorter one, so this covers them all.
pub fn run(settings: Settings, ticks: [Tick]) -> Ending uses Motor {
  require ticks.size > 0

  spec rate = rate_of(result.command)
  spec rate_before = rate_of(result.before)
  spec is_braked = result.command is :brake(_)
  spec is_over_cap = latest_tension(settings, ticks) is some(n) and n > settings.tension_cap
  spec requested = ticks[ticks.size - 1].requested

  // The line is never jerked, or reeled in above the cap.
  claim is_braked or (rate - rate_before).abs() <= settings.ramp_limit
  claim if is_over_cap { rate >= 0 }

  // A gust or a lost signal puts the brake on, and it stays on until the line has been calm.
  claim if ends_in_gust(settings, ticks) { is_braked }
  claim if silent_ticks(settings, ticks) >= settings.signal_timeout { is_braked }
  claim if calm_readings(settings, ticks) < settings.release_readings { is_braked }

  // Nothing else stops a running winch, unless the ramp couldn't end a reel-in above the cap.
  claim if result.before is :run(_) and calm_readings(settings, ticks) > 0 {
    is_braked == (is_over_cap and rate_before < -settings.ramp_limit)
  }

  // Once the line has been calm, the brake can only be on for an overload.
  claim if calm_readings(settings, ticks) >= settings.release_readings {
    result.command is :run(_) | :brake(:overload)
  }

  // A running winch gets as near to the request as the ramp allows, or to the relief rate.
  spec wanted = if is_over_cap { max(requested, settings.relief_rate) } else { requested }

  claim is_braked
    or rate
      == max(rate_before - settings.ramp_limit, min(wanted, rate_before + settings.ramp_limit))

  var winch = Winch.new(settings)
  earlier = ticks[..ticks.size - 1]
  for done, tick in earlier {
    invariant has_seen(winch, settings, ticks[..done])

    _ = winch.step(tick.reading, tick.requested)
  }

  before = winch.command
  last = ticks[earlier.size]
  Ending { before, command: winch.step(last.reading, last.requested) }
}

// How a winch's state follows from the ticks that it has had.
spec fn has_seen(winch: Winch, settings: Settings, ticks: [Tick]) -> Bool {
  readings_owed = max(settings.release_readings - calm_readings(settings, ticks), 0)

  winch.settings == settings
    and winch.tension == latest_tension(settings, ticks)
    and winch.ticks_to_timeout == max(settings.signal_timeout - silent_ticks(settings, ticks), 0)
    and (winch.readings_to_release > 0) == (winch.command is :brake(_))
    and winch.readings_to_release >= readings_owed
    and (winch.readings_to_release == readings_owed or winch.command is :brake(:overload))
}

// This isn't Command.rate, since the code uses that, and a slip there would change both sides.
spec fn rate_of(command: Command) -> Rate {
  if command is :run(rate) { rate } else { 0 }
}

spec fn valid_reading(settings: Settings, tick: Tick) -> Newtons? {
  if tick.reading is some(tension) and tension >= settings.lowest_reading { tension } else { none }
}

spec fn latest_tension(settings: Settings, ticks: [Tick]) -> Newtons? {
  last = try ticks.last()
  valid_reading(settings, last) else latest_tension(settings, ticks[..ticks.size - 1])
}

spec fn ends_in_gust(settings: Settings, ticks: [Tick]) -> Bool {
  last = ticks.last() else return false
  tension = valid_reading(settings, last) else return false
  previous = latest_tension(settings, ticks[..ticks.size - 1]) else tension
  tension > settings.gust_tension or tension - previous > settings.gust_rise
}

// The ticks since the last valid reading. A run starts as if its signal had just timed out.
spec fn silent_ticks(settings: Settings, ticks: [Tick]) -> Int {
  claim result >= 0

  last = ticks.last() else return settings.signal_timeout
  if valid_reading(settings, last) is not none { return 0 }
  silent_ticks(settings, ticks[..ticks.size - 1]) + 1
}

// The valid readings since the last gust or lost signal.
spec fn calm_readings(settings: Settings, ticks: [Tick]) -> Int {
  claim result >= 0

  last = ticks.last() else return 0
  if ends_in_gust(settings, ticks) { return 0 }
  if silent_ticks(settings, ticks) >= settings.signal_timeout { return 0 }
  earlier = calm_readings(settings, ticks[..ticks.size - 1])
  if valid_reading(settings, last) is none { earlier } else { earlier + 1 }
}
