// Proves the rules for a run of any length. They're stated by the rig's inputs and the motor's
// commands, and not by the winch's own fields. This file is only here for its proofs, and users
// can't import it.
import ./easing
import ./kite_winch {
  Cause, Command, End, Limits, Millimeters, Motor, Newtons, Rate, Settings, Winch,
}

part by_hand, harms, one_event

pub data Tick { reading: Newtons?, requested: Rate, length: Millimeters? }

// A call that a rig can make.
pub type Event = tick(Tick) | stop | resume

// Runs a new winch, returns the command that's in force after each event, and sets `cut_by` to what
// the winch reports at the end. The claims are about the last event. Every event of a run is the
// last of some shorter one, so they cover them all.
pub fn run(settings: Settings, events: [Event], edit cut_by: End?) -> List<Command> uses Motor {
  require events.size > 0

  // The motor gets one command for each tick and each stop, and no others.
  claim result.size == events.size
  claim Motor.set.calls.map(call => call.args.command) == sent_commands(events, result)

  spec event = events[events.size - 1]
  spec command = latest_command(result)
  spec commands_before = result[..events.size - 1]
  spec command_before = latest_command(commands_before)
  spec rate = rate_of(command)
  spec rate_before = rate_of(command_before)
  spec is_braked = command is :brake(_)
  spec is_over_cap = latest_tension(settings, events) is some(n) and n > settings.tension_cap
  spec length = known_length(settings, events, commands_before)

  // A stop holds until a resume, which leaves the motor as it was.
  claim if is_stopped(events) { command == :brake(:stopped) }
  claim if event is :resume { command == command_before }

  // The line is never jerked, or reeled in above the cap.
  claim is_braked or (rate - rate_before).abs() <= settings.ramp_limit
  claim if is_over_cap { rate >= 0 }

  // It's never run above a top speed, or toward an end faster than the ramp could stop it there.
  claim if settings.limits is some(limits) { -limits.top_reel_in <= rate <= limits.top_payout }
  claim if event is :tick(_) { can_stop(settings, length, rate) }

  // A gust, a lost signal, a lost length or a stop puts the brake on until the line has been calm.
  claim if ends_in_gust(settings, events) { is_braked }
  claim if silent_ticks(settings, events) >= settings.signal_timeout { is_braked }
  claim if has_lost_length(settings, events) { is_braked }
  claim if calm_readings(settings, events) < settings.release_readings { is_braked }

  // Nothing else stops a running winch, unless the ramp couldn't end a reel-in above the cap, or
  // couldn't stop the line by an end.
  claim if command_before is :run(_) and calm_readings(settings, events) > 0 {
    is_braked
      == ((is_over_cap and rate_before < -settings.ramp_limit)
        or overruns(settings, events, commands_before))
  }

  // Once the line has been calm, the brake can only be on for one of those, or for the first tick.
  claim if tick_count(events) > 1 and calm_readings(settings, events) >= settings.release_readings {
    command is :run(_)
      or command == :brake(:overload)
      or (command == :brake(:end_of_line) and settings.limits is not none)
  }

  // The first tick brakes. After it, a hold of any cause lasts exactly the set number of readings.
  claim is_braked
    == (tick_count(events) <= 1
      or readings_since_trip(settings, events, result) < settings.release_readings)

  // The cause that's reported is the latest thing that called for the brake.
  claim if command is :brake(cause) { cause == latest_trip(settings, events, result) }

  // A running winch gets as near to the request, or to the relief rate, as its limits, its soft cap
  // and the ramp allow. It reports an end only if that cut the aim further than both the top speed
  // and the soft cap did.
  claim if event is :tick(tick) and not is_braked {
    wanted = if is_over_cap { max(tick.requested, settings.relief_rate) } else { tick.requested }
    share = share_at(settings, latest_tension(settings, events), within_top_speed(settings, wanted))
    aim = eased(settings, length, share)
    rate == max(rate_before - settings.ramp_limit, min(aim, rate_before + settings.ramp_limit))
      and (cut_by == :shortest) == (aim > share)
      and (cut_by == :longest) == (aim < share)
  }

  claim if is_braked { cut_by is none }

  var winch = Winch.new(settings), commands = List<Command>()
  earlier = events[..events.size - 1]
  for done, next in earlier {
    // The winch's fields always follow from the run so far.
    invariant commands.size == done and has_seen(winch, settings, events[..done], commands)
    invariant Motor.set.calls.map(call => call.args.command)
      == sent_commands(events[..done], commands)

    spec before = winch
    commands.push(play(edit winch, next))
    proof keeps_up(before, winch, settings, events[..done + 1], commands)
  }

  spec before = winch
  commands.push(play(edit winch, events[earlier.size]))
  proof keeps_up(before, winch, settings, events, commands)
  cut_by = winch.cut_by
  commands
}

// Makes one call, and returns the command that's then in force.
fn play(edit winch: Winch, event: Event) -> Command {
  claim result == winch.command and winch.settings == old winch.settings
  claim Motor.set.calls.map(call => call.args.command)
    == if event is :resume { [] } else { [result] }
  claim takes_in(old winch, event, winch)
  claim decides(old winch, event, winch)

  match event {
    :tick(tick) => return winch.step(tick.reading, tick.requested, tick.length)
    :stop => winch.stop()
    :resume => winch.resume()
  }

  winch.command
}

// A rig's driver reads its speed from Command.rate.
pub proof fn driver_gets_the_commanded_rate(command: Command) {
  claim command.rate() == rate_of(command)
}

// Settings that are out of range can't exist. With a cap below the lowest reading, for example, a
// real overload would pass for a sensor fault.
pub proof fn settings_are_in_range(settings: Settings) {
  claim settings.lowest_reading <= settings.tension_cap <= settings.gust_tension
  claim settings.ramp_limit >= 1 and settings.signal_timeout >= 1 and settings.release_readings >= 1
  claim settings.relief_rate >= 0 and settings.gust_rise >= 0
  claim if settings.limits is some(limits) {
    0 <= limits.shortest <= limits.longest <= 100_000_000
      and 1 <= limits.top_reel_in <= 1_000_000
      and 1 <= limits.top_payout <= 1_000_000
      and 1 <= limits.slowing <= settings.ramp_limit
      and 1 <= limits.ticks_per_second <= 10_000
  }

  claim if settings.soft_cap is some(soft_cap) {
    settings.lowest_reading <= soft_cap <= settings.tension_cap
  }
}

// All other settings are accepted, so the claims about a run leave none of them out.
pub fn start_winch(
  ramp_limit: Int,
  tension_cap: Int,
  relief_rate: Int,
  gust_tension: Int,
  gust_rise: Int,
  signal_timeout: Int,
  release_readings: Int,
  lowest_reading: Int,
) -> Winch {
  require lowest_reading <= tension_cap <= gust_tension
  require ramp_limit >= 1 and signal_timeout >= 1 and release_readings >= 1
  require relief_rate >= 0 and gust_rise >= 0

  claim never panics

  Winch.new(Settings {
    ramp_limit,
    tension_cap,
    relief_rate,
    gust_tension,
    gust_rise,
    signal_timeout,
    release_readings,
    lowest_reading,
  })
}

// So are all other limits.
pub fn start_winch_with_limits(
  settings: Settings,
  shortest: Int,
  longest: Int,
  top_reel_in: Int,
  top_payout: Int,
  slowing: Int,
  ticks_per_second: Int,
) -> Winch {
  require 0 <= shortest <= longest <= 100_000_000
  require 1 <= top_reel_in <= 1_000_000 and 1 <= top_payout <= 1_000_000
  require 1 <= slowing <= settings.ramp_limit and 1 <= ticks_per_second <= 10_000

  claim never panics

  limits = Limits { shortest, longest, top_reel_in, top_payout, slowing, ticks_per_second }
  Winch.new(Settings { ..settings, limits })
}

// And so are all other soft caps.
pub fn start_winch_with_soft_cap(settings: Settings, soft_cap: Int) -> Winch {
  require settings.lowest_reading <= soft_cap <= settings.tension_cap

  claim never panics

  Winch.new(Settings { ..settings, soft_cap })
}

// Nothing depends on the motor's rate before a run, since the first tick brakes.
spec fn latest_command(commands: [Command]) -> Command { commands.last() else :brake(:no_signal) }

// This isn't Command.rate, since the code uses that, and a slip there would change both sides.
spec fn rate_of(command: Command) -> Rate {
  if command is :run(rate) { rate } else { 0 }
}

spec fn sent_commands(events: [Event], commands: [Command]) -> [Command] {
  require commands.size == events.size

  last = events.last() else return []
  earlier = sent_commands(events[..events.size - 1], commands[..events.size - 1])
  if last is :resume { earlier } else { earlier + [commands[events.size - 1]] }
}

spec fn tick_count(events: [Event]) -> Int {
  claim result >= 0

  last = events.last() else return 0
  tick_count(events[..events.size - 1]) + if last is :tick(_) { 1 } else { 0 }
}

// Whether there has been a stop with no resume since.
spec fn is_stopped(events: [Event]) -> Bool {
  last = events.last() else return false
  if last is :tick(_) { is_stopped(events[..events.size - 1]) } else { last is :stop }
}

spec fn valid_reading(settings: Settings, event: Event) -> Newtons? {
  :tick(tick) = event else return none
  if tick.reading is some(tension) and tension >= settings.lowest_reading { tension } else { none }
}

spec fn latest_tension(settings: Settings, events: [Event]) -> Newtons? {
  last = try events.last()
  valid_reading(settings, last) else latest_tension(settings, events[..events.size - 1])
}

spec fn ends_in_gust(settings: Settings, events: [Event]) -> Bool {
  last = events.last() else return false
  tension = valid_reading(settings, last) else return false
  previous = latest_tension(settings, events[..events.size - 1]) else tension
  tension > settings.gust_tension or tension - previous > settings.gust_rise
}

// The ticks since the last valid reading. A run starts as if its signal had just timed out.
spec fn silent_ticks(settings: Settings, events: [Event]) -> Int {
  claim result >= 0

  last = events.last() else return settings.signal_timeout
  if valid_reading(settings, last) is not none { return 0 }
  silent_ticks(settings, events[..events.size - 1]) + if last is :tick(_) { 1 } else { 0 }
}

// The ticks since the last length. A run starts as if that had just timed out.
spec fn ticks_without_length(settings: Settings, events: [Event]) -> Int {
  claim result >= 0

  last = events.last() else return settings.signal_timeout
  earlier = ticks_without_length(settings, events[..events.size - 1])
  :tick(tick) = last else return earlier
  if tick.length is none { earlier + 1 } else { 0 }
}

spec fn has_lost_length(settings: Settings, events: [Event]) -> Bool {
  settings.limits is not none and ticks_without_length(settings, events) >= settings.signal_timeout
}

// The last length, moved on by each tick's command from then on. It's in mm times the ticks per
// second, so a tick moves it by its rate.
spec fn reckoned_length(settings: Settings, events: [Event], commands: [Command]) -> Int {
  require commands.size == events.size

  last = events.last() else return 0
  earlier = reckoned_length(settings, events[..events.size - 1], commands[..events.size - 1])
  if last is not :tick(_) { return earlier }
  (scaled_measurement(settings, last) else earlier) + rate_of(latest_command(commands))
}

spec fn scaled_measurement(settings: Settings, event: Event) -> Int? {
  :tick(tick) = event else return none
  limits = try settings.limits
  length = try tick.length
  length * limits.ticks_per_second
}

// The scaled length that the last event starts from, given the commands before it.
spec fn known_length(settings: Settings, events: [Event], earlier: [Command]) -> Int {
  require earlier.size == events.size - 1

  scaled_measurement(settings, events[earlier.size])
    else reckoned_length(settings, events[..earlier.size], earlier)
}

// The way from a scaled length to the end that a rate heads for.
spec fn room_ahead(limits: Limits, length: Int, rate: Int) -> Int {
  if rate < 0 {
    length - limits.shortest * limits.ticks_per_second
  } else {
    limits.longest * limits.ticks_per_second - length
  }
}

spec fn can_stop(settings: Settings, length: Int, rate: Int) -> Bool {
  limits = settings.limits else return true
  rate == 0 or easing.travel(rate.abs(), settings.ramp_limit) <= room_ahead(limits, length, rate)
}

spec fn within_top_speed(settings: Settings, rate: Int) -> Int {
  limits = settings.limits else return rate
  max(-limits.top_reel_in, min(rate, limits.top_payout))
}

// Between the soft cap and the cap, a reel-in gets only a share of its speed, rounded down. It gets
// the ramp limit if that's higher, but never more than its whole speed.
spec fn share_at(settings: Settings, tension: Newtons?, rate: Int) -> Int {
  cap = settings.tension_cap
  if rate < 0
      and settings.soft_cap is some(soft_cap)
      and tension is some(n)
      and soft_cap < n <= cap {
    -min(max(rate.abs() * (cap - n) / (cap - soft_cap), settings.ramp_limit), rate.abs())
  } else {
    rate
  }
}

spec fn eased(settings: Settings, length: Int, rate: Int) -> Int {
  limits = settings.limits else return rate
  speed = easing.slowed_to_fit(rate.abs(), limits.slowing, room_ahead(limits, length, rate))
  if rate < 0 { -speed } else { speed }
}

// Whether the last event is a tick whose ramp leads to a rate that couldn't stop by its end. That
// never happens from rest.
spec fn overruns(settings: Settings, events: [Event], earlier: [Command]) -> Bool {
  require earlier.size == events.size - 1

  :tick(tick) = events[earlier.size] else return false
  before = rate_of(latest_command(earlier))
  length = known_length(settings, events, earlier)
  is_over_cap = latest_tension(settings, events) is some(n) and n > settings.tension_cap
  wanted = if is_over_cap { max(tick.requested, settings.relief_rate) } else { tick.requested }
  share = share_at(settings, latest_tension(settings, events), within_top_speed(settings, wanted))
  aim = eased(settings, length, share)
  rate = max(before - settings.ramp_limit, min(aim, before + settings.ramp_limit))
  before != 0 and not can_stop(settings, length, rate)
}

// The valid readings since the last gust, lost signal or lost length, and since the last stop was
// resumed.
spec fn calm_readings(settings: Settings, events: [Event]) -> Int {
  claim result >= 0

  last = events.last() else return 0
  if is_stopped(events) or ends_in_gust(settings, events) { return 0 }
  if silent_ticks(settings, events) >= settings.signal_timeout { return 0 }
  if has_lost_length(settings, events) { return 0 }
  earlier = calm_readings(settings, events[..events.size - 1])
  if valid_reading(settings, last) is none { earlier } else { earlier + 1 }
}

// What calls for the brake at the last event, if anything does. An overload and the end of the line
// depend on the commands before it.
spec fn trip(settings: Settings, events: [Event], earlier: [Command]) -> Cause? {
  require earlier.size == events.size - 1

  if is_stopped(events) { return :stopped }
  if events.last() is some(:resume) { return none }
  if ends_in_gust(settings, events) { return :gust }
  if silent_ticks(settings, events) >= settings.signal_timeout { return :no_signal }
  if has_lost_length(settings, events) { return :no_length }
  is_over_cap = latest_tension(settings, events) is some(n) and n > settings.tension_cap
  if is_over_cap and rate_of(latest_command(earlier)) < -settings.ramp_limit {
    :overload
  } else if overruns(settings, events, earlier) {
    :end_of_line
  } else {
    none
  }
}

// A run starts as if its signal had just been lost.
spec fn latest_trip(settings: Settings, events: [Event], commands: [Command]) -> Cause {
  require commands.size == events.size

  if events.size == 0 { return :no_signal }
  earlier = commands[..events.size - 1]
  trip(settings, events, earlier) else latest_trip(settings, events[..events.size - 1], earlier)
}

// The valid readings since anything last called for the brake.
spec fn readings_since_trip(settings: Settings, events: [Event], commands: [Command]) -> Int {
  require commands.size == events.size

  claim 0 <= result <= calm_readings(settings, events)
  claim result == calm_readings(settings, events)
    or latest_trip(settings, events, commands) is :overload
    or (latest_trip(settings, events, commands) is :end_of_line and settings.limits is not none)

  last = events.last() else return 0
  earlier = commands[..events.size - 1]
  if trip(settings, events, earlier) is not none { return 0 }
  count = readings_since_trip(settings, events[..events.size - 1], earlier)
  if valid_reading(settings, last) is none { count } else { count + 1 }
}
