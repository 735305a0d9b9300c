// The terms that proved.stet states the rules of a run in. They call none of the winch's code,
// since a slip there would then change both sides.
part of proved

// Nothing depends on the motor's rate before a run, since the first tick brakes.
spec fn latest_command(commands: [Command]) -> Command { commands.last() else :brake(:no_signal) }

// This isn't Command.rate, since the code uses that, and a slip there would change both sides.
spec fn rate_of(command: Command) -> Rate {
  if command is :run(rate) { rate } else { 0 }
}

spec fn sent_commands(events: [Event], commands: [Command]) -> [Command] {
  require commands.size == events.size

  last = events.last() else return []
  earlier = sent_commands(events[..events.size - 1], commands[..events.size - 1])
  if last is :resume { earlier } else { earlier + [commands[events.size - 1]] }
}

spec fn tick_count(events: [Event]) -> Int {
  claim result >= 0

  last = events.last() else return 0
  tick_count(events[..events.size - 1]) + if last is :tick(_) { 1 } else { 0 }
}

// Whether there has been a stop with no resume since.
spec fn is_stopped(events: [Event]) -> Bool {
  last = events.last() else return false
  if last is :tick(_) { is_stopped(events[..events.size - 1]) } else { last is :stop }
}

spec fn valid_reading(settings: Settings, event: Event) -> Newtons? {
  :tick(tick) = event else return none
  if tick.reading is some(tension) and tension >= settings.lowest_reading { tension } else { none }
}

spec fn latest_tension(settings: Settings, events: [Event]) -> Newtons? {
  last = try events.last()
  valid_reading(settings, last) else latest_tension(settings, events[..events.size - 1])
}

spec fn is_over_cap(settings: Settings, tension: Newtons?) -> Bool {
  tension is some(n) and n > settings.tension_cap
}

// Whether the tension is above the cap, and the ramp couldn't end this reel-in in one tick.
spec fn is_overload(settings: Settings, tension: Newtons?, rate_before: Int) -> Bool {
  is_over_cap(settings, tension) and rate_before < -settings.ramp_limit
}

spec fn ends_in_gust(settings: Settings, events: [Event]) -> Bool {
  last = events.last() else return false
  tension = valid_reading(settings, last) else return false
  previous = latest_tension(settings, events[..events.size - 1]) else tension
  tension > settings.gust_tension or tension - previous > settings.gust_rise
}

// The ticks since the last valid reading. A run starts as if its signal had just timed out.
spec fn silent_ticks(settings: Settings, events: [Event]) -> Int {
  claim result >= 0

  last = events.last() else return settings.signal_timeout
  if valid_reading(settings, last) is not none { return 0 }
  silent_ticks(settings, events[..events.size - 1]) + if last is :tick(_) { 1 } else { 0 }
}

// The ticks since the last length. A run starts as if that had just timed out.
spec fn ticks_without_length(settings: Settings, events: [Event]) -> Int {
  claim result >= 0

  last = events.last() else return settings.signal_timeout
  earlier = ticks_without_length(settings, events[..events.size - 1])
  :tick(tick) = last else return earlier
  if tick.length is none { earlier + 1 } else { 0 }
}

spec fn has_lost_length(settings: Settings, events: [Event]) -> Bool {
  settings.limits is not none and ticks_without_length(settings, events) >= settings.signal_timeout
}

// The last length, moved on by each tick's command from then on. It's in mm times the ticks per
// second, so a tick moves it by its rate.
spec fn reckoned_length(settings: Settings, events: [Event], commands: [Command]) -> Int {
  require commands.size == events.size

  last = events.last() else return 0
  earlier = reckoned_length(settings, events[..events.size - 1], commands[..events.size - 1])
  if last is not :tick(_) { return earlier }
  (scaled_measurement(settings, last) else earlier) + rate_of(latest_command(commands))
}

spec fn scaled_measurement(settings: Settings, event: Event) -> Int? {
  :tick(tick) = event else return none
  limits = try settings.limits
  length = try tick.length
  length * limits.ticks_per_second
}

// The scaled length that the last event starts from, given the commands before it.
spec fn known_length(settings: Settings, events: [Event], earlier: [Command]) -> Int {
  require earlier.size == events.size - 1

  scaled_measurement(settings, events[earlier.size])
    else reckoned_length(settings, events[..earlier.size], earlier)
}

// The way from a scaled length to the end that a rate heads for.
spec fn room_ahead(limits: Limits, length: Int, rate: Int) -> Int {
  if rate < 0 {
    length - limits.shortest * limits.ticks_per_second
  } else {
    limits.longest * limits.ticks_per_second - length
  }
}

spec fn can_stop(settings: Settings, length: Int, rate: Int) -> Bool {
  limits = settings.limits else return true
  rate == 0 or easing.travel(rate.abs(), settings.ramp_limit) <= room_ahead(limits, length, rate)
}

// What a running winch works out on a tick: its aim before and after easing to an end, and the rate
// that the ramp then allows.
spec data Course { before_easing: Int, aim: Int, rate: Int }

// The way from a request to a rate, in README.md's order.
spec fn course_for(
  settings: Settings,
  requested: Int,
  tension: Newtons?,
  length: Int,
  rate_before: Int,
) -> Course {
  wanted = if is_over_cap(settings, tension) {
    max(requested, settings.relief_rate)
  } else {
    requested
  }

  before_easing = share_at(settings, tension, within_top_speed(settings, wanted))
  aim = eased(settings, length, before_easing)
  rate = max(rate_before - settings.ramp_limit, min(aim, rate_before + settings.ramp_limit))
  Course { before_easing, aim, rate }
}

// Whether `cut_by` is the end that easing slowed the aim for, or none if it didn't.
spec fn names_its_cut(course: Course, cut_by: End?) -> Bool {
  (cut_by == :shortest) == (course.aim > course.before_easing)
    and (cut_by == :longest) == (course.aim < course.before_easing)
}

spec fn within_top_speed(settings: Settings, rate: Int) -> Int {
  limits = settings.limits else return rate
  max(-limits.top_reel_in, min(rate, limits.top_payout))
}

// Between the soft cap and the cap, a reel-in gets only a share of its speed, rounded down. It gets
// the ramp limit if that's higher, but never more than its whole speed.
spec fn share_at(settings: Settings, tension: Newtons?, rate: Int) -> Int {
  cap = settings.tension_cap
  if rate < 0
      and settings.soft_cap is some(soft_cap)
      and tension is some(n)
      and soft_cap < n <= cap {
    -min(max(rate.abs() * (cap - n) / (cap - soft_cap), settings.ramp_limit), rate.abs())
  } else {
    rate
  }
}

spec fn eased(settings: Settings, length: Int, rate: Int) -> Int {
  limits = settings.limits else return rate
  speed = easing.slowed_to_fit(rate.abs(), limits.slowing, room_ahead(limits, length, rate))
  if rate < 0 { -speed } else { speed }
}

// Whether the last event is a tick whose ramp leads to a rate that couldn't stop by its end. That
// never happens from rest.
spec fn overruns(settings: Settings, events: [Event], earlier: [Command]) -> Bool {
  require earlier.size == events.size - 1

  :tick(tick) = events[earlier.size] else return false
  before = rate_of(latest_command(earlier))
  length = known_length(settings, events, earlier)
  course = course_for(settings, tick.requested, latest_tension(settings, events), length, before)
  before != 0 and not can_stop(settings, length, course.rate)
}

// The valid readings since the last gust, lost signal or lost length, and since the last stop was
// resumed.
spec fn calm_readings(settings: Settings, events: [Event]) -> Int {
  claim result >= 0

  last = events.last() else return 0
  if is_stopped(events) or ends_in_gust(settings, events) { return 0 }
  if silent_ticks(settings, events) >= settings.signal_timeout { return 0 }
  if has_lost_length(settings, events) { return 0 }
  earlier = calm_readings(settings, events[..events.size - 1])
  if valid_reading(settings, last) is none { earlier } else { earlier + 1 }
}

// What calls for the brake at the last event, if anything does. An overload and the end of the line
// depend on the commands before it.
spec fn trip(settings: Settings, events: [Event], earlier: [Command]) -> Cause? {
  require earlier.size == events.size - 1

  if is_stopped(events) { return :stopped }
  if events.last() is some(:resume) { return none }
  if ends_in_gust(settings, events) { return :gust }
  if silent_ticks(settings, events) >= settings.signal_timeout { return :no_signal }
  if has_lost_length(settings, events) { return :no_length }
  if is_overload(settings, latest_tension(settings, events), rate_of(latest_command(earlier))) {
    :overload
  } else if overruns(settings, events, earlier) {
    :end_of_line
  } else {
    none
  }
}

// A run starts as if its signal had just been lost.
spec fn latest_trip(settings: Settings, events: [Event], commands: [Command]) -> Cause {
  require commands.size == events.size

  if events.size == 0 { return :no_signal }
  earlier = commands[..events.size - 1]
  trip(settings, events, earlier) else latest_trip(settings, events[..events.size - 1], earlier)
}

// The valid readings since anything last called for the brake.
spec fn readings_since_trip(settings: Settings, events: [Event], commands: [Command]) -> Int {
  require commands.size == events.size

  claim 0 <= result <= calm_readings(settings, events)
  claim result == calm_readings(settings, events)
    or latest_trip(settings, events, commands) is :overload
    or (latest_trip(settings, events, commands) is :end_of_line and settings.limits is not none)

  last = events.last() else return 0
  earlier = commands[..events.size - 1]
  if trip(settings, events, earlier) is not none { return 0 }
  count = readings_since_trip(settings, events[..events.size - 1], earlier)
  if valid_reading(settings, last) is none { count } else { count + 1 }
}
