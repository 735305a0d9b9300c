// Proves the rules for a run of any length. They're stated by the rig's inputs and the motor's
// commands, and not by the winch's own fields. This file is only here for its proofs, and users
// can't import it.
//
// vocabulary.stet defines the terms in these rules, and one_event.stet has the steps that prove
// them. harms.stet, by_hand.stet and ranges.stet have rules of their own.
import ./easing
import ./kite_winch {
  Cause, Command, End, Limits, Millimeters, Motor, Newtons, Rate, Settings, Winch,
}

part by_hand, harms, one_event, ranges, vocabulary

pub data Tick { reading: Newtons?, requested: Rate, length: Millimeters? }

// A call that a rig can make.
pub type Event = tick(Tick) | stop | resume

// Runs a new winch, returns the command that's in force after each event, and sets `cut_by` to what
// the winch reports at the end. The claims are about the last event. Every event of a run is the
// last of some shorter one, so they cover them all.
pub fn run(settings: Settings, events: [Event], edit cut_by: End?) -> List<Command> uses Motor {
  require events.size > 0

  // The motor gets one command for each tick and each stop, and no others.
  claim result.size == events.size
  claim Motor.set.calls.map(call => call.args.command) == sent_commands(events, result)

  spec event = events[events.size - 1]
  spec command = latest_command(result)
  spec commands_before = result[..events.size - 1]
  spec command_before = latest_command(commands_before)
  spec rate = rate_of(command)
  spec rate_before = rate_of(command_before)
  spec is_braked = command is :brake(_)
  spec tension = latest_tension(settings, events)
  spec length = known_length(settings, events, commands_before)

  // SPEC.md's rules come first. Its last one, about memory, is a claim on `Winch.step`.
  // The rate changes by at most the ramp limit per tick, unless the winch brakes.
  claim is_braked or (rate - rate_before).abs() <= settings.ramp_limit

  // It never reels in while the tension is above the cap.
  claim if is_over_cap(settings, tension) { rate >= 0 }

  // It brakes on the tick of a gust, and a fixed number of ticks after the last valid reading.
  claim if ends_in_gust(settings, events) { is_braked }
  claim if silent_ticks(settings, events) >= settings.signal_timeout { is_braked }

  // A stop holds until a resume, which leaves the motor as it was.
  claim if is_stopped(events) { command == :brake(:stopped) }
  claim if event is :resume { command == command_before }

  // The line never runs above a top speed, or toward an end faster than the ramp could stop it.
  claim if settings.limits is some(limits) { -limits.top_reel_in <= rate <= limits.top_payout }
  claim if event is :tick(_) { can_stop(settings, length, rate) }

  // A lost length puts the brake on too.
  claim if has_lost_length(settings, events) { is_braked }

  // After a gust, a lost signal, a lost length or a stop, it stays on until the line has been calm.
  claim if calm_readings(settings, events) < settings.release_readings { is_braked }

  // Nothing else stops a running winch, unless the ramp couldn't end a reel-in above the cap, or
  // couldn't stop the line by an end.
  claim if command_before is :run(_) and calm_readings(settings, events) > 0 {
    is_braked
      == (is_overload(settings, tension, rate_before)
        or overruns(settings, events, commands_before))
  }

  // Once the line has been calm, the brake can only be on for one of those, or for the first tick.
  claim if tick_count(events) > 1 and calm_readings(settings, events) >= settings.release_readings {
    command is :run(_)
      or command == :brake(:overload)
      or (command == :brake(:end_of_line) and settings.limits is not none)
  }

  // The first tick brakes. After it, a hold of any cause lasts exactly the set number of readings.
  claim is_braked
    == (tick_count(events) <= 1
      or readings_since_trip(settings, events, result) < settings.release_readings)

  // The cause that's reported is the latest thing that called for the brake.
  claim if command is :brake(cause) { cause == latest_trip(settings, events, result) }

  // A running winch gets as near to the request, or to the relief rate, as its limits, its soft cap
  // and the ramp allow. It reports an end only if that cut the aim further than both the top speed
  // and the soft cap did.
  claim if event is :tick(tick) and not is_braked {
    course = course_for(settings, tick.requested, tension, length, rate_before)
    rate == course.rate and names_its_cut(course, cut_by)
  }

  claim if is_braked { cut_by is none }

  var winch = Winch.new(settings), commands = List<Command>()
  earlier = events[..events.size - 1]
  for done, next in earlier {
    // The winch's fields always follow from the run so far.
    invariant commands.size == done and has_seen(winch, settings, events[..done], commands)
    invariant Motor.set.calls.map(call => call.args.command)
      == sent_commands(events[..done], commands)

    spec before = winch
    commands.push(play(edit winch, next))
    proof keeps_up(before, winch, settings, events[..done + 1], commands)
  }

  spec before = winch
  commands.push(play(edit winch, events[earlier.size]))
  proof keeps_up(before, winch, settings, events, commands)
  cut_by = winch.cut_by
  commands
}

// A rig's driver reads its speed from Command.rate.
pub proof fn driver_gets_the_commanded_rate(command: Command) {
  claim command.rate() == rate_of(command)
}
