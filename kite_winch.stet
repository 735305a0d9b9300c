// Controls a kite line winch. A rig's program calls `Winch.step` once on each control tick.

pub module

// A crash would leave the motor running at its last rate.
must not panic

import ./easing

// Millimeters of line per second. A positive rate pays out, and a negative one reels in.
pub type Rate = Int

pub type Newtons = Int

pub type Millimeters = Int

pub type End = shortest | longest

// How far and how fast the line may go.
pub data Limits {
  // The least and the most line that may be out.
  shortest: Millimeters where 0 <= it <= 100_000_000,
  longest: Millimeters where 0 <= it <= 100_000_000,
  // The top speeds, in mm/s.
  top_reel_in: Int where 1 <= it <= 1_000_000,
  top_payout: Int where 1 <= it <= 1_000_000,
  // The speed to shed per tick near an end. Keep it to half the ramp limit or less.
  slowing: Int where it >= 1,
  // How often the rig calls `Winch.step`.
  ticks_per_second: Int where 1 <= it <= 10_000,
} where shortest <= longest

pub data Settings {
  // The most that the rate may change from one tick to the next.
  ramp_limit: Int where it >= 1,
  // Above this tension the winch doesn't reel in.
  tension_cap: Newtons,
  // Above the cap it ramps to this payout rate, unless more was requested. With 0, it only stops.
  relief_rate: Rate where it >= 0,
  // A reading above this is a gust.
  gust_tension: Newtons,
  // So is one that's more than this above the valid reading before it.
  gust_rise: Newtons where it >= 0,
  // The brake is on this many ticks after the last valid reading, or with limits, the last length.
  signal_timeout: Int where it >= 1,
  // How many calm readings it takes to release the brake.
  release_readings: Int where it >= 1,
  // A lower reading is a sensor fault. Set it below 0 if a slack line can read slightly negative.
  lowest_reading: Newtons = 0,
  // Without these, the winch has no ends and no top speeds.
  limits: Limits? = none,
  // Above this tension a reel-in gets a share of its speed, which falls evenly toward 0 at the cap.
  // That never slows it below the ramp limit.
  soft_cap: Newtons? = none,
}
  where lowest_reading <= tension_cap <= gust_tension,
    if limits is some(given) { given.slowing <= ramp_limit },
    if soft_cap is some(given) { lowest_reading <= given <= tension_cap }

// Why the brake is on. An overload is tension above the cap while the winch is reeling in too fast
// to stop within the ramp limit. The cause is `end_of_line` if the ramp couldn't stop the line by
// the end that it's heading for, and `stopped` if the rig called `Winch.stop`.
pub type Cause = gust | no_signal | no_length | overload | end_of_line | stopped

// What the motor is to do until the next tick. It can't be told to run against its brake.
pub type Command = run(Rate) | brake(Cause)

pub fn Command.rate(self) -> Rate {
  match self {
    :run(rate) => rate
    :brake(_) => 0
  }
}

pub port Motor {
  // For :run, releases the brake and turns at that rate. For :brake, stops and engages the brake.
  set(command: Command)
}

// The winch never calls this. A rig's program reads it and passes the answer to `Winch.step`, so
// that its tests can put a recording in the sensor's place.
pub port TensionSensor {
  // Returns the reading that has arrived since the last call, if there is one.
  read() -> Newtons?
}

// It's unique because a copy would ramp from a rate that the motor no longer has.
pub unique type Winch {
  pub readonly settings: Settings,
  // The latest command.
  pub readonly command: Command,
  // The end, if either, that cut the latest tick's aim further than the top speed and the soft cap
  // did.
  pub readonly cut_by: End?,
  // The latest valid reading.
  pub readonly tension: Newtons?,
  // How many more ticks without a valid reading it takes to lose the signal.
  pub readonly ticks_to_timeout: Int where it >= 0,
  // The latest length, moved on by each tick's command from then on, the latest included. It's in
  // mm times the ticks per second, so that no fraction is lost. It's 0 until there has been a
  // length.
  pub readonly scaled_length: i128,
  // How many more ticks without a length it takes to lose that. Without limits, it stays at 0.
  pub readonly ticks_to_length_timeout: Int where it >= 0,
  // How many more calm readings it takes to release the brake.
  pub readonly readings_to_release: Int where it >= 0,
  // Whether this winch has had a tick.
  pub readonly has_started: Bool,
  // Whether it has been stopped, and not yet resumed.
  pub readonly is_stopped: Bool,
}
  // The brake is on until the first tick, through a hold, and while the winch is stopped. A stop
  // keeps the whole hold for after its resume.
  claim if @readings_to_release > 0 or not @has_started { @command is :brake(_) }
  claim if @is_stopped {
    @command == :brake(:stopped) and @readings_to_release == @settings.release_readings
  }

  // No timeout or hold lasts longer than its setting.
  claim @ticks_to_timeout <= @settings.signal_timeout
  claim @ticks_to_length_timeout <= @settings.signal_timeout
  claim @readings_to_release <= @settings.release_readings

  // A braked winch has no aim for an end to cut.
  claim if @command is :brake(_) { @cut_by is none }

  // The rate is within the top speeds, so it's a speed that easing.stet can work with.
  claim if @settings.limits is some(limits) {
    -limits.top_reel_in <= @command.rate() <= limits.top_payout
  }

  // The reckoning can't overflow. A length times the ticks per second is within this, and no move
  // takes the line past an end.
  claim -(1 << 77) <= @scaled_length <= 1 << 77

  // A run is only proved for calls of `step`, `stop` and `resume`. The claims from here on cover
  // any later method too. These keep it in line with the motor.
  claim every pub method {
    @command == old @command or (last Motor.set(sent) returned _ and sent == @command)
  }

  claim every pub method {
    every Motor.set(sent) returned _ { sent == @command }
  }

  claim every pub method {
    if @command is :run(rate) {
      (rate - (old @command).rate()).abs() <= old @settings.ramp_limit
    }
  }

  // Only a tick brings news of the line, so nothing else may lift the cap, change the length or put
  // off a timeout.
  claim every pub method except [step] {
    @tension == old @tension
      and @ticks_to_timeout == old @ticks_to_timeout
      and @scaled_length == old @scaled_length
      and @ticks_to_length_timeout == old @ticks_to_length_timeout
      and @has_started == old @has_started
  }

  // Nor may anything else change the command, its cut or the hold, except by stopping the winch.
  claim every pub method except [step] {
    @is_stopped
      or (@command == old @command
        and @cut_by == old @cut_by
        and @readings_to_release == old @readings_to_release)
  }

  // Only a resume ends a stop.
  claim every pub method except [resume] { @is_stopped or not old @is_stopped }

  // Only a new winch has new settings.
  claim every pub method { @settings == old @settings }

// A new winch has had no signal, so it starts with its brake on. Its first command is always to
// brake, since it may be taking over a motor that's running.
pub fn Winch.new(settings: Settings) -> Winch {
  Winch {
    settings,
    command: :brake(:no_signal),
    cut_by: none,
    tension: none,
    ticks_to_timeout: 0,
    scaled_length: 0,
    ticks_to_length_timeout: 0,
    readings_to_release: settings.release_readings,
    has_started: false,
    is_stopped: false,
  }
}

// Runs one control tick, and returns the command that it gave the motor. Pass none if there's no
// new reading, or no new length, since an old one that's repeated would hide a dead sensor. A winch
// without limits ignores the length.
pub fn Winch.step(
  edit self,
  reading: Newtons?,
  requested: Rate,
  length: Millimeters? = none,
) -> Command uses Motor {
  claim never allocates
  claim never frees
  claim never panics
  claim terminates
  claim Motor.set.calls.size == 1 and Motor.set(result) called
  claim if result is :run(rate) { (rate - (old @command).rate()).abs() <= @settings.ramp_limit }
  claim if @tension is some(tension) and tension > @settings.tension_cap { result.rate() >= 0 }

  @take_in_length(length)
  kind = @take_in_reading(reading)
  if kind is :calm { @count_down_hold() }
  if @cause_to_brake(kind) is some(cause) {
    @brake(cause)
  } else if @readings_to_release == 0 and @has_started {
    @follow(requested)
  }

  Motor.set(@command)
  @has_started = true
  @command
}

// Brakes the motor at once, and keeps it braked until `resume` is called. Go on calling `step`
// meanwhile, so that the winch still knows its line.
pub fn Winch.stop(edit self) uses Motor {
  claim never allocates
  claim never frees
  claim never panics
  claim terminates
  claim Motor.set.calls.size == 1 and Motor.set(:brake(:stopped)) called
  claim @is_stopped

  @brake(:stopped)
  @is_stopped = true
  Motor.set(@command)
}

// Undoes any number of stops. The brake stays on until the line has been calm, counting from now.
pub fn Winch.resume(edit self) uses nothing {
  claim never allocates
  claim never frees
  claim never panics
  claim terminates
  claim not @is_stopped
  claim if not old @is_stopped { identical(self, old self) }

  // No reading counts toward a stopped winch's hold, so all of it is still to come.
  @is_stopped = false
}

fn Winch.take_in_length(edit self, length: Millimeters?) {
  limits = @settings.limits else return
  if length is some(measured) {
    @scaled_length = i128(measured) * limits.ticks_per_second
    @ticks_to_length_timeout = @settings.signal_timeout
  } else if @ticks_to_length_timeout > 0 {
    @ticks_to_length_timeout -= 1
  }
}

// A faulty reading counts as missing.
type ReadingKind = missing | calm | gust

fn Winch.take_in_reading(edit self, reading: Newtons?) -> ReadingKind {
  if reading is some(tension) and tension >= @settings.lowest_reading {
    kind: ReadingKind = if @is_gust(tension) { :gust } else { :calm }
    @tension = tension
    @ticks_to_timeout = @settings.signal_timeout
    return kind
  }

  if @ticks_to_timeout > 0 { @ticks_to_timeout -= 1 }
  :missing
}

// A rise across a dropout isn't spread over its ticks, since it may all have come in one of them.
fn Winch.is_gust(self, tension: Newtons) -> Bool {
  tension > @settings.gust_tension
    or (@tension is some(previous) and i128(tension) - previous > @settings.gust_rise)
}

// A stopped winch keeps its whole hold for after the resume.
fn Winch.count_down_hold(edit self) {
  if @readings_to_release > 0 and not @is_stopped { @readings_to_release -= 1 }
}

// The first thing that calls for the brake, whatever is requested. The other two causes depend on
// the rate, so `follow` finds those.
fn Winch.cause_to_brake(self, reading: ReadingKind) -> Cause? {
  if @is_stopped { return :stopped }
  if reading is :gust { return :gust }
  if @ticks_to_timeout == 0 { return :no_signal }
  if @settings.limits is not none and @ticks_to_length_timeout == 0 { return :no_length }
  none
}

// Ramps toward the request, as far as the caps and the limits allow. It brakes if the ramp would
// still be reeling in above the cap, or couldn't stop by an end, since only the brake may stop the
// drum any faster.
fn Winch.follow(edit self, requested: Rate) {
  proved require @readings_to_release == 0 and @has_started

  is_over_cap = @tension is some(tension) and tension > @settings.tension_cap
  target = if is_over_cap { max(requested, @settings.relief_rate) } else { requested }
  aim = @aim_for(target)
  rate = ramp(@command.rate(), aim.rate, @settings.ramp_limit)
  if is_over_cap and rate < 0 {
    @brake(:overload)
  } else if not @can_stop(rate) {
    @brake(:end_of_line)
  } else {
    @command = :run(rate)
    @cut_by = aim.cut_by
    if @settings.limits is not none { @scaled_length += rate }
  }
}

// The rate to ramp toward, and the end that cut it further than the top speed and the soft cap did,
// if either.
data Aim { rate: Rate, cut_by: End? = none }

// Cuts a target to the top speed, then for the soft cap, and then for the end that it's heading
// for.
fn Winch.aim_for(self, target: Rate) -> Aim {
  allowed = @cut_for_soft_cap(@cut_to_top_speed(target))
  limits = @settings.limits else return Aim { rate: allowed }
  end = end_ahead(allowed)
  speed = easing.highest_fit(allowed.abs(), limits.slowing, @room(limits, end))
  if speed == allowed.abs() { return Aim { rate: allowed } }
  Aim { rate: if allowed < 0 { -speed } else { speed }, cut_by: end }
}

fn Winch.cut_to_top_speed(self, rate: Rate) -> Rate {
  limits = @settings.limits else return rate
  rate.clamp(-limits.top_reel_in, limits.top_payout)
}

// Between the caps, a reel-in that's faster than the ramp limit is cut to its share, or to the ramp
// limit if that's higher. Any other rate is left as it is.
fn Winch.cut_for_soft_cap(self, rate: Rate) -> Rate {
  soft_cap = @settings.soft_cap else return rate
  tension = @tension else return rate
  cap = i128(@settings.tension_cap)
  if tension <= soft_cap or tension > cap { return rate }

  // The ramp can stop a reel-in at its limit in one tick. From a slower one, that tick's relief
  // would go past rest, and could pay out more than had come in.
  least_speed = @settings.ramp_limit
  if rate >= -least_speed { return rate }

  share = Int(-i128(rate) * (cap - tension) / (cap - soft_cap))
  -max(share, least_speed)
}

// Whether the ramp could bring this rate to rest by the end that it's heading for.
fn Winch.can_stop(self, rate: Rate) -> Bool {
  limits = @settings.limits else return true
  easing.fits(rate.abs(), @settings.ramp_limit, @room(limits, end_ahead(rate)))
}

// How far the line is from an end, scaled as its length is. It's negative past that end.
fn Winch.room(self, limits: Limits, end: End) -> i128 {
  match end {
    :shortest => @scaled_length - limits.shortest * limits.ticks_per_second
    :longest => limits.longest * limits.ticks_per_second - @scaled_length
  }
}

// Either end will do for a rate of 0, since rest always fits.
fn end_ahead(rate: Rate) -> End {
  if rate < 0 { :shortest } else { :longest }
}

// Engages the brake, or starts its hold again.
fn Winch.brake(edit self, cause: Cause) {
  proved require cause is :stopped or not @is_stopped

  @command = :brake(cause)
  @cut_by = none
  @readings_to_release = @settings.release_readings
}

// Returns the rate that's nearest to the target, of those within the limit of the current one.
fn ramp(current: Rate, target: Rate, limit: Int) -> Rate {
  require limit >= 1

  change = i128(target) - current
  if change > limit { current + limit } else if change < -limit { current - limit } else { target }
}
