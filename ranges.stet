// Proves which settings a winch can have.
part of proved

// Settings that are out of range can't exist. With a cap below the lowest reading, for example, a
// real overload would pass for a sensor fault.
pub proof fn settings_are_in_range(settings: Settings) {
  claim settings.lowest_reading <= settings.tension_cap <= settings.gust_tension
  claim settings.ramp_limit >= 1 and settings.signal_timeout >= 1 and settings.release_readings >= 1
  claim settings.relief_rate >= 0 and settings.gust_rise >= 0
  claim if settings.limits is some(limits) {
    0 <= limits.shortest <= limits.longest <= 100_000_000
      and 1 <= limits.top_reel_in <= 1_000_000
      and 1 <= limits.top_payout <= 1_000_000
      and 1 <= limits.slowing <= settings.ramp_limit
      and 1 <= limits.ticks_per_second <= 10_000
  }

  claim if settings.soft_cap is some(soft_cap) {
    settings.lowest_reading <= soft_cap <= settings.tension_cap
  }
}

// The fields of Limits, with no ranges on them.
pub data UncheckedLimits {
  shortest: Int,
  longest: Int,
  top_reel_in: Int,
  top_payout: Int,
  slowing: Int,
  ticks_per_second: Int,
}

// All other settings are accepted, so the claims about a run leave none of them out.
pub fn start_winch(
  ramp_limit: Int,
  tension_cap: Int,
  relief_rate: Int,
  gust_tension: Int,
  gust_rise: Int,
  signal_timeout: Int,
  release_readings: Int,
  lowest_reading: Int,
  limits: UncheckedLimits?,
  soft_cap: Int?,
) -> Winch {
  require lowest_reading <= tension_cap <= gust_tension
  require ramp_limit >= 1 and signal_timeout >= 1 and release_readings >= 1
  require relief_rate >= 0 and gust_rise >= 0
  require if limits is some(given) {
    0 <= given.shortest <= given.longest <= 100_000_000
      and 1 <= given.top_reel_in <= 1_000_000
      and 1 <= given.top_payout <= 1_000_000
      and 1 <= given.slowing <= ramp_limit
      and 1 <= given.ticks_per_second <= 10_000
  }

  require if soft_cap is some(given) { lowest_reading <= given <= tension_cap }

  claim never panics

  Winch.new(Settings {
    ramp_limit,
    tension_cap,
    relief_rate,
    gust_tension,
    gust_rise,
    signal_timeout,
    release_readings,
    lowest_reading,
    limits: limits.map(given => Limits {
      shortest: given.shortest,
      longest: given.longest,
      top_reel_in: given.top_reel_in,
      top_payout: given.top_payout,
      slowing: given.slowing,
      ticks_per_second: given.ticks_per_second,
    }),
    soft_cap,
  })
}
