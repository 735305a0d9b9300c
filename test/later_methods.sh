#!/bin/sh
# Adds a public method to a copy of the package, as a later change might. Each one that would get
# around a rule has to fail its proof.
set -eu

package=$PWD
copy=$(mktemp -d)
trap 'rm -rf "$copy"' EXIT
cd "$copy"
cp "$package/package.stet" "$package/easing.stet" .

prove_method() {
  cp "$package/kite_winch.stet" .
  printf '\npub fn Winch.later(edit self) uses Motor { %s }\n' "$1" >> kite_winch.stet
  stet prove kite_winch.stet > report 2>&1
}

status=0

# Asking for a false claim keeps a typo here from passing as a refusal.
expect_refused() {
  if prove_method "$1" || ! grep -q 'is false' report; then
    cat report
    echo "This should have been refused: $1"
    status=1
  fi
}

# A method that does no harm is accepted.
prove_method '@stop()' || { cat report; exit 1; }

# These would end a hold early, reel in above the cap, and run blind.
expect_refused '@readings_to_release = 0'
expect_refused '@tension = none'
expect_refused '@ticks_to_timeout = @settings.signal_timeout'

# These would run past an end, run on without a length, and hide an end from the rig.
expect_refused '@scaled_length = 0'
expect_refused '@ticks_to_length_timeout = @settings.signal_timeout'
expect_refused '@cut_by = none'

# These would end a stop, or get around a rule by another route.
expect_refused '@is_stopped = false'
expect_refused '@has_started = true'
expect_refused '@settings = Settings { ..@settings, tension_cap: @settings.gust_tension }'
expect_refused '_ = @step(0, 0)'
expect_refused 'Motor.set(:run(1))'
expect_refused 'Motor.set(:brake(:stopped))'
expect_refused 'if not @is_stopped { @brake(:gust); Motor.set(@command) }'

exit $status
