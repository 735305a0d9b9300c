#!/bin/sh
# Adds the package to a new project, as a rig builder would. README.md's examples have to work
# there, and each misuse that would get around the proofs has to be refused.
set -eu

package=$PWD
rig=$(mktemp -d)
trap 'rm -rf "$rig"' EXIT
cd "$rig"
stet new my_rig tool empty
cd my_rig
stet add "$package" rig/kite_winch

# Each example's opening fence names the file that it goes in. This prints all of one file's.
examples_for() {
  awk -v wanted="file=$1" '/^```/ { inside = $2 == wanted; if (inside && seen++) print ""; next }
    inside' "$package/README.md"
}

if grep '^```stet' "$package/README.md" | grep -vxE '```stet file=src/main\.(stet|tests)'; then
  echo "That example in README.md would never be run. Name the file that it goes in."
  exit 1
fi

examples_for src/main.stet > src/main.stet
examples_for src/main.tests > src/main.tests
test -s src/main.tests
stet prove
stet test
stet run src/main.stet > printed
examples_for printed | diff - printed
rm src/main.tests

# The restart by hand that a rig copies has to be the one that the package checks.
tick_by_hand() { sed -n '/^fn tick_by_hand(/,/^}/p' "$package/$1"; }
tick_by_hand README.md > copied
test -s copied
tick_by_hand by_hand.stet | diff - copied

# Adds a function to README.md's program, and expects an error with the given code. Naming the code
# keeps a typo here from passing as a refusal.
expect_refused() {
  { examples_for src/main.stet; printf '\n%s\n' "$2"; } > src/main.stet
  if stet prove > report 2>&1 || ! grep -q "error: $1:" report; then
    cat report
    echo "This should have been refused with $1: $2"
    exit 1
  fi
}

# A copy would ramp from a rate that the motor no longer has.
expect_refused unmet-trait 'pub fn misuse(winch: Winch) -> Winch { copy winch }'

# So would a winch that was made up, or changed between ticks.
expect_refused private-field 'pub fn misuse() -> Winch {
  Winch {
    settings,
    command: :run(500),
    tension: 0,
    ticks_to_timeout: 1,
    scaled_length: 0,
    cut_by: none,
    ticks_to_length_timeout: 1,
    readings_to_release: 0,
    has_started: true,
    is_stopped: false,
  }
}'

fields='settings command tension ticks_to_timeout readings_to_release has_started is_stopped
  scaled_length cut_by ticks_to_length_timeout'
for field in $fields; do
  expect_refused private-field \
    "pub fn misuse(edit winch: Winch, other: Winch) { winch.$field = other.$field }"
done

# The heap claims reach through `step` into the rig's own driver.
expect_refused may-allocate 'type LoggingDrive { log: List<Command> = [] }

LoggingDrive is Motor {
  fn set(edit self, command: Command) { @log.push(command) }
}

pub fn misuse(edit winch: Winch) -> Command {
  with Motor = LoggingDrive {} { run_tick(edit winch, 500, 0) }
}'
