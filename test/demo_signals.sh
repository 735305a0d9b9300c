#!/bin/sh
# Sends real signals to the built demo, since a fake can't show whether one kills or suspends it.
# The demo only prints its rows once the brake is on.
set -eu

if ! env --block-signal=TSTP true; then
  echo "This needs an env that has --block-signal." > "$SKIP_FILE"
  exit 0
fi

work=$(mktemp -d)
trap 'rm -rf "$work"' EXIT
stet build demo/main.stet -o "$work/demo"
cd "$work"
./demo > whole

for signal in TSTP USR1 USR2 ALRM TERM; do
  # The signal is blocked until the demo asks for it, so the machine's speed doesn't matter.
  status=0
  timeout -s KILL 20 env --block-signal=$signal sh -c "kill -s $signal \$\$; exec ./demo" > printed \
    || status=$?
  rows=$(wc -l < printed)
  echo "$signal: $rows rows, and status $status"
  test "$(kill -l $status)" = $signal
  test "$rows" -ge 1
  test "$rows" -lt 40
  head -n "$rows" whole | diff - printed
done
