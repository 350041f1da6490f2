#!/bin/sh
# Runs the built program on real files, for what a simulated disk doesn't show.
set -eu
samples=$(dirname "$0")/../samples

expect_exit() {
  expected=$1
  shift
  code=0
  "$@" > out 2> err || code=$?
  [ "$code" = "$expected" ] || { echo "$*: exited with $code, not $expected: $(cat err)"; exit 1; }
}

expect_exit 0 "$PROGRAM" pack "$samples/report.json" --out report.deck
expect_exit 0 "$PROGRAM" pack "$samples/harbor.json" --out harbor.deck
expect_exit 0 "$PROGRAM" move report.deck --theme harbor.deck --out new.deck
grep -qx 'Moved 3 slides. 2 need attention.' out

# The old style is gone, and the deliberate red is still there.
expect_exit 0 "$PROGRAM" unpack new.deck
if grep -e Arial -e '#003366' out; then echo "the old style is in the new deck"; exit 1; fi
grep -q '#c00000' out

# An input isn't overwritten under another name.
cp report.deck original.deck
ln -s report.deck symbolic.deck
ln harbor.deck hard.deck
expect_exit 2 "$PROGRAM" move report.deck --theme harbor.deck --out symbolic.deck
expect_exit 2 "$PROGRAM" move report.deck --theme harbor.deck --out hard.deck
cmp report.deck original.deck

# The list isn't printed onto the end of the deck.
expect_exit 2 "$PROGRAM" move report.deck --theme harbor.deck --out /dev/stdout
[ ! -s out ]

# A list that can't be printed isn't passed over in silence.
if [ -c /dev/full ]; then
  expect_exit 3 sh -c '"$PROGRAM" move report.deck --theme harbor.deck --out new.deck > /dev/full'
fi
