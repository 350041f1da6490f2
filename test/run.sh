#!/bin/sh
# Runs the built program on real files, for what a simulated disk doesn't show.
set -eu
samples=$(dirname "$0")/../samples

expect_exit() {
  expected=$1
  shift
  code=0
  "$@" > out 2> err || code=$?
  [ "$code" = "$expected" ] || { echo "$*: exited with $code, not $expected: $(cat err)"; exit 1; }
}

expect_exit 0 "$PROGRAM" pack "$samples/report.json" --out report.deck
expect_exit 0 "$PROGRAM" pack "$samples/harbor.json" --out harbor.deck
expect_exit 0 "$PROGRAM" move report.deck --theme harbor.deck --out new.deck
grep -qx 'Moved 3 slides. 2 need attention.' out

# The old style is gone, and the deliberate red is still there.
expect_exit 0 "$PROGRAM" unpack new.deck
if grep -e Arial -e '#003366' out; then echo "the old style is in the new deck"; exit 1; fi
grep -q '#c00000' out

# An input isn't overwritten under another name.
cp report.deck original.deck
ln -s report.deck symbolic.deck
ln harbor.deck hard.deck
expect_exit 2 "$PROGRAM" move report.deck --theme harbor.deck --out symbolic.deck
expect_exit 2 "$PROGRAM" move report.deck --theme harbor.deck --out hard.deck
cmp report.deck original.deck
echo '{}' > rules.json
ln -s rules.json to-rules
expect_exit 2 "$PROGRAM" move report.deck --theme harbor.deck --rules rules.json --out to-rules
[ "$(cat rules.json)" = '{}' ]

# The list isn't printed onto the end of the deck.
expect_exit 2 "$PROGRAM" move report.deck --theme harbor.deck --out /dev/stdout
[ ! -s out ]

# Wherever the deck and the list are sent, both arrive whole, or the move is refused with nothing
# written. The arguments are the exit code, --out, and where the list goes, which ends in `sent`.
check_outputs() {
  rm -f sent other
  sh -c "{ \"\$PROGRAM\" move report.deck -t harbor.deck -o $2 2> err; echo \$? > code; } $3 sent"
  [ "$(cat code)" = "$1" ] || { echo "-o $2 $3 sent: exited with $(cat code), not $1"; exit 1; }
  if [ "$1" = 0 ]; then
    cmp other new.deck
    cmp sent list
  else
    grep -q 'is where the list is printed' err
    [ ! -s sent ]
  fi
}

"$PROGRAM" move report.deck --theme harbor.deck --out new.deck > list
ln -s /dev/stdout to-stdout
ln -s sent to-sent
ln -s other to-other
for route in '>' '>>' '| cat >'; do
  for name in other to-other; do check_outputs 0 "$name" "$route"; done
  for name in /dev/stdout /dev/fd/1 to-stdout; do check_outputs 2 "$name" "$route"; done
done
for name in sent to-sent; do check_outputs 2 "$name" '>'; done

# Both can be thrown away, and pack, which prints nothing, can write to a pipe.
"$PROGRAM" move report.deck --theme harbor.deck --out /dev/null > /dev/null
"$PROGRAM" pack "$samples/report.json" --out /dev/stdout | cmp - report.deck

# A list that can't be printed isn't passed over in silence.
if [ -c /dev/full ]; then
  expect_exit 3 sh -c '"$PROGRAM" move report.deck --theme harbor.deck --out new.deck > /dev/full'
fi
