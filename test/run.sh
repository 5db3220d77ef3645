#!/bin/sh
# Tests the output and exit codes of the built program, $PROGRAM. It runs in an empty folder.
set -eu

# Runs a command, saves what it prints in the files out and err, and checks its exit code.
expect_exit() {
  expected_code=$1
  shift
  code=0
  "$@" > out 2> err || code=$?
  if [ "$code" != "$expected_code" ]; then
    echo "$*: expected exit code $expected_code, but got $code: $(cat err)"
    exit 1
  fi
}

expect_text() {
  grep -qF -- "$2" "$1" || { echo "expected '$2' in $1, but got: $(cat "$1")"; exit 1; }
}

cat > stage <<END
air tank 2000ml compressor 500ml/s
limb arm up down out 100ms back 200ms hose 30ms air 100ml
END
printf 'part a 4/beat\narm x.x.\nplay 60bpm a\n' > steady
printf 'part a 4/beat\narm xx..\nplay 60bpm a\n' > rushed

expect_exit 0 "$PROGRAM" record stage steady
expect_text out 'Gestures: 2 on the beat'

expect_exit 1 "$PROGRAM" record stage rushed
expect_text out 'too quick: its cylinder needs 110 ms more'

examples=$(dirname "$0")/../examples
expect_exit 0 "$PROGRAM" record "$examples/critters.stage" "$examples/birthday.show"
expect_text out 'Gestures: 288 on the beat'
expect_text out 'Ornaments: 6 of 6 on the beat'

# With too little air for the whole band, the drums still play.
sed 's|550ml/s|200ml/s|' "$examples/critters.stage" > tired
expect_exit 1 "$PROGRAM" record tired "$examples/birthday.show"
expect_text out 'Accents: 65 of 65 on the beat'

# What the drums leave is enough for the last cymbal, and with a little more, for the gator's bow.
expect_text out '0:00:31.00  line 34    bear.cymbal struck  on the beat'
sed 's|550ml/s|240ml/s|' "$examples/critters.stage" > tired
expect_exit 1 "$PROGRAM" record tired "$examples/birthday.show"
expect_text out '0:00:32.15  line 36    gator.body leaning  on the beat'

expect_exit 2 "$PROGRAM" record stage missing
expect_text err 'no such file or folder'

expect_exit 0 "$PROGRAM" --help
expect_text out usage
