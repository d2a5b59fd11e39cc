#!/bin/sh
# Tests the output and exit codes of the built program, $PROGRAM. It runs in an empty folder.
set -eu

# Runs a command, saves what it prints in the files out and err, and checks its exit code.
expect_exit() {
  expected_code=$1
  shift
  code=0
  "$@" > out 2> err || code=$?
  if [ "$code" != "$expected_code" ]; then
    echo "$*: expected exit code $expected_code, but got $code: $(cat err)"
    exit 1
  fi
}

expect_text() {
  grep -qF -- "$2" "$1" || { echo "expected '$2' in $1, but got: $(cat "$1")"; exit 1; }
}

# The example in README.md.
here=$(dirname "$0")
expect_exit 1 "$PROGRAM" "$here/../example"
diff "$here/example.out" out

# Its way to find a wrongly rejoined break, and correct it.
cp -R "$here/../example" corrected
expect_exit 1 "$PROGRAM" corrected --pieces
expect_text out '1,tray-2.scan,4,122,rock,12.966,13.060,6,182,yes,tray-end,18,'
awk '{ print } /tray-2/ { print "natural 4" }' "$here/../example/log.txt" > corrected/log.txt
expect_exit 1 "$PROGRAM" corrected
expect_text out '1122         74.8'

# Its way to mark a hairline fracture in speckled rock.
expect_exit 1 "$PROGRAM" "$here/../example" --max-speck 2
expect_text out '1348         89.9'
awk '{ print } /tray-1/ { print "natural 840" }' "$here/../example/log.txt" > corrected/log.txt
expect_exit 1 "$PROGRAM" corrected --max-speck 2
expect_text out '1277         85.1'

# Three millimeters of rock, and then a marker block.
mkdir hole
printf '\060\170\060\170\060\170\106\360' > hole/a.scan
printf 'start 0\ntray a.scan\nmarker 0.004\n' > hole/log.txt
expect_exit 0 "$PROGRAM" hole
expect_text out 'Scanned 4 mm = 3 rock + 0 rubble + 0 gaps + 1 markers'

if [ -w /dev/full ]; then
  expect_exit 3 sh -c '"$PROGRAM" hole > /dev/full'
  expect_text err 'the report is incomplete'
fi

printf 'start 0\ntray a.scan\nmarker 0.002\n' > hole/log.txt
expect_exit 1 "$PROGRAM" hole
expect_text out 'OVER-RECOVERED by 1 mm'

ln -s a.scan hole/symbolic
ln hole/a.scan hole/hard
for link in symbolic hard; do
  printf 'start 0\ntray a.scan\nmarker 1\ntray %s\nmarker 2\n' "$link" > hole/log.txt
  expect_exit 2 "$PROGRAM" hole
  expect_text err "$link: this tray is already listed, under another name"
done

expect_exit 2 "$PROGRAM" missing
expect_text err 'no such file or folder'

expect_exit 0 "$PROGRAM" --help
expect_text out usage
