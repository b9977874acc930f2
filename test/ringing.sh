#!/bin/sh
# Runs the built program, $PROGRAM, with --keep 0 on scores in which one part is left to ring.
# Each time limit is about five times what the run takes, or more.
set -eu
. "$(dirname "$0")/helpers.sh"

expect_cuts() {
  count=$(count_reported ": $1 .* had its tail cut")
  [ "$count" = "$2" ] || fail "$count tails of the $1 were cut, and not $2"
}

# A harp's sixteenths ring for 50 bars, under fifteen players who each have their own swell.
write_harp() {
  awk -v bars="$1" 'BEGIN {
    print "voice harp tail 96000"
    for (voice = 0; voice < 15; voice++) print "voice v" voice
    for (at = 0; at < 16 * bars; at++) print "note harp", 120 * at + 60, 60, 36 + at * 7 % 48
    for (at = 0; at < 4 * bars; at++) for (voice = 0; voice < 15; voice++) {
      print "note v" voice, 480 * at, 480, 48 + voice, "swell 0:" 40 + voice, "480:" 100 + voice
    }
  }' > score
}

write_harp 100
expect_quick 20 "100 bars of harp" --keep 0 --bend-range 48
expect_reported 'Exported 7,600 of 7,600 notes.'
expect_cuts harp 0

write_harp 1316
expect_quick 120 "1,316 bars of harp" --keep 0
expect_reported 'Exported 100,016 of 100,016 notes.'
expect_cuts harp 0

# A piano rings until an essential chord takes every channel.
awk 'BEGIN {
  print "voice piano tail 1000000\nvoice choir essential"
  for (at = 0; at < 4000; at++) print "note piano", 120 * at, 120, 36 + at * 7 % 48
  for (at = 0; at < 16; at++) print "note choir", 480000, 1920, 48 + at, "swell 0:" 60 + at
}' > score
for range in 2 48; do
  expect_quick 20 piano --keep 0 --bend-range $range
  expect_reported 'Exported 4,016 of 4,016 notes.'
  expect_cuts piano 4000
done
