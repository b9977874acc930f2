#!/bin/sh
# Runs the built program, $PROGRAM, on written-out vibratos. No run takes more than 3 s, but
# comparing every point again for each key or each note would take minutes.
set -eu
. "$(dirname "$0")/helpers.sh"

# Sixteen players have half notes for 100 bars, each with their own vibrato of 20 cents.
awk 'BEGIN {
  for (voice = 0; voice < 16; voice++) print "voice v" voice
  for (half = 0; half < 200; half++) for (voice = 0; voice < 16; voice++) {
    key = 40 + 2 * voice + half % 5
    printf "note v%d %d 960 %d slide", voice, 960 * half, key
    for (at = 10; at <= 960; at += 10) {
      printf " %d:%.2f", at, key + 0.2 * sin(at * (0.03 + voice / 1000))
    }
    print ""
  }
}' > score
expect_quick 10 "sixteen players" --bend-range 48
expect_reported 'Exported 1,600 of 3,200 notes.'
expect_quick 10 "sixteen players" --bend-range 48 --keep 0
expect_reported 'Exported 3,200 of 3,200 notes.'

# Sixteen drones with their own vibratos take all the channels, under a melody of 2,000 notes.
awk 'BEGIN {
  print "voice drone\nvoice melody"
  for (key = 60; key < 76; key++) {
    printf "note drone 0 240000 %d slide", key
    for (at = 1; at <= 2000; at++) printf " %d:%.2f", 120 * at, key + (at * key % 41 - 20) / 100
    print ""
  }
  for (at = 0; at < 2000; at++) print "note melody", 120 * at, 120, 40.5 + at % 12
}' > score
expect_quick 20 "sixteen drones"
expect_quick 20 "sixteen drones" --bend-range 48
