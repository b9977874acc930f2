#!/bin/sh
# Runs the built program, $PROGRAM, on written-out vibratos with a wide bend range.
set -eu
. "$(dirname "$0")/helpers.sh"

# Sixteen players have half notes for 100 bars, each with their own vibrato of 20 cents.
awk 'BEGIN {
  for (voice = 0; voice < 16; voice++) print "voice v" voice
  for (half = 0; half < 200; half++) for (voice = 0; voice < 16; voice++) {
    key = 40 + 2 * voice + half % 5
    printf "note v%d %d 960 %d slide", voice, 960 * half, key
    for (at = 10; at <= 960; at += 10) {
      printf " %d:%.2f", at, key + 0.2 * sin(at * (0.03 + voice / 1000))
    }
    print ""
  }
}' > score

# No run takes more than 2 s. Comparing every point again for each key would take minutes.
expect_quick 10 "sixteen players" --bend-range 48
expect_reported 'Exported 1,600 of 3,200 notes.'
expect_quick 10 "sixteen players" --bend-range 48 --keep 0
expect_reported 'Exported 3,200 of 3,200 notes.'
