#!/bin/sh
# Runs the built program, $PROGRAM, with --keep 0 on scores whose tails ring for a long time.
# Each time limit is about five times what the run takes, or more.
set -eu
. "$(dirname "$0")/helpers.sh"

expect_cuts() {
  count=$(count_reported ": $1 .* had its tail cut")
  [ "$count" = "$2" ] || fail "$count tails of the $1 were cut, and not $2"
}

# A harp's sixteenths ring for 50 bars, under fifteen players who each have their own swell.
write_harp() {
  awk -v bars="$1" 'BEGIN {
    print "voice harp tail 96000"
    for (voice = 0; voice < 15; voice++) print "voice v" voice
    for (at = 0; at < 16 * bars; at++) print "note harp", 120 * at + 60, 60, 36 + at * 7 % 48
    for (at = 0; at < 4 * bars; at++) for (voice = 0; voice < 15; voice++) {
      print "note v" voice, 480 * at, 480, 48 + voice, "swell 0:" 40 + voice, "480:" 100 + voice
    }
  }' > score
}

write_harp 100
expect_quick 20 "100 bars of harp" --keep 0 --bend-range 48
expect_reported 'Exported 7,600 of 7,600 notes.'
expect_cuts harp 0

write_harp 1316
expect_quick 120 "1,316 bars of harp" --keep 0
expect_reported 'Exported 100,016 of 100,016 notes.'
expect_cuts harp 0

# A piano rings until an essential chord takes every channel.
awk 'BEGIN {
  print "voice piano tail 1000000\nvoice choir essential"
  for (at = 0; at < 4000; at++) print "note piano", 120 * at, 120, 36 + at * 7 % 48
  for (at = 0; at < 16; at++) print "note choir", 480000, 1920, 48 + at, "swell 0:" 60 + at
}' > score
for range in 2 48; do
  expect_quick 20 piano --keep 0 --bend-range $range
  expect_reported 'Exported 4,016 of 4,016 notes.'
  expect_cuts piano 4000
done

# Writes 96,000 notes in 31-EDO, with long tails, for that many players who never rest.
write_busy_players() {
  awk -v players="$1" -v essential="$2" "$random"'BEGIN {
    seed = 1
    for (voice = 0; voice < players; voice++) {
      print "voice v" voice, (voice < essential ? "essential" : ""), "tail 1920"
      tick = 0
      for (note = 0; note < 96000 / players; note++) {
        ticks = 120 * (1 + draw(8))
        printf "note v%d %d %d %.4f swell 0:%d\n", voice, tick, ticks, 36 + draw(140) * 12 / 31,
          127 - 20 * draw(3)
        tick += ticks
      }
    }
  }' > score
}

# No more notes are held than there are channels, so cutting tails saves them all.
write_busy_players 16 0
expect_quick 60 "16 busy players" --keep 0
expect_reported 'Tails were cut in .*'
[ "$(count_reported 'was dropped')" = 0 ] || fail "16 busy players lost a note"

# Here many are still dropped, and tried again.
write_busy_players 32 4
expect_quick 60 "32 busy players" --keep 0
expect_reported 'Tails were cut in .*'
