#!/bin/sh
# Runs the built program, $PROGRAM, on scores in which long notes are held under many short ones.
set -eu
. "$(dirname "$0")/helpers.sh"

# No score takes more than 3 s. If time grew with the square of its length, it'd take minutes.
limit=20

# Sixteen drones are written out point by point, as a program might, but never move.
awk 'BEGIN {
  print "voice drone\nvoice melody"
  for (key = 60; key < 76; key++) {
    printf "note drone 0 12000000 %d slide", key
    for (at = 1; at <= 40000; at++) printf " %d:%d", 300 * at, key
    print " swell 0:" key
  }
  for (at = 0; at < 100000; at++) print "note melody", 120 * at, 120, 40 + at % 12
}' > score
expect_quick $limit "level slides"

# Writes a score in which that many drones, each at its own level, are held under 100,000 notes. Few
# of those can join one. A drone is steady, or has 500 points in its slide or its swell.
write_score() {
  awk -v drones="$1" -v shape="$2" -v essential="$3" 'BEGIN {
    print "voice drone", (essential == "both" ? "essential" : "")
    print "voice melody", (essential == "neither" ? "" : "essential")
    for (drone = 0; drone < drones; drone++) {
      key = 60 + drone
      printf "note drone 0 12000000 %d", key
      if (shape == "sliding") {
        printf " slide"
        for (at = 1; at <= 500; at++) printf " %d:%.2f", 24000 * at, key + at * key % 3 / 100
      }
      printf " swell 0:%d", 7 * drone
      if (shape == "swelling") {
        for (at = 1; at <= 500; at++) printf " %d:%d", 24000 * at, 7 * drone + at % 2
      }
      print ""
    }
    for (at = 0; at < 100000; at++) {
      print "note melody", 120 * at, 120, 40 + at % 12, "swell 0:" (at % 3 == 0 ? 0 : 127)
    }
  }' > score
}

for drones in 2 16; do
  for shape in steady sliding swelling; do
    for essential in neither melody both; do
      write_score $drones $shape $essential
      expect_quick $limit "$drones $shape drones, with $essential essential" --channels $drones
    done
  done
done
