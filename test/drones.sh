#!/bin/sh
# Runs the built program, $PROGRAM, on scores in which long notes are held under many short ones.
set -eu

# Each score takes about a second. If time grew with the square of its length, it would take minutes.
expect_quick() {
  name=$1
  shift
  (ulimit -t 20; exec "$PROGRAM" "$@" score > events 2> report) ||
    { echo "$name: failed, or took more than 20 s of CPU time"; exit 1; }
}

# Sixteen drones with their own vibratos take all the channels, under a melody of 2,000 notes.
awk 'BEGIN {
  print "voice drone\nvoice melody"
  for (key = 60; key < 76; key++) {
    printf "note drone 0 240000 %d slide", key
    for (at = 1; at <= 2000; at++) printf " %d:%.2f", 120 * at, key + (at * key % 41 - 20) / 100
    print ""
  }
  for (at = 0; at < 2000; at++) print "note melody", 120 * at, 120, 40.5 + at % 12
}' > score
expect_quick "vibratos"
