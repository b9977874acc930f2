#!/bin/sh
# Checks that the time taken by the built program, $PROGRAM, grows as README.md says. Each drawn
# score is run twice, with one thing made much larger, so the machine's own speed doesn't matter.
set -eu
. "$(dirname "$0")/helpers.sh"

# Twenty players never rest for that many bars, and the first few are essential. Each note has that
# many points in its slide, its swell or both, which only part from the others' near its end if
# `parting` is late.
write_crowd() {
  awk -v bars="$1" -v points="$2" -v shape="$3" -v parting="$4" -v essential="$5" "$random"'
  function wobble(at) { return parting == "late" && at < points - 1 ? 0 : draw(41) - 20 }
  BEGIN {
    seed = 1 + essential
    for (voice = 0; voice < 20; voice++) {
      print "voice v" voice, (voice < essential ? "essential" : "")
      for (tick = 0; tick < 1920 * bars; tick += ticks) {
        ticks = 480 * (1 + draw(2))
        key = 36 + draw(54)
        printf "note v%d %d %d %d", voice, tick, ticks, key
        if (shape != "swell") printf " slide"
        for (at = 1; at <= points && shape != "swell"; at++) {
          printf " %d:%.2f", at * ticks / points, key + wobble(at) / 100
        }
        if (shape != "slide") printf " swell"
        for (at = 1; at <= points && shape != "slide"; at++) {
          printf " %d:%d", at * ticks / points, 80 + wobble(at)
        }
        print ""
      }
    }
  }' > score
}

# A harp plays that many notes, and each rings to the end. They're steady, leap at their last tick,
# or drift by a tenth of a semitone in all. The other part swells in each note, comes in with
# a chord at the end, or drifts the other way through the second half, ringing or dry.
write_endless_harp() {
  awk -v count="$1" -v harp="$2" -v other="$3" -v essential="$4" 'BEGIN {
    print "voice harp", (essential == "harp" ? "essential" : ""), "tail", 24 * count
    tail = other == "dry" ? 0 : 12 * count
    print "voice other", (essential == "other" ? "essential" : ""), "tail", tail
    for (at = 0; at < count; at++) {
      drift = at / count / 10
      key = 36 + at * 7 % 24
      printf "note harp %d 2 %.5f", 12 * at, key + (harp == "drifting" ? drift : 0)
      print (harp == "leaping" ? " slide 1:" key " 2:" key - 0.08 : "")
      if (other == "swelling") print "note other", 12 * at + 4, 4, 72, "swell 3:127 4:60"
      if ((other == "ringing" || other == "dry") && 2 * at >= count) {
        printf "note other %d 4 %.5f\n", 12 * at + 4, 72.08 - drift
      }
    }
    for (at = 0; at < 2 && other == "chord"; at++) {
      print "note other", 12 * count, 48, 72 + at, "swell 0:" 60 + at
    }
  }' > score
}

# Sets `taken` to the hundredths of a second of CPU time that the score takes with these options.
measure() {
  (convert "$@"; times > cpu_times)
  taken=$(awk -F '[ms ]' 'NR == 2 { print int(100 * (60 * ($1 + $4) + $2 + $5)) }' cpu_times)
}

# The score has to take at most that many times as long as was measured, and a second or two more.
expect_within() {
  limit=$(($1 * taken / 100 + 2)) larger="$2, where the smaller took ${taken}0 ms"
  shift 2
  expect_quick $limit "$larger" "$@"
}

for shape in slide swell both; do
  for parting in early late; do
    for essential in 0 4; do
      name="$shape, parting $parting, $essential essential"
      for keep in 0 240; do
        # The widest bend has 25 times the keys, and that hardly matters.
        write_crowd 24 24 $shape $parting $essential
        measure --keep $keep
        expect_within 4 "$name" --keep $keep --bend-range 127
      done

      # Sixteen times the points take about sixteen times as long, at most.
      write_crowd 8 24 $shape $parting $essential
      measure --keep 0 --bend-range 48
      write_crowd 8 384 $shape $parting $essential
      expect_within 32 "$name, more points" --keep 0 --bend-range 48
    done
  done
done

# Four times the notes, with tails four times as long, take about sixteen times as long, at most.
for harp in steady leaping drifting; do
  for other in swelling chord ringing dry; do
    for essential in neither harp other; do
      # A dry part is only in the way on one channel, and a fine bend tells more drifts apart.
      options="--keep 0 --channels 2 --bend-range 48"
      if [ $other = dry ]; then options="--keep 0 --channels 1"; fi
      write_endless_harp 400 $harp $other $essential
      measure $options
      write_endless_harp 1600 $harp $other $essential
      expect_within 24 "$harp harp, $other other, $essential essential" $options
    done
  done
done
