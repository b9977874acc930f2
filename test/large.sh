#!/bin/sh
# Runs the built program, $PROGRAM, on a long and crowded score, and on the largest numbers.
set -eu
. "$(dirname "$0")/helpers.sh"

# 24 voices of 4,000 notes, in ten tunings, with some slides and swells. Three are essential.
awk "$random"'BEGIN {
  seed = 1
  split("0 0 0 2 4 -14 -12 50 -31 16", cents, " ")
  for (voice = 0; voice < 24; voice++) {
    print "voice v" voice (voice % 8 == 0 ? " essential" : "")
    tick = 0
    for (note = 0; note < 4000; note++) {
      ticks = 120 * (1 + int(fraction() * 8))
      pitch = 36 + int(fraction() * 54) + cents[1 + int(fraction() * 10)] / 100
      slide = fraction() < 0.1 ? " slide " ticks ":" (pitch + 1) : ""
      swell = fraction() < 0.1 ? " swell 0:40 " ticks ":127" : ""
      print "note v" voice, tick, ticks, pitch slide swell
      tick += ticks
    }
  }
}' > orchestra
"$PROGRAM" orchestra > events 2> report

starts=$(grep -c ' on ' events)
ends=$(grep -c ' off ' events)
dropped=$(grep -c ' was dropped' report)
[ "$starts" = "$ends" ] || { echo "$starts starts, but $ends ends"; exit 1; }
[ $((starts + dropped)) = 96000 ] || { echo "$starts played and $dropped dropped"; exit 1; }
if grep essential report; then echo "an essential note was sacrificed"; exit 1; fi

# With --reset, the same score only gains lines, and they leave every knob in place.
"$PROGRAM" --reset orchestra > reset_events 2> reset_report
cmp report reset_report
if diff events reset_events | grep '^[<>]' | grep -vE '^> [0-9]+ [0-9]+ (bend 0|volume 127)$'; then
  echo "--reset changed other lines"; exit 1
fi
awk '$3 == "bend" { is_off[$2, $3] = $4 != 0 } $3 == "volume" { is_off[$2, $3] = $4 != 127 }
  END { for (knob in is_off) if (is_off[knob]) exit 1 }' reset_events ||
  { echo "--reset left a knob out of place"; exit 1; }

# The planner is greedy, so nothing says how few it could sacrifice. These are today's counts, with
# three essential voices and with none. Lower them when it does better.
expect_at_most() {
  count=$(grep -c "$2" report || true)
  [ "$count" -le "$1" ] || { echo "$count lines say '$2', and only $1 did before"; exit 1; }
}

expect_at_most 2020 'was dropped'
expect_at_most 23402 'is up to'
sed 's/ essential$//' orchestra | "$PROGRAM" > events 2> report
expect_at_most 595 'was dropped'
expect_at_most 23627 'is up to'

# Five of those voices, none essential, never sound more than fifteen notes and tails at once.
grep -E '^(voice|note) v[1-5]( |$)' orchestra > quintet
"$PROGRAM" quintet > events 2> report
printf 'Exported 20,000 of 20,000 notes.\nNothing was sacrificed.\n' | diff - report

# The longest note, with the longest tail, slides and swells as far as it can.
cat > longest <<'END'
voice v tail 4294967295
note v 0 4294967295 C-1 slide 4294967295:G9 swell 0:0 4294967295:127
END
"$PROGRAM" --bend-range 64 longest > events 2> report
grep -qx '4294967295 1 off 63' events
grep -qx 'Nothing was sacrificed.' report
"$PROGRAM" --bend-range 64 --reset longest > reset_events 2> report
echo '8589934590 1 bend 0' | cat events - | diff - reset_events

# Writes 96,000 notes in 31-EDO, with long tails, for that many players who never rest.
write_busy_players() {
  awk -v players="$1" -v essential="$2" "$random"'BEGIN {
    seed = 1
    for (voice = 0; voice < players; voice++) {
      print "voice v" voice, (voice < essential ? "essential" : ""), "tail 1920"
      tick = 0
      for (note = 0; note < 96000 / players; note++) {
        ticks = 120 * (1 + draw(8))
        printf "note v%d %d %d %.4f swell 0:%d\n", voice, tick, ticks, 36 + draw(140) * 12 / 31,
          127 - 20 * draw(3)
        tick += ticks
      }
    }
  }' > score
}

# No more notes are held than there are channels, so cutting tails saves them all.
write_busy_players 16 0
expect_quick 60 "16 busy players" --keep 0
expect_reported 'Tails were cut in .*'
[ "$(count_reported 'was dropped')" = 0 ] || fail "16 busy players lost a note"

# Here many are still dropped, and tried again.
write_busy_players 32 4
expect_quick 60 "32 busy players" --keep 0
expect_reported 'Tails were cut in .*'
