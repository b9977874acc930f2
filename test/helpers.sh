# What the scripts here share. Each writes a note list to the file `score`, and the built program,
# $PROGRAM, turns that into the files `events` and `report`.

fail() {
  echo "$*"
  exit 1
}

# convert OPTION...
convert() {
  "$PROGRAM" "$@" score > events 2> report
}

# expect_quick SECONDS NAME OPTION... converts the score within that much CPU time.
expect_quick() {
  seconds=$1 run=$2
  shift 2
  (ulimit -t "$seconds"; convert "$@") ||
    fail "$run, with options '$*': failed, or took more than $seconds s of CPU time"
}

# expect_reported PATTERN looks for a whole line of the report.
expect_reported() {
  grep -qx "$1" report || fail "expected '$1' in: $(tail -n 4 report)"
}

# count_reported PATTERN prints how many lines of the report have it.
count_reported() {
  grep -c "$1" report || true
}

# Random numbers for an awk program, which sets `seed` first. Each awk has its own rand(), and the
# tests need the same score everywhere.
random='
function next_seed() { return seed = seed * 16807 % 2147483647 }
function draw(count) { return next_seed() % count }
function fraction() { return next_seed() / 2147483647 }
'

# 24 voices of 4,000 notes, in ten tunings, with some slides and swells. Three are essential.
write_orchestra() {
  awk "$random"'BEGIN {
    seed = 1
    split("0 0 0 2 4 -14 -12 50 -31 16", cents, " ")
    for (voice = 0; voice < 24; voice++) {
      print "voice v" voice (voice % 8 == 0 ? " essential" : "")
      tick = 0
      for (note = 0; note < 4000; note++) {
        ticks = 120 * (1 + int(fraction() * 8))
        pitch = 36 + int(fraction() * 54) + cents[1 + int(fraction() * 10)] / 100
        slide = fraction() < 0.1 ? " slide " ticks ":" (pitch + 1) : ""
        swell = fraction() < 0.1 ? " swell 0:40 " ticks ":127" : ""
        print "note v" voice, tick, ticks, pitch slide swell
        tick += ticks
      }
    }
  }' > score
}
