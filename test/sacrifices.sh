#!/bin/sh
# Counts what the built program, $PROGRAM, sacrifices in a long and crowded score.
set -eu
. "$(dirname "$0")/helpers.sh"

# The planner is greedy, so nothing says how few it could sacrifice. The limits are today's counts.
# Lower them when it does better.
expect_at_most() {
  count=$(count_reported "$2")
  [ "$count" -le "$1" ] || fail "$count lines say '$2', and only $1 did before"
}

write_orchestra
convert
expect_at_most 2020 'was dropped'
expect_at_most 23402 'is up to'
if grep essential report; then fail "an essential note was sacrificed"; fi

# Each note is either played or reported.
starts=$(grep -c ' on ' events)
ends=$(grep -c ' off ' events)
dropped=$(count_reported ' was dropped')
[ "$starts" = "$ends" ] || fail "$starts starts, but $ends ends"
[ $((starts + dropped)) = 96000 ] || fail "$starts played and $dropped dropped"

# With no essential voice, fewer are dropped.
sed 's/ essential$//' score | "$PROGRAM" > events 2> report
expect_at_most 595 'was dropped'
expect_at_most 23627 'is up to'

# Five of those voices, none essential, never sound more than fifteen notes and tails at once.
grep -E '^(voice|note) v[1-5]( |$)' score > quintet
mv quintet score
convert
printf 'Exported 20,000 of 20,000 notes.\nNothing was sacrificed.\n' | diff - report
