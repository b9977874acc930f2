#!/bin/sh
# Checks that with --reset, the built program, $PROGRAM, only adds lines to a long and crowded
# score, and that they leave every knob in place.
set -eu
. "$(dirname "$0")/helpers.sh"

write_orchestra
convert
mv events plain_events
mv report plain_report
convert --reset

cmp plain_report report
if diff plain_events events | grep '^[<>]' | grep -vE '^> [0-9]+ [0-9]+ (bend 0|volume 127)$'; then
  fail "--reset changed other lines"
fi
awk '$3 == "bend" { is_off[$2, $3] = $4 != 0 } $3 == "volume" { is_off[$2, $3] = $4 != 127 }
  END { for (knob in is_off) if (is_off[knob]) exit 1 }' events ||
  fail "--reset left a knob out of place"
