#!/bin/sh
# Runs the built program, $PROGRAM, on the largest numbers that a note list may have.
set -eu
. "$(dirname "$0")/helpers.sh"

# The longest note, with the longest tail, slides and swells as far as it can.
cat > score <<'END'
voice v tail 4294967295
note v 0 4294967295 C-1 slide 4294967295:G9 swell 0:0 4294967295:127
END
convert --bend-range 64
grep -qx '4294967295 1 off 63' events
expect_reported 'Nothing was sacrificed.'

# Its reset comes at the last tick that there can be.
mv events plain_events
convert --bend-range 64 --reset
echo '8589934590 1 bend 0' | cat plain_events - | diff - events
