#!/bin/sh
# Tests the built program, $PROGRAM. It runs in an empty folder.
set -e

expect_text() {
  grep -qF -- "$2" "$1" || { echo "expected '$2' in $1, but got: $(cat "$1")"; exit 1; }
}

# An hour of drawing circles, at the longest delay, never loses the pen.
printf 'wait 100\nmove 160 40 900\ndown\narc 160 120 360000 3598900\n' > hour.pen
"$PROGRAM" hour.pen --delay 20000 > out
expect_text out 'Lag      20004.5 dots'
expect_text out 'Frames   180000 in 3600.00 s: 4 calibrating, 179996 on the cross'

# The largest numbers are safe.
cat > far.pen <<END
wait 100
down
move 2147483647 -2147483648 50
move 2000000000 -2000000000 50
arc -2147483648 2147483647 2147483520 999
END
"$PROGRAM" far.pen > out
expect_text out 'and not tracked again'
