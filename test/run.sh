#!/bin/sh
# Tests the built program, $PROGRAM. It runs in an empty folder.
set -e

expect_text() {
  grep -qF -- "$2" "$1" || { echo "expected '$2' in $1, but got: $(cat "$1")"; exit 1; }
}

# An hour of drawing circles, at the longest delay, never loses the pen.
printf 'wait 100\nmove 160 40 900\ndown\narc 160 120 360000 3598900\n' > hour.pen
"$PROGRAM" hour.pen --delay 20000 > out
expect_text out 'Lag      20004.5 dots'
expect_text out 'Frames   180,000 in 3600.00 s: 4 calibrating, 179,996 on the cross'

# The largest numbers are safe.
cat > far.pen <<END
wait 100
down
move 2147483647 -2147483648 50
move 2000000000 -2000000000 50
arc -2147483648 2147483647 2147483520 999
END
"$PROGRAM" far.pen > out
expect_text out 'and not tracked again'

# A script that comes on standard input isn't overwritten either.
printf 'wait 100\n' > kept.txt
for option in --drawing --errors; do
  status=0
  "$PROGRAM" $option kept.txt < kept.txt > out 2> error || status=$?
  expect_text kept.txt 'wait 100'
  expect_text error 'a file of their own'
  [ "$status" = 2 ]
done

# A table that's sent to a pipe, or through a link, is the same as one that's saved in a file.
printf 'wait 100\nmove 160 40 900\ndown\narc 160 120 36000 400000\n' > circles.pen
"$PROGRAM" circles.pen --errors plain.csv > out
mkfifo pipe
cat pipe > piped.csv &
"$PROGRAM" circles.pen --errors pipe > out
wait
ln -s linked.csv link
"$PROGRAM" circles.pen --errors link > out
cmp plain.csv piped.csv
cmp plain.csv linked.csv

# The number of cores changes nothing.
STET_CORES=1 "$PROGRAM" circles.pen --errors alone.csv | cmp - out
cmp plain.csv alone.csv

# A table that can't be finished stops every core, and leaves no file.
status=0
(ulimit -f 100; "$PROGRAM" hour.pen --errors large.csv > out 2> error) || status=$?
[ "$status" = 3 ]
expect_text error 'too large'
[ -z "$(ls -A | grep large.csv)" ]
