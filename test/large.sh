#!/bin/sh
# Runs a line of the greatest length, a billion metres, a long braking table, and the largest numbers
# that are accepted.
set -eu

expect_line() {
  grep -qxF -- "$1" out || { echo "expected '$1', but got: $(tail -n 10 out)"; exit 1; }
}

header=signal,length_m,gradient_permille,speed_kmh

# A million blocks of a kilometre, with one fall. A train that touches the fall needs three blocks
# to stop, so the longest run is 4,380 m, at 40 m/s.
printf 'length_m,200\nspeed_kmh,-20,0\n144,3000,2000\n' > train.csv
awk -v header="$header" 'BEGIN {
  print header
  for (i = 1; i <= 1000000; i++) print "S" i ",1000," (i == 500000 ? -20 : 0) ",144"
}' > line.csv
"$PROGRAM" line.csv train.csv --sighting 8 --overlap 180 > out
expect_line 'Line headway: 118 s'
expect_line 'Limiting block: S500001, which holds signal S499998'
test "$(grep -c '^S[0-9]' out)" = 1000000

# A braking table of a million rows, of which the line needs the last.
awk 'BEGIN {
  print "length_m,200"
  print "speed_kmh,0"
  for (i = 1; i <= 1000000; i++) print i "e-3," i "e-3"
}' > train.csv
printf '%s\nA,1000,0,1000\nB,1000,0,1000\n' "$header" > line.csv
"$PROGRAM" line.csv train.csv --sighting 8 --overlap 180 > out
grep -qF ' 1000 m (1000 km/h, 0' out

# Three billion metres at a metre an hour, and a billion seconds of sighting.
printf 'length_m,1e9\nspeed_kmh,0\n0.001,1\n1e9,1e9\n' > train.csv
printf '%s\nA,5e8,0,0.001\nB,5e8,0,0.001\n' "$header" > line.csv
"$PROGRAM" line.csv train.csv --sighting 1e9 --overlap 1e9 > out
expect_line 'Line headway: 10801000000000 s (provisional)'
expect_line 'Trains an hour: 0 (provisional)'
