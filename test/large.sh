#!/bin/sh
# Runs a line of the greatest length, a billion metres, a long braking table, and the largest numbers
# that are accepted.
set -eu

expect_line() {
  grep -qxF -- "$1" out || { echo "expected '$1', but got: $(tail -n 10 out)"; exit 1; }
}

header=signal,length_m,gradient_permille,speed_kmh

# A million blocks of a kilometre, with one fall. A train that touches the fall needs three blocks
# to stop, so the longest run is 4,380 m, at 40 m/s.
printf 'length_m,200\nspeed_kmh,-20,0\n144,3000,2000\n' > train.csv
awk -v header="$header" 'BEGIN {
  print header
  for (i = 1; i <= 1000000; i++) print "S" i ",1000," (i == 500000 ? -20 : 0) ",144"
}' > line.csv
"$PROGRAM" line.csv train.csv --sighting 8 --overlap 180 > out
expect_line 'Line headway: 118 s'
expect_line 'Limiting block: S500001, which holds signal S499998'
test "$(grep -c '^S[0-9]' out)" = 1000000

# The same line with an overlap at every signal. The one of 3 km reaches past the next block's, and
# makes a run of 6,200 m.
awk -v header="$header,overlap_m" 'BEGIN {
  print header
  for (i = 1; i <= 1000000; i++) print "S" i ",1000,0,144," (i == 500000 ? 3000 : i % 200)
}' > line.csv
"$PROGRAM" line.csv train.csv --sighting 8 --overlap 180 > out
expect_line 'Line headway: 163 s'
expect_line 'Limiting block: S499999, which holds signal S499997'
test "$(grep -c '‰) *S499999 ' out)" = 3

# A million blocks, of which only the last is under 10 m, in a file with no last line break.
awk -v header="$header" 'BEGIN {
  print header
  for (i = 1; i < 1000000; i++) print "S" i ",1000,0,144"
  printf "S1000000,1.000,0,144"
}' > line.csv
"$PROGRAM" line.csv train.csv --sighting 8 --overlap 180 > out
expect_line "Check: the line's file doesn't end in a line break, and may be cut short."
expect_line 'Check: block S1000000 is only 1 m long.'

# A braking table of a million rows, of which the line needs the last.
awk 'BEGIN {
  print "length_m,200"
  print "speed_kmh,0"
  for (i = 1; i <= 1000000; i++) print i "e-3," i "e-3"
}' > train.csv
printf '%s\nA,1000,0,1000\nB,1000,0,1000\n' "$header" > line.csv
"$PROGRAM" line.csv train.csv --sighting 8 --overlap 180 > out
grep -qF ' 1000 m (1000 km/h, 0' out

# Three billion metres at a metre an hour, and a billion seconds of sighting.
printf 'length_m,1e9\nspeed_kmh,0\n0.001,1\n1e9,1e9\n' > train.csv
printf '%s\nA,5e8,0,0.001\nB,5e8,0,0.001\n' "$header" > line.csv
"$PROGRAM" line.csv train.csv --sighting 1e9 --overlap 1e9 > out
expect_line 'Line headway: 10801000000000 s (provisional)'
expect_line 'Trains an hour: 0 (provisional)'

# The same with rates, which add nothing at one steady speed.
rates='--acceleration 0.01 --deceleration 0.01'
"$PROGRAM" line.csv train.csv --sighting 1e9 --overlap 1e9 $rates > out
expect_line 'Line headway: 10801000000000 s (provisional)'

# The longest overlap at the second signal outlasts the last block, and makes a run of 2.5 billion.
printf '%s,overlap_m\nA,5e8,0,0.001,\nB,5e8,0,0.001,1e9\n' "$header" > line.csv
"$PROGRAM" line.csv train.csv --sighting 1e9 --overlap 0 $rates > out
expect_line 'Line headway: 9001000000000 s (provisional)'
expect_line 'Limiting block: A, which holds signal A'

# Three billion metres at 1,000 km/h take 10,800,000 s. Stopping from that speed loses 13,888.9 s,
# and so does reaching it again. A second call a millimetre on takes 0.6 s more.
stations_header=station,signal,distance_m,dwell_s
printf 'length_m,1e9\nspeed_kmh,0\n1000,1\n' > train.csv
printf '%s\nA,5e8,0,1000\nB,5e8,0,1000\n' "$header" > line.csv
printf '%s\nP,A,5e8,3600\nQ,B,0.001,3600\n' "$stations_header" > stations.csv
"$PROGRAM" line.csv train.csv --sighting 1e9 --overlap 1e9 $rates --stations stations.csv > out
expect_line 'Line headway: 1010834979 s (provisional)'

# A million blocks with a call in each. From rest to rest, a kilometre takes 632.5 s, so a run of
# two blocks is twice that and two dwells. Every signal but the last has such a run.
printf 'length_m,1\nspeed_kmh,0\n1000,1000\n' > train.csv
awk -v header="$header" 'BEGIN {
  print header
  for (i = 1; i <= 1000000; i++) print "S" i ",1000,0,1000"
}' > line.csv
awk -v header="$stations_header" 'BEGIN {
  print header
  for (i = 1; i <= 1000000; i++) print "P" i ",S" i ",500,30"
}' > stations.csv
"$PROGRAM" line.csv train.csv --sighting 8 --overlap 0 $rates --stations stations.csv > out
expect_line 'Line headway: 1334 s (provisional)'
test "$(grep -c ' 1334 s  longest' out)" = 999999
