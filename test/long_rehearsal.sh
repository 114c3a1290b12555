#!/bin/sh
# Runs the built program on three hours of sixteenth notes, in 54 takes: about 345,000 notes.
set -eu

awk 'BEGIN {
  print "from,to,delay_ms"
  for (i = 0; i < 4; i++) for (j = 0; j < 4; j++) if (i != j) print "p" i ",p" j ",20"
}' > delays.csv

# Everyone follows p0 by 0.3, and p0 follows each of them by 0.05. So a third of the pull on the
# tempo is theirs, and delay adds 0.3 * 20 / 3 + 0.15 * 20 * 2 / 3 = 4 ms a note, or 16 a beat.
awk 'BEGIN {
  srand(1)
  print "player,beat,seconds"
  for (take = 0; take < 54; take++) {
    for (i = 0; i < 4; i++) time[i] = take * 220
    for (step = 0; step < 1600; step++) {
      for (i = 0; i < 4; i++) {
        printf "p%d,%.2f,%.4f\n", i, 1 + step / 4, time[i]
        coming[i] = time[i] + 0.125 + 0.02 * (rand() - 0.5)
        for (j = 0; j < 4; j++) {
          strength = i == j ? 0 : j == 0 ? 0.3 : i == 0 ? 0.05 : 0
          coming[i] += strength * (time[j] + 0.02 - time[i])
        }
      }
      for (i = 0; i < 4; i++) time[i] = coming[i]
    }
  }
}' > notes.csv

"$PROGRAM" notes.csv delays.csv > report
tail -n 25 report
grep -q '^Whole piece: beats 1 to 400.75, 54 takes$' report
grep -q '^Leader: p0,' report
awk '/^Delay:/ { is_close = $3 > 15 && $3 < 17 } END { exit !is_close }' report

# Half the delay adds half as much, and only p0's connections are followed.
sed 's/,20$/,10/' delays.csv > halved.csv
"$PROGRAM" notes.csv delays.csv --try halved.csv --advice > advised
tail -n 25 advised
sed '/^Tried:/,/^Keep time:/d' advised | cmp - report
grep -q "^Costliest: p0's connections," advised
awk '/^Tried:/ { is_close = $5 > 7.5 && $5 < 8.5 } END { exit !is_close }' advised
awk '/^Delay:/ { left = $3 } /^p. +p. +40 ms/ { left -= $5 } END { exit left > 0.035 || left < -0.035 }' advised

# The summary comes after the same report, and has its numbers.
"$PROGRAM" notes.csv delays.csv --summary > summed
tail -n 2 summed
head -n "$(wc -l < report)" summed | cmp - report
figures=$(awk '/^Tempo:/ { tempo = $2 } /^Delay:/ { print tempo, $3, $4, $5, $6 }' report)
test "$(tail -n 1 summed | tr -s ' ')" = "Whole piece 1 to 400.75 p0 $figures"
