Take  Starts at  Beats
   1     10.0 s  1 to 60
   2   1010.0 s  1 to 60
   3   2010.0 s  1 to 60

Whole piece: beats 1 to 60, 3 takes

Player  Follows violin  Follows viola  Follows cello  Hears the others
violin               -    0.25 ± 0.18    0.30 ± 0.38        22 ms late
viola      0.34 ± 0.36              -    0.30 ± 0.29        42 ms late
cello      0.21 ± 0.22    0.24 ± 0.26              -        26 ms late

A       B      Shared notes  B follows A more by  Leader
violin  viola           177          0.09 ± 0.40  too close to call
violin  cello           177         -0.09 ± 0.36  too close to call
viola   cello           177         -0.06 ± 0.38  too close to call

Leader: nobody clearly leads the whole group.
Tempo:  116.8 beats a minute (117.0 early in a take, 116.8 late).
Delay:  adds 16.02 ± 12.07 ms to each beat. That costs about 3.8 beats a minute.

"Follows" is the share of another's lateness that a player adds to their next note:
0 ignores them, and 1 waits for them fully. Each ± is a 99% margin.
Net following is how much the others follow a player, less how much that player follows them.

Passage      Beats    Leader  Tempo        Delay adds
Whole piece  1 to 60  -       116.8  16.02 ± 12.07 ms
