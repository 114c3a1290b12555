Take  Starts at  Beats
   1     10.0 s  1 to 160
   2    210.0 s  1 to 300

Whole piece: beats 1 to 300, 2 takes

Player  Follows violin  Follows cello  Hears the others
violin               -    0.33 ± 0.28        36 ms late
cello      0.34 ± 0.24              -        34 ms late

A       B      Shared notes  B follows A more by  Leader
violin  cello           458          0.01 ± 0.29  too close to call

Leader: nobody clearly leads the whole group.
Tempo:  119.1 beats a minute (119.1 early in a take, 119.1 late).
Delay:  adds 4.03 ± 3.87 ms to each beat. That costs about 1.0 beats a minute.
The beat is as steady as a metronome's in 1 of the 2 takes, and delay can't slow that.

"Follows" is the share of another's lateness that a player adds to their next note:
0 ignores them, and 1 waits for them fully. Each ± is a 99% margin.
Net following is how much the others follow a player, less how much that player follows them.
