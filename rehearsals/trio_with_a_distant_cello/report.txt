Take  Starts at  Beats
   1     10.0 s  1 to 160

Whole piece: beats 1 to 160, 1 take

Player  Follows violin  Follows viola  Follows cello  Hears the others
violin               -    0.19 ± 0.25    0.33 ± 0.21        40 ms late
viola      0.28 ± 0.42              -    0.35 ± 0.25        42 ms late
cello      0.25 ± 0.28    0.38 ± 0.39              -        44 ms late

A       B      Shared notes  B follows A more by  Leader
violin  viola           159          0.09 ± 0.52  too close to call
violin  cello           159         -0.08 ± 0.36  too close to call
viola   cello           159          0.04 ± 0.39  too close to call

Leader: nobody clearly leads the whole group.
Tempo:  114.4 beats a minute (114.5 early in a take, 114.3 late).
Delay:  adds 27.24 ± 21.64 ms to each beat. That costs about 6.3 beats a minute.

A       B      Round trip  Adds to each beat
viola   cello      120 ms   14.50 ± 12.99 ms
violin  cello      120 ms   11.98 ± 11.20 ms
violin  viola       10 ms     0.76 ± 0.90 ms

Costliest: cello's connections, ahead of viola's by 11.22 ± 10.49 ms.

Timekeeper  Plays in  Worst lateness
violin          100%          120 ms
viola           100%          120 ms
cello           100%          120 ms

Keep time: violin, with everyone else following only them.

"Follows" is the share of another's lateness that a player adds to their next note:
0 ignores them, and 1 waits for them fully. Each ± is a 99% margin.
Net following is how much the others follow a player, less how much that player follows them.
