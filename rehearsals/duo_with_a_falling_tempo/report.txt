Take  Starts at  Beats
   1     10.0 s  1 to 96

Whole piece: beats 1 to 96, 1 take

Player  Follows violin  Follows cello  Hears the others
violin               -    0.36 ± 0.27        38 ms late
cello      0.52 ± 0.27              -        32 ms late

A       B      Shared notes  B follows A more by  Leader
violin  cello            95          0.15 ± 0.32  too close to call

Leader: nobody clearly leads the whole group.
Tempo:  110.6 beats a minute (114.3 early in a take, 107.3 late).
Delay:  adds 14.98 ± 8.56 ms to each beat. That costs about 3.1 beats a minute.
        The tempo also keeps falling. That isn't counted here, but it too may come from
        the delay, if the players adopt each slower beat as their own.
Tried:  delay would add 0.00 ± 0.00 ms to each beat. The tempo would be about 113.8.

"Follows" is the share of another's lateness that a player adds to their next note:
0 ignores them, and 1 waits for them fully. Each ± is a 99% margin.
Net following is how much the others follow a player, less how much that player follows them.
