Take  Starts at  Beats
   1      1.0 s  1 to 128

Whole piece: beats 1 to 128, 1 take

Player  Follows violin  Follows viola  Follows cello  Hears the others
violin               -   -0.06 ± 0.21    0.00 ± 0.39        49 ms late
viola      0.23 ± 0.14              -    0.26 ± 0.37        22 ms late
cello      0.38 ± 0.18    0.12 ± 0.29              -        20 ms late

A       B      Shared notes  B follows A more by  Leader
violin  viola           127          0.29 ± 0.29  too close to call
violin  cello           127          0.39 ± 0.47  too close to call
viola   cello           127         -0.13 ± 0.42  too close to call

Leader: nobody clearly leads the whole group.
Tempo:  118.4 beats a minute (120.1 early in a take, 116.7 late).
Delay:  its effect can't be estimated.
        If the lead or the tempo changes in this passage, mark a new passage there.
Tried:  its effect can't be estimated.

"Follows" is the share of another's lateness that a player adds to their next note:
0 ignores them, and 1 waits for them fully. Each ± is a 99% margin.
Net following is how much the others follow a player, less how much that player follows them.

Passage      Beats     Leader  Tempo  Delay adds
Whole piece  1 to 128  -       118.4           -
