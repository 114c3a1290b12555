Take  Starts at  Beats
   1     10.0 s  1 to 200

Whole piece: beats 1 to 200, 1 take

Player  Follows violin  Follows cello  Hears the others
violin               -   -0.04 ± 0.19        71 ms late
cello      0.51 ± 0.25              -        1 ms early

A       B      Shared notes  B follows A more by  Leader
violin  cello           199          0.55 ± 0.35  violin

Leader: violin, ahead of cello in net following by 1.09 ± 0.70.
Tempo:  120.1 beats a minute (119.8 early in a take, 120.3 late).
Delay:  adds -2.67 ± 13.87 ms to each beat. That's no clear slowdown.
The margins are wider because the players bend the tempo together.

"Follows" is the share of another's lateness that a player adds to their next note:
0 ignores them, and 1 waits for them fully. Each ± is a 99% margin.
Net following is how much the others follow a player, less how much that player follows them.
