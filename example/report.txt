Take  Starts at  Beats
   1      2.0 s  1 to 70
   2     49.0 s  17 to 192
   3    151.1 s  97 to 192

Theme: beats 1 to 96, 2 takes

Player   Follows violin1  Follows violin2  Follows viola  Follows cello  Hears the others
violin1                -      0.05 ± 0.30   -0.01 ± 0.19    0.02 ± 0.26        74 ms late
violin2      0.57 ± 0.26                -    0.02 ± 0.24   -0.01 ± 0.24        24 ms late
viola        0.49 ± 0.19      0.20 ± 0.22              -    0.01 ± 0.22        11 ms late
cello        0.51 ± 0.25      0.06 ± 0.25   -0.02 ± 0.20              -        11 ms late

A        B        Shared notes  B follows A more by  Leader
violin1  violin2           147          0.52 ± 0.43  violin1
violin1  viola             129          0.50 ± 0.27  violin1
violin1  cello             113          0.49 ± 0.43  violin1
violin2  viola             129          0.17 ± 0.29  too close to call
violin2  cello             113          0.07 ± 0.39  too close to call
viola    cello             101         -0.03 ± 0.22  too close to call

Leader: violin1, ahead of violin2 in net following by 1.77 ± 1.16.
Tempo:  120.1 beats a minute (120.1 early in a take, 119.9 late).
Delay:  adds 3.43 ± 17.81 ms to each beat. That's no clear slowdown.

Chorale: beats 97 to 192, 2 takes

Player   Follows violin1  Follows violin2  Follows viola  Follows cello  Hears the others
violin1                -      0.25 ± 0.28    0.25 ± 0.26    0.17 ± 0.22        31 ms late
violin2      0.09 ± 0.28                -    0.09 ± 0.19    0.20 ± 0.25        31 ms late
viola        0.23 ± 0.26      0.23 ± 0.19              -    0.22 ± 0.25        31 ms late
cello        0.23 ± 0.32      0.17 ± 0.23    0.11 ± 0.28              -        29 ms late

A        B        Shared notes  B follows A more by  Leader
violin1  violin2           190         -0.16 ± 0.34  too close to call
violin1  viola             190         -0.02 ± 0.29  too close to call
violin1  cello             190          0.05 ± 0.39  too close to call
violin2  viola             190          0.14 ± 0.30  too close to call
violin2  cello             190         -0.03 ± 0.39  too close to call
viola    cello             190         -0.11 ± 0.34  too close to call

Leader: nobody clearly leads the whole group.
Tempo:  115.7 beats a minute (115.7 early in a take, 115.7 late).
Delay:  adds 16.69 ± 14.65 ms to each beat. That costs about 3.8 beats a minute.

"Follows" is the share of another's lateness that a player adds to their next note:
0 ignores them, and 1 waits for them fully. Each ± is a 99% margin.
Net following is how much the others follow a player, less how much that player follows them.
