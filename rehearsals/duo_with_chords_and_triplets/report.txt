Take  Starts at  Beats
   1      1.0 s  1 to 4

Whole piece: beats 1 to 4, 1 take

Player  Follows violin  Follows cello  Hears the others
violin               -  too few notes        70 ms late
cello    too few notes              -           on time

A       B      Shared notes  B follows A more by  Leader
violin  cello             4                    -  not measured
A pair needs 20 shared notes. Those before a gap don't count: see --longest-note.

Leader: unknown, since not every pair could be measured.
Tempo:  100.0 beats a minute (100.0 early in a take, 100.0 late).
Delay:  its effect can't be estimated.

"Follows" is the share of another's lateness that a player adds to their next note:
0 ignores them, and 1 waits for them fully. Each ± is a 99% margin.
Net following is how much the others follow a player, less how much that player follows them.
