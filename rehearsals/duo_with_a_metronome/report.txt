Take  Starts at  Beats
   1     10.0 s  1 to 400

Opening: beats 1 to 48, 1 take

Player  Follows violin  Follows cello  Hears the others
violin               -    0.11 ± 0.44        37 ms late
cello     -0.06 ± 0.46              -        33 ms late

A       B      Shared notes  B follows A more by  Leader
violin  cello            48         -0.18 ± 0.67  too close to call

Leader: nobody clearly leads the whole group.
Tempo:  119.9 beats a minute (119.9 early in a take, 119.9 late).
Delay:  adds 0.00 ± 8.34 ms to each beat. That's no clear slowdown.
The beat is as steady as a metronome's, and delay can't slow that.

Allegro: beats 49 to 400, 1 take

Player  Follows violin  Follows cello  Hears the others
violin               -    0.08 ± 0.15        38 ms late
cello      0.15 ± 0.19              -        32 ms late

A       B      Shared notes  B follows A more by  Leader
violin  cello           351          0.07 ± 0.24  too close to call

Leader: nobody clearly leads the whole group.
Tempo:  120.0 beats a minute (120.0 early in a take, 120.0 late).
Delay:  adds 0.00 ± 1.14 ms to each beat. That's no clear slowdown.
The beat is as steady as a metronome's, and delay can't slow that.

"Follows" is the share of another's lateness that a player adds to their next note:
0 ignores them, and 1 waits for them fully. Each ± is a 99% margin.
Net following is how much the others follow a player, less how much that player follows them.

Passage  Beats      Leader  Tempo      Delay adds
Opening  1 to 48    -       119.9  0.00 ± 8.34 ms
Allegro  49 to 400  -       120.0  0.00 ± 1.14 ms
