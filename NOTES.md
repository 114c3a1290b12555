# Notes

## Rules that must always hold
1. I'm only compared with another player on a beat where we both have a note, in the same take. A
   rest, mine or anyone's, is never counted as lateness.
2. No interval spans a restart or a marked pause, however many of us play.
3. I'm judged by what I heard: the other's note, plus the delay from them to me. A delay that
   wasn't given is never guessed.
4. Nobody is named as a leader, and nobody's connections are singled out, unless the difference
   exceeds its uncertainty.
5. Delay is only blamed for slowing that it causes, which is what we add to the group's beat by
   waiting for each other. So it's blamed for none when there's no delay, or when a player or a
   metronome holds us in tempo. Nor is a falling tempo ever blamed on it, in the Delay line or by
   `--try` or `--advice`.
6. Nobody is named as leader, and delay isn't blamed, just because we bend the tempo together, play
   with a lilt or have rests.
7. Plain findings survive. In at least 90 rehearsals in 100, 256 beats show four equals' slowdown,
   and a leader who follows nobody and is followed by 0.4. A waltz shows such a leader too.
8. A recording is never refused for its scraps if most of its notes are in longer takes.
9. None of `--try`, `--advice` and `--summary` changes a line that we'd get without it.
10. A tried figure is withheld if it could be as large as the measured beat or the tried one,
    whichever is shorter.
11. The connections' costs add up to the Delay line's figure, but for rounding.
12. The summary has exactly the numbers that each passage prints, and names only whom its Leader
    line names.

## Other rules
### Reading the files
- Players' names are matched whatever their case, but recordings' names aren't. Players are listed
  in the order of the delays file.
- Beats are matched to a thousandth, so 2.333 and 2.3333 are the same beat, but 2.33 isn't.
- A chord counts as its first note, if it's spread over no more than half a beat.
- A delays file that lists no delays is refused, and so is such a `--try` file.

### What's measured
- A take goes on through a marked pause of any length, if the notes on either side are at most 8
  beats apart in the score.
- The interval that leads into a marked pause is left out, as well as the one that leaves it, since
  the mark may mean a fermata on that beat or a breath before it.
- An interval belongs to the passage in which it starts.
- A note that arrives after the listener's next one is due isn't compared, since it came too late
  to affect it.
- An interval is out of line if it's off the local tempo by about five of its player's standard
  deviations in the passage, by over 50 ms, and by over 5%. Under a lilt, it's judged against its
  player's usual one at that place in the bar. Neither of its notes is then measured or compared,
  even if they really were played like that. All other times are taken to be what the others heard.
- Such an interval is only kept as following if it doesn't move past the player who was heard, and
  the intervals on both sides of it are in line.
- A grace note is one of up to an eighth of a beat that nobody else shares. Its interval is fitted
  together with the one before it.
- A player's own tempo keeps its distance from the group's through a pause.

### Strengths and leaders
- A margin is rounded up, and verdicts go by the numbers as they're printed.
- A strength needs 20 shared notes in the passage, over all its takes. With fewer it reads "too few
  notes", whatever else is wrong. If nearly all of them fall in one of the jackknife's blocks, it has
  no margin, and reads "can't tell".
- A stretch between pauses or restarts is short if nobody has over five measured intervals in it. A
  passage is too broken up if short ones hold over half of its measured intervals. The line that says
  so goes directly under the pair table, even if there's another reason for "can't tell" too.
- Under a lilt, the lateness heard has to vary by over 2 ms at some one place in the bar.
- The group has no leader unless every pair that plays in the passage was measured.

### Tempo and delay
- The early and late tempos are from the first and last third of each take, and count the same
  intervals as the tempo does. None counts a gap that touches a pause. A passage with nothing to
  measure has no tempo.
- The tempo counts as falling if the late one is more than 2% slower than the early one.
- The slowdown counts only the pairs that were measured in both directions. It's an average over all
  the passage's beats, including solos and gaps.
- Its margin reaches down to what delay would add if the unmeasured players followed nobody. If
  it isn't known how strongly one of them is followed, that's taken as 0.5.
- The slowdown counts the players' settling in behind each other only at the start of a take. They're
  taken to stay settled through a pause, and into a new passage.
- Under a metronome, the margin allows for settling in behind the click. Short takes beside such a
  take are taken to have the click too, unless they show that they don't.
- Delay's effect "can't be estimated" if no pair was measured, if the figure could be as large as the
  beat, or if it could be below zero by more than twice the longest delay in the delays file. If
  every pair was measured, the report then suggests marking a new passage.

### `--try` and `--advice`
- A tried figure's "longest delay" is the longest once the changes are made, listed or not.
- A connection's cost isn't withheld as the Delay line's figure can be, since rule 11 needs them all.
  Costs are sorted, and tie, as they're printed.
- When two players' connections are compared, the one between them counts for both. So it's in
  neither the difference nor its margin, which allows for rubato as the Delay line's does.
- A whole beat counts toward "Plays in" once for each take that has it. If a passage begins partway
  through one, it counts in each passage that has a note in it.
