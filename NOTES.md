# Notes

## Open questions about the spec
None.

## Rules that must always hold
1. I'm only compared with another player on a beat where we both have a note, in the same take.
2. A rest, mine or anyone's, is never counted as lateness.
3. No interval spans a restart or a marked pause, however many of us play.
4. Nobody is named as a leader unless the difference in following exceeds its uncertainty.
5. I'm judged by what I heard: the other's note, plus the delay from them to me. A delay that
   wasn't given is never guessed.
6. Delay is only blamed for slowing that it causes. With no delay, it's blamed for none.
7. A recording is never refused for its scraps if most of its notes are in longer takes.
8. Nobody is named as leader, and delay isn't blamed, just because we bend the tempo together, play
   with a lilt or have rests.
9. A falling tempo is never blamed on delay, in the Delay line or by `--try` or `--advice`. Delay is
   only blamed for what we add to the group's tempo by waiting for each other.
10. Neither `--try` nor `--advice` changes a line that we'd get without it.
11. The connections' costs add up to the Delay line's figure, but for rounding.
12. Nobody's connections are singled out unless the difference exceeds its uncertainty.
13. A tried figure is withheld if it could be as large as the measured beat or the tried one,
    whichever is shorter.
14. `--summary` changes no line that we'd get without it.
15. Each number in the summary is exactly the one that its passage prints.
16. Delay isn't blamed when a player or a metronome holds us in tempo.
17. The summary names only whom the passage's Leader line names.
18. Plain findings survive. In at least 90 rehearsals in 100, 256 beats show four equals' slowdown,
    and a leader who follows nobody and is followed by 0.4. A waltz shows such a leader too.

## Other rules
- Any gap of more than a beat in a part is treated as holding a rest, since the notes have no
  lengths. `--longest-note` changes that.
- A player is taken to keep their own beat through a gap of up to 16 beats, which blames delay for
  less, and to keep their place among the others through a longer one. Rule 6 rests on that.
- Times that are far out of line are left out. The rest are taken to be what the others heard, so
  rule 6 and the margins need them to be right to about 5 ms.
- A player's own tempo may differ in each take, but keeps its distance from the group's through a
  pause.
- A metronome isn't marked, and is found from how steady the beat is in a take, either within
  one passage or through all of them.
  Delay adds nothing in such a take, but the margin allows for settling in behind the click.
  Short takes beside it are taken to have the click too, unless they show that they don't.
- Restarts aren't marked, and are found from the notes.
- "Its uncertainty" is a 99% margin. A quartet has six pairs, so at 95% about one passage in four
  would name a leader among equals.
- Every margin allows for rubato. The line about bending is only printed where that's found.
- The interval that leads into a marked pause is left out, as well as the one that leaves it, since
  the mark may mean a fermata on that beat or a breath before it.
- A take goes on through a marked pause of any length, if the notes on either side are at most 8
  beats apart in the score.
- An interval belongs to the passage in which it starts.
- A note that arrives after the listener's next one is due isn't compared, since it came too late
  to affect it.
- An interval is out of line if it's off the local tempo by about five of its player's standard
  deviations in the passage, by over 50 ms, and by over 5%. Neither of its notes is then measured or
  compared, even if they really were played like that. They still count in the slowdown's replay.
- Such an interval is kept if it moves toward someone whom its player heard, but not past them, and
  the intervals on both sides of it are in line. That's following, and not a wrong time.
- Under a lilt, an interval is judged against its player's usual one at that place in the bar.
- A strength needs 20 shared notes in the passage, over all its takes. If nearly all of them fall in
  one of the jackknife's blocks, it has no margin, and reads "can't tell".
- Each take of a passage is cut into stretches at its pauses. One is short if nobody has over five
  measured intervals in it. If short ones hold over half of the passage's measured intervals, each
  strength with enough shared notes reads "can't tell". A line directly under the pair table then
  says why, even if there's another reason too.
- A strength with enough shared notes reads "can't tell" if the lateness heard never varies by over
  2 ms in the passage, since rounding alone does that. Under a lilt, that goes for each place in the
  bar by itself.
- A note of up to an eighth of a beat that nobody else shares is taken as a grace note. Its interval
  is fitted together with the one before it.
- A chord counts as its first note, if it's spread over no more than half a beat.
- Beats are matched to a thousandth, so 2.333 and 2.3333 are the same beat, but 2.33 isn't.
- Players' names are matched whatever their case, but recordings' names aren't. Players are listed
  in the order of the delays file.
- A margin is rounded up, and verdicts go by the numbers as they're printed.
- The group has no leader unless every pair that plays in the passage was measured.
- The slowdown counts only the pairs that were measured in both directions. It's an average over all
  the passage's beats, including solos and gaps.
- The tempo, and its thirds, count the measured intervals, those of left-out notes, and each gap of
  up to 16 beats that begins and ends in the passage and touches no pause. A passage with nothing to
  measure has no tempo.
- Its margin reaches down to what delay would add if the unmeasured players followed nobody. If
  it isn't known how strongly one of them is followed, that's taken as 0.5.
- The slowdown counts the players' settling in behind each other only at the start of a take. They're
  taken to stay settled through a pause, and into a new passage.
- Delay's effect "can't be estimated" if no pair was measured, if the figure could be as large as the
  beat, or if it could be below zero by more than twice the longest delay in the delays file. If
  every pair was measured, the report then suggests marking a new passage.
- The report points out a falling tempo if delay slows the group, and the last third of the takes is
  more than 2% slower than the first.
- A `--try` file that lists no delays is refused, as a delays file is.
- A tried figure's "longest delay" is the longest once the changes are made, listed or not.
- A connection's cost isn't withheld as the Delay line's figure can be, since rule 11 needs them all.
  Costs are sorted, and tie, as they're printed.
- When two players' connections are compared, the one between them counts for both. So it's in
  neither the difference nor its margin, which allows for rubato as the Delay line's does.
- A whole beat counts toward "Plays in" once for each take that has it. If a passage begins partway
  through one, it counts in each passage that has a note in it.
