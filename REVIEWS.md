# Reviews

## 2027-01-07, at 15f82a1
Five bugs, none of them in `--summary`. All the rehearsals were simulated.

**Tried, with nothing wrong:** a byte order mark, CRLF, decimal commas, bad numbers, a repeated
column or header, every row twice, a file cut short, Unix times, control codes in names, extremes of
`--longest-note`, swing, three against two, and a closing ritardando. 4,000 random rehearsals with
every option gave no panic or NaN. Three hours of sixteenths in 450 passages took 6 seconds.

### Bugs, worst first
For 1 to 3, run [the script below](#the-script), and then `tmp/main notes.csv delays.csv`. Every
delay is 30 ms. The counts are for seeds 1 to 100.

1. **Delay is blamed when everyone plays to a metronome.**
   - Input: `python3 gen.py click 1`. For 600 beats each player corrects toward a click at 120, and
     ignores the others. Jitter is 4 ms and wander 10 ms, which is within README's limits.
   - Right: no slowdown, by rule 6. The notes are exactly the same with no delay.
   - Got: `Tempo:  120.0`, and `adds 7.54 ± 5.63 ms to each beat. That costs about 1.8 beats a
     minute.` With delays of 0, `--try` promises 121.8. Delay is blamed 100 times in 100.
2. **A lilt in the accompaniment makes a leader of one of four equals.**
   - Input: `python3 gen.py waltz 1`. Everyone follows everyone at 0.2 for 600 beats. The lower three
     play the second beat of each bar 30 ms early, as in a Viennese waltz, and violin1 doesn't.
   - Right: no leader, since the following doesn't differ (rules 4 and 8, and README's 99% margins).
     `gen.py plain 1` has the same players without the lilt, and gets none.
   - Got: `Leader: violin1, ahead of violin2 in net following by 1.87 ± 1.66.` The others are said to
     follow violin1 at 0.64 to 0.69, with margins that miss 0.2. It's named 83 times in 100.
3. **Delay is blamed though a cello in whole notes holds the tempo.**
   - Input: `python3 gen.py bass 1`. For 256 beats the cello plays once a bar and follows nobody. The
     others play eighths, and follow it at 0.6 and each other at 0.2. Every time is logged correctly.
   - Right: no clear slowdown. They play 256 beats in 128.1 s, which is 120 a minute, and delay adds
     0.6 ms a beat. NOTES.md says that the margin reaches down to what delay would add if the
     unmeasured players followed nobody.
   - Got: 342 notes left out, `Tempo:  115.0`, and `adds 25.77 ± 22.29 ms to each beat. That costs
     about 6.0 beats a minute.` It then says "The margin allows for one of those players holding the
     others in tempo." Delay is blamed 67 times in 100. With `--longest-note 4`, which README says
     mends such a part, it's 88 times.
4. **With 17 players, an interval spans a stop of a minute.** README allows any size of group.
   - Input: 17 players each play beats 1 to 128 at `beat / 2` seconds, plus 60 from beat 65 on.
   - Right: two takes at 120.0, by rule 3, which is what 16 players get.
   - Got: `1 take`, and `Tempo:  61.7 beats a minute (120.0 early in a take, 120.0 late).`
5. **A time that's wrong by more than a beat is reported as two restarts.** This is minor.
   - Input: the example with its marks, and 0.7 s added to the viola's first row for beat 130.
   - Right: three takes and `Left out 3 notes`, as README's "Wrong times" says, and as 0.45 s gets.
   - Got: five takes, one of them `130 to 130`, and no word of a wrong time. The figures barely move.

### Known gaps, for the owner to decide
README.md or NOTES.md names each of these, but they could mislead someone who only reads the report.
- **Close pauses give a false leader.** Take four equals for 400 beats, with a pause marked on every
  fourth. If one has 2 ms of jitter and the rest 15, that one is named 99 times in 100.
- **So do takes of one phrase.** With 4% rubato in 16-beat takes, the steadier of two equals is named
  8 times in 100.
- **Jitter on a perfectly steady beat gets delay blamed.** With 10 ms of it, and nobody following
  anyone, there's a clear slowdown of about 6 ms a beat 100 times in 100.
- **Slowing that builds up can be denied.** Four equals who keep 5% of each wait lost 46 ms a beat
  to delay over 64 beats. The report said `17.68 ± 18.31 ms`, "no clear slowdown". Its warning about
  a falling tempo needs a clear slowdown, so it wasn't printed. This is SPEC.md's own complaint.
- **One note hides the leader.** A trio's leader is named 100 times in 100. If the cello plays just
  the passage's first beat, as when a phrase ends there, the leader is always "unknown".
- **Rough times hide the leader.** If all are out by up to 20 ms, a true one is named 27 times in 100.
- **A delay of over a beat passes for mixed clocks.** If three players play as they hear the fourth,
  with 220 ms of delay at 300 a minute, the file is refused, though there's only one clock.

### The script
Save it as gen.py. It writes notes.csv and delays.csv.

```python
import random, sys
case, rand = sys.argv[1], random.Random(int(sys.argv[2]))
players = ["violin1", "violin2", "viola", "cello"]
delays, notes = open("delays.csv", "w"), open("notes.csv", "w")
print("from,to,delay_ms", *(f"{a},{b},30" for a in players for b in players if a != b),
      sep="\n", file=delays)
print("player,beat,seconds", file=notes)

def strength(listener, other):
    if case == "click" or (case == "bass" and listener == "cello"): return 0
    return 0.6 if case == "bass" and other == "cello" else 0.2

step, count = (0.5, 513) if case == "bass" else (1, 600)
shift = dict.fromkeys(players, 0)
for beat in (1 + step * i for i in range(count)):
    now = {p: beat / 2 + shift[p] + rand.gauss(0, 0.004) for p in players}
    if case == "bass" and beat % 4 != 1: del now["cello"]
    if case == "waltz" and beat % 3 == 2:
        for p in players[1:]: now[p] -= 0.03
    for p, time in now.items():
        print(f"{p},{beat},{time:.4f}", file=notes)
        shift[p] += sum(strength(p, o) * (now[o] + 0.03 - time) for o in now if o != p)
        shift[p] += rand.gauss(0, 0.01 * step ** 0.5)
        if case == "click": shift[p] += 0.5 * (beat / 2 - time)
```
