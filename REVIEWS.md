# Reviews
Each review describes the program as it was then.

**Still open:** bugs 5, 7 and 8, and the known gaps that aren't named below.

**Fixed since:** bugs 1 to 4, 6 and 9, and the gaps on close pauses, jitter on a steady beat and a
dotted rhythm's tempo. README.md gives the limits of those fixes.

## 2027-01-07, at 15f82a1
Five bugs, none of them in `--summary`. All the rehearsals were simulated.

**Tried, with nothing wrong:** a byte order mark, CRLF, decimal commas, bad numbers, a repeated
column or header, every row twice, a file cut short, Unix times, control codes in names, extremes of
`--longest-note`, swing, three against two, and a closing ritardando. 4,000 random rehearsals with
every option gave no panic or NaN. Three hours of sixteenths in 450 passages took 6 seconds.

### Bugs, worst first
For 1 to 3, run [the script below](#the-script), and then `tmp/main notes.csv delays.csv`. Every
delay is 30 ms. The counts are for seeds 1 to 100.

1. **Delay is blamed when everyone plays to a metronome.**
   - Input: `python3 gen.py click 1`. For 600 beats each player corrects toward a click at 120, and
     ignores the others. Jitter is 4 ms and wander 10 ms, which is within README's limits.
   - Right: no slowdown, by rule 6. The notes are exactly the same with no delay.
   - Got: `Tempo:  120.0`, and `adds 7.54 ± 5.63 ms to each beat. That costs about 1.8 beats a
     minute.` With delays of 0, `--try` promises 121.8. Delay is blamed 100 times in 100.
2. **A lilt in the accompaniment makes a leader of one of four equals.**
   - Input: `python3 gen.py waltz 1`. Everyone follows everyone at 0.2 for 600 beats. The lower three
     play the second beat of each bar 30 ms early, as in a Viennese waltz, and violin1 doesn't.
   - Right: no leader, since the following doesn't differ (rules 4 and 8, and README's 99% margins).
     `gen.py plain 1` has the same players without the lilt, and gets none.
   - Got: `Leader: violin1, ahead of violin2 in net following by 1.87 ± 1.66.` The others are said to
     follow violin1 at 0.64 to 0.69, with margins that miss 0.2. It's named 83 times in 100.
3. **Delay is blamed though a cello in whole notes holds the tempo.**
   - Input: `python3 gen.py bass 1`. For 256 beats the cello plays once a bar and follows nobody. The
     others play eighths, and follow it at 0.6 and each other at 0.2. Every time is logged correctly.
   - Right: no clear slowdown. They play 256 beats in 128.1 s, which is 120 a minute, and delay adds
     0.6 ms a beat. NOTES.md says that the margin reaches down to what delay would add if the
     unmeasured players followed nobody.
   - Got: 342 notes left out, `Tempo:  115.0`, and `adds 25.77 ± 22.29 ms to each beat. That costs
     about 6.0 beats a minute.` It then says "The margin allows for one of those players holding the
     others in tempo." Delay is blamed 67 times in 100. With `--longest-note 4`, which README says
     mends such a part, it's 88 times.
4. **With 17 players, an interval spans a stop of a minute.** README allows any size of group.
   - Input: 17 players each play beats 1 to 128 at `beat / 2` seconds, plus 60 from beat 65 on.
   - Right: two takes at 120.0, by rule 3, which is what 16 players get.
   - Got: `1 take`, and `Tempo:  61.7 beats a minute (120.0 early in a take, 120.0 late).`
5. **A time that's wrong by more than a beat is reported as two restarts.** This is minor.
   - Input: the example with its marks, and 0.7 s added to the viola's first row for beat 130.
   - Right: three takes and `Left out 3 notes`, as README's "Wrong times" says, and as 0.45 s gets.
   - Got: five takes, one of them `130 to 130`, and no word of a wrong time. The figures barely move.

### Known gaps, for the owner to decide
README.md or NOTES.md names each of these, but they could mislead someone who only reads the report.
- **Close pauses give a false leader.** Take four equals for 400 beats, with a pause marked on every
  fourth. If one has 2 ms of jitter and the rest 15, that one is named 99 times in 100.
- **So do takes of one phrase.** With 4% rubato in 16-beat takes, the steadier of two equals is named
  8 times in 100.
- **Jitter on a perfectly steady beat gets delay blamed.** With 10 ms of it, and nobody following
  anyone, there's a clear slowdown of about 6 ms a beat 100 times in 100.
- **Slowing that builds up can be denied.** Four equals who keep 5% of each wait lost 46 ms a beat
  to delay over 64 beats. The report said `17.68 ± 18.31 ms`, "no clear slowdown". Its warning about
  a falling tempo needs a clear slowdown, so it wasn't printed. This is SPEC.md's own complaint.
- **One note hides the leader.** A trio's leader is named 100 times in 100. If the cello plays just
  the passage's first beat, as when a phrase ends there, the leader is always "unknown".
- **Rough times hide the leader.** If all are out by up to 20 ms, a true one is named 27 times in 100.
- **A delay of over a beat passes for mixed clocks.** If three players play as they hear the fourth,
  with 220 ms of delay at 300 a minute, the file is refused, though there's only one clock.

### The script
Save it as gen.py. It writes notes.csv and delays.csv.

```python
import random, sys
case, rand = sys.argv[1], random.Random(int(sys.argv[2]))
players = ["violin1", "violin2", "viola", "cello"]
delays, notes = open("delays.csv", "w"), open("notes.csv", "w")
print("from,to,delay_ms", *(f"{a},{b},30" for a in players for b in players if a != b),
      sep="\n", file=delays)
print("player,beat,seconds", file=notes)

def strength(listener, other):
    if case == "click" or (case == "bass" and listener == "cello"): return 0
    return 0.6 if case == "bass" and other == "cello" else 0.2

step, count = (0.5, 513) if case == "bass" else (1, 600)
shift = dict.fromkeys(players, 0)
for beat in (1 + step * i for i in range(count)):
    now = {p: beat / 2 + shift[p] + rand.gauss(0, 0.004) for p in players}
    if case == "bass" and beat % 4 != 1: del now["cello"]
    if case == "waltz" and beat % 3 == 2:
        for p in players[1:]: now[p] -= 0.03
    for p, time in now.items():
        print(f"{p},{beat},{time:.4f}", file=notes)
        shift[p] += sum(strength(p, o) * (now[o] + 0.03 - time) for o in now if o != p)
        shift[p] += rand.gauss(0, 0.01 * step ** 0.5)
        if case == "click": shift[p] += 0.5 * (beat / 2 - time)
```

## 2027-01-08, at ea977d8
Four more bugs, all in the Delay line. The code hasn't changed since the review above, so its five
are still open. All the rehearsals were simulated.

**Tried, with nothing wrong:** odd marks files (unclosed quotes, commas, wide or non-UTF-8 names, a
repeated pause, a passage that's never played), files through a pipe or a link, swapped files, and a
full disk. Also a slow take among fast ones, a take for the violins alone, an adagio that runs into
a presto, and following of up to 0.4. A miscounted entry, or a trill that's logged all on one beat,
can add false takes, but the leader is still found.

### Bugs, worst first
Run [the second script](#the-second-script), and then `tmp/main notes.csv delays.csv`. Jitter is 4 ms,
wander is 10 ms, and delays are 30 ms unless given. The counts are for seeds 1 to 100. What delay
really adds comes from playing the same seed with no delay.

6. **Delay is cleared if the players' own tempos vary a little from take to take.**
   - Input: `python3 gen2.py own 1 2`. Four equals at 0.2 play six takes of 128 beats. For each take,
     each player's own tempo is drawn around 120, with a standard deviation of 2%.
   - Right: a clear slowdown of 18 ms a beat, and no leader. They play at 115.7, and at 119.8 with no
     delay. README says that the fit "allows for a tempo that differs or drifts in each take".
   - Got: `adds -7.12 ± 5.78 ms to each beat. That's no clear slowdown.`, and `Leader: cello`, with no
     warning. The margin misses the truth 99 times in 100, the slowdown is clear 10 times, and a
     leader is named 4 times. At 1% (`own 1 1`) the margin misses 35 times, and at 0% never.
7. **In fast notes with one distant player, delay is said to speed the group up.**
   - Input: `python3 gen2.py far 1 78`. Four equals at 0.1 play sixteenths, with 78 ms to and from the
     cello and 15 elsewhere. As in NOTES.md, nobody responds to a note that arrives after their next
     is due, which is in 125 ms. Only some of the cello's notes arrive in time.
   - Right: about 25 ms a beat, or no figure. They play at 114.2, and at 120.0 with no delay.
   - Got: `adds -54.75 ± 34.12 ms to each beat. That's no clear slowdown.` Every pair is measured, and
     each of the others is named as leading the cello. They're said to "bend the tempo together",
     though there's no rubato. The margin misses 100 times in 100.
   - It takes a narrow range of delays. At 75 ms the slowdown is never clear either, but at 70 it is
     99 times. The report is also right at 78 if the players respond up to 137.5 ms late.
8. **A rest in the next passage halves this passage's figure.**
   - Input: `python3 gen2.py rest 1 15`, with `--marks marks.csv`. Four equals at 0.2 all play every
     beat of passage A, 1 to 16, in 30 takes. The cello then rests for the first 15 beats of B.
   - Right: for A, a margin that covers 18 ms a beat. They play it at 115.9, and at 120.0 with no
     delay. NOTES.md says that the figure is an average over the passage's beats, and none is a rest.
   - Got: `adds 6.61 ± 4.95 ms to each beat. That costs about 1.5 beats a minute.` The margin misses
     100 times in 100. With no rest (`rest 1 0`) it's `13.11 ± 10.08`, and with a rest of 16 beats
     `12.81 ± 9.59`. Those each miss once.
9. **A leader's grace notes get delay blamed.**
   - Input: `python3 gen2.py grace 1 62.5`. For 600 beats violin1 follows nobody, and the others follow
     it at 0.5. Before every fourth beat it adds a grace note, an eighth of a beat early in the score,
     and 62.5 ms before its main note, give or take 4.
   - Right: no slowdown, by rule 6. They play at 119.9 with or without delay.
   - Got: `adds 8.70 ± 4.76 ms to each beat. That costs about 2.1 beats a minute.` Delay is blamed 33
     times in 100, and never without the grace notes (`grace 1 0`).

### More known gaps, for the owner to decide
- **A dotted rhythm gives a wrong tempo.** The tempo is that of the measured intervals, which in
  dotted quarters and eighths are just the eighths. If those start 20 ms late (`dotted 1 20`), a
  group at 120 is told `130.6`, with no warning. `--longest-note 2` gives 120.1.
- **Two recordings can pass for one clean take.** Take two runs of 96 beats at 120, each timed from
  its own start, with no `recording` column. The report lists a single take 67 times in 100, and
  doesn't say that half the notes went unused. README's advice is to check that list.
- **An oom-pah accompaniment hides the leader.** If the cello has the beats and the inner parts the
  offbeats, they share no note. The leader is then always "unknown", though violin1 leads all three,
  and the report points to `--longest-note`, which can't help.
- **`--advice` is slow for a large group.** For 1,000 beats, 24 players take 41 seconds and 32 take
  130. Without it they take under 2.

### The second script
Save it as gen2.py. Its arguments are a case, a seed and an amount. It writes notes.csv, delays.csv
and marks.csv.

```python
import random, sys
case, rand, x = sys.argv[1], random.Random(int(sys.argv[2])), float(sys.argv[3])
players = ["violin1", "violin2", "viola", "cello"]
takes, beats, step = {"own": (6, 128, 1), "far": (1, 512, 0.25), "rest": (30, 48, 1),
                      "grace": (1, 600, 1), "dotted": (1, 400, 0.5)}[case]

def delay(a, b):
    return 30 if case != "far" else x if "cello" in (a, b) else 15

def strength(listener, other):
    if case in ("grace", "dotted"):
        return 0 if listener == "violin1" else 0.5 if other == "violin1" else 0.1
    return 0.1 if case == "far" else 0.2

delays, notes, marks = (open(f"{name}.csv", "w") for name in ("delays", "notes", "marks"))
print("from,to,delay_ms", *(f"{a},{b},{delay(a, b)}" for a in players for b in players if a != b),
      sep="\n", file=delays)
print("beat,mark,name\n1,passage,A\n17,passage,B", file=marks)
print("player,beat,seconds", file=notes)
for take in range(takes):
    due = dict.fromkeys(players, 10 + 100 * take)
    pace = {p: 0.5 * rand.gauss(1, x / 100 if case == "own" else 0) for p in players}
    for beat in (1 + step * i for i in range(int(beats / step))):
        now = {p: due[p] + rand.gauss(0, 0.004) for p in players}
        if case == "dotted" and beat % 2 not in (1, 0.5): now = {}
        if case == "rest" and 16 < beat <= 16 + x: del now["cello"]
        for p, time in now.items():
            late = x / 1000 if case == "dotted" and beat % 1 else 0
            print(f"{p},{beat},{time + late:.4f}", file=notes)
            if case == "grace" and p == "violin1" and beat % 4 == 0:
                early = rand.gauss(x / 1000, 0.004)
                if x: print(f"{p},{beat - 0.125},{time - early:.4f}", file=notes)
            heard = {o: now[o] + delay(o, p) / 1000 - time for o in now if o != p}
            due[p] += sum(strength(p, o) * by for o, by in heard.items() if by < step * pace[p])
        for p in players: due[p] += step * pace[p] + rand.gauss(0, 0.01 * step ** 0.5)
        if case == "rest" and "cello" not in now: due["cello"] = due["viola"]
```
