# When the Bar Slows

This is a weight room display for a coach who ends a set when the lifter has slowed down. It runs in a terminal, and follows a log of the bar's height from a sensor. It shows how fast each repetition came up, says STOP when one is too much slower than the set's best, and suggests the next weight and its plates. Only the way up is timed, so it works for squats, presses and deadlifts.

## Try it
Save this log as `bar.log`. It has two warm-ups and a work set of squats.

```
warmup 60
0.0, 1.40
1.0, 0.80
1.6, 1.40     # 1.00 m/s
warmup 80
60.0, 1.40
61.0, 0.80
61.75, 1.40   # 0.80 m/s
work 100
120.0, 1.40
121.0, 0.80
122.0, 1.40   # 0.60 m/s
123.0, 0.80
124.25, 1.40  # 0.48 m/s
125.0, 1.40
```

Build the program, and run it in a terminal of at least 80 by 24. The bars and numbers grow with a larger one.

    stet build
    tmp/main bar.log --cap 140

```
Set 3 · work · 100 kg           stop at -20% ╭ Suggested weight ───────────────╮
       ▄▄▄▄▄▄  ▄▄▄▄▄▄  ▄▄▄▄▄▄  ▄▄▄▄▄▄        │105 kg, up 5                     │
       ██▀▀▀▀  ▀▀██▀▀  ██▀▀██  ██▀▀██        │set 3: 100 kg at 0.60 m/s        │
       ██▄▄▄▄    ██    ██  ██  ██▄▄██        │each side: 20×2 2.5              │
       ▀▀▀▀██    ██    ██  ██  ██▀▀▀▀        │                                 │
       ▄▄▄▄██    ██    ██▄▄██  ██            ╰─────────────────────────────────╯
       ▀▀▀▀▀▀    ▀▀    ▀▀▀▀▀▀  ▀▀            ╭ Load and speed ─────────────────╮
         STOP: rep 2 was 20% slower          │1.00│●⠒⠤⠤⣀⣀                      │
                                             │    │      ⠉⠑⠒⠢⠤⢄⣀               │
██████                                       │    │             ⠉⠉⠒⠒⠤⢄⣀⡀       │
██████▁▁▁▁▁▁▁▁▁▁▁▁▁▁▁▁▁▁▁▁▁▁▁▁▁▁▁▁▁▁▁▁▁▁▁▁▁▁ │0.80│                    ⠈⠉⠑⠒⠤⠤⣀●│
██████ ██████                                │ m/s└60 ─────────────────── 80 kg│
██████ ██████                                ╰─────────────────────────────────╯
██████ ██████                                ╭ Sets ───────────────────────────╮
██████ ██████                                │ 1 warm-up    60 kg ×1  1.00     │
██████ ██████                                │ 2 warm-up    80 kg ×1  0.80     │
██████ ██████                                │ 3 work      100 kg ×2  0.60 STOP│
██████ ██████                                │                                 │
 0.60   0.48                                 │                                 │
 best   -20%                                 ╰─────────────────────────────────╯
● live  bar at 1.40 m
l next 100 kg  w work  s stop at 20%  t target 0.50 m/s  c cap 140 kg
tab next lifter  n name lifter  N fix lifter
a accept  space end set  ←→ sets  L fix load  W fix warm-up/work  q quit
```

The last repetition was 20% slower than the one before it, so the set is called. The set's best was faster than the target of 0.50 m/s, so the next weight is 105 kg. Press `q` to quit. To watch a made-up session of about a minute, run `tmp/main --demo`.

## Running a session
1. **Start the sensor's logger on a new log.** It should append a line for each reading, with the time in seconds and the height in meters.
2. **Start the program on that log.** It suggests nothing without a `--cap`, which is the most that it may suggest. Give it your plates too, as in `--plates 20x4,10x2,5x2,2.5x2`. A repetition has to rise 30 cm, which is the *range* (`--range`). `--help` lists every option.
3. **Warm up at two loads or more, at full effort.** Before each set, press `l` and type its load, or have the log say `warmup 60`. A set ends after 20 s of rest (`--rest`), or when you press Space.
4. **Take the first work weight from the panel.** The program fits a line of speed against load through the warm-ups. It suggests the heaviest weight that should still move at the *target* of 0.5 m/s (`--target`), but at most one *jump* of 20 kg (`--jump`) above today's heaviest set. Press `a` to accept it, and `w` to make the next set work. A log line such as `work 100` sets both.
5. **Lift until STOP.** It appears at the first repetition that's 20% (`--stop`) slower than the best before it.
6. **Take the next weight.** It now comes from the latest work set that has a load, finished or not, and warm-ups no longer matter. For each whole *step* of 0.06 m/s that the set's best repetition was above or below the target, the load goes up or down by about 5%. It rises by one jump at most. It's rounded down to the cap and the plates, and there's none if that's less than the bar.
7. **Press `q`.** Nothing is saved, but the sets are printed.

A missed lift or a bounce doesn't steer the weight if it's *short*, which means that it ends 10 cm or more below the *top end*. The top end is where the lifter's repetition just before ended, or else where the bar was lowered from. A short repetition is still counted and judged for STOP, and a short warm-up is still in the line. If the whole work set is short, the panel says `No full lift in set 1.` and suggests nothing.

| Key | What it does |
|-|-|
| `l`, `w` | Set the next set's load, and whether it's a warm-up or work |
| `a` | Accept the suggestion as the next load |
| `s`, `t`, `c` | Set the stop percentage, the target speed and the cap |
| Space | End the set now |
| Tab, `n` | Bring up the next lifter, or name who's up |
| ←, → | Look at earlier sets, whoever lifted them |
| `L`, `W`, `N` | Correct the load, warm-up or work, or the lifter of the set that's shown |
| `q` | Quit |

### Sharing the rack
`--lifters Ana:140,Ben` gives the lifters in turn order, each with an optional cap that replaces `--cap`. The first is up. Tab brings up the next, and `n` or a log line such as `lifter Ben` names one. A new name joins the end of the order.

A set belongs to whoever is up, and changing lifter ends the set under way. If you forget, `N` corrects it. Each lifter has their own next load, warm-up or work, stop percentage, target, cap, suggestion and plot. The keys and the log's loads apply to whoever is up. Sets that nobody was named for belong to `?`.

## What's proved
These rules are about the repetitions as they were measured, and the loads as they were entered. None says that the program can't crash.

- **Repetitions.** Each is timed between two readings of its lift that are at least the range apart, and those are its ends if it has no dropout. The sets hold each repetition that's found just once, in order and as it was last measured.
- **Pauses.** The bar has to come down by the range between two repetitions, unless the log, its clock or its zero starts afresh. A lift that crawls, sticks or pauses is timed as a whole, within the limits below and the rules in NOTES.md.
- **Walk-outs and grip adjustments.** One adds nothing to a lift's time if the readings go 0.8 s without rising in between. Two exceptions look like sticking: the bar rose 10 cm both before and after the standstill, or it stood at least 4.5 cm from both ends of the last lowering and then rose 4.5 cm more.
- **STOP.** A set is called at the first repetition that's slower than an earlier one by the lifter's percentage or more, with no rounding. The banner is up exactly when the set under way has one, unless you've turned to an earlier set, and a new call brings the screen back.
- **Any suggestion** can be loaded evenly from the plates that there are. It's never over the cap of whoever is up, or more than one jump above their heaviest set today. It's the weight that the panel is given to show, and the one that `a` accepts.
- **After a work set,** and given a cap, it's the heaviest loading that the steps, the jump and the cap allow. If the set was a step or more too slow, it's lighter. It's only heavier if a repetition that isn't short was a step or more too fast. If all are short, there's none.
- **Before one,** and given a cap and a line, it's at least as heavy as any loading that the line, the jump and the cap allow. A new day leaves no earlier set among today's, and a set that's been put in an earlier day never returns.
- **Sharing.** Each set belongs to just one lifter, a new repetition goes to whoever is up, and changing lifter ends the set. Correcting a finished set's lifter changes nothing else. At any given time on the log's clock, a lifter's suggestion depends on nobody else's sets or settings, and changing their settings changes nobody else's settings, sets or calls.

## What's only tested
The tests use a simulated lifter, and not a real sensor. There, at 100 readings a second, a measured loss of speed is typically within two points of the true one.

- Reading the log, the options and the keys is only tested, and so is drawing the screen. An hour's log of 3.6 million readings opens in about a second.
- So is finding every full repetition, with its parts, its top end and how far the bar came down before it. That includes shorter or noisy standstills, a change of lifter, and leaving out the sensor's faults.
- So is when a set ends, and that a logger which writes in batches gives the same sets in the end, if it's never silent for the whole rest.
- So is what the suggestion is given: the coach's target and jump, which sets are today's work sets, what `L` and `W` change, the line through the warm-ups, and every loading of the plates. That a weight from the line is light enough to move at the target is only tested too.
- So are names, the turn order, the printed record, and that the keys and the log's loads go to whoever is up.

As it runs, the program checks that readings reach the detector in order of time, and any index or arithmetic that the compiler couldn't prove safe.

## Limits
The ones that a coach will meet soonest come first.

### In any session
- **It isn't for cleans.** The pull and the stand count as two repetitions.
- **A log is for one exercise,** and so is a run. Restarting the program reads the log's old sets again, but forgets Tab and the other keys.
- **Stand still between a lift and any other rise,** for 0.4 s after a slow rise, or a quarter of a second after a brisk one. Otherwise they can be timed together, which can call STOP, as when a deadlift takes up 2 cm of slack and waits only 0.3 s. Noise, or a rise that tails off, can add to the wait, and 0.8 s is enough with up to 3 mm of noise.
- **A brisk unrack of 10 to 14 cm needs a wait of 2 s before a press.**
- **A fast best repetition adds weight even after STOP.** So can a grind that isn't timed, as under "A bar that sticks".
- `a` doesn't make the next set work, and a warm-up doesn't steer.
- The next load lasts overnight and past a bad line, such as `work 90kg`. A log that's read again gives it to sets that have none of their own.
- No rise is refused for being too fast, or for how it began. A dropped bar that bounces by the whole range counts as a repetition, and so does lifting the bar from the floor to a rack. Either may become the set's best, and so call STOP, and a lift to the rack can raise the next weight. A longer `--range` keeps bounces out.
- Steps are counted before the speed is rounded, so 0.559 m/s is no step from 0.50, though it's shown as 0.56.

### With several lifters
- **Change lifter before the next one unracks,** since the sensor can't tell who is under the bar. A lift that may still be stuck is followed to its end, whoever is up. So if the last lift ended 4.5 cm or more short of the top, or had no lowering before it, a rise from there within 20 s can still be timed with it.
- **Change lifter after a deadlift has started down.** The last lifter's lowering then gives no top end. If the change comes sooner, a taller lifter's deadlift can make the next lifter's short, when that's pulled within 10 s.
- `N` keeps the set's load, so correct that with `L`. Nor does it measure the set again.
- A name is 1 to 10 letters or digits. Capitals usually don't matter, but `IŞIL` and `Işıl` are two lifters.
- A first line of `Lifter Ben`, with a capital, passes as a header, so Ben isn't brought up.

### Missed lifts
- A miss that's short of the range isn't seen at all.
- With no top end, a repetition isn't short. So a missed first deadlift still steers, as does a lift that waited over 10 s at the bottom.
- A miss gives the top end of an attempt that's lowered within 10 s of it. So a second miss to the same height steers.

### A bar that sticks
A lift is timed from leaving the bottom to reaching the top, including any pause, and any crawl of 2 cm or more. Under 0.02 m/s counts as standing still. Near either end, sticking looks just like an unrack or a grip adjustment. So the bar only counts as *stuck* if it stands still on its way back up from a lowering, at least 4.5 cm from both ends.

- Sticking within 4.5 cm of either end is ignored, and the rest of the lift has to cover the range.
- With no lowering before it, as in a set's first deadlift or overhead press, a rise of under 10 cm that a standstill cuts off is ignored too. So a first pull that sticks 8 cm short of lockout looks fast, and an ordinary second one can get STOP. The same goes once the bar has stood still for over 10 s. A crawl is still timed.
- The lowering is the last unbroken drop of 15 cm or more, so a pause on the way down can hide sticking in the part that it cuts off.
- A lift that sinks 10 cm, or half of what it had risen, is over. So a squat that rises 35 cm, sinks 11 cm and grinds up shows the speed of its first part, and gets no STOP.
- An adjustment that lifts the bar 4.5 cm off the bottom and holds it there is taken for sticking. So is one that raises it that much after a lift that ended 4.5 cm short of the top.

### The log and the day
- Only today's sets reach the suggestion and the plot, and "today" is the last 6 hours on the log's clock. That keeps yesterday evening out of this morning, and also the morning out of the evening.
- If your logger restarts its clock, give it a new log each day. A new day begins when the log is emptied or replaced, and its first reading is earlier than the old log's last. A clock that restarts within one log doesn't begin one. Sets that were still today's stay so, and so do those that only the very last reading made old.
- Don't edit the log while it's followed, but correct a set with the keys. If its length changes, it's read again as a new day, and every set is listed twice. Any other edit usually goes unnoticed.
- Have the logger write each line at once, or the call comes late. Readings are taken to the nearest millisecond and millimeter.
- A long path can hide why the log can't be read.
- There's no warning if times never advance, or if lines end in a carriage return alone.

### A sensor that fails
Wrong readings and bad lines are left out, and counted on the screen. If they hide either end of a lift for over a quarter of a second, only the part that was seen is timed. An end is hidden if less than 2 cm of the lift is seen beyond the dropout. Each of these limits can make or hide a STOP, and change the next weight:

- A shorter dropout is timed with the lift, and so is one in its middle. Bad lines that last from the middle of one lift to the middle of the next make one slow lift of the two.
- Lines that are simply missing look like a slow logger, so their time counts too.
- The part that was seen may be faster or slower than the whole. If it's short of the range, the lift is lost. If the bar is on its way down before it's seen again, the lift may be short.
- Wrong readings that last for a second end the set.
- Two wrong readings in a row, under 10 m/s, aren't noticed, and can make a repetition. Nor is a dropout to zero with the bar on the floor, at 50 readings a second or fewer.
- A log's first reading is only left out if the bar would have had to move at over 2 m/s to reach the next, with 5 cm allowed for noise. A wrong one that's nearer passes for the start of a lift, as a zero 90 cm below the bar does at two readings a second. For a second after one is left out, any such jump starts the log afresh.

### A clock that fails
If the time goes back and runs on from there, with readings that aren't repeats, the later times are moved up to follow on at the logger's pace. One wrong time, and readings that are sent again, are only left out.

- One time that jumps forward makes the readings after it look wrong. That can lose or mistime a lift, and splits the set if it jumps by a second.
- A clock that's set back makes a lift look fast if that never shows as time going back. It can too if the readings look like repeats, because the bar stood perfectly still. If the logger's pace is uneven, the lift's time can be out by that much, and going back by up to two readings can pass for one wrong time.
- Going back by 2 s or more is a restart, unless a lift is 2 cm up and goes straight on rising. So is going back by a second or more with what look like repeats. A restart ends the set, and hides the bar for a second.
- Readings that are sent again for a second or more are a restart too, and their lifts can count twice.
