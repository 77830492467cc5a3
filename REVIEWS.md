# Reviews

## 2027-01-09, of commit 902e5de
I ran the built program on a terminal, writing its log as it watched. Every run below has `--cap 200`. "100 kg at 0.62" is one squat that's lowered 62 cm in 1 s and rises in 1 s.

I tried inputs from each of the ticket's eight cases, the edges of a step, the jump, the cap, the bar, the plates and the 6 hours, odd targets, wide names, keys pressed twice, corrections, Ctrl-C, and resizing from 1 by 1 to 300 by 100. I cut the log short, emptied it, and replaced it with a copy, a link and a pipe. In 450 simulated sets of squats, pulls and presses, at 10 to 1,000 readings a second with up to 3 mm of noise, every count was right. There was no panic.

### Bugs
**1. A new log brings back yesterday's work set, which then steers today's weight.** README.md says "if your logger restarts its clock, give it a new log each day". Leave the display running on this log, whose last reading is a day later:

    work 100
    0 1.4
    1 0.78
    2 1.4
    3 1.4
    86400 1.4

The panel rightly says `Warm up at two different loads first.` Now rename the log, and write a new one in its place:

    warmup 40
    0 1.4
    1 0.7
    2 1.4
    3 1.4
    warmup 60
    4 0.9
    5 1.4
    6 1.4

- Right answer: `60 kg at about 0.50 m/s`, which is what a fresh run on the new log gives. There's no work set today, and NOTES.md says that sets from over 6 hours ago are left out of the suggestion. The program had already seen that set grow too old.
- What it did: `110 kg, up 10`, over `set 1: 100 kg at 0.62 m/s`, and `a` accepts 110 kg. That's 50 kg over what today's warm-ups allow, nothing says that the set is old, and more warm-ups don't change it.
- It also happens, for less long, with a clock that never restarts. Empty the first log, and the panel goes back to `110 kg, up 10` until the next reading arrives.

### For the owner to decide
I saw each of these. They follow the ticket, or a limit in README.md or NOTES.md, so I don't count them as bugs. But one set now decides the next weight, so each can give a lifter too much, with no warning.

1. **Should a missed lift count against the weight?** A 100 kg squat that's lowered 60 cm, rises 35 cm in 0.55 s, stalls and sinks to the pins is a repetition at 0.64, and gives `110 kg, up 10`. So does one that sinks 11 cm from there and takes 3 s to grind up. A miss that's short of the range isn't seen, so after failing at 110 kg the panel still says `110 kg, up 10`.
2. **Should something that wasn't a lift be able to steer?** Work of 100 kg at 0.35 gives `90 kg, down 10`. That becomes `120 kg, up 20` if the bar is later lifted from the floor to the rack, if a dropped deadlift bounces 31 cm, or if two readings in a row are 50 cm out at 10 a second (`set 1: 100 kg at 5.00 m/s`). No key removes a repetition. `W` takes the whole set out of the steering.
3. **Should `N` also ask for the load?** Ana works at 140 kg and Ben at 60 kg. Ben does 60 kg at 0.56 while Ana is up, and the coach corrects it with `N`. The set keeps Ana's load, so Ben is offered `147.5 kg, up 7.5` until `L` is used too.
4. **Should a new run start from the log's old sets?** Squat 140 kg at 0.50, and then warm up for another exercise at 40 and 60 kg in the same log: it's `140 kg, same again`. README.md says that a run is for one exercise, but not that a log is. And a restart forgets Tab, so with `--lifters Ana,Ben`, Ana, who lifted 60 kg, is offered Ben's 140 kg.
5. **Should the next load and kind last overnight, or past a bad line?** If yesterday ended on `work 100`, this morning's empty bar at 1.00 is work at 100 kg, and gives `120 kg, up 20` through all later warm-ups. After 100 kg at 0.35, the line `work 90kg` is reported as bad, and 90 kg at 0.56 then gives `105 kg, up 5`.
6. **Should `a` make the next set a work set?** After a warm-up, or after `W`, it's still a warm-up, and doesn't steer. Do work of 100 kg at 0.50 and a light warm-up, press `a`, and grind 100 kg at 0.35: it's still `100 kg, same again`.
7. **Should a clock that restarts within one log begin a new day?** It doesn't, so the two days of bug 1 in one log also give `110 kg, up 10`.
8. **Should a log that's read again give its sets today's next load?** Type 100 kg as work, lift it at 0.62, accept 110 kg, and cut the log's last line short. The set is listed again as 110 kg, and gives `120 kg, up 10`.
9. **Should a set that got STOP lead to more weight?** 100 kg at 0.62, 0.40 and 0.31 is called, and gives `110 kg, up 10`, since only the best counts.

The two open questions in NOTES.md behave as it says. Both can only make the weight lighter, or withhold it.

### What's called proved
I read each rule in README.md against its claims. In a scratch copy, all 123 claims still proved with these slips in place, so README.md now says that these are only tested:
- The suggestion was worked out with a target of 0.2 m/s and a jump of 100 kg, and not the coach's.
- The suggestion from the warm-ups ignored the target, and went straight to the jump or the cap.

## 2027-01-09, a second review, of commit 09390bc
The code is the same as in the review above, so its bug is still open. I looked where that one didn't, mostly at a sensor or a clock that fails during a lift. Every run is of the built program on a terminal, with `--cap 200`. In the short logs, `;` stands for a line break.

I moved dropouts of 0.1 to 0.9 s across a squat, stepped the clock both ways, and sent readings twice. I tried other line endings, encodings and separators, coarse times, odd typed numbers, pasting, names that look alike, signals, and redirecting the output. These held:
- 400 random logs with sticking and sagging printed the same sets when they were written in batches, cut while the bar rose, as when they were read whole.
- 1,080 simulated sets with heights to the centimeter or millimeter, and up to 10 mm of noise, all had the right count. Eight had a false STOP, all at 10 readings a second with coarse, noisy heights.
- With 20,000 sets, or a rack of both kilogram and pound plates, keys still answer at once. There was no panic.

### Bugs
README.md says that lone spikes and dropouts are ignored, and lists the three faults of a sensor that get through. Bugs 1 to 3 aren't among them, and each breaks rule 4 of NOTES.md.

**1. A dropout over either end of a lift is timed as lifting, which makes a false STOP or hides a true one.** Here are two equal squats, and the sensor reads zero for 0.4 s, from just before the top of the second:

    work 100; 0 1.4; 1 0.8; 2 1.4; 3 1.4; 4 0.8; 4.9 1.34; 4.91 0; 5.3 0; 5.31 1.4; 6 1.4

- Right answer: no STOP. All that was seen of both squats moved at 0.60 m/s, and the program knew that the zeros were wrong.
- What it did: `STOP: rep 2 was 23% slower`, with that squat at 0.46, and STOP is in the printed record. The only hint is a dim count of glitches. It's the same at 100 readings a second, and if those readings are `nan` or missing. If they're missing, there's no hint at all.
- Take squats at 0.60, 0.46 and 0.44, which should be called at the second. With that dropout over the top of the first, they show as 0.46, 0.46 and 0.44, and **the set is never called**.
- A single at 0.50 with that dropout gives `95 kg, down 5`, in place of `100 kg, same again`.
- With equal squats, no dropout of 0.3 s or less made a STOP. One of 0.5 s did at 3 of 32 places, and one of 0.9 s at 9.

**2. A clock that's set back during a lift makes it look fast, which calls the set and adds weight.** Log `work 100` and three squats of 50 cm at 100 readings a second, each lowered in 1 s, rising steadily in 1 s, and standing for 1 s. Take 0.3 s off every time after 1.50, as when the logger's computer corrects its clock.

- Right answer: no STOP, and `100 kg, same again`, as without the step. Every squat moved at 0.50 m/s, and the program saw the time go back, since it counted 30 glitches.
- What it did: the first squat is 0.71, so it's `STOP: rep 2 was 30% slower` and **`115 kg, up 15`**. A step of 0.2 s is enough for the STOP, and 0.5 s gives `120 kg, up 20`.

**3. One wrong reading can be a repetition, if it's the log's first.** This sensor gives 10 readings a second, and reads zero once as it starts, with the bar on a bench's hooks:

    work 100; 0 0; 0.1 0.9; 0.2 0.9; 2 0.9; 3 0.4; 4 0.9; 5 0.9

- Right answer: one press at 0.50, and `100 kg, same again`. README.md says that it takes two wrong readings, or a bar on the floor.
- What it did: two repetitions, the first at 9.00 m/s, then `STOP: rep 2 was 94% slower` and **`120 kg, up 20`**. At 20 and 100 readings a second, a zero before a bar at 1 m was left out.

**4. A Turkish name in capitals is another lifter, without that lifter's cap.** Run with `--lifters Işıl:100`, and log `lifter IŞIL` and work of 100 kg at 0.62.

- Right answer: the set is Işıl's, and it's `100 kg, same again`, as it is for `José` and `JOSÉ`. NOTES.md says that names in any script are the same if they differ only in capitals.
- What it did: it added a lifter `IŞIL`, and offered `110 kg, up 10`, which is over her cap. `İpek` and `ipek` are two lifters as well.

**5. A long path hides why the log can't be read.** At 80 columns, give it a missing log whose path has 63 characters.

- Right answer: the reason is on the screen, as NOTES.md says. For `bar.log` it's `no such file or folder`.
- What it did: `waiting for`, the path and `…`, with no reason.

### For the owner to decide
I saw each of these. They follow README.md or NOTES.md, or neither rules them out, but each can mislead a lifter.

1. **Should a grind that isn't timed be able to add weight?** Three limits under "A bar that sticks" each give `110 kg, up 10` after a 100 kg lift that took over 3 s. They're a first deadlift that sticks for 2 s at 8 cm from lockout, a squat that sticks for 3 s at 4 cm from the top, and one that sticks for 2 s at 8 cm after a pause on the way down.
2. **Should a fault that splits a set say so?** Squats at 0.60, 0.60 and 0.40 get STOP. With 1.1 s of zeros before the third, they're two sets with no call, and `105 kg, up 5` becomes `95 kg, down 5`. One zero is enough for the split if the logger only writes when the height changes. And one time that jumps forward early in the third squat loses that squat, and its call, though README.md only says that it splits the set.
3. **Should readings that are sent again count again?** If a logger repeats its last 3.5 s, those three squats are listed as two sets of two.
4. **Should a brisk unrack be timed with a press?** Lift 60 kg by 12 cm off the hooks, wait 1.5 s, and press at 0.50. It's 0.21, and gives `47.5 kg, down 12.5`. Presses at 0.63 and 0.50 after that unrack get no STOP, but do after a wait of 2.5 s. NOTES.md gives the 2 s, while README.md's bold advice is to stand still for 0.4 s.
5. **Should README.md say that it isn't for cleans?** One clean counts as two repetitions, the pull and the stand. At 1.13 and 0.58, that's a STOP and `120 kg, up 20`.
6. **Should a mistyped first line pass as a header?** With `--lifters Ana,Ben`, a log that begins `Lifter Ben` gives his set to Ana, and no bad line is shown.
7. **Should it say when a log gives it nothing to use?** If the times never advance, as when seconds since 1970 are written as `1.8e+09`, it says `live` and counts nothing. If lines end in a carriage return alone, it says `no new readings`.
