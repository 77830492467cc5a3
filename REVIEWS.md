# Reviews

## 2027-01-09, of commit 902e5de
I ran the built program on a terminal, writing its log as it watched. Every run below has `--cap 200`. "100 kg at 0.62" is one squat that's lowered 62 cm in 1 s and rises in 1 s.

I tried inputs from each of the ticket's eight cases, the edges of a step, the jump, the cap, the bar, the plates and the 6 hours, odd targets, wide names, keys pressed twice, corrections, Ctrl-C, and resizing from 1 by 1 to 300 by 100. I cut the log short, emptied it, and replaced it with a copy, a link and a pipe. In 450 simulated sets of squats, pulls and presses, at 10 to 1,000 readings a second with up to 3 mm of noise, every count was right. There was no panic.

### Bugs
**1. A new log brings back yesterday's work set, which then steers today's weight.** README.md says "if your logger restarts its clock, give it a new log each day". Leave the display running on this log, whose last reading is a day later:

    work 100
    0 1.4
    1 0.78
    2 1.4
    3 1.4
    86400 1.4

The panel rightly says `Warm up at two different loads first.` Now rename the log, and write a new one in its place:

    warmup 40
    0 1.4
    1 0.7
    2 1.4
    3 1.4
    warmup 60
    4 0.9
    5 1.4
    6 1.4

- Right answer: `60 kg at about 0.50 m/s`, which is what a fresh run on the new log gives. There's no work set today, and NOTES.md says that sets from over 6 hours ago are left out of the suggestion. The program had already seen that set grow too old.
- What it did: `110 kg, up 10`, over `set 1: 100 kg at 0.62 m/s`, and `a` accepts 110 kg. That's 50 kg over what today's warm-ups allow, nothing says that the set is old, and more warm-ups don't change it.
- It also happens, for less long, with a clock that never restarts. Empty the first log, and the panel goes back to `110 kg, up 10` until the next reading arrives.

### For the owner to decide
I saw each of these. They follow the ticket, or a limit in README.md or NOTES.md, so I don't count them as bugs. But one set now decides the next weight, so each can give a lifter too much, with no warning.

1. **Should a missed lift count against the weight?** A 100 kg squat that's lowered 60 cm, rises 35 cm in 0.55 s, stalls and sinks to the pins is a repetition at 0.64, and gives `110 kg, up 10`. So does one that sinks 11 cm from there and takes 3 s to grind up. A miss that's short of the range isn't seen, so after failing at 110 kg the panel still says `110 kg, up 10`.
2. **Should something that wasn't a lift be able to steer?** Work of 100 kg at 0.35 gives `90 kg, down 10`. That becomes `120 kg, up 20` if the bar is later lifted from the floor to the rack, if a dropped deadlift bounces 31 cm, or if two readings in a row are 50 cm out at 10 a second (`set 1: 100 kg at 5.00 m/s`). No key removes a repetition. `W` takes the whole set out of the steering.
3. **Should `N` also ask for the load?** Ana works at 140 kg and Ben at 60 kg. Ben does 60 kg at 0.56 while Ana is up, and the coach corrects it with `N`. The set keeps Ana's load, so Ben is offered `147.5 kg, up 7.5` until `L` is used too.
4. **Should a new run start from the log's old sets?** Squat 140 kg at 0.50, and then warm up for another exercise at 40 and 60 kg in the same log: it's `140 kg, same again`. README.md says that a run is for one exercise, but not that a log is. And a restart forgets Tab, so with `--lifters Ana,Ben`, Ana, who lifted 60 kg, is offered Ben's 140 kg.
5. **Should the next load and kind last overnight, or past a bad line?** If yesterday ended on `work 100`, this morning's empty bar at 1.00 is work at 100 kg, and gives `120 kg, up 20` through all later warm-ups. After 100 kg at 0.35, the line `work 90kg` is reported as bad, and 90 kg at 0.56 then gives `105 kg, up 5`.
6. **Should `a` make the next set a work set?** After a warm-up, or after `W`, it's still a warm-up, and doesn't steer. Do work of 100 kg at 0.50 and a light warm-up, press `a`, and grind 100 kg at 0.35: it's still `100 kg, same again`.
7. **Should a clock that restarts within one log begin a new day?** It doesn't, so the two days of bug 1 in one log also give `110 kg, up 10`.
8. **Should a log that's read again give its sets today's next load?** Type 100 kg as work, lift it at 0.62, accept 110 kg, and cut the log's last line short. The set is listed again as 110 kg, and gives `120 kg, up 10`.
9. **Should a set that got STOP lead to more weight?** 100 kg at 0.62, 0.40 and 0.31 is called, and gives `110 kg, up 10`, since only the best counts.

The two open questions in NOTES.md behave as it says. Both can only make the weight lighter, or withhold it.

### What's called proved
I read each rule in README.md against its claims. In a scratch copy, all 123 claims still proved with these slips in place, so README.md now says that these are only tested:
- The suggestion was worked out with a target of 0.2 m/s and a jump of 100 kg, and not the coach's.
- The suggestion from the warm-ups ignored the target, and went straight to the jump or the cap.
