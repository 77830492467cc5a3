# Notes

## Rules that must always hold
1. A movement short of the required range never counts as a repetition.
2. A pause midway never makes two repetitions.
3. Walking out of the rack or adjusting my grip neither counts as a repetition nor changes one's speed. README.md says how long the bar has to stand still in between, and where heights can't tell that from sticking.
4. The set is called when a repetition is slower than the best before it by its lifter's percentage: never sooner, and never later. Exactly that percentage is enough.
5. I can always load a suggested weight evenly, with the plates that I have.
6. A weight that's suggested to me never exceeds my own cap.
7. A full lift that sticks or crawls counts once, and the time that it lost counts toward the stop call, within the limits that README.md gives.
8. Nobody else's sets or settings ever change my suggestion or my stop call, apart from two limits under "With several lifters" in README.md. A lift that may still be stuck is followed to its end, and a taller lifter's deadlift can make mine short if the lifter changes before they lower it.
9. Every repetition is in just one lifter's sets, however we take turns or correct them.
10. After a work set that was a step or more too slow, I'm never told to lift as much again.
11. After a work set, I'm only told to go heavier if a repetition of it that wasn't short was a step or more too fast.
12. Once a set is no longer today's, it never steers my weight again, within the limit that README.md gives for a clock that restarts within one log.
13. Within README.md's limits, wrong readings that the program noticed never make or hide a STOP.

In rules 10 and 11, the work set is my latest one today that has a load, and a step is 0.06 m/s between the speed of its best repetition that isn't short, unrounded, and my target as it stands.

## Other rules
Lifters
- A new lifter starts with the command line's settings, no load, and warm-up. The bar, plates, range, rest, jump and clock are shared.
- A set belongs to whoever is up when its first repetition is counted. Choosing whoever is already up does nothing, and they stay up when the log is emptied or replaced.
- A name may be in any script, and its first spelling is shown. An accent doesn't count toward the 10, and how it's encoded doesn't matter.
- `?` has the sets from before anyone is named, and from after a `lifter` line with no good name, even if that's the log's first line. `Lifter Ben` on a later line is an ordinary bad line.
- The sets are printed under each lifter's name, with `?` last. If nobody is ever named, no names are shown or printed.
- An answer that's being typed stays with the lifter or the set that it was asked for, and other keys wait until it's entered or canceled.
- `N` on a finished set keeps its percentage and its call. A set that's under way when Enter is pressed stays open, its new lifter comes up, and their percentage judges it at once. Nobody's next load changes.
- Once the lifter has changed, a repetition that came back to within 4.5 cm of the top of its lowering is finished when it stops.

Repetitions
- Speed is the mean on the way up, including any pause, even a deliberate one. Under 0.05 m/s at either end counts as stopped, unless that crawl covers 2 cm.
- A repetition appears a quarter of a second after the bar stops rising or slows to a crawl, or after 2 s if the log goes silent.
- A lift that has covered the range is shown as far as it has got, with any call, if it pauses or crawls or the log goes silent. It's measured again when it goes on, even if its set has ended or the lifter has changed. Its call, and whether it's short, follow the new measurement.
- A lowering is an unbroken drop of 15 cm, or half the range if that's less. The lifter's last repetition gives its top if that ended within 10 s before it.
- The parts of a paused lift are joined if the bar sagged less than 10 cm (and less than half of what it had risen) and the whole took at most 20 s. Otherwise each part has to cover the range alone.
- Unless the bar was stuck, the part before a pause has to rise 10 cm, and the part after it has to end 10 cm above where it paused. One that falls short is ignored, unless it covers the range alone, and the lift can still go on.
- Unless the bar was stuck, a rise of under 15 cm (and under half the range) with a wait of 2 s after it is an unrack, and isn't part of the lift that follows.

Sets
- The rest runs from the end of a repetition to the start of the next lift. A lift that began in time keeps the set open while the bar is rising, stuck or held 10 cm up, for at most 20 s.
- A `warmup` or `work` line ends the set, and so does a log that's silent for the rest and for at least 4 s. Typing the next load doesn't. When Space, the log, a change of lifter or quitting ends a set, a lift that has already covered the range is in it.
- STOP stays up until the set ends, and repetitions after it are still counted. A repetition or a new percentage brings the screen back to the latest set.
- A lifter's new percentage applies to their set that's under way and to their later ones.
- A lifter's load, and warm-up or work, carry over from one set to their next. A load above the cap can be entered, since it records what's on the bar, and is highlighted.
- A row that's too long for the list loses its padding, then "kg", and then the end of the name. Only if an initial still wouldn't fit does it lose its speed.

Suggestions
- A work set's change is 5% a step, rounded to the nearest 2.5 kg, with a tie going to the larger. It's at least 2.5 kg, before the jump limits it.
- The panel gives the change that's left after the jump, the cap and the plates, and doesn't say which held it back. That can be under 2.5 kg, or downward after a good set. It names the set by its number among everyone's. It predicts no speed, so the plot then has only the warm-ups and their line.
- If the weight would be less than the empty bar, the panel says that even the bar is too heavy, even if that's lighter than the work set was.
- With no cap, the panel asks for one before it says anything else.
- The line is a least-squares fit of the lifter's fastest warm-up repetition at each load. It gives no suggestion unless it slopes down.
- Sets that are no longer today's are still listed and printed.
- Weights are kilograms, with up to two decimal places, and at most 1000. `--plates` counts single plates, up to 255 in an entry, so an entry's odd one isn't used, even if another entry has the same weight.

The log
- It has to be an ordinary file, and is read from its start, as it is again if it's emptied or replaced with other contents. One that's missing or unreadable is tried again, with the reason on the screen.
- A line counts once its line break is written, and only its first 1,024 bytes are read. Heights have to be within 10 m of zero.
- A header, which is a first line with names and no numbers, isn't counted as a bad line.
- A reading that jumps faster than 10 m/s, or goes back in time when the clock wasn't set back, is a glitch, and so are those after it until they jump back or come nearer to the last good one. After a second of those, they're believed.
- A lone reading that jumps away and straight back is a glitch too. Each jump has to be over 2.2 cm at 100 readings a second, 4.1 cm at 30, or 22 cm at 10.
- A clock that's set back shows in the count of glitches. If the time jumps back to where it would have been, the times after that aren't moved. The last 4,096 readings are known as repeats. A new log's clock is compared with the old one's as it was logged.
- A dropout's length is the time between the good readings on each side of it, less the shortest time between two of the log's lines. So a bad line that took no reading's place hides nothing. Nor does a bad `work`, `warmup` or `lifter` line.
- A dropout only changes which part of a lift is timed. The rest between sets, and whether the lift is short, still go by the whole lift.
