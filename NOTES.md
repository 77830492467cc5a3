# Notes

## Rules that must always hold
1. A movement short of the required range never counts as a repetition.
2. A pause midway never makes two repetitions.
3. Walking out of the rack or adjusting my grip neither counts as a repetition nor changes one's speed. README.md says how long the bar has to stand still in between, and where heights can't tell that from sticking.
4. The set is called when a repetition is slower than the best before it by its lifter's percentage: never sooner, and never later. Exactly that percentage is enough.
5. I can always load a suggested weight evenly, with the plates that I have.
6. A weight that's suggested to me never exceeds my own cap.
7. A full lift that sticks or crawls counts once, and the time that it lost counts toward the stop call, within the limits that README.md gives.
8. Nobody else's sets or settings ever change my suggestion or my stop call, with two exceptions in README.md's limits. A lift that may still be stuck is followed to its end, and a taller lifter's deadlift can make mine short if the lifter changes before they lower it.
9. Every repetition is in just one lifter's sets, however we take turns or correct them.
10. After a work set that was a step or more too slow, I'm never told to lift as much again.
11. After a work set, I'm only told to go heavier if a repetition of it that wasn't short was a step or more too fast.
12. Once a set is no longer today's, it never steers my weight again, within the limit that README.md gives for a clock that restarts within one log.
13. Within README.md's limits, wrong readings that the program noticed never make or hide a STOP.

In rules 10 and 11, the work set is my latest one today that has a load, and a step is 0.06 m/s between the speed of its best repetition that isn't short, unrounded, and my target as it stands.

## Other rules
Lifters
- Each lifter has their own next load, warm-up or work, stop percentage, target and cap. They start with the command line's settings, no load, and warm-up, whatever has been typed for anyone else.
- A set belongs to whoever is up when its first repetition is counted. Changing lifter ends the set under way, and choosing whoever is already up does nothing.
- Names are the same if they differ only in capitals, or in how an accent is encoded. Any script's letters and digits will do, and an accent doesn't count toward the 10.
- `?` has the sets from before anyone is named, and from after a `lifter` line with no good name, even if that's the log's first line. The word has to be `lifter` exactly, so `Lifter Ben` is an ordinary bad line.
- An answer that's being typed stays with the lifter or the set that it was asked for. Like the other keys, Tab waits until it's entered or canceled.
- `N` on a finished set changes only whose it is. On the set that's under way, it also brings that lifter up, with their percentage. Which it is depends on when Enter is pressed. Nobody's next load changes.
- Once the lifter has changed, a repetition that came back to within 4.5 cm of the top of its lowering is finished when it stops.
- Whoever is up stays up when the log is emptied or replaced.
- A row that's too long for the list loses its padding, then "kg", and then the end of the name. Only if an initial still wouldn't fit does it lose its speed.

Repetitions
- Only the way up is timed, so squats, presses and pulls all work. Lifting the bar from the floor to a rack looks like a repetition too.
- Speed is the mean from when the bar starts rising to when it stops. Under 0.02 m/s counts as stopped. So does under 0.05 m/s at either end of a lift, unless that crawl covers 2 cm.
- A repetition appears a quarter of a second after the bar stops rising or slows to a crawl, or after 2 s if the log goes silent.
- If the log goes silent partway up a lift that has covered the range, that much is shown, with any call that it brings, until the rest of the lift arrives.
- A rise of under 10 cm is ignored if a standstill cuts it off from a lift, unless the bar was stuck.
- A lowering, which shows that a bar is stuck, is an unbroken drop of 15 cm (or half the range, if that's less). A shorter one may be racking. The last repetition gives its top if that ended within 10 s before it, and the lifter hasn't changed since.
- A miss gives the next attempt its top end, as any repetition does. The last lifter's lowering gives none.
- A rise of under 15 cm (and under half the range) with a wait of 2 s after it is an unrack, and isn't part of the lift that follows, unless the bar was stuck.
- A pause midway counts toward a repetition's time, even a deliberate one.
- The parts of a paused lift are joined if the bar sagged less than 10 cm (and less than half of what it had risen) and the whole took at most 20 s. Otherwise each part has to cover the range alone.
- Unless the bar was stuck, the part after a pause has to end 10 cm above where it paused. One that falls short of that is ignored, unless it covers the range alone, and the lift can still go on.
- A lift that pauses or crawls after covering the range is shown at once, and measured again when it finishes, even if its set has ended or the lifter has changed meanwhile. Its call follows the new speed.
- After a repetition, the bar has to come down by the required range before another counts.

Sets
- The rest runs from the end of a repetition to the start of the next lift. A lift that began in time keeps the set open while the bar is rising, stuck or held 10 cm up, for at most 20 s.
- A log that's silent for the rest, and for at least 4 s, ends the set.
- STOP stays up until the set ends, except while the coach looks at an earlier set. Repetitions after it are still counted.
- A repetition or a new percentage brings the screen back to the latest set, so that a new call is never hidden.
- A lifter's new percentage applies to their set that's under way and to their later ones.
- Sets are warm-ups until the coach or the log says otherwise, and the load carries over from a lifter's set to their next.
- A `warmup` or `work` line in the log ends the current set. Typing the next load doesn't.
- When Space, the log, a change of lifter or quitting ends a set, a lift that has already covered the range is in it.
- A load above the cap can be entered, since it records what's on the bar. It's highlighted.

Suggestions
- A suggestion from a work set names it by its number in the list, which counts everyone's sets. It doesn't say whether the jump, the cap or the plates held it back.
- The plates and the cap round a work set's weight down, and the panel gives the change that's left. That can be under 2.5 kg, or downward after a good set. With no 1.25 kg plates, 70 kg that was a step too fast gives `70 kg, same again`.
- If a work set calls for less than the empty bar, the panel says that even the bar is too heavy, as it does for the line. That's so even if the bar is lighter than the set was.
- A lift that's stuck after covering the range is short until it goes on. With no cap, the panel asks for one before it says that there was no full lift.
- Sets from over 6 hours ago are left out of the suggestion and the plot, but are still listed and printed. The clock is the log's, so it's the same for everyone.
- The line is a least-squares fit of the lifter's fastest warm-up repetition at each load. It gives no suggestion unless it slopes down.
- Weights are kilograms, with up to two decimal places, and at most 1000. `--plates` counts single plates, up to 255 in an entry, so an entry's odd one isn't used, even if another entry has the same weight.

The log
- It's read from its start, and has to be an ordinary file. One that's missing or unreadable is tried again, with the reason on the screen.
- A line counts once its line break is written, and only its first 1,024 bytes are read.
- A line that can't be read is skipped and counted on the screen, apart from a header, which is a first line with names and no numbers. Heights have to be within 10 m of zero.
- A reading that jumps faster than 10 m/s, or goes back in time when the clock wasn't set back, is skipped as a glitch, and so are those after it until they jump back or come nearer to the last good one. After a second of those, the set ends and a new recording begins.
- A clock that's set back shows in the count of glitches. If the time jumps back to where it would have been, the times after that aren't moved. The last 4,096 readings are known as repeats. A new log's clock is compared with the old one's as it was logged.
- A dropout's length is the time between the good readings on each side of it, less the shortest time between two of the log's lines. So a bad line that took no reading's place hides nothing. Nor does a bad `work`, `warmup` or `lifter` line.
- A dropout only changes which part of a lift is timed. The rest between sets, and whether the lift is short, still go by the whole lift. So one whose top was hidden isn't short, if the bar is next seen at the top.
- A lone reading that jumps away and straight back is a glitch too. Each jump has to be over 2.2 cm at 100 readings a second, 4.1 cm at 30, or 22 cm at 10.
- If the log is emptied or replaced with other contents, it's read from its start, and the sets so far are kept.
