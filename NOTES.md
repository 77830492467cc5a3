# Notes

## Open questions
1. Should a set's first deadlift or overhead press be timed in full if it sticks 5 to 10 cm from an end? It isn't, since that looks like an unrack or a grip adjustment. A first pull that sticks 8 cm short of lockout looks fast, so an ordinary second pull gets STOP. A pause on the way down hides sticking likewise. Telling the program the exercise would settle it.
2. Should a lift that sinks 10 cm or more and then finishes be timed in full? It isn't, since that looks like a new attempt. A squat that rises 35 cm, sinks 11 cm and grinds up shows the speed of its first part, and gets no STOP. Joining the parts would also join a clean to its jerk.
3. What faults does the real sensor have? These three get through. Two wrong readings in a row, under 10 m/s, can make a repetition or a false STOP. So can a dropout to zero with the bar on the floor, at 50 readings a second or fewer. One time that jumps forward splits the set. Catching them would delay the call, or risk throwing away real movement.
4. Should a rise be refused for being too fast, or for how it began? A dropped bar that bounces by the whole range counts as a repetition, and so does lifting the bar from the floor to a rack. Either may become the set's best. A longer `--range` keeps bounces out.
5. Should editing the log replace the sets that came from it? If a correction changes the log's length, it's read again and every set is listed twice, with the old load still in the line. If the length is the same, it usually goes unnoticed. `L` and `W` correct a set safely.
6. Is 6 hours right for "today"? It keeps yesterday evening out of this morning, and also the morning out of the evening.

## Rules that must always hold
1. A movement short of the required range never counts as a repetition.
2. A pause midway never makes two repetitions.
3. Walking out of the rack or adjusting my grip neither counts as a repetition nor changes one's speed. README.md says how long the bar has to stand still in between, and where heights can't tell that from sticking.
4. The set is called when a repetition is slower than the best before it by the coach's percentage: never sooner, and never later. Exactly that percentage is enough.
5. I can always load a suggested weight evenly, with the plates that I have.
6. A suggested weight never exceeds the coach's cap.
7. A full lift that sticks or crawls counts once, and the time that it lost counts toward the stop call, within the limits that README.md gives.

## Other rules
Repetitions
- Only the way up is timed, so squats, presses and pulls all work. Lifting the bar from the floor to a rack looks like a repetition too.
- Speed is the mean from when the bar starts rising to when it stops. Under 0.02 m/s counts as stopped. So does under 0.05 m/s at either end of a lift, unless that crawl covers 2 cm.
- A repetition appears a quarter of a second after the bar stops rising or slows to a crawl, or after 2 s if the log goes silent.
- If the log goes silent partway up a lift that has covered the range, that much is shown, with any call that it brings, until the rest of the lift arrives.
- A rise of under 10 cm is ignored if a standstill cuts it off from a lift, unless the bar was stuck.
- A lowering, which shows that a bar is stuck, is an unbroken drop of 15 cm (or half the range, if that's less). A shorter one may be racking. The last repetition gives its top if that ended within 10 s before it.
- A rise of under 15 cm (and under half the range) with a wait of 2 s after it is an unrack, and isn't part of the lift that follows, unless the bar was stuck.
- A pause midway counts toward a repetition's time, even a deliberate one.
- The parts of a paused lift are joined if the bar sagged less than 10 cm (and less than half of what it had risen) and the whole took at most 20 s. Otherwise each part has to cover the range alone.
- Unless the bar was stuck, the part after a pause has to end 10 cm above where it paused. One that falls short of that is ignored, unless it covers the range alone, and the lift can still go on.
- A lift that pauses or crawls after covering the range is shown at once, and measured again when it finishes, even if its set has ended meanwhile. Its call follows the new speed.
- After a repetition, the bar has to come down by the required range before another counts.

Sets
- The rest runs from the end of a repetition to the start of the next lift. A lift that began in time keeps the set open while the bar is rising, stuck or held 10 cm up, for at most 20 s.
- A log that's silent for the rest, and for at least 4 s, ends the set.
- STOP stays up until the set ends, except while the coach looks at an earlier set. Repetitions after it are still counted.
- A repetition or a new percentage brings the screen back to the latest set, so that a new call is never hidden.
- A new percentage applies to the set that's under way and to later ones.
- Sets are warm-ups until the coach or the log says otherwise, and the load carries over from one set to the next.
- A `warmup` or `work` line in the log ends the current set. Typing the next load doesn't.
- When Space, the log or quitting ends a set, a lift that has already covered the range is in it.
- A load above the cap can be entered, since it records what's on the bar. It's highlighted.

Suggestions
- Sets from over 6 hours ago are left out of the line and the jump, but are still listed and printed.
- The line is a least-squares fit of the fastest warm-up repetition at each load. There's no suggestion unless it slopes down.
- Weights are kilograms, with up to two decimal places, and at most 1000. `--plates` counts single plates, up to 255 in an entry, so an entry's odd one isn't used, even if another entry has the same weight.

The log
- It's read from its start, and has to be an ordinary file. One that's missing or unreadable is tried again, with the reason on the screen.
- A line counts once its line break is written, and only its first 1,024 bytes are read.
- A line that can't be read is skipped and counted on the screen, apart from a header, which is a first line with names and no numbers. Heights have to be within 10 m of zero.
- A reading that jumps faster than 10 m/s or goes back in time is skipped as a glitch, and so are those after it until they jump back or come nearer to the last good one. After a second of those, the set ends and a new recording begins.
- A lone reading that jumps away and straight back is a glitch too. Each jump has to be over 2.2 cm at 100 readings a second, 4.1 cm at 30, or 22 cm at 10.
- If the log is emptied or replaced with other contents, it's read from its start, and the sets so far are kept.
