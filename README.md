# When the Bar Slows

A weight room display for the terminal. It follows a log of bar height, finds the sets and repetitions, and shows each lift's upward speed against the best of its set. When the bar has slowed by the coach's percentage, it calls the set. From the warm-ups it fits a line of speed against load, and suggests the next weight and its plates. After a work set, it suggests from how that set moved.

    stet build
    tmp/main --demo                            # a made-up squat session, about a minute long
    tmp/main bar.log --stop 20 --cap 140 --range 40 --plates 20x4,10x2,5x2,2.5x2
    tmp/main bar.log --lifters Ana:140,Ben --cap 100

It needs a terminal of 80 by 24, and the bars and numbers grow with a larger one. `--help` lists every option. One run is for one exercise. Nothing is saved, but the sets are printed when you quit.

## The log
Have the sensor's logger append a line for each reading, with the time in seconds and the height in meters. They're read to the nearest millisecond and millimeter. Loads can come from the keyboard, or from lines such as `warmup 60` and `work 100`. This log has two repetitions, and the second is called:

    work 100
    0.0, 1.40
    1.0, 0.80
    2.0, 1.40   # 0.60 m/s
    3.0, 0.80
    4.25, 1.40  # 0.48 m/s
    5.0, 1.40

## Sharing the rack
`--lifters Ana:140,Ben` gives the lifters in turn order, each with an optional cap that replaces `--cap`. The first is up. A name is 1 to 10 letters or digits. Capitals don't matter, and the first spelling is shown. Tab brings up the next lifter, and `n` or a log line such as `lifter Ben` names one. A new name joins the end of the order.

A set belongs to whoever is up when it begins, and changing lifter ends the set under way. Each lifter has their own next load, warm-up or work, stop percentage, target and cap, and the keys and the log's loads apply to whoever is up. So do the suggestion and the plot, which come from that lifter's sets alone. The bar, plates, range, rest and size of the jump are shared.

If you forget to press Tab, `N` corrects whose the shown set is. A finished set keeps its percentage and its call. One that's under way stays open, its new lifter is up, and their percentage judges it at once.

Sets from before anyone is named belong to `?`. So do those after a `lifter` line with no good name, so that nobody is credited wrongly. On quitting, the sets are printed under each lifter's name, with `?` last. If nobody is ever named, no names are shown or printed.

The sensor can't tell who is under the bar, so **change lifter before the next one unracks.** `N` moves a set, but doesn't measure it again. And a lift that may still be stuck is followed to its end, whoever is up. So if the last lift ended 4.5 cm or more short of the top, or had no lowering before it, a rise from there within 20 s can still be timed with it.

## A bar that sticks
A lift is timed from leaving the bottom to reaching the top, including any pause, and any crawl of 2 cm or more. Under 0.02 m/s counts as standing still.

**A standstill has to last 0.4 s after a slow rise, or a quarter of a second after a brisk one.** With a shorter wait, a rise just before or after a lift can be timed as part of it. So a deadlift that takes up 2 cm of slack in 0.5 s and waits 0.3 s is timed with the slack, which can call STOP. With a wait of 0.4 s it isn't. Noise, or a rise that tails off, can add to the wait that's needed, and 0.8 s is enough with up to 3 mm of noise.

Near either end, a standstill with a short rise beside it looks just like an unrack or a grip adjustment. The rule is that **the bar is stuck if it stands still on its way back up from a lowering, at least 4.5 cm from both ends.** The top end is where the same lifter's repetition just before ended, or else where the bar was lowered from. So these are its limits:

- Sticking within 4.5 cm of either end is ignored, and the rest of the lift has to cover the range.
- With no lowering before it, as in a set's first deadlift or overhead press, a rise of under 10 cm that a standstill cuts off is ignored too. So a first pull that sticks 8 cm short of lockout looks fast, and an ordinary second one can get STOP. The same goes once the bar has stood still for over 10 s. A crawl is still timed.
- The lowering is the last unbroken drop of 15 cm or more, so a pause on the way down can hide sticking in the part that it cuts off.
- A lift that sinks 10 cm, or half of what it had risen, is over. What follows isn't timed with it. So a squat that rises 35 cm, sinks 11 cm and grinds up shows the speed of its first part, and gets no STOP.
- An adjustment that lifts the bar 4.5 cm off the bottom and holds it there is taken for sticking. So is one that raises it that much after a lift that ended 4.5 cm short of the top.

## A sensor that fails
Wrong readings and bad lines are left out, and counted on the screen. **If they hide either end of a lift for over a quarter of a second, only the part that was seen is timed,** and that part has to cover the range. An end is hidden if less than 2 cm of the lift is seen beyond the dropout. Each of these limits can make or hide a STOP, and change the next weight:

- A shorter dropout is timed with the lift, and so is one in its middle. Bad lines that last from the middle of one lift to the middle of the next make one slow lift of the two.
- Lines that are simply missing look like a slow logger, so their time counts too.
- The part that was seen may be faster or slower than the whole. If it's short of the range, the lift is lost. If the bar is on its way down before it's seen again, the lift may be short.
- Wrong readings that last for a second end the set.
- Two wrong readings in a row, under 10 m/s, aren't noticed, and can make a repetition. Nor is a dropout to zero with the bar on the floor, at 50 readings a second or fewer.
- One time that jumps forward makes the readings after it look wrong. That can lose or mistime a lift, and splits the set if it jumps by a second.

**If the clock is set back, the later times are moved up, so that they follow on at the logger's pace.** It was set back if the time goes back and runs on from there, with readings that aren't repeats. One wrong time, and readings that are sent again, are only left out. These are the limits:

- A step that never shows as time going back makes a lift look fast. So can one that looks like a repeat, because the bar stood perfectly still. If the logger's pace is uneven, the lift's time can be out by that much, and a step of up to two readings can pass for one wrong time.
- A step of 2 s or more is a restart, unless a lift is 2 cm up and goes straight on rising. So is one of a second or more that looks like a repeat. A restart ends the set, and hides the bar for a second.
- Readings that are sent again for a second or more are a restart too, and their lifts can count twice.

**A log's first reading is left out if the bar would have had to move at over 2 m/s to reach the next,** with 5 cm allowed for noise. So a log can begin at the bottom of a lift. But a wrong first reading that's nearer passes for the start of one, as a zero 90 cm below the bar does at two readings a second. For a second after a first reading is left out, any such jump starts the log afresh.

## Other limits
- No rise is refused for being too fast, or for how it began. A dropped bar that bounces by the whole range counts as a repetition, and so does lifting the bar from the floor to a rack. Either may become the set's best, and so call STOP. A bounce that's short doesn't steer the next weight, but a lift to the rack can raise it. A longer `--range` keeps bounces out.
- Don't edit the log while it's followed. If its length changes, it's read again as a new day, and every set is listed twice. If not, the edit usually goes unnoticed. Correct a set with the keys.
- "Today" is the last 6 hours. That keeps yesterday evening out of this morning, and also the morning out of the evening.
- A clock that restarts within one log doesn't begin a new day. Sets that were still today's stay so. So do those that only the very last reading made old, since its time may have been wrong.

## Keys
| Key | What it does |
|-|-|
| Tab, `n` | Bring up the next lifter, or name who's up |
| `l`, `w` | Set the next set's load, and whether it's a warm-up or work |
| `a` | Accept the suggestion as the next load |
| `s`, `t`, `c` | Set the stop percentage, the target speed and the cap |
| Space | End the set now, without waiting for the rest (`--rest`, 20 s) |
| ←, → | Look at earlier sets, whoever lifted them |
| `L`, `W`, `N` | Correct the load, warm-up or work, or the lifter of the set that's shown |
| `q` | Quit |

## The next weight
Until whoever is up has a work set today with a load, the suggestion is the heaviest even loading that should still move at the target speed (`--target`, 0.5 m/s), is within the lifter's cap, and is at most one jump (`--jump`, 20 kg) above their heaviest set today. It needs a cap, and warm-ups at two loads.

Today's sets are those of the last 6 hours on the log's clock, so if your logger restarts its clock, give it a new log each day. When the log is emptied or replaced, and its first reading is earlier than the old log's last, a new day begins. Earlier sets are still listed and printed, but never again reach the suggestion or the plot. If the clock carries on, so does the day.

After a work set today with a load, the suggestion comes from their latest one, finished or not. It still needs a cap, but no warm-ups, and later warm-ups don't change it. It counts the whole steps of 0.06 m/s between that set's best repetition that isn't short and their target as it stands:

- With no step, it's the same load again. The speed isn't rounded, so 0.559 m/s is no step from 0.50, though it's shown as 0.56.
- Each step changes the load by 5%, up if the set was faster and down if it was slower. The change is rounded to the nearest 2.5 kg, with a tie going to the larger. It's at least 2.5 kg, but upward it's at most `--jump`.
- If that's over the cap, or the plates can't make it, it's the heaviest even loading below. If it's less than the bar, there's no suggestion.

The panel gives the change that's left, as in `90 kg, down 10`, over the set that it came from and the plates. It predicts no speed, so the plot has only the warm-ups and their line.

**A repetition is short if it ends 10 cm or more below the top end,** as "A bar that sticks" defines that. So a missed lift or a bounce doesn't steer, though it's still counted, drawn, listed and judged for STOP, and a short warm-up is still in the line. If all of the work set is short, the panel says `No full lift in set 1.` and suggests nothing. These are the limits:

- With no top end, a repetition isn't short. So a missed first deadlift still steers, as does a lift that waited over 10 s at the bottom.
- A miss gives the top end of an attempt that's lowered within 10 s of it. So a second miss to the same height steers.
- A miss that's short of the range isn't seen at all.
- The last lifter's lowering gives no top end, if the lifter changes after it has begun. If the change comes sooner, a taller lifter's deadlift can make the next lifter's short, when that's pulled within 10 s.

## What's proved
These rules are about the repetitions as they were measured, and the loads as they were entered. Reading the log, the options and the keys is only tested, and so are leaving out wrong readings and drawing the screen. Once they're read, the range, percentage, rest, `--cap`, bar and plates are proved to be the ones that these rules start with. No rule here says that the program can't crash.

Repetitions and sets
- Every repetition runs between two readings that are at least the required range apart. Its speed is that distance over the time between them. They're within the lift that was found, and are its two ends if it has no dropout in it.
- The sets hold each repetition that's found just once, in order, and nothing else. One that began within the rest joins the set that's under way. If a lift goes on after it's shown, its longer measurement replaces the first.
- A pause can't make two repetitions, in one set or across two: the bar has to come down by the required range between them. That starts afresh if the log is rewritten, or the sensor's clock or zero is reset.
- A walk-out or grip adjustment adds nothing to a lift's time if the readings go 0.8 s without rising between the two. There are two exceptions, which look like sticking: the bar rose 10 cm both before and after the standstill, or it stood at least 4.5 cm from both ends of the last lowering and then rose 4.5 cm more. Shorter and noisy standstills are only tested.
- A lift that crawls, sticks or pauses is timed as a whole, within the limits above and in NOTES.md. It counts if the part that was seen covers the range, and the bar came down by the range since the last repetition. Once it's 15 cm up and held there, a further rise that's short of the range can't restart its timing. Finding the parts of the lift, what a dropout hid, and how far the bar came down before it, is only tested.
- After a change of lifter, nothing more is timed with a repetition that has stopped back at the top. That every change of lifter has this effect is only tested.

The stop call
- A set is called at the first repetition that's slower than an earlier one by the set's percentage or more, with no rounding. Later repetitions don't move the call.
- The STOP banner is up exactly when the set that's under way has such a repetition, by its lifter's current percentage, unless the coach has turned to an earlier set. It names that repetition. That a set stays under way for as long as it should is only tested.
- A new call brings the screen back from an earlier set, whether the log, a new percentage or a correction caused it.

The suggestion
- A suggested weight is the bar plus the same plates on each side, and uses no more of any plate than there are. It's never over the current cap of whoever is up. It's the weight that the panel is given to show, and the one that `a` accepts.
- It's at most one jump above the lifter's heaviest set today.
- If their latest work set was a step or more too slow, any suggestion is lighter than that set. It's only heavier if a repetition of that set that isn't short was a step or more too fast, and then by one jump at most. If all of them are short, there's no suggestion.
- After a work set, the steps are counted exactly from its fastest repetition that isn't short, and the change is 5% a step, rounded as above. Once there's a cap, the suggestion is the heaviest even loading that the change, the jump and the cap allow.
- Before any work set, once there's a cap and a line, the suggestion is at least as heavy as any even loading that the line, the jump and the cap allow. That it's light enough to move at the target is only tested.
- A new day leaves no earlier set among today's, and a set that has been put in an earlier day never returns. When that happens is only tested.
- What these rules are given is only tested: that the target and the jump are the ones that the coach set, which sets are today's work sets with a load, each repetition's top end, what `L` and `W` change, the line through the warm-ups, and that no loading of the plates is overlooked.

Sharing the rack
- Each set belongs to just one lifter. A new repetition goes to whoever is up, and changing lifter ends the set under way. Choosing whoever is already up changes nothing.
- Correcting a finished set's lifter changes nothing else, not even its load. Correcting the set under way also brings that lifter up, and gives the set their percentage.
- With the same plates and jump, at the same time on the log's clock, my suggestion depends only on my own sets and settings. Changing my settings leaves everyone else's settings, sets and calls as they were. "Sharing the rack", above, says where one lifter's movement can still be timed as another's.
- A typed setting changes only the lifter that the question names. That it names whoever was up is only tested.

## What's only tested
- That every full repetition is found and timed from end to end, and that walk-outs, grip adjustments, bounces short of the range, lone spikes, dropouts and a clock that's set back are ignored. "A sensor that fails" lists the sensor's faults that get through. The limits under "A bar that sticks" on heights and times are tried from both sides. This was tested on a simulated lifter, and not on a real sensor. There, at 100 readings a second, a measured loss of speed is typically within two points of the true one.
- That a set ends during the rest, or when the log or the coach says so, and that the rest waits for a lift that began in time.
- That a logger which writes in batches gives the same sets in the end, if it's never silent for the whole rest. Have it write each line at once, or the call comes late.
- Names, the turn order, `?`, that `w`, `a` and the log's loads go to nobody but whoever is up, and the record that's printed. Random turns and corrections are compared with a plain model, and each suggestion with what that lifter would get alone.
- Reading the log and the options, the keys, and everything that's drawn. An hour's log of 3.6 million readings opens in about a second.

## What's checked as it runs
- That readings reach the detector in order of time, and any index or arithmetic that the compiler couldn't prove safe.
