# Notes

## Open questions
- Does a pause midway count toward a repetition's time? Here it does, since a bar that sticks is the plainest sign of fatigue. So a deliberate pause can bring the stop call.
- Is the set called at exactly the coach's percentage, or only past it? Here it's called at exactly that percentage.

## Rules that must always hold
1. A movement short of the required range never counts as a repetition.
2. A pause midway never makes two repetitions.
3. Walking out of the rack or adjusting my grip neither counts as a repetition nor changes one's speed.
4. The set is called when a repetition is slower than the best before it by the coach's percentage: never sooner, and never later.
5. I can always load a suggested weight evenly, with the plates that I have.
6. A suggested weight never exceeds the coach's cap.
