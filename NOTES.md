# Notes

## Open questions
- **Should a hard puff press the soft button when hard isn't bound?** Here it does, at once. Nothing
  is ambiguous then, so there's no reason to wait, and there's no hard action for it to double.
- **What's a hard puff that comes right after a short soft one, with doubled bound?** Here it's the
  second half of a double, so it presses that button at once, and neither hard nor soft.
- **What if the tube blocks, or the sensor jumps, and the pressure stays high?** That looks just like
  a held breath, which may never be relearned, so the button stays down. There's no longest hold. The
  daemon can release everything and calibrate again. The same goes for a sensor that has moved by a
  quarter of a soft breath while rest couldn't be learned, as during one long hold or while unplugged.
- **What should a breath that's too weak to register do?** Here, nothing. Easing the thresholds
  toward it would let ordinary breathing lower them, so a player whose strength halves from one breath
  to the next has to calibrate again.

## Rules that always hold
1. **No button sticks.** Every press gets exactly one release, even when samples stop arriving.
2. **A hard puff isn't also a soft one.** If it rises within the decision window, it presses the hard
   button and nothing else, unless it completes a double. The same goes for a sip.
3. **My held breath isn't taken for rest.** The resting pressure is never relearned during a breath.
4. **I only wait when my bindings make me.** A breath that can mean only one button presses it at once.
5. **Easing stays within its limits.** However tired I get, noise presses nothing, and the soft and
   hard breaths that I calibrated with still mean soft and hard.

## Other rules
- A breath begins at half of the soft strength, ends below a quarter of it, and is hard from halfway
  between the soft and hard strengths.
- A hard or held gesture that has the soft gesture's button doesn't make a soft breath wait.
- The second breath of a double is doubled however hard or long it is. A first breath that pressed
  hard, or lasted for the hold time, begins no double. A breath the other way ends the wait for one.
- A soft breath that's only decided after it has ended is a tap of `min_press`, and can overlap the next
  press. Pressing a button that's still down releases it first, even if `min_press` isn't over.
- A sample that's late, or earlier than the one before, counts as a loss of samples. So does a tick
  that's `signal_timeout` or more before the latest sample. A loss releases everything at once, and
  drops any undecided gesture. After one, and at the start, nothing is pressed until the tube is at rest.
- Rest is learned from 450 ms or more in which the pressure is too low to keep a breath going, less the
  first and last 150 ms. It moves by at most `drift_percent_per_second` (3%) of the weaker soft breath.
- Sips and puffs ease separately, by an eighth of the way toward each finished breath, and recover the
  same way. The floor is `ease_floor_percent` (60%). The hard threshold also stops a quarter of the way
  from the calibrated soft breath to the hard one, and a breath always has to reach 4 times the noise.
- Calibration keeps the median of three breaths. A breath counts if it lasts 50 ms and rises by 8 times
  the noise. Calibration fails after 15 s without one, or if hard isn't 1.5 times soft. A loss of
  samples only restarts the rest or the breath that it cuts into.
- A direction with no bindings isn't calibrated. Its breaths are found by the other's strength.
