# Notes
"I" is the player.

## Rules that always hold
1. **No button sticks.** Every press gets exactly one release, latched or not, even when samples stop
   arriving. The sample daemon gets both to the controller, or exits with a failure.
2. **A hard puff isn't also a soft one.** If hard is bound in its layer and it rises within the decision
   window, it does the hard action and no other, of any layer, unless it completes a double. The same goes
   for a sip.
3. **My held breath isn't taken for rest.** The decoder never relearns the resting pressure during a
   breath, or cuts one short, however long it is.
4. **I only wait when my bindings make me.** A breath that can mean only one action in the layer that I'm
   in as it begins does it at once.
5. **Easing stays within its limits.** However tired I get, noise does nothing, and the soft and
   hard breaths that I calibrated with still mean soft and hard.
6. **A faint breath leaves nothing stuck.** If I go from rest to one faint, steady pressure, for however
   long, and then let go, nothing happens, and a button that my next breath holds comes up when that
   breath ends. README.md gives the two limits, which are noise near the end threshold and weak breaths
   straight afterward.
7. **Slow drift is followed,** upward and downward, and presses nothing, however weak or tired I am.
8. **I'm never trapped,** and need nobody's help.
   - From any layer, whatever is latched, my own breaths can bring me back to layer 0 with every button up.
     Layers that wouldn't let me are refused. This takes it that I can still make each gesture that's
     bound, and that the caller doesn't keep choosing another layer.
   - If rest is lost or a button sticks, and I do nothing, the sample daemon lets it up within 30 s, and I
     can calibrate and play again. One that's latched isn't stuck, and has no time limit.
9. **A change of layer never presses or releases a button by itself.** A choice that's refused, or is of
   the layer that I'm in, changes nothing.
10. **Calibration counts each of my breaths once, and doesn't take its tail for rest,** within the limits
    that README.md gives.

## Other rules
These are the ones that neither SPEC.md nor README.md gives.

### Thresholds and easing
- A breath begins at half of the soft strength, ends below a quarter of it, and is hard from halfway
  between the soft and hard strengths. The begin threshold is at least 4 times the noise plus 2, and the end
  threshold at least twice the noise plus 2. That raises them only where the soft breath, as eased, is
  under 8 times the noise plus 8.
- Sips and puffs ease separately, by an eighth of the way toward each finished breath, and recover the
  same way. The hard threshold stops easing a quarter of the way from the calibrated soft breath to the
  hard one.
- A breath that's too weak to register eases nothing, or ordinary breathing would lower the thresholds.
  So if my strength halves from one breath to the next, I have to calibrate again.

### Gestures and buttons
- With hard unbound in my layer, a hard breath is a soft one.
- The first breath of a double has to end before `hold_time`. The second can be however hard or long.
- A breath the other way ends the wait for a double, and so does one that begins in another layer than the
  first did. So a double still counts if the caller chooses its layer again in time.
- A soft breath that's only decided after it has ended is a tap of `min_press`, and can overlap the next
  press.
- Pressing or latching a button that's down and not latched releases it and presses it again at once,
  even if `min_press` isn't over.

### Rest and lost samples
- Rest is learned from an unbroken 450 ms or more near it, less the first and last 150 ms. Each sample is
  judged by the end thresholds as they stand when it arrives. `drift_percent_per_second` is 3 by default.
- A breath that latches, switches or is bound to nothing is still a breath. Rest isn't learned while it
  lasts, and it counts toward `lost_rest_time`, which goes by the samples' times.
- A blocked tube looks like a held breath. A sensor that has moved by an end threshold while it was
  unplugged is like one that has jumped.
- A sample that's late, or earlier than the one before, counts as a loss of samples. So does a tick
  that's `signal_timeout` or more before the latest sample. A loss releases everything at once, and
  drops any undecided gesture, even a switch. After one, and at the start, nothing is pressed until the tube
  is at rest. For that, the pressure only has to be below the end threshold of the side that it's on.

### Setup and calibration
- Bad settings are reported before bad layers, and those before a bad profile or nothing being bound. A
  `lost_rest_time` of zero or less is a bad setting.
- A direction that no layer binds isn't calibrated. Its breaths are found by the other's strength.
- Whatever the sensor reads after the first 500 ms of calibration's rest counts as noise.
- A breath counts if it lasts 50 ms, and rises from the lowest since the last one by 8 times the noise.
  Calibration keeps the median of three.
- Calibration asks again for three unlike breaths as often as it takes, and before it checks that hard is
  strong enough. It keeps the earlier kinds, the noise, and the resting pressure as it has followed it.
- Calibration fails after 15 s without a breath that counts. A loss of samples restarts only the rest or
  the breath that it cuts into, and the time from the sample before it to the one after doesn't count.
- Calibration follows drift as play does, with the weakest breath so far in place of the weaker soft
  one, so the profile has the resting pressure as it was at the end. After the wait for a direction's first
  breath, it can only catch up on a fifth of a soft breath. The tail of a breath either way holds it up.

### The sample daemon
- It releases everything `signal_timeout` after the last sample whose time moved, by its own clock. Choices
  of layer don't put that off, however many come. Samples that share a time are still read. If they go on
  after that release, the next one starts a new wait, so whatever they press comes up in time too.
- It doesn't say "Layer 0." with "Ready."
- If it was started with SIGHUP, SIGINT, SIGQUIT or SIGTERM ignored, it goes on ignoring that signal.
