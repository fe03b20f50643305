# Notes

## Open questions
- **Which players are weak enough to have their thresholds raised for the sake of drift?** Here it's those
  whose soft breath, as eased, is under 8 times the noise plus 8, so 8 to 15 with a noise of 1. For each of
  them, some pattern of noise would otherwise let one unit of drift stop rest from being learned.

## Rules that always hold
1. **No button sticks.** Every press gets exactly one release, latched or not, even when samples stop arriving.
2. **A hard puff isn't also a soft one.** If hard is bound in its layer and it rises within the decision
   window, it does the hard action and no other, of any layer, unless it completes a double. The same goes
   for a sip.
3. **My held breath isn't taken for rest.** The decoder never relearns the resting pressure during a
   breath, or cuts one short, however long it is.
4. **I only wait when my bindings make me.** A breath that can mean only one action in the layer that I'm
   in as it begins does it at once.
5. **Easing stays within its limits.** However tired I get, noise does nothing, and the soft and
   hard breaths that I calibrated with still mean soft and hard.
6. **A faint breath leaves nothing stuck.** If I go from rest to one faint, steady pressure, for however
   long, and then let go, nothing happens, and a button that my next breath holds comes up when that
   breath ends. This has two limits, and rule 8 is the way out of both:
   - Learning leaves no margin for noise. If the pressure is within twice the noise of the nearer end
     threshold, rest can be carried across that threshold, and my next breath the other way then sticks.
   - Easing doesn't wait. If I give a weak breath straight after letting go, it can bring an end threshold
     inside the real rest before that's learned again, and a later breath then sticks.
7. **Slow drift is followed,** upward and downward, and presses nothing, however weak or tired I am.
8. **I can get out of a stuck button alone.** If one sticks and I do nothing, the sample daemon lets it up
   within 30 s, and I can calibrate and play again without anyone's help. One that's latched isn't stuck,
   and has no time limit.
9. **I'm never trapped.** From any layer, whatever is latched, my own breaths can bring me back to layer 0
   with every button up. Layers that wouldn't let me are refused. If rest is lost, rule 8 is the way back.
   This takes it that I can still make each gesture that's bound, and that the caller doesn't keep
   choosing another layer.
10. **Choosing a layer never presses or releases a button by itself.** A choice that's refused, or is of
    the layer that I'm in, changes nothing. If the caller never chooses, only my switches change my layer.
11. **Calibration counts each of my breaths once, and doesn't take its tail for rest,** within the limits
    that README.md gives.
12. **Every press reaches the controller with its release,** or the sample daemon exits with a failure.

## Other rules
- A breath begins at half of the soft strength, ends below a quarter of it, and is hard from halfway
  between the soft and hard strengths. However weak or tired I am, the end threshold is at least twice the
  noise plus 2, and the begin threshold at least 4 times the noise plus 2.
- With hard unbound in my layer, a hard breath is a soft one, and acts at once if nothing else makes it wait.
- A hard or held gesture that has the soft gesture's action doesn't make a soft breath wait. A double
  that has it acts just as if doubled weren't bound, so its two breaths are two gestures. Pressing a button
  and latching it are different actions.
- The second breath of a double does the doubled action at once, and neither hard nor soft, however hard or
  long it is. A first breath that has acted, or lasted for the hold time, begins no double. A breath
  the other way ends the wait for one, and so does a breath that begins in another layer than the first did.
- A breath that latches or switches does nothing more, however hard or long it is. It's still a breath, so
  rest isn't learned while it lasts, and may be lost if it lasts too long.
- Latching a latched button, from any layer, ends the latch at once, and lets it up as soon as `min_press`
  is over. A plain press also ends the latch, and releases and presses it again. Latching a button that's
  down but not latched releases and presses it again. Whatever releases everything ends every latch.
- A breath is read wholly by the layer in which it began. If one sample settles a waiting breath and begins
  another, the first one's action comes first, so after a switch the second is in the new layer.
- Only a switch or the caller's choice changes a decoder's layer, and neither presses or releases anything.
  A loss of samples drops a switch that's still waiting, like any undecided gesture.
- The caller can choose any layer that exists, at any time, and I'm in it at once. That changes nothing
  else. A gesture that's under way waits for as long as it would have, even for a double, which it can
  still become if the caller chooses its layer again in time. It finishes in its old layer.
- There are one to eight layers. One is bad if it has a switch to one that doesn't exist, or no series of
  switches leads to it from layer 0, or none leads back. The refusal names the lowest. Bad settings are
  reported before bad layers, and those before a bad profile or nothing being bound. A layer whose only way
  out is a hard breath is accepted. One that only the caller's choice could reach or leave isn't.
- The decoder has no longest hold. A blocked tube or a sensor that jumps looks like a held breath, so its
  button stays down until the daemon releases everything and calibrates again. The same goes for a sensor
  that has moved by an end threshold while rest couldn't be learned, as during one hold or while unplugged.
- Rest may be lost from `lost_rest_time` after the first sample of a breath or a wait for rest, by the
  samples' times, until that ends. That goes for either direction, bound or not. A breath the other way
  has its own count, and a loss of samples starts the count again. A time of zero or less is refused.
- A soft breath that's only decided after it has ended is a tap of `min_press`, and can overlap the next
  press. Pressing a button that's still down releases it first, even if `min_press` isn't over.
- One bad reading counts like any other, since the daemon owns the sensor and can drop it.
- A button needn't stay up for any time before it's pressed again.
- A sample that's late, or earlier than the one before, counts as a loss of samples. So does a tick
  that's `signal_timeout` or more before the latest sample. A loss releases everything at once, and
  drops any undecided gesture. After one, and at the start, nothing is pressed until the tube is at rest.
  For that, the pressure only has to be below the end threshold of the side that it's on.
- Rest is learned only from pressures that are nearer to it than the end thresholds of both directions,
  as those stand when the sample arrives, easing included. One that's further off teaches nothing,
  whichever side it's on. It takes an unbroken 450 ms or more, less the first and last 150 ms. Rest
  moves by at most `drift_percent_per_second` (3%) of the weaker soft breath.
- Sips and puffs ease separately, by an eighth of the way toward each finished breath, and recover the
  same way. The floor is `ease_floor_percent` (60%). The hard threshold also stops a quarter of the way
  from the calibrated soft breath to the hard one.
- A breath that's too weak to register eases nothing, or ordinary breathing would lower the thresholds.
  So a player whose strength halves from one breath to the next has to calibrate again.
- The first 500 ms of calibration's rest aren't measured, so that a breath can die away. Anything later
  in it counts as noise.
- Calibration keeps the median of three breaths. A breath counts if it lasts 50 ms, and rises from the
  lowest since the last one by 8 times the noise, and to 3 times as far from rest. It's over below a
  quarter of its peak.
- Calibration fails after 15 s without a breath that counts, or if hard isn't 1.5 times soft. A loss of
  samples only restarts the rest or the breath that it cuts into. It doesn't restart the 15 s, and the
  time from the sample before it to the one after doesn't count toward them.
- If the strongest of three breaths is more than four times the middle one, calibration forgets them and
  asks for three more of the same kind, as often as it takes. That comes before the check on hard. It
  keeps the earlier kinds, the noise, and the resting pressure as it has followed it so far.
- Calibration follows drift as play does, with the weakest breath so far in place of the weaker soft
  one, so the profile has the resting pressure as it was at the end. It learns nothing while it waits
  for a direction's first breath, and can only catch up on a fifth of a soft breath afterward. After a
  breath either way, the 450 ms start again whenever the pressure has come nearer to rest by more than the noise.
- A direction that no layer binds isn't calibrated. Its breaths are found by the other's strength.
- The daemon releases everything `signal_timeout` after the last sample whose time moved, by its own
  clock. Samples that share a time are still read. If they go on after that release, the next one starts
  a new wait, so whatever they press comes up within `signal_timeout` too. A clock that crawls isn't noticed.
- The daemon takes a line of just "layer", one space and one digit as a choice. It isn't a sample, so
  however many come, they don't put off that release. One that comes during calibration is forgotten.
  "Ready." always means layer 0, and the daemon doesn't say "Layer 0." with it.
- The daemon releases everything and exits on SIGHUP, SIGINT, SIGQUIT or SIGTERM, unless it was started
  with that signal ignored. It first waits for the controller to take its events.
