# Notes

## Open questions
- **Should a hard puff press the soft button when hard isn't bound?** Here it does, at once. Nothing
  is ambiguous then, so there's no reason to wait, and there's no hard action for it to double.
- **What if the tube blocks, or the sensor jumps, and the pressure stays high?** That looks just like
  a held breath, which may never be relearned, so the button stays down. There's no longest hold. The
  daemon can release everything and calibrate again.
- **What should a breath that's too weak to register do?** Here, nothing. Easing the thresholds
  toward it would let ordinary breathing lower them, so a player whose strength halves from one breath
  to the next has to calibrate again.

## Rules that always hold
1. **No button sticks.** Every press gets exactly one release, even when samples stop arriving.
2. **A hard puff isn't also a soft one.** If it rises within the decision window, it presses the hard
   button and nothing else. The same goes for a sip.
3. **My held breath isn't taken for rest.** The resting pressure is never relearned during a breath.
4. **I only wait when my bindings make me.** A breath that can mean only one button presses it at once.
5. **Easing stays within its limits.** However tired I get, noise presses nothing, and the soft and
   hard breaths that I calibrated with still mean soft and hard.
