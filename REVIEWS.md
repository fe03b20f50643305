# Reviews

## 2027-01-07, at 470907d
Two bugs, both in older rules. I found none in the caller's choice of layer.

**Tried.** From C, with sanitizers: 12,000 random sets of layers against a separate search for bad ones,
and 8 million samples with extreme pressures, times and button codes, losses and choices. Presses and
releases always paired, and refused or repeated choices changed no event. Through the daemon: README.md's
example, the ticket's case 6, choices during gestures and silence, odd lines, input that's cut short or
given twice, spoiled calibrations, tiring, drift at 35 pairs of noise and strength, and the gaps below.

The inputs here are for the sample daemon, with a sample every 10 ms from time 0. To give a breath is to
hold its pressure for 0.2 s and then 2000 for 0.6 s. To calibrate is to stay at 2000 for 2.5 s, give three
breaths each of 2200, 2520, 1840 and 1580, and stay at 2000 until 13 s.

### Bugs
1. **A spoiled calibration never ends if the sensor loses samples now and then.**
   - Input: 2000 for 1 s, a stray puff of 2200 for 0.2 s, 2000 until 2.5 s, and then 750 breaths of 2200,
     which is ten minutes. The last 0.1 s of every 10 s is missing (9.90 to 9.99 s, and so on).
   - Right answer: "No puff came through." and "Rest, and we'll start again." at about 17 s, which is when
     they come if nothing is missing. NOTES.md says that calibration fails after 15 s without a breath that
     counts, and that a loss of samples "only restarts the rest or the breath that it cuts into".
   - What it did: it said "Give 3 soft puffs.", and nothing more. The player can't play, isn't told why,
     and can't start again alone. This isn't README.md's limit on the 30 s, since the sensor hasn't moved.
2. **With a coarse sensor or a weak breath, the slowest drift isn't followed, and presses a button.**
   - Input: calibrate with 2010, 2030, 1990 and 1970. Then don't breathe, while rest rises by 1 at 23 s and
     every 10 s after that. Add −1, 0 and 1 in turn to all samples, from the first.
   - Right answer: no events. The calibration was accepted, and the drift is a third of the 3% a second
     that rest may move. SPEC.md and rule 7 in NOTES.md promise to follow it, with no limit on strength.
   - What it did: it pressed run at 53.4 s, held it until 83 s, and calibrated again. Downward, it presses
     crouch at 53.13 s. With soft breaths of 2011 and 1989 there are no events.
   - Smooth upward drift of one unit a minute, with random noise of ±1, did the same for soft breaths of 9,
     and for ones of 16 after thirty tired sips of 10. Downward drift of that kind was followed at 9.

### For the owner to decide
Each of these could hurt a player. Each begins with calibrating, unless it's about calibration.

Not in README.md or NOTES.md:
- **A hard breath that falls short can ease nothing, however often it's tried.** A hundred puffs of 2338,
  which is 65% of hard and above the floor, all jump and none fires. After `puff hard-puff` 2,000 times,
  fake_sensor's own tired player gets crouch from all of 50 `hard-sip`s. Two weak *soft* breaths that way
  cured the first case, but nothing tells the player so.
- **Messages that nobody reads can leave a button down.** With standard error in an unread pipe, 6,000
  lines of "layer 7" during a hard puff blocked the daemon. Fire stayed down, and SIGTERM didn't end it.
- **A sensor that jumps a little can silently disable soft breaths.** With rest at 2090, two minutes of
  full soft sips (1930) did nothing, and no prompt came.
- **A rebound is a breath.** 30 ms at 1915 straight after a hard puff presses crouch.

Already named there, and as described:
- **A choice during a double.** "layer 1" between its two puffs gives jump and then *latches* run, in
  place of reload. An undecided puff can jump 0.58 s after a choice, and an undecided hard sip undoes one.
  Choosing layer 1 at every sample undoes the player's switch out of it.
- **The tired player's way out of a layer can end play.** With puffs of 2130 and 2180, the new calibration
  failed all 20 times, and there's no way back to the soft breaths that still worked.
- **Easing can stop short of its floor.** With puffs calibrated at 2200 and 2300, hard ones turn soft below 75%.
- **Regular losses of samples.** With one every 20 s, a sensor that jumps by 200 ends play with no prompt.
  With one every 1.5 s, calibration never gets past its rest.
- **A button can stick for 30 s** after a puff that creeps up, weak sips straight after a faint puff, or
  50 s of quick puffs while the sensor drifts by a unit a second. A real hold is cut short at 30 s too.
- **A clock that crawls** kept a tap down for 30,000 samples.
- **One bad reading** in a hard puff gave fire and then jump. **Three bumps** of 2020 became the soft puff.
- Seen only by running their own tests: noise at the end threshold can stick a button, and a shared
  button can be released and pressed in one call.

## 2027-01-07, at bde97fd
Four more bugs: two in calibration, and two lesser ones in the sample daemon. The code hasn't changed since
the review above, so its two are still open. The inputs here use its words.

**Tried.** From C: 15,000 players who follow the prompts and then play known gestures, with breaths that
fade slowly or tremble, unequal sips and puffs, noise, and 50 to 1,000 samples a second. Those who let go
quickly were all understood. 4,000 random sessions gave the same events with junk in the structs' padding,
with pressures or times shifted across zero, and on five threads at once. Freeing the layers, moving a
decoder and handing it between threads did no harm, and memory stayed under 2 MB. Through the daemon: damaged
lines, a controller that fails, other signals, drift during calibration and steady play, and letting go late.

### Bugs
1. **Calibration counts one trembling breath as several, and soft breaths can then do the hard actions.**
   - Input: 2000 for 2.5 s, and then one trembling breath at each prompt, with P of 400, 1000, −320 and −840.
     Each takes 3 s, and t seconds in it reads round(2000 + P × min(1, e^((0.3 − t) / 0.5)) × (1 + 0.2 sin 16πt)).
     That's a breath of 0.3 s that dies away, with a tremor of 20% at 8 Hz. Then stay at 2000 for 2 s, and
     give breaths of 2400 and 1680.
   - Right answer: each counts once, so it goes on waiting for three of a kind, as README.md and NOTES.md
     say. In play, the decoder takes each of these for one breath. By rule 5, the soft breaths that I
     calibrated with mean soft, so 2400 jumps and 1680 crouches, as after three of each with no tremor.
   - What it did: it moved on after each single breath, and said "Ready." after four. The soft puff pressed
     fire at 16.5 s, and the soft sip switched to layer 1. There was no warning.
   - It can also ask without end. With 0.4 in place of 0.5, and 0.15 in place of 0.2, two soft puffs passed
     for three. Each of 50 identical hard puffs then got "Give 3 hard puffs." again.
2. **A player with weak sips, who lets go of puffs slowly, can't calibrate on a sensor that doesn't move.**
   - Input: 2000 for 2.5 s, three puffs of 2400, and three of 3000. Each is held for 0.2 s, and is followed
     by an even fall from 2100 to 2000 over 1 s. Stay at 2000 for 2 s, and give 18 breaths of 1920.
   - Right answer: "Give 3 hard sips." after the third sip, as when the puffs end sharply. NOTES.md says
     that a breath counts if it lasts 50 ms and rises by 8 times the noise. These last 200 ms and rise by 80 times.
   - What it did: it stayed at "Give 3 soft sips." for 15 s, said "No sip came through.", and started again.
     With falls from 2080, the soft sips counted, but three hard ones of 1800 got the same message.
3. **The daemon drops events that it can't write, says nothing, and can leave a button down.**
   - Input: calibrate, and give 2,000 breaths of 2520. Standard output is a pipe with O_NONBLOCK set, whose
     reader has stalled and reads it afterward.
   - Right answer: every press gets its release (rule 1), or else the daemon says that it failed.
   - What it did: the reader got 1,620 presses and 1,619 releases, and "1308.200 press fire" was the last.
     The daemon exited with status 0 and no message. It does that on a full device too.
4. **The daemon plays some damaged lines as samples.**
   - Input: calibrate, stay at 2000 for 1 s, and give a breath of 2200. The line at 13.5 s is `13500000-2000`,
     or `13500000 20`, a NUL byte and `00`.
   - Right answer: "Couldn't read a sample." and status 1, as for `13500000 20x00`. The ticket says that any
     other line that isn't a sample ends the daemon.
   - What it did: it took the line for a hard sip and said "Layer 1.", so the puff latched run in place of jumping.

### For the owner to decide
Not in README.md or NOTES.md:
- **Pauses of over half a second don't ensure that drift is followed.** Calibrate, and give breaths of 2200,
  with their 0.6 s pauses, while the sensor rises by 2 a second. Run stuck from 53.4 s to 83 s. That drift
  does no harm with no breaths, or with pauses of 1 s. At 1 a second, run went down at 402.2 s.
- **Other signals leave a button down.** After SIGTSTP (Ctrl-Z) or SIGUSR1 during a hard puff, fire wasn't released.
- **A line that ends in CR LF ends the daemon,** and many serial sensors send those.

Already named there, and as described:
- **A slow start can get "Ready." with rest already lost.** Wait 10 s at "Give 3 soft puffs.", calibrate,
  and then don't breathe. With the sensor rising by 2 a second throughout, run went down at 60.4 s. At 4 a
  second, the daemon said "Ready." and then that rest may be lost.
- **Half a second is little time to let go at the prompt.** After a hold of 30 s, letting go 0.7 s late
  spoiled the new calibration, which ignored every puff for 15 s. At 0.4 s it was fine.
