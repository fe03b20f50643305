# Sip and Puff Decoder
A library that turns a mouth tube's pressure samples into game button presses. Your C daemon keeps
the sensor, the clock and the virtual controller. The library calibrates, tells soft, hard, held and
doubled breaths apart, follows the sensor's drift, and eases its thresholds as the player tires.

## Try it
```sh
stet release sippuff.stet --lib c -o dist/c
cc -O2 -iquote dist/c hosts/c/daemon.c dist/c/libsippuff.a -pthread -o dist/daemon
cc -O2 hosts/c/fake_sensor.c -lm -o dist/fake_sensor
dist/fake_sensor puff hard-puff held-puff double-puff | dist/daemon
```
After the calibration's prompts, that prints:
```
13.880 press jump
13.920 release jump
14.430 press fire
14.605 release fire
15.740 press run
16.800 release run
17.760 press reload
17.855 release reload
```

## Call it
Start from [hosts/c/daemon.c](hosts/c/daemon.c). The generated sippuff.h documents each call.

1. **Bind** any of the eight gestures to your own button codes, and take `sippuff_Settings_defaults()`.
2. **Calibrate.** Give each sample to `sippuff_Calibration_push`, and show the prompt that it returns.
   It asks for 2 s of rest, and then for three of each breath that your bindings need. If the strongest
   of three is more than four times the middle one, it asks for that kind again. Three stray bumps that
   are alike still pass for breaths. It ends with a `Profile`, which is plain data that you can save.
3. **Play.** Give each sample to `sippuff_Decoder_push`. Send the events that it returns, in order,
   and free them with `sippuff_drop_EventList`.
4. **If no sample has come by `sippuff_Decoder_deadline`, call `sippuff_Decoder_tick`.** The library
   has no clock, so this is how a dead sensor's button comes up. Go by your own clock, and don't let a
   sample that repeats the previous one's time put that off, or a frozen clock will keep a button down.
5. **After each sample, ask `sippuff_Decoder_may_have_lost_rest`.** It's true once one breath, or one wait
   for the tube to come to rest, has lasted for `lost_rest_time` (30 s, or none for never). The decoder
   does nothing about that itself, so send what `sippuff_Decoder_release_all` returns, and calibrate again.
6. **Before you stop,** send what `sippuff_Decoder_release_all` returns.

A pressure is any 32-bit number that a puff raises. Times are microseconds on one clock, such as
`CLOCK_MONOTONIC`. One beyond ±2^60 aborts the process. Use each handle from one thread at a time.

| Gesture | Its button is pressed |
|-|-|
| Hard | As soon as the breath reaches the hard threshold, unless it has pressed something already. |
| Held | When the breath has lasted for `hold_time` (400 ms). |
| Doubled | As a second breath begins, within `double_gap` (200 ms) of a short one that pressed nothing. |
| Soft | At once if it has no rival. With hard bound, after `decision_window` (120 ms). With held or doubled bound, when those are ruled out. |

A gesture that has the soft one's button is no rival, and a double that has it counts as unbound.

A button stays down until its breath ends, and for at least `min_press` (40 ms). Everything is
released after `signal_timeout` (100 ms) without a sample. [NOTES.md](NOTES.md) has the finer rules.

Two limits are left to your daemon:
- **One bad reading counts.** A single sample can press a button, or split a hard puff in two so that its
  tail presses soft. If your sensor gives such readings, drop them before you push.
- **A shared button can be released and pressed in one call,** as when a sip runs straight into a puff that
  has the same button. A game that polls once a frame then sees one press.

## Faint breaths and drift
The samples can't always tell a faint breath from a drifting sensor. So rest is learned only from
pressures that are nearer to it than the end thresholds of both directions. That's a quarter of your
weaker soft breath, and less as you tire. For a player, the limits are:

- **A held breath that has faded below both end thresholds counts as rest.** Its button has come up by
  then. When you let go, nothing is pressed, and the real rest is learned again within seconds.
- **If you blow or sip harder very slowly, or in several small steps, that looks like drift.** It
  presses nothing, and becomes the new rest. When you let go, the tube seems to be breathing the other
  way. If you had crept as far as it takes to begin a breath that way, its button goes down and stays
  down. If you had only crept past its end threshold, your next breath that way keeps its button down.
- **After a long, faint breath, rest for a few seconds.** Weak breaths straight after it can ease the
  thresholds before the real rest is learned again, and a later breath's button can then stay down.
- **Noise blurs the edges.** A faint pressure whose readings fall on both sides of the nearer end
  threshold can be learned a little too far, and your next breath the other way then keeps its button
  down. One whose readings reach the begin threshold is a breath.
- **Drift is only followed in pauses of half a second or more.** If the sensor moves by an end threshold
  during a long hold, or a long run of quick breaths, a button can stay down.

## If a button sticks
**Do nothing until the prompt comes.** Within 30 s, the sample daemon releases everything, says why, and
calibrates again with its usual prompts. Then you can play on. A breath the other way can start the 30 s
again, and so does a loss of samples. This is the way out of the last four limits above, and of a sensor
that jumps.

The samples can't tell a stuck button from a long hold, so **a real hold of 30 s is cut short too, and you
have to let go when you're asked to rest.** If you don't, your hold is measured as rest. That calibration
will most likely fail for want of a breath, and the next one then begins by itself.

## What's proved
These hold for any profile, bindings and settings, provided that C calls as its header says. Ticks
can come between any two samples. The rules that take several samples to state are in proved*.stet.

The rules on buttons and gestures measure pressure from the library's own estimate of rest. If that
has gone wrong, as described above, they still hold, yet a button can stay down after you let go.

**Buttons**
- Each button's presses and releases alternate. While one is down there's a deadline, `signal_timeout`
  after the latest sample, and a tick from then on leaves none down. Nor does `release_all`.
- While samples come in time, a button comes up once the pressure is back near rest and `min_press` is
  over. It doesn't come up while its breath lasts, nor before `min_press` unless it's pressed again.

**Gestures.** These are for a breath that starts from rest or straight from one the other way, with
no samples lost. An earlier breath that was still waiting gets its soft tap first.
- If hard is bound, a breath that reaches the hard threshold inside the decision window presses the hard
  button once, and nothing else until the next breath. If it completes a double, it presses only that.
- If soft is bound, a breath that isn't hard, held or the second of a double presses it once, no later
  than the first sample that shows it's over and can't begin a double. If a second breath does make a
  double, that's pressed instead.
- If a direction has a soft button, and no gesture there has another, a breath's first sample presses it.
  With other bindings, a soft breath only waits while a gesture with another button is still possible.
- If samples are lost during a breath, the rest of that breath presses nothing.

**Rest,** once play has begun
- A sample that's as far from the resting pressure as either end threshold, on either side, doesn't
  change it and isn't kept to be learned later. Nor does it change during a breath, and a faint start
  or end that takes under 150 ms isn't learned.
- While the clock runs forward, it moves no faster than `drift_percent_per_second` of the weaker soft
  breath, give or take one 150 ms step and rounding.
- A resting sensor's drift is followed, however far it goes, and presses nothing. That's if it drifts
  by less than one step in any 150 ms plus a sample period, with no samples lost. An estimate that
  starts within the noise of the truth then stays within the noise, four such steps and one unit. That
  error and the noise together have to be less than both end thresholds. Drift during play is only tested.
- If you go from rest to one faint, steady pressure, for however long, and let go, nothing is pressed.
  Your next breath is then over once the tube is back at that rest, however slowly it built up. If it
  took under 150 ms to begin, no button is held at all. This is for a sensor that's noisy but doesn't
  drift, for a faint pressure that rises and falls in under 150 ms, and for that one next breath. The
  faint pressure has to be clear, by twice the noise, of its begin threshold and of the nearer end
  threshold, and the noise has to be under half of that end threshold.

**Lost rest**
- The decoder says that rest may be lost after each sample that's `lost_rest_time` or more into one
  breath or one wait for rest, and after no earlier one. It doesn't say so between breaths, or with the
  setting off, and a loss of samples starts the count again.
- However wrong rest is, if a breath still holds a button when nothing has been pressed for
  `lost_rest_time`, the decoder says so. That the daemon then lets it up is only tested.

**Setup and limits**
- A calibration that finishes always makes a decoder, for the same bindings and settings. A decoder is
  refused only for bad settings, or a profile that's unclear or lacks a breath that's bound.
- A decoder keeps the bindings, settings and calibrated limits that it was given.
- A threshold never goes above its calibrated value or below `ease_floor_percent` of it, apart from
  rounding. All of them stay above the calibrated noise, and the hard one stays above the calibrated
  soft breath and no higher than the calibrated hard one.
- The library doesn't panic. Running out of memory would still abort.

## What's only tested
- Held breaths, breaths that turn hard late, that a soft breath isn't pressed sooner than the table
  says, and how far each breath eases the thresholds. Every press and release is compared with a plain
  model, for generated bindings, timings, strengths and sample periods, and through minutes of drift
  and tiring. A second model checks rest, the thresholds and lost rest at each sample.
- That calibration finishes, when it asks again, and that what it measures is right, with a drifting
  sensor too.
- The five limits under "Faint breaths and drift", and the two that are left to your daemon.
- The C daemon, with two simulated hours of play, a sensor that stops or whose clock freezes, the
  signals that end it, and getting back to play after seven ways of losing rest.

The only checks at run time are on the arguments that C passes, such as a time's range.

All of the samples are simulated. The defaults haven't been tried with a real sensor or player.
