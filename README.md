# Sip and Puff Decoder
A library that turns a mouth tube's pressure samples into game button presses. Your C daemon keeps
the sensor, the clock and the virtual controller. The library calibrates, tells soft, hard, held and
doubled breaths apart, follows the sensor's drift, and eases its thresholds as the player tires.

## Try it
```sh
stet release sippuff.stet --lib c -o dist/c
cc -O2 -iquote dist/c hosts/c/daemon.c dist/c/libsippuff.a -pthread -o dist/daemon
cc -O2 hosts/c/fake_sensor.c -lm -o dist/fake_sensor
dist/fake_sensor puff hard-puff held-puff double-puff | dist/daemon
```
After the calibration's prompts, that prints:
```
13.880 press jump
13.920 release jump
14.430 press fire
14.605 release fire
15.740 press run
16.800 release run
17.760 press reload
17.855 release reload
```

## Call it
Start from [hosts/c/daemon.c](hosts/c/daemon.c). The generated sippuff.h documents each call.

1. **Bind** any of the eight gestures to your own button codes, and take `sippuff_Settings_defaults()`.
2. **Calibrate.** Give each sample to `sippuff_Calibration_push`, and show the prompt that it returns.
   It asks for 2 s of rest, and then for three of each breath that your bindings need. It ends with a
   `Profile`, which is plain data that you can save.
3. **Play.** Give each sample to `sippuff_Decoder_push`. Send the events that it returns, in order,
   and free them with `sippuff_drop_EventList`.
4. **If no sample has come by `sippuff_Decoder_deadline`, call `sippuff_Decoder_tick`.** The library
   has no clock, so this is how a dead sensor's button comes up.
5. **Before you stop,** send what `sippuff_Decoder_release_all` returns.

A pressure is any 32-bit number that a puff raises. Times are microseconds on one clock, such as
`CLOCK_MONOTONIC`. One beyond ±2^60 aborts the process. Use each handle from one thread at a time.

| Gesture | Its button is pressed |
|-|-|
| Hard | As soon as the breath reaches the hard threshold, unless it has pressed something already. |
| Held | When the breath has lasted for `hold_time` (400 ms). |
| Doubled | As a second breath begins, within `double_gap` (200 ms) of a short one that pressed nothing. |
| Soft | At once if it has no rival. With hard bound, after `decision_window` (120 ms). With held or doubled bound, when those are ruled out. |

A button stays down until its breath ends, and for at least `min_press` (40 ms). Everything is
released after `signal_timeout` (100 ms) without a sample. [NOTES.md](NOTES.md) has the finer rules.

## Faint breaths and drift
The samples can't always tell a faint breath from a drifting sensor. So rest is learned only from
pressures that are nearer to it than the end thresholds of both directions. That's a quarter of your
weaker soft breath, and less as you tire. For a player, the limits are:

- **A held breath that has faded below both end thresholds counts as rest.** Its button has come up by
  then. When you let go, nothing is pressed, and the real rest is learned again within seconds.
- **If you blow or sip harder very slowly, or in several small steps, that looks like drift.** It
  presses nothing, and becomes the new rest. When you let go, the tube seems to be breathing the other
  way. If you had crept as far as it takes to begin a breath that way, its button goes down and stays
  down. If you had only crept past its end threshold, your next breath that way keeps its button down.
- **After a long, faint breath, rest for a few seconds.** Weak breaths straight after it can ease the
  thresholds before the real rest is learned again, and a later breath's button can then stay down.

To get out of either of the last two, the daemon has to call `release_all` and calibrate again.

## What's proved
These hold for any samples, times, bindings and settings, provided that C calls as its header says.
- Each button's presses and releases alternate. While one is down there's a deadline, `signal_timeout`
  after the latest sample, and a tick from then on leaves none down. Nor does `release_all`. While
  samples come, a button comes up once the pressure is back near rest and `min_press` is over.
- If hard is bound, a *fresh* breath that reaches the hard threshold inside the decision window presses
  the hard button, and nothing else is pressed from its start until the next breath. A breath is fresh
  if it starts from rest, with no earlier one still waiting to become a double.
- A sample that's as far from the resting pressure as either end threshold, on either side, doesn't
  change it and isn't kept to be learned later. Nor does it change while a breath holds a button.
- If you go from rest to one steady pressure that's too faint to begin a breath, for however long, and
  let go, nothing is pressed. Your next breath holds no button once the tube is back at that rest. This
  is for exact readings, with no noise or drift, and for that one breath, if its first sample begins it.
- If a direction has only a soft button, a fresh breath's first sample presses it. With other bindings,
  a soft breath that's been detected only waits while a gesture with another effect is still possible.
- A threshold never goes above its calibrated value or below `ease_floor_percent` of it, apart from
  rounding. All of them stay above the calibrated noise, and the hard one stays above the calibrated
  soft breath and no higher than the calibrated hard one.
- The library doesn't panic. Running out of memory would still abort.

## What's only tested
- Which button every other breath presses, and when. Those are compared with a plain model.
- Calibration, and that drift and tiring are really followed.
- That the faint start and end of a breath, below the thresholds, aren't learned as rest.
- The three limits under "Faint breaths and drift".
- The C daemon, with two simulated hours of play and with a sensor that goes silent.

All of the samples are simulated. The defaults haven't been tried with a real sensor or player.
