# Sip and Puff Decoder
This library lets a player who can't use their hands play games by sipping and puffing on a mouth tube. A C
program gives it the tube's pressure samples, and gets back button presses and releases. After a short
calibration, the library tells soft, hard, held and doubled breaths apart. It follows the sensor's drift, and
eases its thresholds as the player tires.

- [Try it](#try-it) runs the sample daemon on a simulated sensor.
- [For the player](#for-the-player) says how to play, and what to do when you're tired or a button sticks.
- [For the C programmer](#for-the-c-programmer) says how to call the library.
- [Limits](#limits) lists what can go wrong, for each of those readers.
- [What's proved](#whats-proved) and [What's only tested](#whats-only-tested) say how each rule is checked.

On this page, "you" is always the player, and "the caller" is the C program.

## Try it
These commands build the library, the sample daemon and a fake sensor, and need `stet` and a C compiler. The
first prints a report on the proofs and tests, which ends with "release: passed."
```sh
stet release sippuff.stet --lib c -o dist/c
cc -O2 -iquote dist/c hosts/c/daemon.c dist/c/libsippuff.a -pthread -o dist/daemon
cc -O2 hosts/c/fake_sensor.c -lm -o dist/fake_sensor
```
The fake sensor acts as a player who calibrates, and then makes the gestures that it's given.
```sh
dist/fake_sensor puff hard-puff held-puff double-puff hard-sip puff hard-puff puff | dist/daemon
```
The daemon prints its messages on standard error, and each event with its time in seconds on standard output.
```
Rest, with the tube in your mouth.
Give 3 soft puffs.
Give 3 hard puffs.
Give 3 soft sips.
Give 3 hard sips.
Ready.
13.880 press jump
13.920 release jump
14.430 press fire
14.605 release fire
15.740 press run
16.800 release run
17.760 press reload
17.855 release reload
Layer 1.
19.640 press run
20.415 press fire
20.585 release fire
21.440 release run
```

## For the player

### Calibrating
Follow the prompts. You're asked to rest for 2 s, and then to give three of each breath that your bindings
need. Let each one die away, and pause for a second before the next. Your hard breaths have to be at least
1.5 times as strong as your soft ones. If the strongest of three is more than four times the middle one,
you're asked for that kind again.

### Gestures
A sip or a puff can be soft, hard, held or doubled, which makes eight gestures. Each can be bound to an
action, which presses a button, latches one, or switches to another layer of bindings. The times here are
the default settings.

| Gesture | Its action happens |
|-|-|
| Hard | As soon as the breath reaches the hard threshold, unless it has acted already. |
| Held | When the breath has lasted for `hold_time` (400 ms). |
| Doubled | As a second breath begins, within `double_gap` (200 ms) of a short one that did nothing. |
| Soft | At once if it has no rival. With hard bound, after `decision_window` (120 ms). With held or doubled bound, when those are ruled out. |

A soft breath only waits for a rival, which is a gesture with a different action in the layer where the
breath began. A double that has the soft action counts as unbound. Pressing a button and latching it are
different actions.

A pressed button stays down until its breath ends, and for at least `min_press` (40 ms). Everything is
released after `signal_timeout` (100 ms) without a sample.

### Latches and layers
**A latched button stays down while you play others,** with no time limit. Latching it again, from any
layer, lets it up. A plain press of it ends the latch, and releases and presses it again. Whatever
releases everything, such as a loss of samples, ends every latch.

**Each layer is a whole set of bindings,** and play begins in layer 0. Only a switch or the caller's choice
changes the layer, and both leave latched buttons down. A breath is read by the layer in which it began, and
does one action at most. The sample daemon has these two layers:

| Layer | Soft puff | Hard puff | Held puff | Doubled puff | Soft sip | Hard sip |
|-|-|-|-|-|-|-|
| 0 | jump | fire | run | reload | crouch | to layer 1 |
| 1 | latch run | fire | | | menu | to layer 0 |

**The caller can put you in any layer that exists,** as when the game opens its menu. You're in it at once,
and no button goes down or comes up for that. Choosing the layer that you're in changes nothing.
- A gesture that's still undecided finishes in its old layer, so one action of that layer can come after
  the choice. If it's a switch, it takes you out of the chosen layer.
- If the layer changes between the two breaths of a double, they're two gestures, each in its own layer.

### If your hard breaths keep falling short
**Give a few gentle soft breaths the same way, and then try again.** They have to be weaker than the ones
that you calibrated with, and still register. Each does its soft action, and eases the hard threshold too.
Just repeating the hard breath may never help, since one that's too strong to be soft eases nothing.

Easing stops at 60%, or sooner if your hard breath was near your soft one. At 1.5 times soft, a hard breath
always needs 75% of its strength.

**If that's too much, or you're too tired for a layer's only way out,** hold any breath that still registers
for 30 s, and let go at the prompt. The sample daemon releases everything and calibrates again to the
strength that you have now, and you're then in layer 0. That breath first does whatever it's bound to, and
calibration still needs hard breaths that are 1.5 times your soft ones. **If you can't give those, it fails
every time, and you can't play on.** The other way out of a layer is for the caller to choose one.

### If a button sticks
**Do nothing until the prompt comes.** Within 30 s, the sample daemon releases everything, says why, and
calibrates again with its usual prompts. Then you can play on. A breath the other way can start the 30 s
again. This is the way out whenever a faint breath, drift or a jump of the sensor keeps a button down. A
latched button isn't stuck, so waiting doesn't let it up.

## For the C programmer

### Calling the library
The caller keeps the sensor, the clock and the virtual controller. Start from the sample daemon, which is
[hosts/c/daemon.c](hosts/c/daemon.c). The generated dist/c/sippuff.h documents each call, and
[NOTES.md](NOTES.md) has the finer rules.

1. **Bind** any of the eight [gestures](#gestures) in each of one to eight layers, and take
   `sippuff_Settings_defaults()`. A `GestureAction` presses or latches one of the caller's own button codes,
   or switches to a layer.
2. **Calibrate.** Give each sample to `sippuff_Calibration_push`, and show the prompt that it returns. It
   ends with a `Profile`, which is plain data that can be saved. If it fails, say why and begin a new one.
3. **Play.** Give the profile to `sippuff_Decoder_new`, and each sample to `sippuff_Decoder_push`. Send the
   events that it returns, in order, and free them with `sippuff_drop_EventList`.
4. **If no sample has come by `sippuff_Decoder_deadline`, call `sippuff_Decoder_tick`.** The library
   has no clock, so this is how a dead sensor's button comes up. Go by the caller's own clock, and don't let
   a sample that repeats the previous one's time put that off, or a frozen clock will keep a button down.
5. **After each sample, ask `sippuff_Decoder_may_have_lost_rest`.** It's true once one breath, or one wait
   for the tube to come to rest, has lasted for `lost_rest_time` (30 s, or none for never). The decoder
   does nothing about that itself, so send what `sippuff_Decoder_release_all` returns, and calibrate again.
6. **Before stopping,** send what `sippuff_Decoder_release_all` returns.

A pressure is any 32-bit number that a puff raises. Times are microseconds on one clock, such as
`CLOCK_MONOTONIC`.

### Setting up and choosing layers
Calibration and the decoder both refuse, with `bad_layers`, a layer that switches to one that doesn't
exist, or that switches don't lead to from layer 0 and back. They take it that the player can make every
gesture that's bound, so **give each layer a way out that a tired player can still manage.**

To show the player where they are, ask `sippuff_Decoder_layer` and `sippuff_Decoder_is_latched`. To put them
in a layer, call `sippuff_Decoder_choose_layer` at any time. It returns false if there's no such layer.
Choosing one fixed layer every frame undoes each of the player's switches, so to leave those to the player,
only choose when the game's state changes.

### The sample daemon
The daemon reads a line "MICROSECONDS PRESSURE" from standard input for each sample, and its controller is
standard output.

It takes a line such as `layer 1` among its samples, with one space and one digit. It says "Layer 1." or
"Layer 0." when that or a switch changes the layer, and "No layer 7." if there's no such layer. It ignores
the line while it's calibrating. After "Ready.", it's always in layer 0.

**It waits for a slow controller,** for however long, and even after SIGTERM. It never waits for its
messages' reader, and drops what can't be delivered at once.

## Limits
All of the samples so far have been simulated. The defaults haven't been tried with a real sensor or player.

### For the player: calibration
- **You have half a second to let go when you're asked to rest.** If you take longer, calibration can ignore
  your breaths for 15 s before it starts again.
- **The rest needs 2 s without a loss of samples.** With losses more often than that, it never ends.
- **Drift isn't followed before your first puff, or your first sip.** If you're slow to start while the
  sensor drifts fast, rest can already be lost at "Ready."
- **Three stray bumps that are alike pass for breaths.**

The samples can't always tell a deep tremor from a new breath. So a breath is counted once it falls below a
quarter of its peak, and **the next has to reach three times as far from rest as the lowest in between.**
A tremor of 20% never does that, and a breath after a rest always does.
- A tremor that nears 50% can count as another breath. So can one of 20%, if the sensor has drifted the
  other way by 7 times its noise, and that hasn't been followed yet.
- A weak breath that you begin before a strong one has died away may not count.

Nor can they always tell a very slow release from drift. So **calibration learns nothing about rest while a
breath is still falling toward it,** by more than the noise in each 450 ms.
- A release that's slower than that, or that stalls, is taken for drift once it's below a quarter of your
  weakest breath so far. On a noisy sensor, so can one that's up to three times as fast.
- Noise hides the very end of a slow release, so rest can be off by a few times the noise.
- Drift is only followed once a breath has died away, so pause for a second before the next.

### For the player: faint breaths and drift
The samples can't always tell a faint breath from a drifting sensor. So the resting pressure, or rest, is
learned only from pressures that are nearer to it than the end thresholds of both directions, below which a
breath is over. That's a quarter of your weaker soft breath, and less as you tire, but at least twice the
noise plus 2.

- **A held breath that has faded below both end thresholds counts as rest.** Its button has come up by
  then. When you let go, nothing is pressed, and the real rest is learned again within seconds.
- **If you blow or sip harder very slowly, or in several small steps, that looks like drift.** It
  presses nothing, and becomes the new rest. When you let go, the tube seems to be breathing the other
  way. If you had crept as far as it takes to begin a breath that way, its button goes down and stays
  down. If you had only crept past its end threshold, your next breath that way keeps its button down.
- **After a long, faint breath, rest for a few seconds.** Weak breaths straight after it can ease the
  thresholds before the real rest is learned again, and a later breath's button can then stay down.
- **Noise blurs the edges.** A faint pressure whose readings fall on both sides of the nearer end
  threshold can be learned a little too far, and your next breath the other way then keeps its button
  down. One whose readings reach the begin threshold is a breath.
- **Drift is only followed in pauses of half a second or more.** If the sensor moves by an end threshold
  during a long hold, or a long run of quick breaths, a button can stay down. Pauses that are only just
  long enough follow it slowly, so take one of a few seconds now and then.
- **A sensor that jumps by less than it takes to begin a breath can hide your soft breaths the other way,**
  and no prompt comes. Hold a breath that still works for 30 s, to calibrate again.
- **A rebound is a breath.** If the pressure swings past rest as you let go, it can do the other way's action.

### For the player: tiring, long holds and stuck buttons
- **Easing has a floor, and calibrating again still needs hard breaths.**
  [The advice above](#if-your-hard-breaths-keep-falling-short) says how strong they have to be.
- **A real hold of 30 s is cut short,** since the samples can't tell it from a stuck button. You have to let
  go when you're asked to rest, or your hold is measured as rest. That calibration will most likely fail for
  want of a breath, and the next one then begins by itself.
- **A loss of samples starts the 30 s again.** If the sensor has moved and also loses samples at least
  every 30 s, no button stays down, but you can't play and the daemon never calibrates again.

### For the C programmer: the library
- **One bad reading counts.** A single sample can do an action, or split a hard puff in two so that its
  tail counts as soft. If the sensor gives such readings, drop them before they're pushed.
- **A shared button can be released and pressed in one call,** as when a sip runs straight into a puff that
  has the same button. A game that polls once a frame then sees one press.
- **A time beyond ±2^60 aborts the process.**
- **Only one thread at a time may use each handle.**

### For the C programmer: the sample daemon
- **It can't release anything if the controller fails or goes away.** The next event makes it say "Couldn't
  send an event." and exit with status 1, so whatever runs it should reset the controller.
- **It only releases everything on four signals,** which are SIGHUP, SIGINT, SIGQUIT and SIGTERM. Another
  that ends or suspends it, such as Ctrl-Z's, can leave a button down.
- **A line that ends in CR LF ends it.**
- **Some damaged lines are played as samples,** such as `13500000-2000` or one with a NUL byte.
- **A sensor's clock that crawls isn't noticed,** though one that stands still is. A tap's 40 ms and a stuck
  button's 30 s then take that much longer too.

## What's proved
Unless a rule gives a limit, it holds for any profile, layers and settings, provided that C calls as its
header says. Ticks, and the caller's choices of layer, can come between any two samples. The rules that
take several samples to state are in the proved_*.stet files. Nothing is proved about the sample daemon.

A "breath" here is what the library takes for one, measured from its own estimate of rest. If that estimate
is wrong, the rules still hold, yet a button can go down by itself, or stay down after you let go.

**Buttons**
- Each button's presses and releases alternate. While one is down there's a deadline, `signal_timeout`
  after the latest sample, and a tick from then on leaves none down. Nor does `release_all`.
- While samples come in time, a button comes up once the pressure is back near rest and `min_press` is
  over, unless it's latched. A plain press doesn't come up while its breath lasts, and none does before
  `min_press` unless it's pressed again.

**Latches and layers**
- Only an action presses a button. Latching one presses it and keeps it down, or ends its latch if it
  had one. Otherwise only a plain press of it, or releasing everything, ends a latch. Once a second
  latching has ended it, the button comes up as soon as `min_press` is over.
- Play begins in layer 0, and the layer changes just as the switches and the caller's choices say. A
  breath that has acted does nothing more, and begins no double.
- Choosing a layer that exists puts you in it, and changes no button or latch, nor rest, the thresholds or
  the deadline. A breath that's under way goes on, but a change of layer between two breaths splits their
  double. A layer that doesn't exist is refused. That, or choosing the one that you're in, changes nothing.
- Calibration and the decoder refuse a list of layers that's empty, has more than eight, or has a bad one,
  and they name the lowest bad one. That calibration accepts good layers is only tested.
- Whatever is latched, some layer has a gesture that lets it up. So there are always gestures that lead
  to layer 0 with nothing latched. That breaths can really make that whole trip is only tested.

**Gestures.** If samples are lost during a breath, the rest of that breath does nothing. The other rules
are for a breath with no samples lost, which starts from rest or straight from one the other way. If an
earlier breath was still waiting, it does its soft action first, unless the two make a double. The layer
that you're then in reads the whole breath, whatever the caller chooses later.
- If hard is bound, a breath that reaches the hard threshold inside the decision window does the hard
  action once, and no other of any layer. If it completes a double, it does only that.
- If soft is bound, a breath that isn't hard, held or the second of a double does it once, no later
  than the first sample that shows it's over and can't begin a double. If a second breath in the same
  layer does make a double, that's done instead.
- If a direction has a soft action, and no gesture there has another, a breath's first sample does it.
  With other bindings, a soft breath only waits while a gesture with another action still has time to
  come. A choice of layer doesn't shorten that wait.

**Rest,** once play has begun
- A sample that's as far from the resting pressure as either end threshold, on either side, doesn't
  change it and isn't kept to be learned later. Nor does it change during a breath, and a faint start
  or end that takes under 150 ms isn't learned.
- While the clock runs forward, rest moves no faster than `drift_percent_per_second` of the weaker soft
  breath, give or take 150 ms and rounding.
- While you don't breathe, slow drift is followed however far it goes, and presses nothing. Call the most
  that the sensor drifts in 150 ms plus a sample period a *step*. The estimate stays within the noise, four
  steps and one unit of the real rest. That's if:
  - it starts within the noise of the real rest, and no samples are lost,
  - a step is less than rest may move in 150 ms, and
  - twice the noise, four steps and one unit add up to less than both end thresholds. **However weak or
    tired you are, they do** if a step is under a quarter of a unit, and the noise, with the sensor's
    rounding, is no more than calibration measured.
- If you go from rest to one faint, steady pressure, for however long, and let go, nothing is pressed.
  Your next breath then ends when you let go of it. If that breath took under 150 ms to begin, letting
  go doesn't hold a button the other way either. Later breaths aren't covered. That's if:
  - the estimate starts within the noise of the real rest, and the sensor doesn't drift,
  - the faint pressure rises and falls in under 150 ms each,
  - it's clear, by twice the noise, of its begin threshold and of the nearer end threshold, and
  - the noise is under half of that end threshold.

**Lost rest**
- The decoder says that rest may be lost after each sample that's `lost_rest_time` or more into one
  breath or one wait for rest, and after no earlier one. It doesn't say so between breaths, or with the
  setting off, and a loss of samples starts the count again.
- However wrong rest is, if a breath still holds a button when there's been no action for
  `lost_rest_time`, the decoder says so. That the daemon then lets it up is only tested.

**Setup and limits**
- A calibration that finishes always makes a decoder, for the same layers and settings. A decoder is
  refused only for bad settings or layers, or a profile that's unclear or lacks a breath that's bound.
- A decoder keeps the layers, settings, strengths and noise that it was given. That it starts from the
  profile's resting pressure is only tested.
- A threshold never goes above its calibrated value or below `ease_floor_percent` of it, apart from
  rounding. All of them stay above twice the calibrated noise plus 1, and the hard one stays above the
  calibrated soft breath and no higher than the calibrated hard one.
- The library doesn't panic. Running out of memory would still abort.

## What's only tested
These things have tests, and no proof:
- Held breaths, breaths that turn hard late, that a soft breath isn't pressed sooner than the table
  says, and that the thresholds ease as you tire. Every press and release is compared with a plain
  model, for generated layers, choices of layer, timings, strengths and sample periods, and through
  minutes of drift and tiring. A second model checks rest, the thresholds and lost rest at each sample.
- That drift is followed between the breaths of ordinary play, and for the weakest players when it comes
  a whole unit at a time, once in 10 s.
- That your own breaths bring you back to layer 0 with every button up, after generated play through
  generated layers, with the default settings and your calibrated strength.
- That calibration finishes, when it asks again or gives up, that it counts each breath once, and that what
  it measures is right. That's with drift, lost samples, and breaths that tremble or die away slowly too.
- What happens at each limit on faint breaths and drift: a held breath that fades, a breath that creeps up,
  weak breaths straight after a faint one, noise at the end threshold, drift during play with no pauses, a
  small jump of the sensor, and a rebound.
- What one bad reading does, and that a shared button can be released and pressed in one call.
- Which refusal comes first when the settings, the layers and the profile are all bad.
- The C daemon, with two simulated hours of play, a sensor that stops or whose clock freezes, the
  signals that end it, SIGTTOU, its "layer" lines, getting back to play after seven ways of losing rest, and
  a controller or a reader of messages that's slow, full or gone.

The only checks at run time are on the arguments that C passes, such as a time's range.
