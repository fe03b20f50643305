// Compares the decoder with the plain model in game.tests, for breaths that a player meant to make.
import ./game { Chosen, Game, Span, Status }
import ./sippuff { Actions, Bindings, Decoder, GestureAction, Profile, Settings, Strength }

type Samples = Int where 1 <= it <= 13
type Pause = Int where 0 <= it <= 13

// It's hard from its sample number `hard_from` on, counting from 1, if it lasts that long. With no
// pause, it runs straight into a breath the other way.
type Breath { is_sip: Bool, length: Samples, hard_from: Samples, pause_after: Pause }
type Breaths = List<Breath> where it.size <= 12

// With so few buttons, gestures often share one.
table Choice | action: GestureAction? {
  unbound    | none
  a          | :press(1)
  b          | :press(2)
  c          | :press(3)
  d          | :press(4)
  latch_a    | :latch(1)
  latch_b    | :latch(2)
}

type Choices { soft: Choice, hard: Choice, held: Choice, doubled: Choice }

fn Choices.actions(self) -> Actions {
  Actions { soft: @soft.action, hard: @hard.action, held: @held.action, doubled: @doubled.action }
}

type Microseconds = Int where 1 <= it <= 50_000
type Units = Int where 1 <= it <= 12
type Period = Int where 1 <= it <= 3

// Every time is a small number of one unit, so that a sample often falls exactly on a limit.
type Timing {
  unit: Microseconds,
  window: Units,
  hold_after_window: Units,
  gap: Units,
  min_press: Units,
  timeout_after_period: Units,
  periods: [Period; 5],
}

fn Timing.of(self, units: Int) -> Duration { units * @unit * 1us }

fn Timing.settings(self) -> Settings {
  Settings {
    decision_window: @of(@window),
    hold_time: @of(@window + @hold_after_window),
    double_gap: @of(@gap),
    min_press: @of(@min_press),
    signal_timeout: @of((@periods.max() else 0) + @timeout_after_period),
  }
}

type Soft = u32 where 200 <= it <= 2000
type HardPercent = u32 where 150 <= it <= 400
type Lungs { soft: Soft, hard_percent: HardPercent }

fn Lungs.strength(self) -> Strength {
  Strength { soft: @soft, hard: (@soft * @hard_percent).ceil_div(100) }
}

// What a player does, as each sample's distance from rest, and the breaths that they mean by it.
type Script { offsets: List<Int> = [0], breaths: List<Span> = [] }

fn Script.breathe(edit self, breath: Breath, strength: Strength) {
  if @breaths.last() is some(last) and last.end == @offsets.size and last.is_sip == breath.is_sip {
    @rest(1)
  }

  first = @offsets.size
  hard_at = if breath.hard_from <= breath.length {
    some(first + breath.hard_from - 1)
  } else {
    none
  }

  @breaths.push(Span { is_sip: breath.is_sip, first, hard_at, end: first + breath.length })
  for i in 1..=breath.length {
    force: Int = if i >= breath.hard_from { strength.hard else 0 } else { strength.soft }
    @offsets.push(if breath.is_sip { -force } else { force })
  }

  @rest(breath.pause_after)
}

fn Script.rest(edit self, samples: Int) { @offsets.grow_by(samples, 0) }

fn script_of(breaths: [Breath], sip: Strength, puff: Strength) -> Script {
  var script = Script {}
  for breath in breaths {
    script.breathe(breath, if breath.is_sip { sip } else { puff })
  }

  script
}

// Plays a script through a noisy sensor, with a timer ticking between the samples, which come at
// each of the `periods` in turn. Then the sensor goes silent.
fn compare(
  script: Script,
  periods: [Duration],
  profile: Profile,
  layers: [Bindings],
  settings: Settings,
  chosen: [Chosen] = [],
) {
  var decoder = Decoder(profile, layers, settings)
  var game = Game {}, statuses = List<Status>(), times = List<Duration>(), now = 0s
  for at, offset in script.offsets {
    period = periods[at % periods.size]
    noise = at * 5 % 9 - 4
    times.push(now)
    for choice in chosen.filter(it => it.at == at) {
      expect decoder.choose_layer(choice.layer) == (choice.layer < layers.size)
    }

    game.receive(at, decoder.push(now, i32(profile.resting + offset + noise)))
    expect decoder.tick(now + period / 2).is_empty()
    statuses.push(Status {
      layer: decoder.layer(),
      is_latched: (decoder.is_latched(1), decoder.is_latched(2)),
    })

    now += period
  }

  game.receive(times.size, decoder.tick(now + settings.signal_timeout))
  expect game == Game.expected(script.breaths, times, layers, settings, chosen)
  expect statuses == Status.expected(script.breaths, times, layers, settings, chosen)
}

const usual_period = 40ms
const usual = Strength { soft: 200, hard: 500 }
const even = Profile { resting: 0, noise: 4, sip: usual, puff: usual }

test "with the default settings, each press and release is the model's, at the model's time" (
  sip: Choices,
  puff: Choices,
  breaths: Breaths,
) {
  var script = script_of(breaths, usual, usual)
  script.rest(7)
  compare(
    script,
    [usual_period],
    even,
    [Bindings { sip: sip.actions(), puff: puff.actions() }],
    Settings {},
  )
}

test "so is each with any timing and strengths, however soon the sensor goes silent" (
  sip: Choices,
  puff: Choices,
  breaths: Breaths,
  timing: Timing,
  lungs: [Lungs; 2],
  resting: i16,
  last_rest: Pause,
) {
  (sips, puffs) = (lungs[0].strength(), lungs[1].strength())
  var script = script_of(breaths, sips, puffs)
  script.rest(2 * last_rest)
  compare(
    script,
    timing.periods.map(units => timing.of(units)),
    Profile { resting, noise: 4, sip: sips, puff: puffs },
    [Bindings { sip: sip.actions(), puff: puff.actions() }],
    timing.settings(),
  )
}

type Gesture = Int where 0 <= it <= 7
type Target = Int where 0 <= it <= 7
type Slot = button(Choice) | switch_to(Target)

// One layer's gestures: the soft, hard, held and doubled sip, and then those puffs. Its `exit`
// switches to the next layer instead, so that none is bad.
type Plan { slots: [Slot; 8], is_bound: [Bool; 8], exit: Gesture }
type Plans = List<Plan> where 1 <= it.size <= 8

fn action_of(plans: Plans, layer: Int, gesture: Int) -> GestureAction? {
  plan = plans[layer]
  if gesture == plan.exit { return :switch_to(u8((layer + 1) % plans.size)) }
  if not plan.is_bound[gesture] { return none }
  match plan.slots[gesture] {
    :button(choice) => choice.action
    :switch_to(target) => :switch_to(u8(target % plans.size))
  }
}

fn layers_of(plans: Plans) -> List<Bindings> {
  List.filled_by(plans.size, layer => {
    bound = List.filled_by(8, gesture => action_of(plans, layer, gesture))
    Bindings {
      sip: Actions { soft: bound[0], hard: bound[1], held: bound[2], doubled: bound[3] },
      puff: Actions { soft: bound[4], hard: bound[5], held: bound[6], doubled: bound[7] },
    }
  })
}

test "so is each through any layers, along with my layer and my latches" (
  plans: Plans,
  breaths: [Breaths; 3],
  timing: Timing,
  last_rest: Pause,
) {
  var script = script_of(breaths[0] + breaths[1] + breaths[2], usual, usual)
  script.rest(2 * last_rest)
  compare(
    script,
    timing.periods.map(units => timing.of(units)),
    even,
    layers_of(plans),
    timing.settings(),
  )
}

// The caller waits for some samples, and then chooses a layer.
type Whim { wait: Pause, layer: u8 }

test "and whenever the caller chooses a layer, even one that doesn't exist" (
  plans: Plans,
  breaths: [Breaths; 3],
  timing: Timing,
  last_rest: Pause,
  whims: [Whim; 7],
) {
  var script = script_of(breaths[0] + breaths[1] + breaths[2], usual, usual)
  script.rest(2 * last_rest)

  // The whims repeat for as long as the script lasts.
  var chosen = List<Chosen>(), at = 0
  while at < script.offsets.size {
    for whim in whims {
      at += whim.wait
      chosen.push(Chosen { at, layer: u8(whim.layer % (plans.size + 1)) })
    }

    at += 1
  }

  compare(
    script,
    timing.periods.map(units => timing.of(units)),
    even,
    layers_of(plans),
    timing.settings(),
    chosen,
  )
}

type Slope = Int where -20 <= it <= 20
type Speed = u8 where 3 <= it <= 100
type Floor = u8 where it <= 60
type SomeBreaths = List<Breath> where 1 <= it.size <= 6
type FirmPercent = u32 where 250 <= it <= 400

// The strength of a player who loses 1% with each breath, down to 60%.
fn tired(fresh: Strength, breaths: Int) -> Strength {
  percent = u32(max(100 - breaths, 60))
  Strength { soft: fresh.soft * percent / 100, hard: fresh.hard.map(hard => hard * percent / 100) }
}

// By the end, a hard breath is below the calibrated hard threshold, and a steep drift has gone past
// the end thresholds, so this only passes if both are followed.
test "and so is each through a long session, while the sensor drifts and the player tires" (
  sip: Choices,
  puff: Choices,
  round: SomeBreaths,
  soft: [Soft; 2],
  hard_percent: FirmPercent,
  slope: Slope,
  drift_percent_per_second: Speed,
  ease_floor_percent: Floor,
) {
  sips = Strength { soft: soft[0], hard: soft[0] * hard_percent / 100 }
  puffs = Strength { soft: soft[1], hard: soft[1] * hard_percent / 100 }
  var script = Script {}
  while script.breaths.size < 100 or script.offsets.size * usual_period < 4m {
    for breath in round {
      earlier = script.breaths.count(it => it.is_sip == breath.is_sip)
      script.breathe(breath, tired(if breath.is_sip { sips } else { puffs }, earlier))
    }

    script.rest(2s / usual_period)
  }

  // The slope is in ten-thousandths of the weaker soft breath in each second.
  weaker = min(soft[0], soft[1])
  for at, edit offset in script.offsets {
    offset += weaker * slope * (at * usual_period).ms() / (10_000 * 1000)
  }

  compare(
    script,
    [usual_period],
    Profile { resting: 0, noise: 4, sip: sips, puff: puffs },
    [Bindings { sip: sip.actions(), puff: puff.actions() }],
    Settings { drift_percent_per_second, ease_floor_percent },
  )
}

type Jump = Int where -150 <= it <= 150
type Level = Int where -6 <= it <= 6

type Call =
  | sample(Level)
  | late_sample(Jump, Level)
  | wild_sample(Duration, i32)
  | tick(Jump)
  | release_all
  | choose_layer(Target)

// Returns the time of the last.
fn make_calls(edit decoder: Decoder, edit game: Game, calls: [Call]) -> Duration {
  var now = 0s
  _ = decoder.push(now, 0)
  for call in calls {
    now = match call {
      :sample(_) => now + usual_period
      :late_sample(jump, _) | :tick(jump) => now + jump * 1ms
      :wild_sample(at, _) => at
      :release_all | :choose_layer(_) => now
    }

    events = match call {
      :sample(level) | :late_sample(_, level) => decoder.push(now, i32(level * 80))
      :wild_sample(_, pressure) => decoder.push(now, pressure)
      :tick(_) => decoder.tick(now)
      :release_all => decoder.release_all()
      :choose_layer(layer) => {
        _ = decoder.choose_layer(u8(layer))
        []
      }
    }

    game.receive(0, events)
  }

  now
}

test "presses and releases alternate, whatever the daemon does" (
  sip: Choices,
  puff: Choices,
  calls: List<Call>,
) {
  var decoder = Decoder(even, [Bindings { sip: sip.actions(), puff: puff.actions() }], Settings {})
  var game = Game {}
  _ = make_calls(edit decoder, edit game, calls)
  if decoder.deadline() is some(deadline) { game.receive(0, decoder.tick(deadline)) }
  expect game.releases.size == game.presses.size
}

// Returns the pressures of one of a plan's gestures, for the usual period.
fn pressures_of(gesture: Int) -> List<Int> {
  forces: List<Int> = match gesture % 4 {
    0 => [200, 200]
    1 => [200, 500, 200]
    2 => List.filled(12, 200)
    else => [200, 200, 0, 0, 200, 200]
  }

  forces.map(force => if gesture < 4 { -force } else { force })
}

fn give_and_rest(edit decoder: Decoder, edit game: Game, edit now: Duration, pressures: [Int]) {
  for pressure in pressures + List.filled(10, 0) {
    now += usual_period
    game.receive(0, decoder.push(now, i32(pressure)))
  }
}

test "whatever has happened, my own breaths bring me back to layer 0 with every button up" (
  plans: Plans,
  calls: List<Call>,
  gestures: [Gesture; 12],
  breaths: Breaths,
) {
  var decoder = Decoder(even, layers_of(plans), Settings {}), game = Game {}

  // A wild time can be so near the last Duration that this test's clock would stop there.
  var now = min(make_calls(edit decoder, edit game, calls), 1_000_000h)
  for gesture in gestures {
    give_and_rest(edit decoder, edit game, edit now, pressures_of(gesture))
  }

  weak = tired(usual, 25)
  give_and_rest(edit decoder, edit game, edit now, script_of(breaths, weak, weak).offsets)

  // I go once around the layers, ending each latch where I can, and then on to layer 0.
  for step in Int(decoder.layer())..2 * plans.size {
    bound = List.filled_by(8, gesture => action_of(plans, step % plans.size, gesture))
    for gesture, action in bound {
      if action is some(:latch(button)) and decoder.is_latched(button) {
        give_and_rest(edit decoder, edit game, edit now, pressures_of(gesture))
      }
    }

    // This finds soft before a double that has the same action, which would be two gestures.
    exit = bound.find(:switch_to(u8((step + 1) % plans.size))) else panic("every plan has an exit")
    give_and_rest(edit decoder, edit game, edit now, pressures_of(exit))
  }

  expect decoder.layer() == 0 and game.releases.size == game.presses.size
}
