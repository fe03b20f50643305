// Compares the decoder with a plain model. The decoder has to decide as each sample arrives, but
// the model sees whole breaths, and calls none of the decoder's code.
import ./sippuff { Bindings, Button, Buttons, Decoder, Event, Profile, Settings, Strength }

// Times are counted in samples, which are 40 ms apart.
const period = 40ms
const window = 3
const hold = 10
const gap = 5

type Samples = Int where 1 <= it <= 13

// It's hard from its sample number `hard_from` on, counting from 1, if it lasts that long.
type Breath { is_sip: Bool, length: Samples, hard_from: Samples, pause_after: Samples }
type Breaths = List<Breath> where it.size <= 12

// With so few buttons, gestures often share one.
type Choice = unbound | a | b | c | d
type Choices { soft: Choice, hard: Choice, held: Choice, doubled: Choice }

fn Choice.button(self) -> Button? {
  if self == :unbound { none } else { u16(Int(self)) }
}

fn Choices.buttons(self) -> Buttons {
  Buttons {
    soft: @soft.button(),
    hard: @hard.button(),
    held: @held.button(),
    doubled: @doubled.button(),
  }
}

// Returns what a breath presses while it lasts, and how many samples into it.
fn press_during(breath: Breath, buttons: Buttons) -> (Int, Button)? {
  var soft_at = 0
  if buttons.hard is not none and buttons.hard != buttons.soft { soft_at = window }
  if buttons.held is not none and buttons.held != buttons.soft { soft_at = hold }
  if buttons.doubled is not none { soft_at = hold }

  // The earliest wins, and on a tie the first of these.
  candidates = [(breath.hard_from - 1, buttons.hard), (hold, buttons.held), (soft_at, buttons.soft)]
  possible = candidates.filter_map(((at, button)) => if at < breath.length {
    some((at, try button))
  } else {
    none
  })

  possible.sorted_by(press => press.0).first()
}

fn expected_presses(breaths: [Breath], bindings: Bindings) -> List<(Int, Button)> {
  var presses = List<(Int, Button)>(), start = 0, is_second = false
  for i, breath in breaths {
    buttons = if breath.is_sip { bindings.sip } else { bindings.puff }
    end = start + breath.length
    next_start = end + breath.pause_after
    if is_second {
      is_second = false
    } else if press_during(breath, buttons) is some((at, button)) {
      presses.push((start + at, button))
    } else if buttons.doubled is some(doubled) and breath.length < hold {
      is_followed = i + 1 < breaths.size and breath.pause_after < gap
      is_second = is_followed and breaths[i + 1].is_sip == breath.is_sip
      if is_second {
        presses.push((next_start, doubled))
      } else if buttons.soft is some(soft) {
        presses.push((if is_followed { next_start } else { end + gap }, soft))
      }
    } else if buttons.soft is some(soft) {
      presses.push((end, soft))
    }

    start = next_start
  }

  presses
}

const strength = Strength { soft: 200, hard: 500 }
const profile = Profile { resting: 0, noise: 4, sip: strength, puff: strength }

fn pressures(breaths: [Breath]) -> List<Int> {
  var result = List<Int>()
  for breath in breaths {
    for i in 1..=breath.length {
      force = if i >= breath.hard_from { 500 } else { 200 }
      result.push(if breath.is_sip { -force } else { force })
    }

    result.grow_by(breath.pause_after, 0)
  }

  result.grow_by(gap + 2, 0)
  result
}

// Plays the game's part, which expects each button's presses and releases to alternate.
fn apply(edit down: Set<Button>, events: [Event]) {
  for event in events {
    expect down.has(event.button) == (event.action == :release)
    if event.action == :press { down.add(event.button) } else { _ = down.swap_remove(event.button) }
  }
}

test "each press is the model's, at the model's time" (
  sip: Choices,
  puff: Choices,
  breaths: Breaths,
) {
  bindings = Bindings { sip: sip.buttons(), puff: puff.buttons() }
  var decoder = Decoder(profile, bindings, Settings {})
  var presses = List<(Int, Button)>(), down = Set<Button>()
  _ = decoder.push(-period, 0)
  for at, pressure in pressures(breaths) {
    noise = at * 5 % 9 - 4
    events = decoder.push(at * period, i32(pressure + noise))
    apply(edit down, events)
    for event in events {
      if event.action == :press { presses.push((at, event.button)) }
    }
  }

  expect presses == expected_presses(breaths, bindings)
  expect down.is_empty()
}

type Jump = Int where -150 <= it <= 150
type Level = Int where -6 <= it <= 6

type Call =
  | sample(Level)
  | late_sample(Jump, Level)
  | wild_sample(Duration, i32)
  | tick(Jump)
  | release_all

test "presses and releases alternate, whatever the daemon does" (
  sip: Choices,
  puff: Choices,
  calls: List<Call>,
) {
  var decoder = Decoder(profile, Bindings { sip: sip.buttons(), puff: puff.buttons() }, Settings {})
  var down = Set<Button>(), now = 0s
  _ = decoder.push(now, 0)
  for call in calls {
    now = match call {
      :sample(_) => now + period
      :late_sample(jump, _) | :tick(jump) => now + jump * 1ms
      :wild_sample(at, _) => at
      :release_all => now
    }

    events = match call {
      :sample(level) | :late_sample(_, level) => decoder.push(now, i32(level * 80))
      :wild_sample(_, pressure) => decoder.push(now, pressure)
      :tick(_) => decoder.tick(now)
      :release_all => decoder.release_all()
    }

    apply(edit down, events)
  }

  if decoder.deadline() is some(deadline) { apply(edit down, decoder.tick(deadline)) }
  expect down.is_empty()
}
