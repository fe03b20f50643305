import math { tau }
import ./bindings { Actions, GestureAction }
import ./player { Player, breaths_of, fresh, offsets_of, soft_and_hard, soft_only }
import ./sippuff { Decoder }

const soft_puff = Bindings { puff: Actions { soft: :press(1) } }

// A sensor that starts at 2000, and alternately reads `noise` too high and too low. Its `slope` is
// how far it drifts in 1000 s.
type Session { calibration: Calibration, noise: Int = 0, slope: Int = 0, now: Duration = 0s }

fn Session.resting(self) -> Int { 2000 + @slope * @now.ms() / 1_000_000 }

// Gives a sample at each distance from rest, 10 ms apart, and returns the progress after the last.
fn Session.play(edit self, offsets: [Int]) -> Progress {
  var progress = Progress.rest
  for offset in offsets {
    error = if @now / 10ms % 2 == 0 { @noise } else { -@noise }
    progress = @calibration.push(@now, i32(@resting() + offset + error))
    @now += 10ms
  }

  progress
}

fn Session.blow(edit self, offset: Int, length: Duration) -> Progress {
  @play(offsets_of([(offset, length)]))
}

// These are the same breaths that `Player.give` gives.
fn Session.give(edit self, peaks: [Int]) -> Progress { @play(offsets_of(breaths_of(peaks))) }

// Each breath rises and falls in steps of 100 ms, with as long a rest on each side.
fn Session.give_gradually(edit self, peaks: [Int]) -> Progress {
  for peak in peaks {
    for offset in [0, peak / 2, peak, peak / 2, peak / 5] { _ = @blow(offset, 100ms) }
  }

  @blow(0, 100ms)
}

// Each breath has a pause before it, and the last is followed by one sample at rest.
fn Session.give_three_of_each(
  edit self,
  peaks: [Int],
  pause: Duration,
  length: Duration,
) -> Progress {
  for peak in peaks {
    for _ in 0..3 {
      _ = @blow(0, pause)
      _ = @blow(peak, length)
    }
  }

  @blow(0, 10ms)
}

// A breath of 0.3 s that then dies away, by a factor of e in each `decay`. That's in seconds.
type Tremor { depth: F64 = 0.2, hertz: F64 = 8.0, decay: F64 = 0.5 }

fn Session.give_trembling(edit self, peak: Int, tremor: Tremor, length: Duration) -> Progress {
  var progress = Progress.rest
  for i in 0..length / 10ms {
    t = F64(i) / 100.0
    smooth = F64(peak) * min(1.0, ((0.3 - t) / tremor.decay).exp())
    offset = smooth * (1.0 + tremor.depth * (tau * tremor.hertz * t).sin())
    progress = @blow(offset.round().to_int() else panic("too strong"), 10ms)
  }

  progress
}

type TailPercent = Int where 1 <= it <= 40
type UnitsPerSecond = Int where 15 <= it <= 400

// A breath drops to this much of its peak, and then falls evenly, for 5 s at most.
type Tail { percent: TailPercent, speed: UnitsPerSecond }

fn Session.give_with_tail(edit self, peak: Int, tail: Tail) {
  _ = @blow(peak, 200ms)
  samples = min(peak.abs() * tail.percent / tail.speed, 500)
  for left in reverse 0..=samples { _ = @blow(peak.sign() * left * tail.speed / 100, 10ms) }
}

fn rested(bindings: Bindings, noise: Int = 0) -> Session {
  var session = Session { calibration: Calibration([bindings], Settings {}), noise }
  expect session.blow(0, 2s) == :rest
  expect session.blow(0, 20ms) is :breathe(_)
  session
}

fn asks(direction: Direction, is_hard: Bool, breaths_left: Int) -> Progress {
  :breathe(Request { direction, is_hard, breaths_left })
}

fn soft_puff_of(soft: Force) -> Progress {
  :done(Profile { resting: 2000, noise: 1, sip: none, puff: Strength { soft, hard: none } })
}

test "it asks for three of each breath, and keeps each median" {
  var session = rested(soft_and_hard, noise: 4)
  expect session.give_gradually([196]) == asks(:puff, false, 2)
  expect session.give_gradually([700, 150]) == asks(:puff, true, 3)
  expect session.give_gradually([100, 520, 496]) == asks(:sip, false, 3)
  expect session.give_gradually([-170, -156, -140]) == asks(:sip, true, 3)
  expect session.give_gradually([-396, -396, -396]) == :done(fresh)
  expect session.give_gradually([300]) == :done(fresh)
}

test "two stray bumps don't become my soft puff" {
  bump = each(12, 49)
  var session = Session { calibration: Calibration([soft_puff], Settings {}) }
  _ = session.blow(0, 2500ms)
  expect session.give([bump, bump, 200]) == asks(:puff, false, 3)
  expect session.give([200, 200, 200]) == soft_puff_of(200)
}

test "three breaths will do if the strongest is at most four times the middle one" {
  (weakest, middle, strongest) = each((50, 50, 200), (12, 200, 200), (12, 12, 12))
  var session = Session { calibration: Calibration([soft_puff], Settings {}) }
  _ = session.blow(0, 2500ms)
  expect session.give([weakest, middle, strongest]) == soft_puff_of(u32(middle))
}

type Peak = Int where 8 <= it <= 900
type Kind = Int where 0 <= it <= 3

test "no strength is kept that's under a quarter of a breath I gave, and asking again loses nothing" (
  kind: Kind,
  peaks: [Peak; 3],
) {
  usual = [200, 500, -160, -400]
  direction: Direction = if kind < 2 { :puff } else { :sip }
  is_hard = kind % 2 == 1
  var session = rested(soft_and_hard)
  for peak in usual[..kind] { _ = session.give([peak, peak, peak]) }

  is_asked_again =
    session.give(peaks.map(peak => peak * usual[kind].sign())) == asks(direction, is_hard, 3)
  sorted = peaks.sorted()
  expect is_asked_again == (sorted[2] > 4 * sorted[1])

  for peak in usual[if is_asked_again { kind } else { kind + 1 }..] {
    _ = session.give([peak, peak, peak])
  }

  progress = session.blow(0, 10ms)
  if is_asked_again {
    expect progress == :done(Profile { ..fresh, noise: 1 })
  } else if progress is :done(measured) {
    strength = measured.measured(direction)
    expect (if is_hard { strength?.hard } else { strength?.soft }) == u32(sorted[1])
  } else {
    expect progress == :failed(:hard_too_weak(direction))
  }
}

test "it asks only for what's bound" {
  var session = rested(Bindings { sip: Actions { held: :press(1) } })
  expect session.give_gradually([-90, -90, -90]) == :done(Profile {
    resting: 2000,
    noise: 1,
    sip: Strength { soft: 90, hard: none },
    puff: none,
  })
}

test "it asks for each breath that any layer needs, in the usual order" {
  there = Bindings { puff: Actions { soft: :switch_to(1) } }
  back = Bindings { sip: Actions { hard: :switch_to(0) } }
  var session = Session { calibration: Calibration([there, back], Settings {}) }
  expect session.blow(0, 2500ms) == asks(:puff, false, 3)
  expect session.give([200, 200, 200]) == asks(:sip, false, 3)
  expect session.give([-160, -160, -160]) == asks(:sip, true, 3)
  expect session.give([-420, -420, -420]) == :done(Profile {
    resting: 2000,
    noise: 1,
    sip: Strength { soft: 160, hard: 420 },
    puff: Strength { soft: 200, hard: none },
  })
}

test "a knock, a breath the wrong way and one that's lost in the noise don't count" {
  var session = rested(soft_puff, noise: 4)
  _ = session.blow(900, 40ms)
  expect session.give_gradually([-300, 27]) == asks(:puff, false, 3)
}

test "a little drift after the rest doesn't stop it" {
  var session = rested(soft_puff)
  for offset in [20, 200, 20, 200, 20, 200] { _ = session.blow(offset, 300ms) }
  expect session.blow(20, 10ms) == soft_puff_of(200)
}

test "hard breaths that are too like the soft ones are refused" {
  var session = rested(soft_and_hard)
  expect session.give_gradually([200, 200, 200, 299, 299, 299]) == :failed(:hard_too_weak(:puff))
}

test "hard breaths of exactly 1.5 times the soft ones will do" {
  bindings = Bindings { puff: Actions { soft: :press(1), hard: :press(2) } }
  var session = rested(bindings)
  expect session.give_gradually([200, 200, 200, 300, 300, 300]) is :done(profile)
    and profile.puff == Strength { soft: 200, hard: 300 }
}

test "a breath counts if it lasts 50 ms and rises by 8 times the noise" {
  (peak, length, left) = each((8, 50ms, 2), (7, 50ms, 3), (8, 40ms, 3))
  var session = rested(soft_puff)
  _ = session.blow(0, 10ms)
  _ = session.blow(peak, length)
  expect session.blow(0, 10ms) == asks(:puff, false, left)
}

test "a breath isn't over until it's below a quarter of its peak" {
  var session = rested(soft_puff)
  _ = session.blow(200, 100ms)
  expect session.blow(50, 100ms) == asks(:puff, false, 3)
  expect session.blow(49, 10ms) == asks(:puff, false, 2)
}

test "a breath that begins on another's tail has to reach three times the lowest of that" {
  (peak, left) = each((120, 1), (119, 2))
  var session = rested(soft_puff)
  for offset in [200, 40, peak] { _ = session.blow(offset, 100ms) }
  expect session.blow(0, 10ms) == asks(:puff, false, left)
}

test "the rest takes 2 s, and then each breath has 15 s of its own" {
  var session = Session { calibration: Calibration([soft_puff], Settings {}) }
  expect session.blow(0, 2s) == :rest and session.blow(0, 10ms) == asks(:puff, false, 3)
  for left in [2, 1] {
    _ = session.blow(0, 14s)
    _ = session.blow(200, 100ms)
    expect session.blow(0, 10ms) == asks(:puff, false, left)
  }

  expect session.blow(0, 14990ms) == asks(:puff, false, 1)
  expect session.blow(0, 10ms) == :failed(:no_breath(:puff))
  expect session.give_gradually([200]) == :failed(:no_breath(:puff))
}

test "a breath counts if it begins at the first sample after the prompt" {
  var session = Session { calibration: Calibration([soft_puff], Settings {}) }
  expect session.blow(0, 2s) == :rest and session.blow(0, 10ms) == asks(:puff, false, 3)
  expect session.give([200]) == asks(:puff, false, 2)
}

test "it gives up when no breath comes, or one never ends" {
  var session = rested(soft_only)
  _ = session.give_gradually([200, 200, 200])
  offset = each(0, -200)
  expect session.blow(offset, 14s) == asks(:sip, false, 3)
  expect session.blow(offset, 1s) == :failed(:no_breath(:sip))
}

test "a breath during the rest ends in a failure, and not in a bad profile" {
  var session = Session { calibration: Calibration([soft_puff], Settings {}) }
  expect session.give_gradually(List.filled(40, 200)) == :failed(:no_breath(:puff))
}

test "a break in the samples starts the rest again" {
  var session = Session { calibration: Calibration([soft_puff], Settings {}) }
  _ = session.blow(500, 1s)
  session.now += each(5s, -5s)
  expect session.blow(0, 2s) == :rest
  expect session.give_gradually([200, 200, 200]) == soft_puff_of(200)
}

test "a break in the samples drops only the breath that it cuts into" {
  var session = rested(soft_puff)
  _ = session.give_gradually([200])
  _ = session.blow(200, 100ms)
  session.now += 1m
  _ = session.blow(200, 100ms)
  expect session.blow(0, 100ms) == asks(:puff, false, 2)
}

type Samples = Int where 1 <= it <= 1400
type GapTenths = Int where 1 <= it <= 900

// Unbroken samples, after which the clock jumps forward or back.
type Burst { samples: Samples, gap: GapTenths, goes_back: Bool }

test "however samples are lost, it gives up once it has listened for 15 s without a breath" (
  kind: Kind,
  bursts: [Burst; 3],
) {
  // The wait begins at the last of these samples.
  var session = Session { calibration: Calibration([soft_and_hard], Settings {}) }
  _ = session.blow(0, 2s)
  asked = session.give_three_of_each([200, 500, -160][..kind], 1s, 200ms)

  var listened = 0s
  for turn in 0..1500 {
    burst = bursts[turn % 3]
    for _ in 0..burst.samples {
      progress = session.blow(0, 10ms)
      listened += 10ms
      if listened == 15s {
        expect progress == :failed(:no_breath(if kind < 2 { :puff } else { :sip }))
        return
      }

      expect progress == asked
    }

    session.now += burst.gap * if burst.goes_back { -100ms } else { 100ms }
    expect session.blow(0, 10ms) == asked
  }
}

test "it fails at once with nothing to measure, or with bad settings" {
  var unbound = Calibration([Bindings {}], Settings {})
  expect unbound.push(0s, 0) == :failed(:nothing_bound)
  var untimed = Calibration([soft_puff], Settings { signal_timeout: 0s })
  expect untimed.push(0s, 0) == :failed(:bad_settings)
}

// With one layer, any switch but to layer 0 is refused.
fn with_switches_to_0(actions: Actions) -> Actions {
  kept = [actions.soft, actions.hard, actions.held, actions.doubled].map(
    action => if action is some(:switch_to(_)) { some(GestureAction.switch_to(0)) } else { action }
  )
  Actions { soft: kept[0], hard: kept[1], held: kept[2], doubled: kept[3] }
}

test "whatever the player does, a finished profile makes a decoder" (
  sip: Actions,
  puff: Actions,
  peaks: [i16; 4],
) {
  bindings = Bindings { sip: with_switches_to_0(sip), puff: with_switches_to_0(puff) }
  if bindings == Bindings {} { return }
  var session = rested(bindings)
  for _ in 0..3 {
    for peak in peaks {
      _ = session.give_gradually([peak, peak, peak, -Int(peak), -Int(peak), -Int(peak)])
    }
  }

  if session.blow(0, 10ms) is :done(profile) {
    expect Decoder(profile, [bindings], Settings {}) succeeds
  }
}

// Has the player rest while the sensor goes on drifting.
fn Session.rest_in_play(self, edit player: Player, length: Duration) {
  for _ in 0..length / 10ms {
    player.resting = Session { ..self, now: player.now }.resting()
    player.rest(10ms)
  }
}

test "my sip works after a calibration in which the sensor drifted by a unit each second" {
  pause = each(2s, 2500ms)
  var session = Session { calibration: Calibration([soft_and_hard], Settings {}), slope: -1000 }
  _ = session.blow(0, 2s)
  :done(measured) =
    session.give_three_of_each([300, 700, -100, -300], pause, 400ms) else panic("unfinished")

  var player = Player(measured, [soft_and_hard])
  player.now = session.now
  session.rest_in_play(edit player, 1m - player.now)
  player.blow(-100, 200ms)
  session.rest_in_play(edit player, 1m)
  expect player.events() == "+5@60120 -5@60200"
}

// Expects the soft and hard puffs, and then the sips, to be as near to these peaks as `slack`
// allows.
fn expect_strengths(measured: Profile, peaks: [Int], slack: fn(Int) -> Int) {
  found = [measured.puff?.soft, measured.puff?.hard, measured.sip?.soft, measured.sip?.hard]
  for i, peak in peaks {
    expect found[i] is some(force) and (force - peak.abs()).abs() <= slack(peak.abs())
  }
}

type Soft = Int where 100 <= it <= 2000
type HardPercent = Int where 220 <= it <= 400
type Noise = Int where 0 <= it <= 2
type Slope = Int where -10 <= it <= 10
type Seconds = Int where 0 <= it <= 7
type PauseTenths = Int where 15 <= it <= 50
type LengthTenths = Int where 1 <= it <= 6

test "whatever my strengths and pace, the profile is true of a drifting sensor as it is at the end" (
  sip: Soft,
  puff: Soft,
  hard_percent: HardPercent,
  noise: Noise,
  slope: Slope,
  first_wait: Seconds,
  pause: PauseTenths,
  length: LengthTenths,
) {
  // The slope is in thousandths of the weaker soft breath in each second.
  weaker = min(sip, puff)
  calibration = Calibration([soft_and_hard], Settings {})
  var session = Session { calibration, noise, slope: weaker * slope }
  _ = session.blow(0, 2s + first_wait * 1s)
  peaks = [puff, puff * hard_percent / 100, -sip, -sip * hard_percent / 100]
  progress = session.give_three_of_each(peaks, pause * 100ms, length * 100ms)
  :done(measured) = progress else panic("it ended with {progress}")

  // A breath ends within a quarter of the soft strength, so this leaves room to spare.
  expect (measured.resting - session.resting()).abs() <= weaker / 10
  expect_strengths(measured, peaks, peak => peak / 6)
}

type AboveWeakest = Int where 0 <= it <= 8

test "however weak my breaths, calibration follows a unit of drift in 10 s" (
  above_weakest: AboveWeakest,
  noise: Noise,
  pause: PauseTenths,
) {
  calibration = Calibration([soft_and_hard], Settings {})
  var session = Session { calibration, noise, slope: each(100, -100) }
  _ = session.blow(0, 2s)

  // This still rises by 8 times the noise if the sensor has just drifted a unit the other way.
  soft = 8 * max(noise, 1) + 1 + above_weakest
  expect session.give_three_of_each([soft, 3 * soft, -soft, -3 * soft], pause * 100ms, 200ms)
      is :done(measured)
    and (measured.resting - session.resting()).abs() <= 1
}

test "a breath that I hold during calibration isn't taken for rest, whichever way it goes" (
  sip: Soft,
  puff: Soft,
  noise: Noise,
) {
  var session = rested(soft_only, noise)
  _ = session.give_three_of_each([puff], 1s, 10s)

  // This isn't the way that was asked for.
  _ = session.blow(puff, 3s)
  expect session.give_three_of_each([-sip], 1s, 10s) == :done(Profile {
    resting: 2000,
    noise: u32(max(noise, 1)),
    sip: Strength { soft: u32(sip + noise), hard: none },
    puff: Strength { soft: u32(puff + noise), hard: none },
  })
}

test "calibration learns rest from as near and as fast as a decoder does" {
  (offset, percent, expected) =
    each((-49, 3, 1972), (-50, 3, 2000), (-49, 100, 1951), (-49, 0, 2000))
  settings = Settings { drift_percent_per_second: u8(percent) }
  var session = Session { calibration: Calibration([soft_puff], settings) }
  _ = session.blow(0, 3s)
  for _ in 0..2 {
    _ = session.blow(200, 100ms)
    _ = session.blow(0, 100ms)
  }

  // A clock that's set back doesn't hold it up.
  session.now -= each(0s, 1m)
  _ = session.blow(offset, 5s)
  _ = session.blow(200, 100ms)
  expect session.blow(offset, 10ms) is :done(measured) and (measured.resting - expected).abs() <= 1
}

test "a faint puff that lingers before my first sip isn't learned, though my sips are much weaker" {
  var session = rested(soft_only)
  _ = session.give_three_of_each([300], 1s, 300ms)
  _ = session.blow(60, 10s)
  expect session.give_three_of_each([-100], 1s, 300ms) is :done(measured)
    and measured.resting == 2000
    and measured.sip?.soft == 100
}

test "nothing that I blow before I've had time to heed the prompt to rest gets into the profile" (
  offsets: [i16; 5],
  noise: Noise,
) {
  var still = Session { calibration: Calibration([soft_and_hard], Settings {}), noise }
  var late = copy still
  for offset in offsets {
    _ = still.blow(0, 100ms)
    _ = late.blow(offset, 100ms)
  }

  peaks = [200, 500, -160, -400]
  expected = still.give_three_of_each(peaks, 2s, 300ms)
  expect expected is :done(_) and late.give_three_of_each(peaks, 2s, 300ms) == expected
}

test "the rest is measured from 500 ms on" {
  var session = Session { calibration: Calibration([soft_puff], Settings {}) }
  _ = session.blow(0, 500ms)
  _ = session.blow(10, 10ms)
  expect session.give_three_of_each([200], 2s, 300ms) is :done(measured) and measured.noise == 5
}

test "a breath that trembles as it dies away counts once" {
  var session = Session { calibration: Calibration([soft_and_hard], Settings {}) }
  var progress = session.blow(0, 2500ms)
  for kind, peak in [400, 1000, -320, -840] {
    for left in [3, 2, 1] {
      expect progress == asks(if peak > 0 { :puff } else { :sip }, kind % 2 == 1, left)
      progress = session.give_trembling(peak, Tremor {}, 3s)
    }
  }

  :done(measured) = progress else panic("it ended with {progress}")
  expect_strengths(measured, [478, 1196, 383, 1004], peak => peak / 20)
}

type AnySoft = Int where 24 <= it <= 2000
type DepthPercent = Int where 0 <= it <= 20
type Hertz = Int where 2 <= it <= 14
type DecayTenths = Int where 1 <= it <= 10
type Tenths = Int where 0 <= it <= 20

test "however my breaths tremble and die away, each counts once, and rest stays where it is" (
  sip: AnySoft,
  puff: AnySoft,
  hard_percent: HardPercent,
  noise: Noise,
  depth: DepthPercent,
  hertz: Hertz,
  decay: DecayTenths,
  pause: Tenths,
) {
  tremor = Tremor { depth: F64(depth) / 100.0, hertz: F64(hertz), decay: F64(decay) / 10.0 }
  var session = rested(soft_and_hard, noise)
  var progress = session.blow(0, 500ms)
  for kind, peak in [puff, puff * hard_percent / 100, -sip, -sip * hard_percent / 100] {
    for left in [3, 2, 1] {
      expect progress == asks(if peak > 0 { :puff } else { :sip }, kind % 2 == 1, left)

      // Even the strongest has died away by then.
      _ = session.give_trembling(peak, tremor, 300ms + decay * 1s)
      progress = session.blow(0, 20ms + pause * 100ms)
    }
  }

  // The very end of such a breath is as slow as drift.
  expect progress is :done(measured) and (measured.resting - 2000).abs() <= 2 * measured.noise
}

test "after the shortest rest, a breath counts however much weaker it is than the last" (
  first: Peak,
  second: Peak,
) {
  var session = rested(soft_puff)
  _ = session.blow(first, 200ms)
  expect session.blow(0, 10ms) == asks(:puff, false, 2)
  expect session.give([second]) == asks(:puff, false, 1)
}

test "weak sips count after puffs that I let go of slowly" {
  var session = Session { calibration: Calibration([soft_and_hard], Settings {}) }
  _ = session.blow(0, 2500ms)
  for peak in [400, 400, 400, 1000, 1000, 1000] {
    _ = session.blow(peak, 200ms)
    for offset in reverse 1..=100 { _ = session.blow(offset, 10ms) }
  }

  expect session.blow(0, 2s) == asks(:sip, false, 3)
  expect session.give([-80, -80, -80]) == asks(:sip, true, 3)
  :done(measured) = session.give([-200, -200, -200]) else panic("unfinished")
  expect (measured.resting - 2000).abs() <= 5
  expect_strengths(measured, [400, 1000, 80, 200], peak => peak / 10)
}

test "however I let go, the profile has my real rest and strengths" (
  sip: AnySoft,
  puff: AnySoft,
  hard_percent: HardPercent,
  noise: Noise,
  tails: [Tail; 4],
  has_stray_puff: Bool,
  pause: Tenths,
) {
  var session = rested(soft_and_hard, noise)
  peaks = [puff, puff * hard_percent / 100, -sip, -sip * hard_percent / 100]
  for kind, peak in peaks {
    if kind == 3 and has_stray_puff { session.give_with_tail(puff, tails[0]) }
    for _ in 0..3 {
      _ = session.blow(0, pause * 100ms)
      session.give_with_tail(peak, tails[kind])
    }
  }

  :done(measured) = session.blow(0, 10ms) else panic("unfinished")

  // Noise hides the last of a tail, whose readings overlap those of rest. It also adds to each
  // peak.
  expect (measured.resting - 2000).abs() <= 3 * noise
  expect_strengths(measured, peaks, _ => 4 * noise)
}

test "a tail is taken for drift if it falls by no more than the noise in 450 ms" {
  (time_per_unit, is_learned) = each((220ms, false), (240ms, true))
  var session = rested(soft_puff)
  _ = session.give([400])
  _ = session.blow(400, 200ms)
  for offset in reverse 0..40 { _ = session.blow(offset, time_per_unit) }
  expect session.blow(400, 200ms) == asks(:puff, false, 1)
  expect session.blow(0, 10ms) is :done(measured) and (measured.resting > 2000) == is_learned
}
