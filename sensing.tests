// Compares the decoder with a plain model of how NOTES.md finds breaths, learns rest and eases. The
// pressures hug the thresholds as those move, where a player's intent can't say what's right.
import ./game { Game, Span }
import ./sippuff {
  Actions, Bindings, Decoder, GestureAction, Profile, Settings, Strength, Thresholds,
}

// One direction. Its vigor is in thousandths.
type Side { soft: Int, hard: Int?, noise: Int, floor: Int, vigor: Int = 1000 }

fn Side.thresholds(self) -> Thresholds {
  soft = @soft * @vigor / 1000
  hard = @hard.map(peak => max((@soft + peak) / 2 * @vigor / 1000, (3 * @soft + peak).ceil_div(4)))

  Thresholds { begin: max(soft / 2, 4 * @noise + 2), end: max(soft / 4, 2 * @noise + 2), hard }
}

fn Side.is_hard(self, force: Int) -> Bool { @thresholds().hard is some(hard) and force >= hard }

fn Side.ease(edit self, peak: Int) {
  var meant = @soft
  if @hard is some(hard) {
    if @is_hard(peak) { meant = hard } else if 8 * peak > 7 * @soft + hard { return }
  }

  shown = (1000 * peak / meant).clamp(10 * @floor, 1000)
  if shown > @vigor {
    @vigor += (shown - @vigor).ceil_div(8)
  } else {
    @vigor -= (@vigor - shown).ceil_div(8)
  }
}

// At least 150 ms of samples near rest.
type Block { began: Duration, pressures: List<Int> }

type Model {
  sip: Side,
  puff: Side,
  // These two are in 1024ths of the sensor's unit.
  estimate: Int,
  step: Int,
  // The rest is about the samples since the latest loss.
  times: List<Duration> = [],
  has_rested: Bool = false,
  breaths: List<Span> = [],
  // The peak of the last breath, if that's still going.
  peak: Int? = none,
  // The whole of the current stretch near rest.
  blocks: List<Block> = [],
}

fn Model.rest(self) -> Int { (@estimate + 512).floor_div(1024) }

fn Model.side(self, is_sip: Bool) -> Side {
  if is_sip { @sip } else { @puff }
}

fn Model.learn(edit self, now: Duration, pressure: Int) {
  if (pressure - @rest()).abs() >= min(@sip.thresholds().end, @puff.thresholds().end) {
    @blocks.clear()
    return
  }

  if edit @blocks.last() is some(block) and now - block.began < 150ms {
    block.pressures.push(pressure)
    return
  }

  // A block counts once it has a whole one on each side.
  if @blocks.size >= 3 {
    sorted = @blocks[@blocks.size - 2].pressures.sorted()
    middle = (sorted[0] + sorted[sorted.size - 1]).floor_div(2)
    @estimate = (1024 * middle).clamp(@estimate - @step, @estimate + @step)
  }

  @blocks.push(Block { began: now, pressures: [pressure] })
}

fn Model.push(edit self, now: Duration, pressure: Int) {
  at = @times.size
  is_sip = pressure < @rest()
  force = (pressure - @rest()).abs()
  side = @side(is_sip)
  @times.push(now)
  @learn(now, pressure)

  if force < side.thresholds().end { @has_rested = true }
  if @peak is some(peak) and @breaths.last() is some(last) {
    if last.is_sip != is_sip or force < side.thresholds().end {
      if last.is_sip { @sip.ease(peak) } else { @puff.ease(peak) }
      @peak = none
    }
  }

  if @peak is none and @has_rested and force >= side.thresholds().begin {
    @breaths.push(Span { is_sip, first: at, hard_at: none, end: at })
    @peak = 0
  }

  peak = @peak else return
  @peak = max(peak, force)
  edit breath = @breaths[@breaths.size - 1]
  breath.end = at + 1
  if breath.hard_at is none and side.is_hard(force) { breath.hard_at = at }
}

// How long the breath or the wait for rest that the latest sample is part of has lasted.
fn Model.age(self) -> Duration? {
  now = try @times.last()
  if not @has_rested { return now - @times[0] }
  if @peak is none { none } else { now - @times[(try @breaths.last()).first] }
}

fn Model.lose_samples(edit self) {
  self = Model { sip: @sip, puff: @puff, estimate: @estimate, step: @step }
}

type Level = rest | faint | other_end | end | begin | soft | strongest_soft | hard_threshold | hard

fn Model.force(self, is_sip: Bool, level: Level) -> Int {
  side = @side(is_sip)
  thresholds = side.thresholds()
  hard = side.hard else (3 * side.soft)
  match level {
    :rest => 0
    :faint => min(@sip.thresholds().end, @puff.thresholds().end) / 2
    :other_end => @side(not is_sip).thresholds().end
    :end => thresholds.end
    :begin => thresholds.begin
    :soft => side.soft
    :strongest_soft => (7 * side.soft + hard) / 8
    :hard_threshold => thresholds.hard else hard
    :hard => hard
  }
}

type Nudge = Int where -1 <= it <= 1
type Length = Int where 1 <= it <= 24
type Loss = late_sample | early_sample | tick | release_all

// A pressure that the player keeps up for some samples.
type Hold { is_sip: Bool, level: Level, nudge: Nudge, length: Length }

// Holds, and then a loss of samples.
type Run { holds: List<Hold> where it.size <= 16, loss: Loss }
type Runs = List<Run> where it.size <= 4

type Noise = u32 where 1 <= it <= 12
type Extra = u32 where it <= 300
type Percent = u8 where it <= 100
type Period = Int where 0 <= it <= 9
type Hundredths = Int where 1 <= it <= 60

// How far its breaths are above the weakest that are allowed.
type Headroom { soft: Extra, hard: Extra? }

fn Headroom.strength(self, noise: u32) -> Strength {
  soft = 8 * noise + @soft
  Strength { soft, hard: @hard.map(extra => soft + soft.ceil_div(2) + extra) }
}

fn side_of(strength: Strength, noise: u32, floor: Percent) -> Side {
  Side { soft: strength.soft, hard: strength.hard.map(hard => Int(hard)), noise, floor }
}

test "rest, the thresholds and each event are the model's, for pressures that hug the thresholds" (
  headroom: [Headroom; 2],
  noise: Noise,
  resting: i16,
  drift_percent_per_second: Percent,
  ease_floor_percent: Percent,
  lost_after: Hundredths?,
  periods: [Period; 3],
  runs: Runs,
) {
  (sip, puff) = (headroom[0].strength(noise), headroom[1].strength(noise))
  lost_rest_time = lost_after.map(hundredths => hundredths * 10ms)
  settings = Settings { drift_percent_per_second, ease_floor_percent, lost_rest_time }
  bindings = Bindings {
    sip: Actions { soft: :press(5), hard: sip.hard.map(_ => GestureAction.press(6)) },
    puff: Actions {
      soft: :press(1),
      hard: puff.hard.map(_ => GestureAction.press(2)),
      held: :press(3),
      doubled: :press(4),
    },
  }

  var decoder = Decoder(Profile { resting, noise, sip, puff }, [bindings], settings)
  var model = Model {
    sip: side_of(sip, noise, ease_floor_percent),
    puff: side_of(puff, noise, ease_floor_percent),
    estimate: 1024 * Int(resting),
    step: 1024 * Int(min(sip.soft, puff.soft)) * drift_percent_per_second / 100 * 150 / 1000,
  }

  var now = 0s, game = Game {}
  for run in runs {
    for hold in run.holds {
      force = model.force(hold.is_sip, hold.level) + hold.nudge
      level = model.rest() + if hold.is_sip { -force } else { force }
      for i in 0..hold.length {
        // A faint pressure wavers, so that a block's readings differ.
        pressure = level + if hold.level == :faint { i % 3 } else { 0 }
        now += periods[model.times.size % 3] * 10ms
        game.receive(model.times.size, decoder.push(now, i32(pressure)))
        model.push(now, pressure)
        expect decoder.resting_pressure() == model.rest()
        expect decoder.thresholds(:sip) == model.sip.thresholds()
        expect decoder.thresholds(:puff) == model.puff.thresholds()
        expect decoder.is_waiting_for_rest() == not model.has_rested
        expect decoder.may_have_lost_rest()
          == (lost_rest_time is some(limit) and model.age() is some(age) and age >= limit)
      }
    }

    // A sample that shows the loss is a strong puff, so it doesn't count as rest.
    game.receive(model.times.size, match run.loss {
      :late_sample => decoder.push(now + settings.signal_timeout, i32(model.rest() + 1000))
      :early_sample => decoder.push(now - 1us, i32(model.rest() + 1000))
      :tick => decoder.tick(now + settings.signal_timeout)
      :release_all => decoder.release_all()
    })

    expect game == Game.expected(model.breaths, model.times, [bindings], settings)
    expect not decoder.may_have_lost_rest()
    game = Game {}
    model.lose_samples()

    // That sample also begins the next wait for rest.
    if run.loss is :late_sample | :early_sample {
      now += if run.loss == :late_sample { settings.signal_timeout } else { -1us }
      model.push(now, model.rest() + 1000)
    }
  }
}
