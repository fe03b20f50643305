// The rules on which action a breath does, and when. Each function plays samples through the real
// decoder, and returns whether its rule held.
part of sippuff

// Whether a breath that begins at `now` is the second of a double.
fn Decoder.completes_double(self, direction: Direction, now: Duration) -> Bool {
  @recognizer.phase is :between(first, ended)
    and first == direction
    and @layer() == @recognizer.began_in
    and now - ended < @recognizer.settings.double_gap
}

// Returns the soft action of an earlier breath that's still waiting. The next breath's first sample
// does that, unless the two make a double.
fn Decoder.owed(self) -> GestureAction? {
  :undecided(direction, _) | :between(direction, _) = @recognizer.phase else return none
  @recognizer.actions(direction).soft
}

// Returns the layer that reads a breath which begins at `now`. If that settles a waiting switch,
// it's the new one.
fn Decoder.layer_for(self, direction: Direction, now: Duration) -> Layer {
  claim result < @recognizer.layers.size

  if not @completes_double(direction, now) and @owed() is some(:switch_to(layer)) { return layer }
  @layer()
}

fn Decoder.actions_for(self, direction: Direction, now: Duration) -> Actions {
  @recognizer.layers[@layer_for(direction, now)].of(direction)
}

// **A hard puff isn't also a soft one.** A breath whose `rise` reaches the hard threshold inside
// the decision window has done the hard action by then, once, and no other. If it completes a
// double, that's the doubled action. Only what an `earlier` breath is owed comes before it.
// Whatever samples and ticks come `after`, nothing more is done until the next breath begins, even
// if the action was a switch. Here and in the other rules, the caller may choose any layers between
// any two samples.
fn hard_breath_is_not_also_soft(
  take decoder: Decoder,
  direction: Direction,
  rise: [Sample],
  after: [Sample],
) -> Bool {
  proved require decoder.is_breath(direction, rise)
  proved require decoder.actions_for(direction, rise[0].at).hard is not none
  proved require every i in 0..rise.size - 1 {
    rise[i].at - rise[0].at < decoder.recognizer.settings.decision_window
  }

  proved require decoder.thresholds(direction).hard is some(hard)
    and decoder.force(direction, rise[rise.size - 1].pressure) >= hard
  claim result

  first = rise.first() else return false
  actions = decoder.actions_for(direction, first.at)
  is_double = decoder.completes_double(direction, first.at)
  action = (if is_double { actions.doubled } else { actions.hard }) else return false
  earlier: List<GestureAction> = if is_double { [] } else { listed(decoder.owed()) }

  spec start = decoder
  var done = decoder.play(first)
  prove decoder.resting_pressure() == start.resting_pressure()
  prove decoder.tube.effort(direction) == start.tube.effort(direction)
  prove decoder.recognizer.phase == :decided(direction, action)
    or (decoder.recognizer.phase == :undecided(direction, first.at)
      and not is_double
      and 1 < rise.size)
  prove done
    == if decoder.recognizer.phase is :decided(_, _) { earlier + [action] } else { earlier }
  for i in 1..rise.size {
    invariant decoder.given == start.given
    invariant decoder.resting_pressure() == start.resting_pressure()
    invariant decoder.tube.effort(direction) == start.tube.effort(direction)
    invariant if decoder.recognizer.phase is :undecided(_, _) {
      decoder.recognizer.began_in == start.layer_for(direction, first.at)
    }

    invariant decoder.last_sample == rise[i - 1].at
    invariant decoder.recognizer.phase == :decided(direction, action)
      or (decoder.recognizer.phase == :undecided(direction, first.at)
        and not is_double
        and i < rise.size)
    invariant done
      == if decoder.recognizer.phase is :decided(_, _) { earlier + [action] } else { earlier }

    done.append(decoder.play(rise[i]))
  }

  if done != earlier + [action] { return false }

  var is_over = false
  for sample in after {
    invariant decoder.recognizer.phase == if is_over { :idle } else { :decided(direction, action) }

    later = decoder.play(sample)
    if decoder.tube.state is :breathing(current, _) {
      if is_over or current != direction { break }
    } else {
      is_over = true
    }

    if not later.is_empty() { return false }
  }

  true
}

// If samples were lost, however briefly, the rest of that breath does nothing. It could be the
// tail of a hard one.
fn broken_breath_presses_nothing(
  take decoder: Decoder,
  direction: Direction,
  tail: [Sample],
) -> Bool {
  proved require tail.size > 0
    and decoder.last_sample is some(previous)
    and not tail[0].follows(previous, decoder.recognizer.settings)
  proved require every sample in tail {
    decoder.force(direction, sample.pressure) >= decoder.thresholds(direction).end
  }

  claim result

  spec start = decoder
  for i, sample in tail {
    invariant if i == 0 { identical(decoder, start) } else { decoder.is_waiting_for_rest() }
    invariant decoder.has_thresholds_of(start)
    invariant decoder.resting_pressure() == start.resting_pressure()

    if not decoder.play(sample).is_empty() { return false }
  }

  true
}

// **No needless wait.** If a direction has a soft action, and no gesture there has another, a
// breath's first sample does it.
fn lone_action_is_done_at_once(
  take decoder: Decoder,
  direction: Direction,
  action: GestureAction,
  sample: Sample,
) -> Bool {
  spec bound = (old decoder).actions_for(direction, sample.at)

  proved require decoder.is_breath(direction, [sample])
  proved require bound.soft == action
  proved require every other in [bound.hard, bound.held, bound.doubled] {
    other is none or other == action
  }

  claim result

  expected = listed(decoder.owed()) + [action]
  decoder.play(sample) == expected
}

// **A soft breath that had to wait isn't lost.** A `breath` that's neither hard nor held has
// done the soft action, once, as soon as the `pause` after it rules out a double. If a second
// breath in the same layer does make a double, that action is done instead. A double that has the
// soft action counts as unbound.
fn soft_action_is_done_in_the_end(
  take decoder: Decoder,
  direction: Direction,
  breath: [Sample],
  pause: [Sample],
) -> Bool {
  proved require decoder.is_breath(direction, breath)

  spec bound = (old decoder).actions_for(direction, breath[0].at)

  proved require bound.soft is not none and not decoder.completes_double(direction, breath[0].at)
  proved require if bound.hard is not none and decoder.thresholds(direction).hard is some(hard) {
    every sample in breath { decoder.force(direction, sample.pressure) < hard }
  }

  proved require if bound.held is not none {
    every sample in breath {
      sample.at - breath[0].at < decoder.recognizer.settings.hold_time
    }
  }

  proved require is_unbroken(pause, breath[breath.size - 1].at, decoder.recognizer.settings)
  proved require decoder.force(direction, pause[0].pressure) < decoder.thresholds(direction).end
  claim result

  first = breath.first() else return false
  layer = decoder.layer_for(direction, first.at)
  actions = decoder.actions_for(direction, first.at)
  settings = decoder.recognizer.settings
  soft = actions.soft else return false
  end = pause.first() else return false
  earlier = listed(decoder.owed())
  with_soft = earlier + [soft]
  rival = if actions.doubled == soft { none } else { actions.doubled }
  doubled = if end.at - first.at < settings.hold_time { rival } else { none }

  spec start = decoder
  var done = decoder.play(first)
  for i in 1..breath.size {
    invariant decoder.given == start.given and decoder.last_sample == breath[i - 1].at
    invariant decoder.resting_pressure() == start.resting_pressure()
    invariant decoder.tube.effort(direction) == start.tube.effort(direction)
    invariant if decoder.recognizer.phase is :undecided(_, _) {
      decoder.recognizer.began_in == start.layer_for(direction, first.at)
    }

    invariant decoder.recognizer.phase == :undecided(direction, first.at)
      or (decoder.recognizer.phase == :decided(direction, soft)
        and if rival is not none { breath[i - 1].at - first.at >= settings.hold_time })
    invariant done == if decoder.recognizer.phase is :decided(_, _) { with_soft } else { earlier }

    done.append(decoder.play(breath[i]))
  }

  spec at_end = decoder
  spec done_at_end = done
  for i, sample in pause {
    invariant decoder.given == start.given
    invariant if i == 0 { identical(decoder, at_end) and done == done_at_end }
    invariant if i > 0 { decoder.last_sample == pause[i - 1].at }
    invariant if i > 0 {
      if doubled is not none and pause[i - 1].at - end.at < settings.double_gap {
        decoder.recognizer.phase == :between(direction, end.at)
          and done == earlier
          and decoder.recognizer.began_in == start.layer_for(direction, first.at)
      } else {
        decoder.recognizer.phase == :idle and done == with_soft
      }
    }

    is_same_layer = decoder.layer() == layer
    done.append(decoder.play(sample))
    awaited = if sample.at - end.at < settings.double_gap { doubled } else { none }
    if decoder.tube.state is :breathing(next, _) {
      if next == direction and is_same_layer and awaited is some(action) {
        return done == earlier + [action]
      }

      // The next breath may have done its own action too.
      return done.first_items(with_soft.size) == with_soft
    }

    is_right = if awaited is none { done == with_soft } else { done == earlier }
    if not is_right { return false }
  }

  true
}
