// When the decoder says that rest may be lost.
import ./player { Player, Stretch, fresh, offsets_of, soft_breaths, soft_only }
import ./sippuff { Actions, Bindings, Settings }

fn new_player(settings: Settings = Settings {}) -> Player {
  Player(soft_breaths(sip: 160, puff: 200), [soft_only], settings)
}

// Does what `blow_each` does, and returns the times of the first and the last sample of each period
// in which the decoder says that rest may be lost.
fn warnings(edit player: Player, stretches: [Stretch]) -> List<(Duration, Duration)> {
  var periods = List<(Duration, Duration)>()
  for offset in offsets_of(stretches) {
    at = player.now
    player.blow(offset, 10ms)
    if not player.decoder.may_have_lost_rest() { continue }
    if edit periods.last() is some(last) and last.1 == at - 10ms {
      last.1 = at
    } else {
      periods.push((at, at))
    }
  }

  periods
}

test "rest may be lost from 30 s into a breath until it ends, and nothing else changes" {
  var player = new_player()
  expect warnings(edit player, [(0, 1s), (200, 40s)]) == [(31s, 40990ms)]
  expect player.decoder.resting_pressure() == 2000
  expect warnings(edit player, [(0, 1s)]).is_empty()
  expect player.decoder.resting_pressure() == 2000 and player.events() == "+1@1000 -1@41000"
}

test "it isn't said with the setting off, or of a breath that's over in time" {
  (settings, length) = each((Settings { lost_rest_time: none }, 40s), (Settings {}, 30s))
  var player = new_player(settings)
  expect warnings(edit player, [(0, 1s), (200, length), (0, 1s)]).is_empty()
  expect player.events() == "+1@1000 -1@{(1s + length).ms()}"
}

test "it's said of either direction, bound or not, after the time that was set" {
  bindings = each(
    Bindings { puff: Actions { soft: :press(1) } },
    Bindings { sip: Actions { hard: :press(6) } },
  )
  var player = Player(fresh, [bindings], Settings { lost_rest_time: 2s }).ready_at_0()
  expect warnings(edit player, [(each(200, -160), 3s), (0, 1s)]) == [(2s, 2990ms)]
}

test "a breath the other way has its own count, but a wait for rest goes on" {
  var player = new_player()
  expect warnings(edit player, [(200, 20s), (-160, 20s), (0, 1s)]) == [(30s, 39990ms)]
  expect warnings(edit player, [(200, 20s), (-160, 31s), (200, 1s)]) == [(91s, 91990ms)]
}

test "rest may be lost from 30 s into a wait for it" {
  var player = new_player()
  expect warnings(edit player, [(60, 1m)]) == [(30s, 59990ms)] and player.events().is_empty()
}

test "a loss of samples starts the count again" {
  var player = new_player()
  expect warnings(edit player, [(60, 20s)]).is_empty()
  if each(true, false) { player.tick(21s) } else { player.now = 21s }
  expect warnings(edit player, [(60, 39s)]) == [(51s, 59990ms)]
}

test "a pressure that begins no breath isn't counted once the tube has been at rest" {
  var player = new_player()
  expect warnings(edit player, [(0, 1s), (60, 59s)]).is_empty() and player.events().is_empty()
}

test "it's said of a button that noise or easing has left stuck" {
  lead_in = each(
    [(0, 1s), (39, 10s), (40, 10s), (0, 1m)],
    [(0, 1s), (39, 20s), (-100, 200ms), (0, 59800ms)],
  )

  var player = new_player()
  expect warnings(edit player, lead_in).is_empty()
  _ = player.events()
  expect warnings(edit player, [(-160, 200ms), (0, 40s)]) == [(111s, 121190ms)]
  expect player.events() == "+5@81000"
}
