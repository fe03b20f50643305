fn press(button: Button) -> Event { Event { action: :press, button } }
fn release(button: Button) -> Event { Event { action: :release, button } }

test "a button stays down until its time is up" {
  var pad = Pad()
  expect pad.press(1, until: 40ms) == [press(1)]
  expect pad.release_due(39ms, held: none).is_empty()
  expect pad.release_due(40ms, held: none) == [release(1)]
  expect pad.release_due(41ms, held: none).is_empty()
}

test "a held button outlasts its time, while another comes up" {
  var pad = Pad()
  _ = pad.press(1, until: 40ms)
  expect pad.press(2, until: 40ms) == [press(2)]
  expect pad.release_due(1h, held: 2) == [release(1)]
  expect pad.release_due(1h, held: none) == [release(2)]
}

test "pressing a button that's down releases it first" {
  var pad = Pad()
  _ = pad.press(1, until: 40ms)
  expect pad.press(1, until: 50ms) == [release(1), press(1)]
  expect pad.release_due(40ms, held: none).is_empty()
}

test "releasing everything releases each button once" {
  var pad = Pad()
  _ = pad.press(1, until: 1h)
  _ = pad.press(2, until: 1h)
  expect pad.release_all() == [release(1), release(2)]
  expect pad.release_all().is_empty()
}
