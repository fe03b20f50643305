const all = Actions { soft: :press(1), hard: :press(2), held: :press(3), doubled: :press(4) }

// Plays a sample every 40 ms, and lists each press as BUTTON@MILLISECONDS. In `samples`, p is a
// puff and s is a sip, a capital is hard, and a dot is no breath.
fn presses(puff: Actions, samples: Str) -> Text {
  var recognizer = Recognizer([Bindings { puff, sip: Actions { soft: :press(9) } }], Settings {})
  var found = List<Text>()
  for index, letter in samples.bytes {
    airflow: Airflow? = match letter {
      'p' | 'P' => Airflow { direction: :puff, is_hard: letter == 'P' }
      's' | 'S' => Airflow { direction: :sip, is_hard: letter == 'S' }
      else => none
    }

    decisions = recognizer.step(index * 40ms, airflow)
    if decisions.ended is some(:press(button)) { found.push("{button}@{index * 40}") }
    if decisions.current is some(:press(button)) { found.push("{button}@{index * 40}") }
  }

  found.join(" ")
}

test "a soft breath with no rival presses at once" {
  expect presses(Actions { soft: :press(1) }, "pppp..p.") == "1@0 1@240"
  expect presses(Actions { soft: :press(1) }, "pPPp.") == "1@0"
  expect presses(Actions { soft: :press(1), hard: :press(1), held: :press(1) }, "pPPp.") == "1@0"
}

test "a soft breath waits for the decision window, or until it ends" {
  expect presses(Actions { soft: :press(1), hard: :press(2) }, "pppppp.") == "1@120"
  expect presses(Actions { soft: :press(1), hard: :press(2) }, "p...") == "1@40"
}

test "a hard breath presses only hard, up to the very end of the window" {
  expect presses(Actions { soft: :press(1), hard: :press(2) }, "Pppppp.") == "2@0"
  expect presses(Actions { soft: :press(1), hard: :press(2) }, "pppPppPp.") == "2@120"
  expect presses(all, "pPPPPPPPPPPPPPp.......") == "2@40"
}

test "a breath that rises late is hard only if it hasn't pressed anything yet" {
  expect presses(Actions { soft: :press(1), hard: :press(2) }, "ppppPP.") == "1@120"
  expect presses(Actions { hard: :press(2) }, "pppppppppppppPP.") == "2@520"
  expect presses(all, "ppppPP.......") == "2@160"
}

test "a breath is held once it has lasted for the hold time" {
  expect presses(Actions { soft: :press(1), held: :press(3) }, "ppppppppppp.") == "3@400"
  expect presses(Actions { soft: :press(1), held: :press(3) }, "pppppppppp.") == "1@400"
  expect presses(Actions { held: :press(3) }, "ppp.......").is_empty()
}

test "a second breath within the gap is a double, however hard or long it is" {
  expect presses(all, "pp....p.......") == "4@240"
  expect presses(all, "pp.PPPPPPPPPPPPP.......") == "4@120"
  expect presses(all, "pp.....p.......") == "1@280 1@520"
}

test "a third breath begins a new gesture" { expect presses(all, "p.p.p.......") == "4@80 1@400" }

test "a hard or long breath isn't the first half of a double" {
  expect presses(all, "P.P.......") == "2@0 2@80"
  expect presses(Actions { soft: :press(1), doubled: :press(4) }, "ppppppppppp.p.......")
    == "1@400 1@720"
  expect presses(Actions { doubled: :press(4) }, "ppppppppppp.p.......").is_empty()
}

test "a breath the other way ends the wait for a double" {
  expect presses(all, "p.s.") == "1@80 9@80"
  expect presses(all, "ps.") == "1@40 9@40"
}
