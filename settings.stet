// What the player can tune, apart from the bindings.
must not panic

// Every time has to be above zero.
pub data Settings {
  // How long a breath has to become hard, before it may be taken as soft.
  decision_window: Duration = 120ms,
  // How long a breath lasts before it's held. It has to be longer than the decision window.
  hold_time: Duration = 400ms,
  // The second breath of a double has to begin in less than this time after the first ends.
  double_gap: Duration = 200ms,
}

pub fn Settings.is_valid(self) -> Bool { 0s < @decision_window < @hold_time and @double_gap > 0s }
