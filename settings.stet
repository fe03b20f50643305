// What the player can tune, apart from the bindings.
must not panic

// Every time has to be above zero.
pub data Settings {
  // How long a breath has to become hard, before it may be taken as soft.
  decision_window: Duration = 120ms,
  // How long a breath lasts before it's held. It has to be longer than the decision window.
  hold_time: Duration = 400ms,
  // The second breath of a double has to begin in less than this time after the first ends.
  double_gap: Duration = 200ms,
  // The least time that a button stays down, so that a game that polls once a frame sees it.
  min_press: Duration = 40ms,
  // After this long without a sample, everything is released. It has to be longer than the time
  // between samples.
  signal_timeout: Duration = 100ms,
  // How fast the resting pressure may move, as a percentage of a soft breath in each second. It's
  // at most 100, and 0 turns tracking off.
  drift_percent_per_second: u8 = 3,
  // How low the thresholds may go as the player tires, as a percentage of the calibrated ones. It's
  // at most 100, which turns easing off.
  ease_floor_percent: u8 = 60,
  // How long one breath, or one wait for the tube to come to rest, lasts before the decoder says
  // that rest may be lost. With none, it never says so.
  lost_rest_time: Duration? = 30s,
}

export fn Settings.defaults() -> Settings { Settings {} }

pub fn Settings.is_valid(self) -> Bool {
  if @lost_rest_time is some(time) and time <= 0s { return false }
  0s < @decision_window < @hold_time
    and @double_gap > 0s
    and @min_press > 0s
    and @signal_timeout > 0s
    and @drift_percent_per_second <= 100
    and @ease_floor_percent <= 100
}

// Whether a sample at `now` carries on from one at `previous`. It doesn't if it comes too late, or
// if the clock has gone back.
pub fn Settings.is_continuous(self, previous: Duration, now: Duration) -> Bool {
  previous <= now < previous + @signal_timeout
}
