// Prints the samples of a player who calibrates, and then makes the gestures that the arguments name.
// The sensor is noisy and drifts, and over an hour the player fades to 60% of their strength.
#include <math.h>
#include <stdio.h>
#include <string.h>

enum { PERIOD_MS = 5, RISE_MS = 60, PAUSE_MS = 700 };

static const struct Gesture {
  const char *name;
  int peak, length_ms, count;
} gestures[] = {
  {"puff", 200, 180, 1}, {"hard-puff", 520, 220, 1}, {"held-puff", 200, 1500, 1}, {"double-puff", 200, 140, 2},
  {"sip", -160, 250, 1}, {"hard-sip", -420, 220, 1}, {"held-sip", -160, 1500, 1}, {"double-sip", -160, 140, 2},
};

static long long now_ms;

// Returns a number from -1 to 1. The sequence is the same on every run.
static double wobble(void) {
  static unsigned state = 1;
  state = state * 1664525 + 1013904223;
  return (state >> 16) / 32767.5 - 1;
}

static void breathe(double peak, int length_ms) {
  peak *= fmax(0.6, 1 - 0.4 * now_ms / 3600e3) * (1 + 0.08 * wobble());
  for (int ms = 0; ms < length_ms; ms += PERIOD_MS, now_ms += PERIOD_MS) {
    double resting = 2000 + 300 * (1 - cos(now_ms / 600e3));
    double shape = fmin(1, fmin(ms, length_ms - ms) / RISE_MS);
    printf("%lld %ld\n", now_ms * 1000, lround(resting + peak * shape + 3 * wobble()));
  }
}

static int make(const char *name) {
  for (size_t i = 0; i < sizeof gestures / sizeof *gestures; i++) {
    struct Gesture gesture = gestures[i];
    if (strcmp(gesture.name, name)) continue;
    for (int left = gesture.count; left > 0; left--) {
      breathe(gesture.peak, gesture.length_ms);
      breathe(0, left > 1 ? 80 : PAUSE_MS);
    }
    return 1;
  }
  return 0;
}

int main(int count, char **arguments) {
  breathe(0, 2500);
  const char *asked[] = {"puff", "hard-puff", "sip", "hard-sip"};
  for (int i = 0; i < 12; i++) make(asked[i / 3]);

  for (int i = 1; i < count; i++) {
    if (make(arguments[i])) continue;
    fprintf(stderr, "%s isn't puff or sip, alone or after hard-, held- or double-.\n", arguments[i]);
    return 2;
  }
}
