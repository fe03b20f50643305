// A small daemon to start from. Its sensor is standard input, with a line "MICROSECONDS PRESSURE" for
// each sample, and its controller is standard output. It calibrates, and then plays until input ends.
// If the resting pressure may be lost, it calibrates again. A line such as "layer 1" chooses a layer.
#include <ctype.h>
#include <errno.h>
#include <fcntl.h>
#include <poll.h>
#include <signal.h>
#include <stdarg.h>
#include <stdio.h>
#include <stdlib.h>
#include <string.h>
#include <time.h>
#include <unistd.h>
#include "sippuff.h"

enum { JUMP, FIRE, RUN, RELOAD, CROUCH, MENU };
static const char *const button_names[] = {"jump", "fire", "run", "reload", "crouch", "menu"};
static const char *const direction_names[] = {[sippuff_Direction_sip] = "sip", [sippuff_Direction_puff] = "puff"};

#define PRESS(button) {true, {.kind = sippuff_GestureAction_press, .press = button}}
#define LATCH(button) {true, {.kind = sippuff_GestureAction_latch, .latch = button}}
#define SWITCH_TO(layer) {true, {.kind = sippuff_GestureAction_switch_to, .switch_to = layer}}

static const sippuff_Bindings bindings[] = {
  {
    .puff = {.soft = PRESS(JUMP), .hard = PRESS(FIRE), .held = PRESS(RUN), .doubled = PRESS(RELOAD)},
    .sip = {.soft = PRESS(CROUCH), .hard = SWITCH_TO(1)},
  },
  {
    .puff = {.soft = LATCH(RUN), .hard = PRESS(FIRE)},
    .sip = {.soft = PRESS(MENU), .hard = SWITCH_TO(0)},
  },
};
static const sippuff_BindingsSlice layers = {bindings, sizeof bindings / sizeof *bindings};

// ---- Messages ----

// Prints to standard error, and drops whatever that can't take at once, since a release may be due. Asking
// poll first wouldn't do, because a terminal can have room for only part of a message.
__attribute__((format(printf, 1, 2))) static void say(const char *format, ...) {
  int flags = fcntl(STDERR_FILENO, F_GETFL);
  if (flags < 0 || fcntl(STDERR_FILENO, F_SETFL, flags | O_NONBLOCK) < 0) return;

  va_list arguments;
  va_start(arguments, format);
  vdprintf(STDERR_FILENO, format, arguments);
  va_end(arguments);

  // Other processes, such as the shell, may share these flags.
  fcntl(STDERR_FILENO, F_SETFL, flags);
}

// ---- The game's choice of layer ----

static void announce_layer(const sippuff_Decoder *decoder, int before) {
  if (sippuff_Decoder_layer(decoder) != before) say("Layer %d.\n", sippuff_Decoder_layer(decoder));
}

// Returns the layer that a line chooses, or -1 if it's not that kind of line.
static int parse_choice(const char *line, size_t length) {
  return length == 7 && !memcmp(line, "layer ", 6) && isdigit((unsigned char)line[6]) ? line[6] - '0' : -1;
}

static void choose_layer(sippuff_Decoder *decoder, int layer) {
  int before = sippuff_Decoder_layer(decoder);
  if (!sippuff_Decoder_choose_layer(decoder, layer)) say("No layer %d.\n", layer);
  announce_layer(decoder, before);
}

// ---- The sensor ----

typedef struct {
  sippuff_Duration at;
  int32_t pressure;
} Sample;

typedef enum { SAMPLED, TIMED_OUT, ENDED, BROKEN } Reading;

static volatile sig_atomic_t is_stopping;

static void stop(int signal_number) {
  (void)signal_number;
  is_stopping = 1;
}

// One that's ignored, as under nohup, stays so.
static void stop_on(int signal_number) {
  struct sigaction before;
  sigaction(signal_number, NULL, &before);
  if (before.sa_handler == SIG_IGN) return;
  sigaction(signal_number, &(struct sigaction){.sa_handler = stop}, NULL);
}

static Reading parse_sample(const char *line, Sample *sample) {
  char *middle, *end;
  long long at = strtoll(line, &middle, 10), pressure = strtoll(middle, &end, 10);

  // The library stops the process if it's given a time that's outside the range of a Duration.
  if (end == middle || *end || at < 0 || at > 1LL << 60 || pressure < INT32_MIN || pressure > INT32_MAX) return BROKEN;
  *sample = (Sample){at, (int32_t)pressure};
  return SAMPLED;
}

static long long monotonic_us(void) {
  struct timespec now;
  clock_gettime(CLOCK_MONOTONIC, &now);
  return now.tv_sec * 1000000LL + now.tv_nsec / 1000;
}

// Waits for a whole sample until `monotonic_us` reaches `due`, or forever if that's negative. Any choice
// of layer that comes meanwhile goes to the decoder, or is ignored if that's NULL.
static Reading read_sample(Sample *sample, long long due, sippuff_Decoder *decoder) {
  static char buffer[4096], line[64];
  static size_t next, filled, length;

  bool was_due = false;
  while (!is_stopping) {
    while (next < filled) {
      char byte = buffer[next++];
      if (length == sizeof line) return BROKEN;
      line[length++] = byte == '\n' ? '\0' : byte;
      if (byte == '\n') {
        int layer = parse_choice(line, length - 1);
        length = 0;
        if (layer < 0) return parse_sample(line, sample);
        if (decoder) choose_layer(decoder, layer);
      }
    }

    // Choices may come too fast for a wait to run out. One more read finds a sample that's just behind one.
    if (was_due) return TIMED_OUT;
    long long left_ms = (due - monotonic_us() + 999) / 1000;
    int wait_ms = due < 0 ? -1 : left_ms < 0 ? 0 : (int)left_ms;
    was_due = wait_ms == 0;
    int ready = poll(&(struct pollfd){.fd = STDIN_FILENO, .events = POLLIN}, 1, wait_ms);
    if (ready == 0) return TIMED_OUT;
    ssize_t count = ready < 0 ? -1 : read(STDIN_FILENO, buffer, sizeof buffer);
    if (count < 0 && errno == EINTR) continue;
    if (count <= 0) return count == 0 && length == 0 ? ENDED : BROKEN;
    next = 0;
    filled = (size_t)count;
  }
  return ENDED;
}

// ---- The controller ----

// Waits for as long as the controller takes, even through a signal. Exits if the controller fails.
static void send_line(const char *line) {
  while (*line) {
    ssize_t count = write(STDOUT_FILENO, line, strlen(line));
    if (count >= 0) {
      line += count;
    } else if (errno == EAGAIN) {
      poll(&(struct pollfd){.fd = STDOUT_FILENO, .events = POLLOUT}, 1, -1);
    } else if (errno != EINTR) {
      say("Couldn't send an event.\n");
      exit(1);
    }
  }
}

// Sends the events, and frees their list.
static void send_events(sippuff_Duration now, sippuff_EventList events) {
  for (size_t i = 0; i < events.size; i++) {
    sippuff_Event event = events.data[i];
    const char *action = event.action == sippuff_Action_press ? "press" : "release";
    char line[64];
    snprintf(line, sizeof line, "%.3f %s %s\n", now / 1e6, action, button_names[event.button]);
    send_line(line);
  }
  sippuff_drop_EventList(&events);
}

// ---- Calibrating and playing ----

static void explain(sippuff_CalibrationProblem problem) {
  if (problem.kind == sippuff_CalibrationProblem_no_breath) {
    say("No %s came through.\n", direction_names[problem.no_breath]);
  } else if (problem.kind == sippuff_CalibrationProblem_hard_too_weak) {
    say("The hard %ss were too like the soft ones.\n", direction_names[problem.hard_too_weak]);
  } else {
    say("The bindings or the settings are wrong.\n");
    exit(1);
  }
}

// Starts again after each failure. Returns SAMPLED once there's a profile, or else why input stopped.
static Reading calibrate(const sippuff_Settings *settings, sippuff_Profile *profile) {
  sippuff_Calibration calibration;
  sippuff_Calibration_new(layers, settings, &calibration);
  say("Rest, with the tube in your mouth.\n");

  Sample sample;
  Reading reading;
  int64_t breaths_left = 0;
  while ((reading = read_sample(&sample, -1, NULL)) == SAMPLED) {
    sippuff_Progress progress = sippuff_Calibration_push(&calibration, sample.at, sample.pressure);
    if (progress.kind == sippuff_Progress_done) {
      *profile = progress.done;
      break;
    } else if (progress.kind == sippuff_Progress_breathe) {
      sippuff_Request request = progress.breathe;
      if (request.breaths_left > breaths_left) {
        say("Give %d %s %ss.\n", (int)request.breaths_left, request.is_hard ? "hard" : "soft", direction_names[request.direction]);
      }
      breaths_left = request.breaths_left;
    } else if (progress.kind == sippuff_Progress_failed) {
      explain(progress.failed);
      say("Rest, and we'll start again.\n");
      sippuff_drop_Calibration(&calibration);
      sippuff_Calibration_new(layers, settings, &calibration);
      breaths_left = 0;
    }
  }

  sippuff_drop_Calibration(&calibration);
  return reading;
}

// Returns SAMPLED if rest may be lost, or else why input stopped. Every button is up by then.
static Reading play(const sippuff_Settings *settings, const sippuff_Profile *profile) {
  sippuff_DecoderOrBadSetup made = sippuff_Decoder_new(profile, layers, settings);
  if (made.kind != sippuff_DecoderOrBadSetup_ok) abort();  // A finished calibration is proved to make a decoder.
  sippuff_Decoder *decoder = &made.ok;
  say("Ready.\n");

  Sample sample = {0};
  Reading reading;
  long long due = 0;  // The decoder's deadline, by our own clock, since the sensor's may freeze.
  do {
    sippuff_DurationOrNone deadline = sippuff_Decoder_deadline(decoder);
    sippuff_Duration previous = sample.at;
    reading = read_sample(&sample, deadline.is_some ? due : -1, decoder);
    if (reading == SAMPLED) {
      int layer = sippuff_Decoder_layer(decoder);
      send_events(sample.at, sippuff_Decoder_push(decoder, sample.at, sample.pressure));
      announce_layer(decoder, layer);

      // A sample that repeats a time puts nothing off, even if they come too fast for a wait to run out.
      if (!deadline.is_some || sample.at != previous) {
        due = monotonic_us() + settings->signal_timeout;
      } else if (monotonic_us() >= due) {
        reading = TIMED_OUT;
      }
    }
    if (reading == TIMED_OUT) send_events(deadline.value, sippuff_Decoder_tick(decoder, deadline.value));
  } while ((reading == SAMPLED || reading == TIMED_OUT) && !sippuff_Decoder_may_have_lost_rest(decoder));

  send_events(sample.at, sippuff_Decoder_release_all(decoder));
  sippuff_drop_Decoder(decoder);
  return reading;
}

int main(void) {
  // A write could otherwise end or suspend the daemon with a button down.
  signal(SIGPIPE, SIG_IGN);
  signal(SIGTTOU, SIG_IGN);
  signal(SIGXFSZ, SIG_IGN);

  stop_on(SIGHUP);
  stop_on(SIGINT);
  stop_on(SIGQUIT);
  stop_on(SIGTERM);

  sippuff_Settings settings = sippuff_Settings_defaults();
  sippuff_Profile profile;
  Reading reading;
  while ((reading = calibrate(&settings, &profile)) == SAMPLED && (reading = play(&settings, &profile)) == SAMPLED) {
    say("The resting pressure may be lost, so we'll calibrate again.\n");
  }
  if (reading == BROKEN) say("Couldn't read a sample.\n");
  return reading == BROKEN;
}
