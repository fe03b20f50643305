// A small daemon to start from. Its sensor is standard input, with a line "MICROSECONDS PRESSURE" for
// each sample, and its controller is standard output. It calibrates, and then plays until input ends.
// If the resting pressure may be lost, it calibrates again. A line such as "layer 1" chooses a layer.
#include <ctype.h>
#include <errno.h>
#include <fcntl.h>
#include <poll.h>
#include <signal.h>
#include <stdarg.h>
#include <stdio.h>
#include <stdlib.h>
#include <string.h>
#include <time.h>
#include <unistd.h>
#include "sippuff.h"

enum { JUMP, FIRE, RUN, RELOAD, CROUCH, MENU };
static const char *const button_names[] = {"jump", "fire", "run", "reload", "crouch", "menu"};
static const char *const direction_names[] = {[sippuff_Direction_sip] = "sip", [sippuff_Direction_puff] = "puff"};

#define PRESS(button) {true, {.kind = sippuff_GestureAction_press, .press = button}}
#define LATCH(button) {true, {.kind = sippuff_GestureAction_latch, .latch = button}}
#define SWITCH_TO(layer) {true, {.kind = sippuff_GestureAction_switch_to, .switch_to = layer}}

static const sippuff_Bindings bindings[] = {
  {
    .puff = {.soft = PRESS(JUMP), .hard = PRESS(FIRE), .held = PRESS(RUN), .doubled = PRESS(RELOAD)},
    .sip = {.soft = PRESS(CROUCH), .hard = SWITCH_TO(1)},
  },
  {
    .puff = {.soft = LATCH(RUN), .hard = PRESS(FIRE)},
    .sip = {.soft = PRESS(MENU), .hard = SWITCH_TO(0)},
  },
};
static const sippuff_BindingsSlice layers = {bindings, sizeof bindings / sizeof *bindings};

// ---- Messages ----

// Prints to standard error, and drops whatever that can't take at once, since a release may be due. Asking
// poll first wouldn't do, because a terminal can have room for only part of a message.
__attribute__((format(printf, 1, 2))) static void say(const char *format, ...) {
  int flags = fcntl(STDERR_FILENO, F_GETFL);
  if (flags < 0 || fcntl(STDERR_FILENO, F_SETFL, flags | O_NONBLOCK) < 0) return;

  va_list arguments;
  va_start(arguments, format);
  vdprintf(STDERR_FILENO, format, arguments);
  va_end(arguments);

  // Other processes, such as the shell, may share these flags.
  fcntl(STDERR_FILENO, F_SETFL, flags);
}

// ---- Signals ----

static volatile sig_atomic_t is_stopping;

static void stop(int signal_number) {
  (void)signal_number;
  is_stopping = 1;
}

// One that's ignored, as under nohup, stays so.
static void stop_on(int signal_number) {
  struct sigaction before;
  sigaction(signal_number, NULL, &before);
  if (before.sa_handler == SIG_IGN) return;
  sigaction(signal_number, &(struct sigaction){.sa_handler = stop}, NULL);
}

// ---- Lines of input ----

// A line's length includes its newline.
enum { LONGEST_LINE = 64, READ_SIZE = 4096 };

typedef struct {
  enum { OPEN, ENDED, BROKEN } state;
  // The bytes from `next` up to `filled` have been read, and haven't been taken yet.
  char buffer[LONGEST_LINE + READ_SIZE];
  size_t next, filled;
} Input;

typedef struct {
  sippuff_Duration at;
  int32_t pressure;
} Sample;

typedef struct {
  enum { NO_LINE, SAMPLE, CHOICE, BAD_LINE } kind;
  union {
    Sample sample;
    int layer;
  };
} Line;

enum { FOREVER = -1 };

static bool should_read(const Input *input) {
  return input->state == OPEN && !is_stopping;
}

static inline Line parse_line(const char *text, size_t length) {
  if (length == 7 && !memcmp(text, "layer ", 6) && isdigit((unsigned char)text[6])) {
    return (Line){CHOICE, .layer = text[6] - '0'};
  }

  char *middle, *end;
  long long at = strtoll(text, &middle, 10), pressure = strtoll(middle, &end, 10);
  if (end == middle || *end || pressure < INT32_MIN || pressure > INT32_MAX) return (Line){.kind = BAD_LINE};

  // The library stops the process if it's given a time that's outside the range of a Duration.
  if (at < 0 || at > 1LL << 60) return (Line){.kind = BAD_LINE};
  return (Line){SAMPLE, .sample = {at, (int32_t)pressure}};
}

// Takes the next line from what has been read, and never waits. Returns NO_LINE if there's no whole one.
static inline Line take_line(Input *input) {
  char *text = input->buffer + input->next;
  size_t left = input->filled - input->next;
  char *newline = memchr(text, '\n', left < LONGEST_LINE ? left : LONGEST_LINE);
  if (!newline) return (Line){.kind = left > LONGEST_LINE ? BAD_LINE : NO_LINE};

  size_t length = (size_t)(newline - text);
  input->next += length + 1;
  *newline = '\0';
  return parse_line(text, length);
}

// Call this only after NO_LINE, when at most the start of a line is left. Returns false if the wait runs out.
static bool read_more(Input *input, int wait_ms) {
  input->filled -= input->next;
  memmove(input->buffer, input->buffer + input->next, input->filled);
  input->next = 0;

  int ready = poll(&(struct pollfd){.fd = STDIN_FILENO, .events = POLLIN}, 1, wait_ms);
  if (ready == 0) return false;

  ssize_t count = ready < 0 ? -1 : read(STDIN_FILENO, input->buffer + input->filled, READ_SIZE);
  if (count > 0) {
    input->filled += (size_t)count;
  } else if (count == 0) {
    input->state = input->filled == 0 ? ENDED : BROKEN;
  } else if (errno != EINTR) {
    input->state = BROKEN;
  }
  return true;
}

// ---- The deadline ----

// Keeps the decoder's deadline by our own clock, since the sensor's may freeze. Only a sample with a new time
// puts it off. Other input may come too fast for any wait to run out, so it expires in three ways:
// - A wait for input runs out.
// - It's due, and a sample repeats the latest one's time.
// - It's due, and one last read finds no sample. That read is for a sample that's just behind a choice.
typedef struct {
  enum { OFF, RUNNING, ON_LAST_READ, EXPIRED } state;
  long long due_us;
  sippuff_Duration latest_sample;
} Watchdog;

static long long monotonic_us(void) {
  struct timespec now;
  clock_gettime(CLOCK_MONOTONIC, &now);
  return now.tv_sec * 1000000LL + now.tv_nsec / 1000;
}

// Call this after sending a sample's events, so that a wait for the controller isn't blamed on the sensor.
static void note_sample(Watchdog *watchdog, sippuff_Duration at, sippuff_Duration timeout) {
  if (watchdog->state == OFF || at != watchdog->latest_sample) {
    *watchdog = (Watchdog){RUNNING, monotonic_us() + timeout, at};
  } else if (monotonic_us() >= watchdog->due_us) {
    watchdog->state = EXPIRED;
  }
}

// Reads more input, unless the watchdog expires first.
static void read_in_time(Watchdog *watchdog, Input *input) {
  if (watchdog->state == OFF) {
    read_more(input, FOREVER);
  } else if (watchdog->state == ON_LAST_READ) {
    watchdog->state = EXPIRED;
  } else {
    long long left_ms = (watchdog->due_us - monotonic_us() + 999) / 1000;
    if (left_ms <= 0) watchdog->state = ON_LAST_READ;
    if (!read_more(input, left_ms > 0 ? (int)left_ms : 0)) watchdog->state = EXPIRED;
  }
}

// ---- The controller ----

// Waits for as long as the controller takes, even through a signal. Exits if the controller fails.
static void send_line(const char *line) {
  while (*line) {
    ssize_t count = write(STDOUT_FILENO, line, strlen(line));
    if (count >= 0) {
      line += count;
    } else if (errno == EAGAIN) {
      poll(&(struct pollfd){.fd = STDOUT_FILENO, .events = POLLOUT}, 1, -1);
    } else if (errno != EINTR) {
      say("Couldn't send an event.\n");
      exit(1);
    }
  }
}

// Sends the events, and frees their list.
static void send_events(sippuff_Duration now, sippuff_EventList events) {
  for (size_t i = 0; i < events.size; i++) {
    sippuff_Event event = events.data[i];
    const char *action = event.action == sippuff_Action_press ? "press" : "release";
    char line[64];
    snprintf(line, sizeof line, "%.3f %s %s\n", now / 1e6, action, button_names[event.button]);
    send_line(line);
  }
  sippuff_drop_EventList(&events);
}

// ---- Calibrating ----

static void explain(sippuff_CalibrationProblem problem) {
  if (problem.kind == sippuff_CalibrationProblem_no_breath) {
    say("No %s came through.\n", direction_names[problem.no_breath]);
  } else if (problem.kind == sippuff_CalibrationProblem_hard_too_weak) {
    say("The hard %ss were too like the soft ones.\n", direction_names[problem.hard_too_weak]);
  } else {
    say("The bindings or the settings are wrong.\n");
    exit(1);
  }
}

// Waits for the next sample, and ignores any choice of layer. Returns false if input stops first.
static bool await_sample(Input *input, Sample *sample) {
  while (should_read(input)) {
    Line line = take_line(input);
    switch (line.kind) {
      case SAMPLE: *sample = line.sample; return true;
      case CHOICE: break;
      case NO_LINE: read_more(input, FOREVER); break;
      case BAD_LINE: input->state = BROKEN; break;
    }
  }
  return false;
}

// Starts again after each failure. Returns true once there's a profile, or false if input stops first.
static bool calibrate(Input *input, const sippuff_Settings *settings, sippuff_Profile *profile) {
  sippuff_Calibration calibration;
  sippuff_Calibration_new(layers, settings, &calibration);
  say("Rest, with the tube in your mouth.\n");

  Sample sample;
  bool has_profile = false;
  int64_t breaths_left = 0;
  while (!has_profile && await_sample(input, &sample)) {
    sippuff_Progress progress = sippuff_Calibration_push(&calibration, sample.at, sample.pressure);
    if (progress.kind == sippuff_Progress_done) {
      *profile = progress.done;
      has_profile = true;
    } else if (progress.kind == sippuff_Progress_breathe) {
      sippuff_Request request = progress.breathe;
      if (request.breaths_left > breaths_left) {
        say("Give %d %s %ss.\n", (int)request.breaths_left, request.is_hard ? "hard" : "soft", direction_names[request.direction]);
      }
      breaths_left = request.breaths_left;
    } else if (progress.kind == sippuff_Progress_failed) {
      explain(progress.failed);
      say("Rest, and we'll start again.\n");
      sippuff_drop_Calibration(&calibration);
      sippuff_Calibration_new(layers, settings, &calibration);
      breaths_left = 0;
    }
  }

  sippuff_drop_Calibration(&calibration);
  return has_profile;
}

// ---- Playing ----

static void announce_layer(const sippuff_Decoder *decoder, int before) {
  if (sippuff_Decoder_layer(decoder) != before) say("Layer %d.\n", sippuff_Decoder_layer(decoder));
}

static void choose_layer(sippuff_Decoder *decoder, int layer) {
  int before = sippuff_Decoder_layer(decoder);
  if (!sippuff_Decoder_choose_layer(decoder, layer)) say("No layer %d.\n", layer);
  announce_layer(decoder, before);
}

static void play_sample(sippuff_Decoder *decoder, Sample sample) {
  int before = sippuff_Decoder_layer(decoder);
  send_events(sample.at, sippuff_Decoder_push(decoder, sample.at, sample.pressure));
  announce_layer(decoder, before);
}

typedef enum { INPUT_STOPPED, REST_MAY_BE_LOST } Ending;

// Plays for as long as it can, and returns why it ended. Every button is up by then.
static Ending play(Input *input, const sippuff_Settings *settings, const sippuff_Profile *profile) {
  sippuff_DecoderOrBadSetup made = sippuff_Decoder_new(profile, layers, settings);
  if (made.kind != sippuff_DecoderOrBadSetup_ok) abort();  // A finished calibration is proved to make a decoder.
  sippuff_Decoder *decoder = &made.ok;
  say("Ready.\n");

  Watchdog watchdog = {.state = OFF};
  bool may_have_lost_rest = false;
  while (!may_have_lost_rest && should_read(input)) {
    Line line = take_line(input);
    switch (line.kind) {
      case SAMPLE:
        play_sample(decoder, line.sample);
        note_sample(&watchdog, line.sample.at, settings->signal_timeout);
        may_have_lost_rest = sippuff_Decoder_may_have_lost_rest(decoder);
        break;
      case CHOICE: choose_layer(decoder, line.layer); break;
      case NO_LINE: read_in_time(&watchdog, input); break;
      case BAD_LINE: input->state = BROKEN; break;
    }

    // The watchdog only runs between a push and a tick, so the decoder has a deadline.
    if (watchdog.state == EXPIRED) {
      sippuff_Duration deadline = sippuff_Decoder_deadline(decoder).value;
      send_events(deadline, sippuff_Decoder_tick(decoder, deadline));
      watchdog.state = OFF;
    }
  }

  send_events(watchdog.latest_sample, sippuff_Decoder_release_all(decoder));
  sippuff_drop_Decoder(decoder);
  return may_have_lost_rest ? REST_MAY_BE_LOST : INPUT_STOPPED;
}

int main(void) {
  // A write could otherwise end or suspend the daemon with a button down.
  signal(SIGPIPE, SIG_IGN);
  signal(SIGTTOU, SIG_IGN);
  signal(SIGXFSZ, SIG_IGN);

  stop_on(SIGHUP);
  stop_on(SIGINT);
  stop_on(SIGQUIT);
  stop_on(SIGTERM);

  sippuff_Settings settings = sippuff_Settings_defaults();
  sippuff_Profile profile;
  Input input = {.state = OPEN};
  while (calibrate(&input, &settings, &profile)) {
    if (play(&input, &settings, &profile) == INPUT_STOPPED) break;
    say("The resting pressure may be lost, so we'll calibrate again.\n");
  }
  if (input.state == BROKEN) say("Couldn't read a sample.\n");
  return input.state == BROKEN;
}
