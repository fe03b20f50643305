// Calls the library as a daemon would, to check what crosses between C and Stet.
#include <stdio.h>
#include <stdlib.h>
#include "sippuff.h"

#define EXPECT(condition) \
  do { \
    if (!(condition)) { \
      fprintf(stderr, "%s:%d: failed: %s\n", __FILE__, __LINE__, #condition); \
      exit(1); \
    } \
  } while (0)

enum { MS = 1000, JUMP = 304, FIRE = 305 };

static const sippuff_Profile profile = {
  .resting = 2000,
  .noise = 4,
  .puff = {true, {.soft = 200, .hard = {true, 500}}},
};

#define PRESS(button) {true, {.kind = sippuff_GestureAction_press, .press = button}}

static const sippuff_Bindings bindings = {.puff = {.soft = PRESS(JUMP), .hard = PRESS(FIRE)}};
static const sippuff_BindingsSlice one_layer = {&bindings, 1};

static sippuff_Decoder new_decoder(void) {
  sippuff_Settings settings = sippuff_Settings_defaults();
  sippuff_DecoderOrBadSetup made = sippuff_Decoder_new(&profile, one_layer, &settings);
  EXPECT(made.kind == sippuff_DecoderOrBadSetup_ok);
  return made.ok;
}

// These two free the list.
static bool is_empty(sippuff_EventList events) {
  bool result = events.size == 0;
  sippuff_drop_EventList(&events);
  return result;
}

static bool is_only(sippuff_EventList events, sippuff_Action action, uint16_t button) {
  bool result = events.size == 1 && events.data[0].action == action && events.data[0].button == button;
  sippuff_drop_EventList(&events);
  return result;
}

static void test_hard_puff_then_silence(void) {
  sippuff_Decoder decoder = new_decoder();
  EXPECT(!sippuff_Decoder_deadline(&decoder).is_some);
  EXPECT(is_empty(sippuff_Decoder_push(&decoder, 0, 2000)));
  EXPECT(is_empty(sippuff_Decoder_push(&decoder, 10 * MS, 2200)));
  EXPECT(is_only(sippuff_Decoder_push(&decoder, 20 * MS, 2500), sippuff_Action_press, FIRE));

  sippuff_DurationOrNone deadline = sippuff_Decoder_deadline(&decoder);
  EXPECT(deadline.is_some && deadline.value == 120 * MS);
  EXPECT(is_empty(sippuff_Decoder_tick(&decoder, deadline.value - 1)));
  EXPECT(is_only(sippuff_Decoder_tick(&decoder, deadline.value), sippuff_Action_release, FIRE));
  EXPECT(is_empty(sippuff_Decoder_release_all(&decoder)));
  sippuff_drop_Decoder(&decoder);
}

static void test_extreme_readings(void) {
  sippuff_Decoder decoder = new_decoder();
  EXPECT(is_empty(sippuff_Decoder_push(&decoder, 0, 2000)));
  EXPECT(is_only(sippuff_Decoder_push(&decoder, 10 * MS, INT32_MAX), sippuff_Action_press, FIRE));
  EXPECT(is_only(sippuff_Decoder_push(&decoder, 90 * MS, INT32_MIN), sippuff_Action_release, FIRE));
  sippuff_drop_Decoder(&decoder);
}

static void test_bad_setup(void) {
  sippuff_Settings settings = {0};
  sippuff_DecoderOrBadSetup made = sippuff_Decoder_new(&profile, one_layer, &settings);
  EXPECT(made.kind == sippuff_DecoderOrBadSetup_failed && made.failed.kind == sippuff_BadSetup_bad_settings);

  settings = sippuff_Settings_defaults();
  sippuff_Bindings sips = {.sip = {.held = PRESS(JUMP)}};
  made = sippuff_Decoder_new(&profile, (sippuff_BindingsSlice){&sips, 1}, &settings);
  EXPECT(made.kind == sippuff_DecoderOrBadSetup_failed && made.failed.kind == sippuff_BadSetup_not_calibrated);
  EXPECT(made.failed.not_calibrated == sippuff_Direction_sip);
}

int main(void) {
  test_hard_puff_then_silence();
  test_extreme_readings();
  test_bad_setup();
}
