// Calls the library as a daemon would, to check what crosses between C and Stet.
#include <stdio.h>
#include <stdlib.h>
#include <string.h>
#include "sippuff.h"

#define EXPECT(condition) \
  do { \
    if (!(condition)) { \
      fprintf(stderr, "%s:%d: failed: %s\n", __FILE__, __LINE__, #condition); \
      exit(1); \
    } \
  } while (0)

enum { MS = 1000, JUMP = 304, FIRE = 305 };

static const sippuff_Profile profile = {
  .resting = 2000,
  .noise = 4,
  .puff = {true, {.soft = 200, .hard = {true, 500}}},
};

#define PRESS(button) {true, {.kind = sippuff_GestureAction_press, .press = button}}
#define LATCH(button) {true, {.kind = sippuff_GestureAction_latch, .latch = button}}
#define SWITCH_TO(layer) {true, {.kind = sippuff_GestureAction_switch_to, .switch_to = layer}}

static const sippuff_Bindings bindings = {.puff = {.soft = PRESS(JUMP), .hard = PRESS(FIRE)}};
static const sippuff_BindingsSlice one_layer = {&bindings, 1};

static sippuff_Decoder new_decoder(void) {
  sippuff_Settings settings = sippuff_Settings_defaults();
  sippuff_DecoderOrBadSetup made = sippuff_Decoder_new(&profile, one_layer, &settings);
  EXPECT(made.kind == sippuff_DecoderOrBadSetup_ok);
  return made.ok;
}

// These two free the list.
static bool is_empty(sippuff_EventList events) {
  bool result = events.size == 0;
  sippuff_drop_EventList(&events);
  return result;
}

static bool is_only(sippuff_EventList events, sippuff_Action action, uint16_t button) {
  bool result = events.size == 1 && events.data[0].action == action && events.data[0].button == button;
  sippuff_drop_EventList(&events);
  return result;
}

static void test_hard_puff_then_silence(void) {
  sippuff_Decoder decoder = new_decoder();
  EXPECT(!sippuff_Decoder_deadline(&decoder).is_some);
  EXPECT(is_empty(sippuff_Decoder_push(&decoder, 0, 2000)));
  EXPECT(is_empty(sippuff_Decoder_push(&decoder, 10 * MS, 2200)));
  EXPECT(is_only(sippuff_Decoder_push(&decoder, 20 * MS, 2500), sippuff_Action_press, FIRE));

  sippuff_DurationOrNone deadline = sippuff_Decoder_deadline(&decoder);
  EXPECT(deadline.is_some && deadline.value == 120 * MS);
  EXPECT(is_empty(sippuff_Decoder_tick(&decoder, deadline.value - 1)));
  EXPECT(is_only(sippuff_Decoder_tick(&decoder, deadline.value), sippuff_Action_release, FIRE));
  EXPECT(is_empty(sippuff_Decoder_release_all(&decoder)));
  sippuff_drop_Decoder(&decoder);
}

static void test_extreme_readings(void) {
  sippuff_Decoder decoder = new_decoder();
  EXPECT(is_empty(sippuff_Decoder_push(&decoder, 0, 2000)));
  EXPECT(is_only(sippuff_Decoder_push(&decoder, 10 * MS, INT32_MAX), sippuff_Action_press, FIRE));
  EXPECT(is_only(sippuff_Decoder_push(&decoder, 90 * MS, INT32_MIN), sippuff_Action_release, FIRE));
  sippuff_drop_Decoder(&decoder);
}

static void test_bad_setup(void) {
  sippuff_Settings settings = {0};
  sippuff_DecoderOrBadSetup made = sippuff_Decoder_new(&profile, one_layer, &settings);
  EXPECT(made.kind == sippuff_DecoderOrBadSetup_failed && made.failed.kind == sippuff_BadSetup_bad_settings);

  settings = sippuff_Settings_defaults();
  sippuff_Bindings sips = {.sip = {.held = PRESS(JUMP)}};
  made = sippuff_Decoder_new(&profile, (sippuff_BindingsSlice){&sips, 1}, &settings);
  EXPECT(made.kind == sippuff_DecoderOrBadSetup_failed && made.failed.kind == sippuff_BadSetup_not_calibrated);
  EXPECT(made.failed.not_calibrated == sippuff_Direction_sip);
}

// Each of eight layers switches on with a soft sip, and has seven latches of its own.
static void test_as_many_latches_as_there_can_be(void) {
  sippuff_Bindings ring[8];
  for (int i = 0; i < 8; i++) {
    ring[i] = (sippuff_Bindings){
      .puff = {.soft = LATCH(7 * i), .hard = LATCH(7 * i + 1), .held = LATCH(7 * i + 2), .doubled = LATCH(7 * i + 3)},
      .sip = {.soft = SWITCH_TO((i + 1) % 8), .hard = LATCH(7 * i + 4), .held = LATCH(7 * i + 5), .doubled = LATCH(7 * i + 6)},
    };
  }
  sippuff_Profile both_ways = profile;
  both_ways.sip = profile.puff;
  sippuff_Settings settings = sippuff_Settings_defaults();
  sippuff_DecoderOrBadSetup made = sippuff_Decoder_new(&both_ways, (sippuff_BindingsSlice){ring, 8}, &settings);
  EXPECT(made.kind == sippuff_DecoderOrBadSetup_ok);
  memset(ring, 0, sizeof ring);  // The decoder has its own copy.

  // A sample comes every 50 ms. A capital is hard, and a dot is rest.
  const char *every_gesture = ".p......P.ppppppppp.p.p.S.sssssssss.s.s.s......";
  sippuff_Duration now = 0;
  for (int visit = 0; visit < 16; visit++) {
    EXPECT(sippuff_Decoder_layer(&made.ok) == visit % 8);
    bool is_first_lap = visit < 8;
    int button = visit % 8 * 7;
    for (const char *at = every_gesture; *at; at++, now += 50 * MS) {
      int offset = *at == 'p' ? 200 : *at == 'P' ? 500 : *at == 's' ? -200 : *at == 'S' ? -500 : 0;
      sippuff_EventList events = sippuff_Decoder_push(&made.ok, now, 2000 + offset);
      sippuff_Action expected = is_first_lap ? sippuff_Action_press : sippuff_Action_release;
      EXPECT(events.size ? is_only(events, expected, button++) : is_empty(events));
    }
    EXPECT(button == visit % 8 * 7 + 7);

    // The caller tries every number, and then puts me back. That ends no latch.
    int layer = sippuff_Decoder_layer(&made.ok);
    for (int chosen = 0; chosen <= UINT8_MAX; chosen++) {
      EXPECT(sippuff_Decoder_choose_layer(&made.ok, chosen) == (chosen < 8));
      EXPECT(sippuff_Decoder_layer(&made.ok) == (chosen < 8 ? chosen : 7));
    }
    EXPECT(sippuff_Decoder_choose_layer(&made.ok, layer));

    for (int each = 0; each < 56; each++) {
      EXPECT(sippuff_Decoder_is_latched(&made.ok, each) == (is_first_lap ? each < button : each >= button));
    }
  }
  sippuff_drop_Decoder(&made.ok);
}

static void test_bad_layers(void) {
  sippuff_Settings settings = sippuff_Settings_defaults();
  sippuff_Bindings dead_end[] = {{.puff = {.soft = SWITCH_TO(1)}}, bindings};
  sippuff_DecoderOrBadSetup made = sippuff_Decoder_new(&profile, (sippuff_BindingsSlice){dead_end, 2}, &settings);
  EXPECT(made.kind == sippuff_DecoderOrBadSetup_failed && made.failed.kind == sippuff_BadSetup_bad_layers);
  EXPECT(made.failed.bad_layers.kind == sippuff_BadLayers_bad_layer && made.failed.bad_layers.bad_layer == 1);

  made = sippuff_Decoder_new(&profile, (sippuff_BindingsSlice){NULL, 0}, &settings);
  EXPECT(made.kind == sippuff_DecoderOrBadSetup_failed && made.failed.kind == sippuff_BadSetup_bad_layers);
  EXPECT(made.failed.bad_layers.kind == sippuff_BadLayers_wrong_count);
}

int main(void) {
  test_hard_puff_then_silence();
  test_extreme_readings();
  test_bad_setup();
  test_as_many_latches_as_there_can_be();
  test_bad_layers();
}
