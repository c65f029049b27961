// Tests the library as a C program sees it.

#include "singalong.h"
#include <stdio.h>
#include <stdlib.h>
#include <string.h>

#define CHECK(condition)                                                      \
  do {                                                                        \
    if (!(condition)) {                                                       \
      fprintf(stderr, "%s:%d: failed: %s\n", __FILE__, __LINE__, #condition); \
      exit(1);                                                                \
    }                                                                         \
  } while (0)

static singalong_Bytes bytes_of(const char *text) {
  return (singalong_Bytes){(const uint8_t *)text, strlen(text)};
}

static bool text_is(singalong_Text text, const char *expected) {
  return text.size == strlen(expected) && memcmp(text.data, expected, text.size) == 0;
}

static bool fraction_is(singalong_Fraction fraction, int64_t numerator, int64_t denominator) {
  return fraction.numerator == numerator && fraction.denominator == denominator;
}

static singalong_Tune tune_of(const char *text) {
  singalong_TuneOrReadError result = singalong_read_tune(bytes_of(text));
  CHECK(result.kind == singalong_TuneOrReadError_ok);
  return result.ok;
}

static void test_reading(void) {
  singalong_Tune tune = tune_of("T:Steps\nK:G\nF3/2 z/");
  CHECK(text_is(tune.title, "Steps") && tune.key.sharps == 1 && tune.notes.size == 2);
  CHECK(tune.notes.data[0].pitch.is_some && tune.notes.data[0].pitch.value == 66);
  CHECK(fraction_is(tune.notes.data[0].length, 3, 16));
  CHECK(!tune.notes.data[1].pitch.is_some);
  singalong_drop_Tune(&tune);
}

static void test_bad_text_is_refused(void) {
  singalong_TuneOrReadError result = singalong_read_tune(bytes_of("K:C\nC [CEG]"));
  CHECK(result.kind == singalong_TuneOrReadError_failed);
  singalong_Text message = singalong_read_error_message(&result.failed);
  CHECK(text_is(message, "line 2, column 3: chords aren't supported"));
  singalong_drop_Text(&message);

  result = singalong_read_tune(bytes_of("K:C\n\xff"));
  CHECK(result.kind == singalong_TuneOrReadError_failed);
  CHECK(result.failed.reason == singalong_ReadReason_not_utf8);
}

int main(void) {
  test_reading();
  test_bad_text_is_refused();
}
