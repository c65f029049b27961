// Tests the library as a C program sees it.

#include "singalong.h"
#include <stdio.h>
#include <stdlib.h>
#include <string.h>

#define CHECK(condition)                                                      \
  do {                                                                        \
    if (!(condition)) {                                                       \
      fprintf(stderr, "%s:%d: failed: %s\n", __FILE__, __LINE__, #condition); \
      exit(1);                                                                \
    }                                                                         \
  } while (0)

static singalong_Bytes bytes_of(const char *text) {
  return (singalong_Bytes){(const uint8_t *)text, strlen(text)};
}

static bool text_is(singalong_Text text, const char *expected) {
  return text.size == strlen(expected) && memcmp(text.data, expected, text.size) == 0;
}

static bool fraction_is(singalong_Fraction fraction, int64_t numerator, int64_t denominator) {
  return fraction.numerator == numerator && fraction.denominator == denominator;
}

static singalong_Tune tune_of(const char *text) {
  singalong_TuneOrReadError result = singalong_read_tune(bytes_of(text));
  CHECK(result.kind == singalong_TuneOrReadError_ok);
  return result.ok;
}

static void test_reading(void) {
  singalong_Tune tune = tune_of("T:Steps\nK:G\nF3/2 z/");
  CHECK(text_is(tune.title, "Steps") && tune.key.sharps == 1 && tune.notes.size == 2);
  CHECK(tune.notes.data[0].pitch.is_some && tune.notes.data[0].pitch.value == 66);
  CHECK(fraction_is(tune.notes.data[0].length, 3, 16));
  CHECK(!tune.notes.data[1].pitch.is_some);
  singalong_drop_Tune(&tune);
}

static void test_bad_text_is_refused(void) {
  singalong_TuneOrReadError result = singalong_read_tune(bytes_of("K:C\nC [CEG]"));
  CHECK(result.kind == singalong_TuneOrReadError_failed);
  singalong_Text message = singalong_read_error_message(&result.failed);
  CHECK(text_is(message, "line 2, column 3: chords aren't supported"));
  singalong_drop_Text(&message);

  result = singalong_read_tune(bytes_of("K:C\n\xff"));
  CHECK(result.kind == singalong_TuneOrReadError_failed);
  CHECK(result.failed.reason == singalong_ReadReason_not_utf8);
}

static void test_ticks(void) {
  singalong_Tempo tempo = {.beat = {3, 8}, .beats_per_minute = 90};
  singalong_IntOrNone samples = singalong_ticks(&(singalong_Fraction){1, 8}, &tempo, 48000);
  CHECK(samples.is_some && samples.value == 10666);
  CHECK(!singalong_ticks(&(singalong_Fraction){INT64_MAX, 1}, &tempo, 48000).is_some);
}

static bool writes_as(const singalong_Tune *tune, const char *expected) {
  singalong_TextOrTuneError text = singalong_write_tune(tune, 100);
  CHECK(text.kind == singalong_TextOrTuneError_ok);
  bool is_same = text_is(text.ok, expected);
  singalong_drop_Text(&text.ok);
  return is_same;
}

static void test_editing_in_place(void) {
  singalong_Tune tune = tune_of("T:Hop\nM:2/4\nL:1/4\nK:C\nC D | F2\nw:up we go");
  tune.notes.data[1].pitch.value = 66;
  tune.notes.data[1].length = (singalong_Fraction){2, 4};
  CHECK(writes_as(&tune, "X:1\nT:Hop\nM:2/4\nL:1/8\nK:C\n"
                         "C2 ^F2- | F2 =F2- | F2 |]\nw:up we _ go _\n"));

  singalong_TimelineOrTuneError timeline = singalong_timeline_of(&tune);
  CHECK(timeline.kind == singalong_TimelineOrTuneError_ok);
  singalong_drop_Tune(&tune);  // The timeline has its own copy of the words.
  CHECK(timeline.ok.tones.size == 3 && timeline.ok.tones.data[1].pitch == 66);
  const singalong_Cue *cue = &timeline.ok.verses.data[0].cues.data[2];
  CHECK(text_is(cue->syllable.text, "go") && cue->pitch == 65);
  CHECK(fraction_is(cue->start, 3, 4) && fraction_is(cue->end, 5, 4));
  singalong_drop_Timeline(&timeline.ok);
}

static void test_inserting_a_note(void) {
  singalong_Tune tune = tune_of("K:C\nC E\nw:up go");
  singalong_Lyric lyric = {.kind = singalong_Lyric_syllable, .syllable = {.text = {"we", 2, 0}}};
  singalong_Note added = {.pitch = {true, 62}, .length = {1, 4}, .lyrics = {&lyric, 1, 0}};
  singalong_Note notes[] = {tune.notes.data[0], added, tune.notes.data[1]};

  // The copy only borrows, so it's the original that's freed.
  singalong_Tune edited = tune;
  edited.notes = (singalong_NoteList){notes, 3, 0};
  CHECK(writes_as(&edited, "X:1\nT:\nM:none\nL:1/8\nK:C\nC D2 E |]\nw:up we go\n"));
  singalong_drop_Tune(&tune);
}

static void test_editing_one_time_or_one_chorus(void) {
  singalong_Tune tune = tune_of("K:C\nC\nw:a\nw:b\n|:D:|\nw:go");
  tune.notes.data[2].pitch.value = 64;
  tune.notes.data[1].lyrics.data[1].syllable.joins_next = true;
  CHECK(writes_as(&tune, "X:1\nT:\nM:none\nL:1/8\nK:C\nC D E |]\nw:a go go\nw:b go-go\n"));
  singalong_drop_Tune(&tune);
}

static void test_bad_edit_is_refused(void) {
  singalong_Tune tune = tune_of("K:C\nC E\nw:up go");
  tune.notes.data[1].pitch.is_some = false;
  singalong_TextOrTuneError text = singalong_write_tune(&tune, 100);
  CHECK(text.kind == singalong_TextOrTuneError_failed);
  singalong_Text message = singalong_tune_error_message(&text.failed);
  CHECK(text_is(message, "note 2: a syllable can't be sung on a rest"));
  singalong_drop_Text(&message);
  singalong_drop_Tune(&tune);
}

static singalong_TryStatus try_writing(singalong_Note note) {
  singalong_Tune tune = {.notes = {&note, 1, 0}};
  return singalong_TRY(NULL, writes_as(&tune, ""));
}

static void test_number_out_of_range_stops_the_call(void) {
  singalong_Note note = {.pitch = {true, 127}, .length = {1, 4}};
  CHECK(try_writing(note) == singalong_RETURNED);
  note.pitch.value = 128;
  CHECK(try_writing(note) == singalong_PANICKED);
  CHECK(try_writing((singalong_Note){.length = {0, 4}}) == singalong_PANICKED);
  CHECK(try_writing((singalong_Note){.length = {1, 0}}) == singalong_PANICKED);
}

// What README.md tells the game to allow for each byte of a song, and what's enough for the
// songs here that have no repeat.
enum { memory_per_byte = 7000, memory_per_plain_byte = 2000 };

static char *repeat(char *end, const char *text, size_t count) {
  for (size_t i = 0; i < count; i++) end = stpcpy(end, text);
  return end;
}

// How a song is laid out around its figures.
typedef struct {
  size_t earlier_verses;
  const char *ending;
  size_t max_lines;
  size_t memory_per_byte;
} Form;

// Reads and times a song of `count` figures, whose last line of lyrics has as many words.
static void check_memory(Form form, const char *figure, const char *word, size_t count,
                         size_t lines) {
  char *text = malloc(256 + count * (strlen(figure) + strlen(word)) + 3 * lines);
  CHECK(text);
  char *end = repeat(stpcpy(text, "M:2/4\nK:C\n"), "w:\n", form.earlier_verses);
  end = stpcpy(repeat(end, figure, count), form.ending);
  repeat(repeat(end, "\nw:", lines), word, count);

  singalong_Heap heap = {.limit = form.memory_per_byte * strlen(text)};
  singalong_TuneOrReadError tune;
  CHECK(singalong_TRY(&heap, tune = singalong_read_tune(bytes_of(text))) == singalong_RETURNED);
  CHECK((tune.kind == singalong_TuneOrReadError_ok) == (lines <= form.max_lines));
  if (tune.kind == singalong_TuneOrReadError_ok) {
    CHECK(singalong_TRY(&heap, singalong_timeline_of(&tune.ok)) == singalong_RETURNED);
  }

  singalong_free_heap(&heap);
  free(text);
}

static void test_memory_grows_in_step_with_the_text(Form form, size_t max_count) {
  const char *figures[] = {"C", "C|", "C-", "Z999", "C\nw:a\n", "N:a\n+:b\n", "C:| "};
  const char *words[] = {"", "_", "a-", "|", "\n+:a", "a\\\nw:"};
  for (size_t f = 0; f < sizeof figures / sizeof *figures; f++) {
    // The last figure is a repeat, so it's only for a form that has one.
    if (strstr(figures[f], ":|") && !strstr(form.ending, ":|")) continue;
    for (size_t w = 0; w < sizeof words / sizeof *words; w++) {
      // A list has the most room to spare when it's just past a power of two.
      for (size_t count = 129; count <= max_count; count = 16 * (count - 1) + 1) {
        check_memory(form, figures[f], words[w], count, 1);
        check_memory(form, figures[f], words[w], count, form.max_lines);
        check_memory(form, figures[f], words[w], count, count);
      }
    }
  }
}

int main(void) {
  test_reading();
  test_bad_text_is_refused();
  test_ticks();
  test_editing_in_place();
  test_inserting_a_note();
  test_editing_one_time_or_one_chorus();
  test_bad_edit_is_refused();
  test_number_out_of_range_stops_the_call();
  test_memory_grows_in_step_with_the_text((Form){0, "C", 32, memory_per_plain_byte}, 32769);

  // Here everything is played twice, and a single line is a chorus for 32 verses.
  Form repeated = {32, "C:|", 64, memory_per_byte};
  test_memory_grows_in_step_with_the_text(repeated, 2049);
  check_memory(repeated, "C", "a-", 32769, 1);
  check_memory(repeated, "C", "_", 32769, 64);
  check_memory(repeated, "C:| ", "a-", 32769, 1);
}
