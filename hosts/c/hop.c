// A small caller. It prints when the animal hops in each verse of a song, where a game would
// start an animation. Given a number of semitones, it prints the song transposed instead.

#include "singalong.h"
#include <inttypes.h>
#include <stdio.h>
#include <stdlib.h>

// The game chooses how fast to play a song that doesn't say.
static const singalong_Tempo default_tempo = {.beat = {1, 4}, .beats_per_minute = 100};

// It also chooses how long a song it's willing to write, and how many bytes that may take.
static const int64_t max_bars = 100000;
static const size_t max_memory_for_writing = 256 * 1000 * 1000;

// The library's text has no zero byte after it.
static void put_text(singalong_Text text, FILE *file) { fwrite(text.data, 1, text.size, file); }

// Prints a message from the library, and frees it.
static void report(singalong_Text message) {
  put_text(message, stderr);
  fputc('\n', stderr);
  singalong_drop_Text(&message);
}

static bool load(const char *path, singalong_Tune *tune) {
  FILE *file = fopen(path, "rb");
  if (!file) {
    perror(path);
    return false;
  }

  uint8_t *bytes = NULL;
  size_t size = 0;
  for (size_t capacity = 4096; !feof(file) && !ferror(file); capacity *= 2) {
    uint8_t *larger = realloc(bytes, capacity);
    if (!larger) break;
    bytes = larger;
    size += fread(bytes + size, 1, capacity - size, file);
  }

  bool loaded = false;
  if (feof(file)) {
    singalong_TuneOrReadError result = singalong_read_tune((singalong_Bytes){bytes, size});
    loaded = result.kind == singalong_TuneOrReadError_ok;
    if (loaded) *tune = result.ok;
    else report(singalong_read_error_message(&result.failed));
  } else {
    perror(path);
  }

  free(bytes);
  fclose(file);
  return loaded;
}

static void print_syllable(const singalong_Syllable *syllable) {
  put_text(syllable->text, stdout);
  puts(syllable->joins_next ? "-" : "");
}

static bool print_verse(const singalong_TimedVerse *verse, const singalong_Tempo *tempo) {
  for (size_t i = 0; i < verse->cues.size; i++) {
    const singalong_Cue *cue = &verse->cues.data[i];
    singalong_IntOrNone ms = singalong_ticks(&cue->start, tempo, 1000);
    if (!ms.is_some) {
      fputs("a time can't be converted to milliseconds\n", stderr);
      return false;
    }

    printf("%6" PRId64 " ms %3" PRId64 "/%-3" PRId64 " pitch %-3" PRId64 " ", ms.value,
           cue->start.numerator, cue->start.denominator, cue->pitch);
    print_syllable(&cue->syllable);
  }

  for (size_t i = 0; i < verse->leftovers.size; i++) {
    printf("  left over: ");
    print_syllable(&verse->leftovers.data[i]);
  }

  return true;
}

static bool print_hops(const singalong_Tune *tune) {
  singalong_TimelineOrTuneError timeline = singalong_timeline_of(tune);
  if (timeline.kind != singalong_TimelineOrTuneError_ok) {
    report(singalong_tune_error_message(&timeline.failed));
    return false;
  }

  const singalong_Tempo *tempo = tune->tempo.is_some ? &tune->tempo.value : &default_tempo;
  bool printed = true;
  for (size_t i = 0; printed && i < timeline.ok.verses.size; i++) {
    printf("Verse %zu\n", i + 1);
    printed = print_verse(&timeline.ok.verses.data[i], tempo);
  }

  singalong_drop_Timeline(&timeline.ok);
  return printed;
}

// Each semitone is seven steps around the circle of fifths. This keeps to 5 flats or 6 sharps.
static void transpose_key(singalong_KeySignature *key, long semitones) {
  int64_t sharps = ((key->sharps + 7 * semitones) % 12 + 12) % 12;
  key->sharps = sharps > 6 ? sharps - 12 : sharps;
}

// A tune is plain data, so it's edited in place. The library works out the accidentals again.
static bool transpose(singalong_Tune *tune, long semitones) {
  transpose_key(&tune->key, semitones);
  for (size_t i = 0; i < tune->notes.size; i++) {
    singalong_Note *note = &tune->notes.data[i];
    if (note->new_key.is_some) transpose_key(&note->new_key.value, semitones);
    if (!note->pitch.is_some) continue;

    int64_t pitch = note->pitch.value + semitones;
    if (pitch < 0 || pitch > 127) {
      fprintf(stderr, "note %zu would be outside MIDI's range\n", i + 1);
      return false;
    }

    note->pitch.value = pitch;
  }

  return true;
}

// A short song can be very long when it's written out, so this carries on if memory runs out. The
// heap then frees all that the call took.
static bool print_tune(const singalong_Tune *tune) {
  singalong_Heap heap = {.limit = max_memory_for_writing};
  singalong_TextOrTuneError text;
  singalong_TryStatus status = singalong_TRY(&heap, text = singalong_write_tune(tune, max_bars));
  if (status == singalong_OUT_OF_MEMORY) {
    fputs("there isn't enough memory to write this song\n", stderr);
    return false;
  }

  if (status != singalong_RETURNED) {
    fprintf(stderr, "%s\n", singalong_stopped());
    abort();  // Anything else that stops the call is a bug.
  }

  bool written = text.kind == singalong_TextOrTuneError_ok;
  if (written) put_text(text.ok, stdout);
  else report(singalong_tune_error_message(&text.failed));
  singalong_free_heap(&heap);
  return written;
}

static bool parse_semitones(const char *text, long *semitones) {
  char *end;
  *semitones = strtol(text, &end, 10);
  return end != text && *end == '\0' && -127 <= *semitones && *semitones <= 127;
}

int main(int argc, char **argv) {
  long semitones = 0;
  if (argc != 2 && !(argc == 3 && parse_semitones(argv[2], &semitones))) {
    fputs("usage: hop SONG.abc [SEMITONES]\n", stderr);
    return 2;
  }

  singalong_Tune tune;
  if (!load(argv[1], &tune)) return 1;
  bool succeeded = argc == 2 ? print_hops(&tune) : transpose(&tune, semitones) && print_tune(&tune);
  singalong_drop_Tune(&tune);
  if (fflush(stdout) != 0 || ferror(stdout)) {
    perror("standard output");
    return 1;
  }

  return succeeded ? 0 : 1;
}
