// A small caller. It prints when the animal hops in each verse of a song, where a game would
// start an animation.

#include "singalong.h"
#include <inttypes.h>
#include <stdio.h>
#include <stdlib.h>

// The game chooses how fast to play a song that doesn't say.
static const singalong_Tempo default_tempo = {.beat = {1, 4}, .beats_per_minute = 100};

// The library's text has no zero byte after it.
static void put_text(singalong_Text text, FILE *file) { fwrite(text.data, 1, text.size, file); }

// Prints a message from the library, and frees it.
static void report(singalong_Text message) {
  put_text(message, stderr);
  fputc('\n', stderr);
  singalong_drop_Text(&message);
}

static bool load(const char *path, singalong_Tune *tune) {
  FILE *file = fopen(path, "rb");
  if (!file) {
    perror(path);
    return false;
  }

  uint8_t *bytes = NULL;
  size_t size = 0;
  for (size_t capacity = 4096; !feof(file) && !ferror(file); capacity *= 2) {
    uint8_t *larger = realloc(bytes, capacity);
    if (!larger) break;
    bytes = larger;
    size += fread(bytes + size, 1, capacity - size, file);
  }

  bool loaded = false;
  if (feof(file)) {
    singalong_TuneOrReadError result = singalong_read_tune((singalong_Bytes){bytes, size});
    loaded = result.kind == singalong_TuneOrReadError_ok;
    if (loaded) *tune = result.ok;
    else report(singalong_read_error_message(&result.failed));
  } else {
    perror(path);
  }

  free(bytes);
  fclose(file);
  return loaded;
}

static void print_syllable(const singalong_Syllable *syllable) {
  put_text(syllable->text, stdout);
  puts(syllable->joins_next ? "-" : "");
}

static bool print_verse(const singalong_TimedVerse *verse, const singalong_Tempo *tempo) {
  for (size_t i = 0; i < verse->cues.size; i++) {
    const singalong_Cue *cue = &verse->cues.data[i];
    singalong_IntOrNone ms = singalong_ticks(&cue->start, tempo, 1000);
    if (!ms.is_some) {
      fputs("a time can't be converted to milliseconds\n", stderr);
      return false;
    }

    printf("%6" PRId64 " ms %3" PRId64 "/%-3" PRId64 " pitch %-3" PRId64 " ", ms.value,
           cue->start.numerator, cue->start.denominator, cue->pitch);
    print_syllable(&cue->syllable);
  }

  for (size_t i = 0; i < verse->leftovers.size; i++) {
    printf("  left over: ");
    print_syllable(&verse->leftovers.data[i]);
  }

  return true;
}

static bool print_hops(const singalong_Tune *tune) {
  singalong_TimelineOrTuneError timeline = singalong_timeline_of(tune);
  if (timeline.kind != singalong_TimelineOrTuneError_ok) {
    report(singalong_tune_error_message(&timeline.failed));
    return false;
  }

  const singalong_Tempo *tempo = tune->tempo.is_some ? &tune->tempo.value : &default_tempo;
  bool printed = true;
  for (size_t i = 0; printed && i < timeline.ok.verses.size; i++) {
    printf("Verse %zu\n", i + 1);
    printed = print_verse(&timeline.ok.verses.data[i], tempo);
  }

  singalong_drop_Timeline(&timeline.ok);
  return printed;
}

int main(int argc, char **argv) {
  if (argc != 2) {
    fputs("usage: hop SONG.abc\n", stderr);
    return 2;
  }

  singalong_Tune tune;
  if (!load(argv[1], &tune)) return 1;
  bool succeeded = print_hops(&tune);
  singalong_drop_Tune(&tune);
  if (fflush(stdout) != 0 || ferror(stdout)) {
    perror("standard output");
    return 1;
  }

  return succeeded ? 0 : 1;
}
