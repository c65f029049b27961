// A tune has at most 32 verses.

import sim
import /singalong { read_tune, timeline_of, tune_error_message, write_tune }
import /src/tune { Verse }
import /src/tune_error { TuneError }
import ./helpers/composed { Passages, expect_verses }
import ./helpers/composer { Composer }
import ./helpers/songs {
  before_and_after_saving, hear, hop_header, hops, message_for, saved_and_read,
}

test "a tune may have 32 verses, however many lines each takes" {
  verse = each("w:up we\n", "w:up\n+:we\n", "w:up\\\nw:we\n")
  song = read_tune("{hop_header}C D|]\n{verse.repeat(32)}")
  heard = timeline_of(song)
  expect hops(heard) == List.filled(32, "up 0, we 1/4")
  expect timeline_of(saved_and_read(song, 1)) == heard
}

test "any passage may have 32 verses, and none may have 33" (passages: Passages) {
  var composer = Composer {}
  composer.write_header()
  for _ in 1..passages {
    composer.write_music(Sim.below(5))
    composer.write_verses(1 + Sim.below(32))
  }

  composer.write_music(Sim.below(5))
  composer.close_tie()
  composer.write_verses(32)
  song = read_tune(composer.text)
  for version in before_and_after_saving(song, 100_000) {
    expect_verses(timeline_of(version), composer)
  }

  line = composer.text.count("\n") + 1
  composer.text += sim.one_of(["w:", "w:la\n+:la", "  w:la\\\nw:la"])
  expect (composer.text, message_for(composer.text))
    == (composer.text, "line {line}, column 1: a tune can have at most 32 verses")
}

test "a 33rd verse is refused, even if it's empty" {
  body = each(
    "C D|]\n{"w:up we\n".repeat(32)}w:",
    "{"C".repeat(4000)}\n{"w:\n".repeat(3999)}w:{"_".repeat(4000)}",
  )
  expect message_for(hop_header + body) == "line 39, column 1: a tune can have at most 32 verses"
}

test "a tune that the game gives a 33rd verse is timed, but isn't written" {
  var song = read_tune("{hop_header}C D|]\n{"w:up we\n".repeat(32)}")
  song.verses.push(Verse {})
  expect timeline_of(song).verses.size == 33

  expect write_tune(song, 1) fails TuneError { reason: :too_many_verses, note: none }
  expect tune_error_message(TuneError { reason: :too_many_verses })
    == "a tune can have at most 32 verses"
}

// Two notes, some lines of lyrics, and more music.
fn with_lines(count: Size, music: Str) -> Text { "C D|\n{"w:up we\n".repeat(count)}{music}" }

test "32 verses have 64 lines under a repeat, even one that's only closed after them" {
  expect hops(hear([with_lines(each(63, 64), "E F:|")]))
    == List.filled(32, "up 0, we 1/4, up 1, we 5/4")
}

test "a 33rd verse is refused at its first line, unless that depends on another mistake" {
  too_many = "column 1: a tune can have at most 32 verses"
  (count, music, message) = each(
    (65, "E F:|", "line 71, {too_many}"),
    (64, "E F|", "line 39, {too_many}"),
    (65, "E F|", "line 39, {too_many}"),
    (33, "|:E F:|", "line 39, {too_many}"),
    (33, "[CE]", "line 39, {too_many}"),
    (33, "[CE](3::2CD % :|\nw:| a", "line 39, {too_many}"),
    (33, "^ _ = [1, ! ♪ (0 \"", "line 39, {too_many}"),
    (33, "E-", "line 39, {too_many}"),
    (33, "%%begintext", "line 39, {too_many}"),
    (33, "[CE]\nF:|", "line 40, column 1: chords aren't supported"),
    (33, ":|[CE]", "line 40, column 3: chords aren't supported"),
    (33, "::E", "line 40, column 1: this isn't closed"),
  )
  expect message_for(hop_header + with_lines(count, music)) == message
}
