import ./reader { read_tune, where_and_why_refused }

test "a block of text between lines of music isn't played" {
  words = each("Baa, baa", "Clap your hands!", "w:moo")
  expect read_tune("K:C\nC\n%%begintext\n{words}\n%%endtext\nD\nw:up go")
    == read_tune("K:C\nC D\nw:up go")
}

test "a song that asks to be transposed isn't read at the wrong pitch" {
  request = each("[I:MIDI=transpose 2]", "%%MIDI rtranspose 2", "I:octave=-1")
  expect where_and_why_refused("K:C\n{request}\nC") == (2, 1, :unsupported_field)
}

// Returns the directive as a line, in one of the ways that a song may have it.
fn written_any_way(directive: Str) -> Text {
  words = directive.replace(" ", each(" ", "\t", "=", " = ", "= "))
  line = each("%%{words}", "%% {words}", "I:{words}", "[I: {words}]")
  "{each("", "  ")}{line}{each("", "% why")}"
}

test "a directive that would change the notes is refused, however it's written" {
  line = written_any_way(
    each(
      "transpose -3",
      "octave 1",
      "MIDI transpose 2",
      "MIDI rtranspose 2",
      "MIDI program 73 MIDI transpose 12",
      "MIDI nobarlines",
      "propagate-accidentals not",
      "propagate-accidentals octave",
      "abc-include house.abh",
    )
  )
  expect read_tune("K:C\nC\n{line}\nD") fails ReadError { line: 3, reason: :unsupported_field, .. }
}

test "a directive that wouldn't change the notes is skipped, however it's written" {
  line = written_any_way(
    each("scale 0.8", "MIDI program 73", "propagate-accidentals pitch", "text MIDI transpose 2")
  )
  expect read_tune("K:C\nC\n{line}\nD") == read_tune("K:C\nC D")
}
