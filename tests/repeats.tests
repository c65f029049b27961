// A repeat is played as if it were written out. src/repeats.tests tries its signs in more detail.

import /src/read_error { ReadError, ReadReason }
import ./helpers/songs { hear, hop_header, pitches_in, read_error_of }

test "a repeat is read in the key where it's written, and goes back to the latest sign" {
  expect pitches_in(hear(["|:F [K:G]F:|F2|]"])) == [65, 66, 65, 66, 66]
  expect pitches_in(hear(["C D||E F::G A:|]"])) == [60, 62, 64, 65, 64, 65, 67, 69, 67, 69]
}

test "a repeat doesn't go back to a double bar line that's straight before its first ending" {
  music = each("C D ||1 E F :|2 G A |]", "C D ||\n[1 E F :|\n[2 G A |]")
  expect pitches_in(hear([music])) == [60, 62, 64, 65, 60, 62, 67, 69]
}

test "a repeat doesn't go back to a double bar line that's straight before its closing sign" {
  expect pitches_in(hear(["C D | E F || :|"])) == [60, 62, 64, 65, 60, 62, 64, 65]
  expect pitches_in(hear([each("C D || E F || :|", "C D || E F :|")])) == [60, 62, 64, 65, 64, 65]
}

test "a repeat that can't be followed is refused at the sign at fault" {
  (music, column, reason) = each(
    ("|:C D|:E F:|", 6, ReadReason.nested_repeat),
    ("C D|:E F|]", 4, ReadReason.unclosed),
    ("C D|1E F:|G A|]", 4, ReadReason.bad_ending),
    ("C D|[3E F|]", 5, ReadReason.bad_ending),
    ("C D|1E F:|2G A:|", 15, ReadReason.repeat_of_second_ending),
    ("|:C D-:|D F|]", 7, ReadReason.bad_tie),
  )
  expect read_error_of(hop_header + music) == ReadError { line: 6, column, reason }
}
