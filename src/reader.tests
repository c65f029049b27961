import ./fraction { Fraction }

test "the header describes the tune" {
  song = read_tune("""
    %abc-2.1
    X: 7
    T: 100\\% Sheep % a comment
    C: Caf\\'e
    +: Singers
    T: Another name
    M: 2/4
    K: D
    P: Verse
    F4 [r:breathe] z4 |
    """)
  expect song.number == 7 and song.title == "100% Sheep"
  expect song.information
    == [Field { letter: 'C', text: `Caf\'e Singers` }, Field { letter: 'T', text: "Another name" }]
  expect song.notes.map(note => note.pitch) == [66, none]
  expect song.notes[0].length == Fraction(1, 4)
}

test "a tune with no number is number 1" { expect read_tune(each("K:C", "X:\nK:C")).number == 1 }

test "a meter after the header doesn't change how long a letter is" {
  expect read_tune("K:C\nM:2/4\nC").notes[0].length == Fraction(1, 8)
}

test "a bar goes on over a line break of any kind" {
  end = each("\n", "\r\n", "\r", "\n\n")
  song = read_tune("\u{feff}K:C{end}^F % sharp{end}F | F{end}")
  expect song.notes.map(note => note.pitch) == [66, 66, 65]
}

// Returns the line and the column at which a text is refused, and why.
pub fn where_and_why_refused(text: [u8]) -> (Int, Int, ReadReason)? {
  _ = read_tune(text) catch error { return (error.line, error.column, error.reason) }
  none
}

test where_and_why_refused {
  ""                                    => some((1, 1, :missing_key))
  "X:1\nCDE"                            => some((2, 1, :missing_key))
  "X:one"                               => some((1, 1, :bad_number))
  "X:1\r\nK:H"                          => some((2, 1, :bad_key))
  "M:4"                                 => some((1, 1, :bad_meter))
  "L:0"                                 => some((1, 1, :bad_unit))
  "Q:fast"                              => some((1, 1, :bad_tempo))
  "K:C\n \"é\"C [CE]"                   => some((2, 7, :unsupported_chord))
  "K:C\nC-\nD"                          => some((3, 1, :bad_tie))
  "K:C\nC-\nN:end"                      => some((2, 3, :bad_tie))
  "K:C\nC\n\nX:2"                       => some((4, 1, :second_tune))
  "K:C\nC\nG::|"                        => some((3, 2, :unsupported_repeat))
  "P:AAB\nK:C"                          => some((1, 1, :unsupported_repeat))
  "K:C\nV:2"                            => some((2, 1, :unsupported_field))
  "K:C\n+:minor"                        => some((2, 1, :unsupported_field))
  "%%propagate-accidentals not\nK:C"    => some((1, 1, :unsupported_field))
  "K:C\nC [I:transpose 2]"              => some((2, 3, :unsupported_field))
  "K:C\nC\nw:a\nM:C\n+:b"               => some((5, 1, :unsupported_field))
  "X:-1"                                => some((1, 1, :bad_number))
  "%%transpose 2\nK:C"                  => some((1, 1, :unsupported_field))
  "%%MIDI transpose 2\nK:C"             => some((1, 1, :unsupported_field))
  "%%propagate-accidentals pitch\nK:C"  => none
  "K:C\n%%begintext\nC"                 => some((2, 1, :unclosed))
  "%%begintext\n%%begintext\n%%endtext" => some((1, 1, :unclosed))
  "%%begintext\n  %%endtext\nK:C"       => none
  "%%scale 0.8\nI:linebreak $\nK:C"     => none
}

test "text in another encoding is refused at its line" {
  expect where_and_why_refused(concat(["K:C\nT:Caf", [0xe9]])) == (2, 1, :not_utf8)
}

test "a length that can't be exact is refused wherever it's worked out" {
  music = each(
    "[L:1/4000000007] C/4000000009",
    "C/4000000007 C/4000000009 | C",
    "C/4000000007 || C/4000000009",
    "C/4000000007-C/4000000009",
    "C/400000000000000001>>>C",
    "(4000000007:1:1C/4000000009",
  )
  expect read_tune("M:C\nK:C\n{music}") fails ReadError { line: 3, reason: :too_large, .. }
}

test "a backslash before a quote doesn't end the quoted words" {
  words = each(`"^Sheep says \"baa\""`, `"^M\"adchen"`)
  expect read_tune("K:C\n{words} C D E\nw:one two three")
    == read_tune("K:C\nC D E\nw:one two three")
}

test "a backslash before a quote doesn't end a tempo's label" {
  expect read_tune(`Q:"M\"a\ssig" 1/4=60` + "\nK:C").tempo?.beats_per_minute == 60
}
