import ./fraction { Fraction }
import ./reader { read_tune }
import ./verses { verses_of }

test "tied notes become one, unless a syllable, a key or a meter starts on the second" {
  expect verses_of("C-|C-|CD\nw:a _ * b") == ["a b"]
  expect read_tune("K:C\nC-|C-|CD").notes.map(note => (note.length, note.is_tied))
    == [(Fraction(3, 8), false), (Fraction(1, 8), false)]

  body = each("C-|C\nw:a _\nw:b c", "C-|[K:G]C", "C-|[M:C]C")
  expect read_tune("K:C\n{body}").notes.map(note => note.is_tied) == [true, false]
}
