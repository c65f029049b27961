import ./read_error { ReadError }
import ./reader { read_tune }

// Returns what each verse does on each note, and then its leftovers with their lines.
pub fn verses_of(body: Str) -> List<Text> {
  song = read_tune("K:C\n{body}")
  List.filled_by(song.verses.size, verse => {
    sung: List<Text> = song.notes.map(note => match note.lyric(verse) {
      :wordless => "*"
      :hold => "_"
      :syllable(syllable) => "{syllable.text}"
    })

    leftovers = song.verses[verse].leftovers.map(extra => "{extra.syllable.text}@{extra.line}")
    (sung + leftovers).join(" ")
  })
}

test "each line under the same music is another verse" {
  expect verses_of("CD|\nw:a b\nw:e f\nEF|\nw:c d\n% note\nw:g h") == ["a b c d", "e f g h"]
}

test "too many or too few syllables don't disturb the next line, or another verse" {
  expect verses_of("CD\nw:a\nw:e f x y\nEF\nw:c d\nw:g h z") == ["a * c d", "e f g h x@4 y@4 z@7"]
}

test "a verse is silent where it has no line" {
  expect verses_of("C\nw:a\nw:e\nD\nw:b\nw:c\nw:f\nE\nw:\nw:d") == ["a b *", "e c d", "* f *"]
}

test "every verse sings a chorus and has its leftovers, wherever it comes" {
  expect verses_of("C\nw:a x\nD\nw:b y\nw:c\nw:d\nEF\nw:e\n+:_ z")
    == ["a b e _ x@3 y@5 z@9", "a c e _ x@3 z@9", "a d e _ x@3 z@9"]
}

test "an empty line for the second verse keeps words to the first" {
  expect verses_of("C\nw:a x\nw:\nD\nw:b\nw:c\nw:d") == ["a b x@3", "* c", "* d"]
}

test "lyrics go with all the music since the last lyrics" {
  expect verses_of("C\nD\nw:a b") == ["a b"]
  expect verses_of("C\nw:\nD\nw:a") == ["* a"]
  expect verses_of("w:a\nC") == ["* a@2"]
}

test "rests aren't sung, but their bars count" {
  expect verses_of("CzD\nw:a b") == ["a * b"]
  expect verses_of("CD||z|E|F\nw:a||b") == ["a * * b *"]
}

test "a line of lyrics can be continued" {
  expect verses_of("CDE\nw:a % first\n+:b\\\nw:c\\\\\nw:d\\") == [`a b c\`, "d * *"]
}

test "lyrics need a line of their own, after the header" {
  expect read_tune("w:a\nK:C") fails ReadError { reason: :missing_key, .. }
  expect read_tune(each("K:C\nC[w:a]", "K:C\nC\nw:a\nD[+:b]")) fails ReadError {
    reason: :unsupported_field,
    ..,
  }
}

test "an accent that's spelled with a tilde stays as it's written" {
  expect verses_of("CDEF\nw:" + `ni-\~no n\~ao f\'e`) == [`ni \~no n\~ao f\'e`]
}

test "under a repeat, lines go in twos" {
  expect verses_of("CD:|\nw:a b\nw:c d\nw:e f\nw:g h") == ["a b c d", "e f g h"]
  expect verses_of("C\nw:a\nw:b\n|1D\nw:c\nw:d\n:|2E\nw:e\nw:f") == ["a c b e d@7", "a c b f d@7"]
}

test "a repeat that follows another has its own words" {
  expect verses_of("|:C:|D::E:|\nw:a b c\nw:d e f") == ["a d b e c f"]
}

test "lines don't go in twos if only a rest is played twice" {
  expect verses_of("z:|C\nw:a\nw:b") == ["* * a", "* * b"]
}

test "a last line with no partner serves both times, and its leftovers count once" {
  expect verses_of("C|:D:|E\nw:a b c x") == ["a b b c x@3"]
}

test "a note that's played once takes a syllable from either line, or else a hold" {
  expect verses_of("CDEFGABcd|:e:|\nw:a b c _ _ _ * * * d x\nw:y _ * e _ * f _ * g z")
    == ["a b c e _ _ f _ * d g x@3 y@4 z@4"]
  expect verses_of("|:C:|DE\nw:a\nw:b c d") == ["a b c d"]
}

test "a repeat's signs are bar lines to the lyrics" {
  expect verses_of("CD|:EF|[1GA:|[2B\nw:a | b | c\nw:| d | | e") == ["a * b * c * d * e"]
}

test "a pair of lines is a chorus, unless an empty one follows" {
  verses = "C\nw:a\nw:b\n|:D:|\nw:c\nw:d x"
  expect verses_of(verses) == ["a c d x@7", "b c d x@7"]
  expect verses_of("{verses}\nw:") == ["a c d x@7", "b * *"]
}

test "a line that's continued has one verse number at most" {
  next = each("\n+:", "\\\nw:")
  expect verses_of("CD\nw:1.{next}~a b") == ["a b"]
  expect verses_of("CD\nw:{next}1. a b") == ["a b"]
  expect verses_of("CD\nw:1.{next}2. a") == ["2. a"]
  expect verses_of("CD\nw:1.{next}5 cups") == ["5 cups"]
  expect verses_of("CD\nw:a{next}2. b") == ["a 2. b@3"]
}

test "a verse number isn't left over, even with no note above it" {
  expect verses_of("w:1. a\nw:2.\\\nC") == ["* a@2", "*"]
}

test "a line with only a number is an empty line, in a pair too" {
  expect verses_of("|:C:|\nw:1. a\nw:1.\nw:2.~\nw:2. b") == ["a *", "* b"]
}
