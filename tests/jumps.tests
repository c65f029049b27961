// A jump such as D.C. isn't played, so a song that names one is refused.

import /singalong { read_tune, timeline_of }
import /src/read_error { ReadError }
import ./helpers/composed { Figures, expect_tones }
import ./helpers/composer { Composer, words_with_jump }
import ./helpers/songs { hear, hop_header, hops, read_error_of }

test "a jump in quotes is refused, as one between exclamation marks is" {
  jump = each(`"^D.C. al Fine"`, `"_Da Capo"`, "!D.C.!")
  expect read_error_of(hop_header + `C D "^Fine"|| E F ` + "{jump}|]")
    == ReadError { line: 6, column: 19, reason: :unsupported_repeat }
}

test "quoted words that name no jump are skipped, and a jump's name may be sung" {
  expect hops(hear([`C D "^Fine"|| "D"E F |]`, "w:Wash-ing-ton D.C."]))
    == ["Wash 0, ing 1/4, ton 1/2, D.C. 3/4"]
}

// **As if written out.**
test "no song is played straight through a jump that's named in its music" (figures: Figures) {
  var composer = Composer {}
  composer.write_header()
  composer.write_music(figures)
  composer.close_tie()

  // Anywhere else, the same words are only words.
  words = words_with_jump()
  composer.text += "[r:{words}][Q:\"{words}\"] % \"{words}\"\nN:\"{words}\"\nw:\"{words}\"\n"
  expect_tones(timeline_of(read_tune(composer.text)), composer)

  line = composer.text.count("\n") + 1
  composer.text += "\"é\" \"{words}\""
  composer.write_music(5)
  expect (composer.text, read_error_of(composer.text))
    == (composer.text, ReadError { line, column: 5, reason: :unsupported_repeat })
}
