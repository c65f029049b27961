// Under a repeat, a verse has a line for the first time and one for the second.

import sim
import /src/fraction { Fraction }
import ./helpers/composed { Passages, Verses, expect_song }
import ./helpers/composer { Composer }
import ./helpers/songs { hear, hops, pitches_in, time_text }

test "one line of words under a repeat is sung both times" {
  heard = hear([each("|:C D|E C:|G2|]", "C D|E C:|G2|]"), "w:are you sleep-ing John"])
  expect pitches_in(heard) == [60, 62, 64, 60, 60, 62, 64, 60, 67]
    and heard.length == Fraction(5, 2)
  expect hops(heard)
    == ["are 0, you 1/4, sleep 1/2, ing 3/4, are 1, you 5/4, sleep 3/2, ing 7/4, John 2"]
}

test "two lines are the first and second time, and a tie leads into both endings" {
  heard = hear(["G|:c ^F-|1F G:|2F A|]", "w:Oh bun-ny_ hops", "w:* kit-ty * * _ naps"])
  expect pitches_in(heard) == [67, 72, 66, 67, 72, 66, 69] and heard.length == Fraction(9, 4)
  expect [2, 5].map(at => "{time_text(heard.tones[at].start)} to {time_text(heard.tones[at].end)}")
    == ["1/2 to 1", "3/2 to 2"]
  expect hops(heard) == ["Oh 0, bun 1/4, ny 1/2, hops 1, kit 5/4, ty 3/2, naps 2"]
}

test "three lines under a repeat are two verses" {
  expect hops(hear(["|:C D:|E2|]", "w:a b end", "w:c d stop", "w:e f home"]))
    == ["a 0, b 1/4, c 1/2, d 3/4, end 1, (stop)", "e 0, f 1/4, e 1/2, f 3/4, home 1"]
}

test "several verses may each repeat their words, as README.md shows" {
  heard = hear([
    "|: C D | E C :| G2 |]",
    "w:Are you sleep-ing, John?",
    "w:Are you sleep-ing,",
    "w:Are you hop-ping, Jill?",
    "w:Are you hop-ping,",
  ])
  expect heard.verses.map(verse => verse.cues.map(cue => cue.syllable.text).join(" "))
    == ["Are you sleep ing, Are you sleep ing, John?", "Are you hop ping, Are you hop ping, Jill?"]
  expect heard.verses.all(verse => verse.leftovers.is_empty())
}

test "each verse has the words that its composer meant, through repeats and endings" (
  repeats: Passages,
  verses: Verses,
) {
  var composer = Composer {}
  composer.write_header()
  composer.write_repeats(repeats, verses)
  composer.write_verses(1 + Sim.below(verses))
  expect_song(composer)
}
