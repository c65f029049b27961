// Which hyphens and punctuation take a note of their own.

import /src/fraction { Fraction }
import ./helpers/songs { hear, hops }

test "a hyphen straight after | joins its syllables and takes no note" {
  heard = hear([
    "C D | E F | G2 |]",
    "w:The bun|-ny hops_",
    "w:The bun-|-ny hops_",
    "w:The bun|--ny hops",
    "w:The bun | -ny hops",
  ])
  (on_time, held) = ("The 0, bun 1/4, ny 1/2, hops 3/4", "The 0, bun 1/4, ny 3/4, hops 1")
  expect hops(heard) == [on_time, on_time, held, held]
  expect heard.verses.all(verse => verse.cues[1].syllable.joins_next)
  expect heard.verses.all(verse => verse.cues[3].end == Fraction(3, 2))
}

test "punctuation straight after a hold belongs to the syllable that's held" {
  heard = hear(["C D | E F |]", "w:star_, how I", `w:"Hop_!" we go`, "w:star_ , how"])
  expect hops(heard)
    == ["star, 0, how 1/2, I 3/4", `"Hop!" 0, we 1/2, go 3/4`, "star 0, , 1/2, how 3/4"]
  expect heard.verses.all(verse => verse.cues[0].end == Fraction(1, 2))
}
