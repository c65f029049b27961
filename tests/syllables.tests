// Which hyphens and punctuation take a note of their own.

import /src/fraction { Fraction }
import /src/timeline { Timeline }
import ./helpers/songs { hear, hops, time_text }

test "a hyphen straight after | joins its syllables and takes no note" {
  heard = hear([
    "C D | E F | G2 |]",
    "w:The bun|-ny hops_",
    "w:The bun-|-ny hops_",
    "w:The bun|--ny hops",
    "w:The bun | -ny hops",
  ])
  (on_time, held) = ("The 0, bun 1/4, ny 1/2, hops 3/4", "The 0, bun 1/4, ny 3/4, hops 1")
  expect hops(heard) == [on_time, on_time, held, held]
  expect heard.verses.all(verse => verse.cues[1].syllable.joins_next)
  expect heard.verses.all(verse => verse.cues[3].end == Fraction(3, 2))
}

test "punctuation straight after a hold belongs to the syllable that's held" {
  heard = hear(["C D | E F |]", "w:star_, how I", `w:"Hop_!" we go`, "w:star_ , how"])
  expect hops(heard)
    == ["star, 0, how 1/2, I 3/4", `"Hop!" 0, we 1/2, go 3/4`, "star 0, , 1/2, how 3/4"]
  expect heard.verses.all(verse => verse.cues[0].end == Fraction(1, 2))
}

// Each verse's syllables, with when they start and end.
fn spans(heard: Timeline) -> List<List<Text>> {
  heard.verses.map(verse => {
    verse.cues.map(cue => "{cue.syllable.text} {time_text(cue.start)} to {time_text(cue.end)}")
  })
}

test "punctuation after a skipped note is a syllable of its own" {
  expect spans(hear(["C D | E F |]", "w:hop*! go"]))
    == [["hop 0 to 1/4", "! 1/2 to 3/4", "go 3/4 to 1"]]
}

test "a line that's continued has a space between a hold and any punctuation on the next" {
  expect spans(hear(["C D | E F |]", "w:star", "+:_, how I", "w:star_", "+:, how"])) == [
    ["star, 0 to 1/2", "how 1/2 to 3/4", "I 3/4 to 1"],
    ["star 0 to 1/2", ", 1/2 to 3/4", "how 3/4 to 1"],
  ]
}

test "a leftover keeps the punctuation after its hold" {
  expect hops(hear(["C D |]", "w:up we go_! now_?"])) == ["up 0, we 1/4, (go!), (now?)"]
}

test "punctuation after a hold doesn't reach back into the first line of a pair" {
  heard = hear(["|: C D :|", "w:star_,", "w:_, how"])
  expect spans(heard) == [["star, 0 to 3/4", ", 3/4 to 1"]]
  expect hops(heard) == ["star, 0, , 3/4, (how)"]
}
