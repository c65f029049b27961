// Each verse has its own words, and every verse sings a chorus.

import sim
import /singalong { read_tune, timeline_of }
import ./helpers/composed { Passages, Verses, expect_song }
import ./helpers/composer { Composer }
import ./helpers/songs { hear, hop_header, hops, saved_and_read }

test "each verse has the words that its composer meant" (passages: Passages, verses: Verses) {
  var composer = Composer {}
  composer.write_header()
  for _ in 0..passages {
    composer.write_music(Sim.below(20))
    composer.write_verses(verses - Sim.below(verses))
  }

  composer.close_tie()
  expect_song(composer)
}

test "every verse sings a chorus, unless verse 2 has an empty line there" {
  lines: List<Str> = ["C D|", "w:up we", "w:down we", "E F|]", "w:go now please"]
  first = "up 0, we 1/4, go 1/2, now 3/4, (please)"
  expect hops(hear(lines)) == [first, "down 0, we 1/4, go 1/2, now 3/4, (please)"]
  expect hops(hear(lines + ["w:"])) == [first, "down 0, we 1/4"]
}

test "words that the game leaves in verse 1 alone stay there when it saves" {
  var song = read_tune("{hop_header}C8|\nw:up\nw:down\nE8|]\nw:go now")
  song.notes[1].lyrics.truncate(1)
  song.verses[1].leftovers.clear()
  expect hops(timeline_of(saved_and_read(song, 8))) == ["up 0, go 2, (now)", "down 0"]
}
