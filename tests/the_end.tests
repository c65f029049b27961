// Nothing is played from after the end of a tune.

import sim
import /singalong { read_tune, timeline_of }
import /src/fraction { Fraction }
import /src/tune { Field }
import ./helpers/composed { Figures, expect_tones, expect_verses }
import ./helpers/composer { Composer, ornaments }
import ./helpers/songs { hop_header, message_for }

test "prose or a second tune after the end is refused at its first note or rest" {
  finished = "{hop_header}C D|E F|]\nw:up we go now\n"
  expect message_for("{finished}\nBaa, baa") == "line 9, column 1: the tune has already ended"
  expect message_for("{finished}  \nT:Other\nM:3/4\nK:G\n| z A B|]")
    == "line 12, column 3: the tune has already ended"
}

test "a tune only ends at a blank line that follows a final bar line" {
  finals = ["|]", "||]", "| |]", `|] "Fine" )`, "|][K:G]", "|]% more", "|]\nw:up\nN:a note"]
  others = ["", "|", "||", "[|", "[|]", "|]|", "|]\nD", "|] z", "|]Z", `"|]"`, "[r:|]", "% |]"]
  blanks = ["", " ", "\t \t", "% a\n", "\n% a", "%%begintext\n%%endtext\n"]
  fillers = ["%", " % a", "\u{c}", "\\", `""`, "N:", "%%begintext\n\n \n%%endtext"]

  (ending, gap) = (each(finals[..] + others), each(blanks[..] + fillers))
  before = "{hop_header}C{ending}\n{gap}\n"
  text = "{before}| E|]".replace("\n", each("\n", "\r\n", "\r"))
  if finals.has(ending) and blanks.has(gap) {
    line = before.count("\n") + 1
    expect message_for(text) == "line {line}, column 3: the tune has already ended"
  } else {
    expect read_tune(text).notes == read_tune("{hop_header}C{ending}\n| E|]").notes
  }
}

test "a comment after a final bar line doesn't end the tune" {
  heard = timeline_of(read_tune("{hop_header}C D|]\n% the second half\nE F|]"))
  expect heard.tones.map(tone => tone.pitch) == [60, 62, 64, 65] and heard.length == Fraction(1, 1)
}

test "a repeat may end with a final bar line" {
  expect message_for("{hop_header}|:C D:|]\n\nBaa, baa")
    == "line 8, column 1: the tune has already ended"
}

test "lyrics and fields are read after the end" {
  song = read_tune("{hop_header}C D|\n\nE F|]\n\nw:up we go now\nW:Baa, baa")
  heard = timeline_of(song)
  expect heard.tones.map(tone => tone.pitch) == [60, 62, 64, 65] and heard.length == Fraction(1, 1)
  expect heard.verses[0].cues.map(cue => (cue.syllable.text, Int(cue.pitch)))
    == [("up", 60), ("we", 62), ("go", 64), ("now", 65)]
  expect song.information == [Field { letter: 'W', text: "Baa, baa" }]
}

test "any song may have words after its end, but no note or rest" (figures: Figures) {
  var composer = Composer {}
  composer.write_header()
  composer.write_music(figures)
  composer.close_tie()
  composer.carry_on()
  composer.text += "|]"
  composer.write_verses(Sim.below(3))
  composer.text += sim.one_of(["\n", " \n", "\t\n"])
  for _ in 0..Sim.below(6) {
    match Sim.below(4) {
      0 => composer.write_remark()
      1 => composer.write_change()
      2 => composer.text += sim.one_of(["|", "|]", "\n", "\nT:Other\n"])
      else => composer.text += sim.one_of(ornaments)
    }
  }

  heard = timeline_of(read_tune(composer.text))
  expect_tones(heard, composer)
  expect_verses(heard, composer)

  (_, last_line) = composer.text.cut_last('\n')
  line = composer.text.count("\n") + 1
  column = (last_line else panic("there's a header")).char_count() + 1
  composer.text += sim.one_of(["C", "^f2", "=B,/", "z", "x3", "Z2", "X"])
  expect (composer.text, message_for(composer.text))
    == (composer.text, "line {line}, column {column}: the tune has already ended")
}
