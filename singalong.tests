// Tests the library on whole songs, some made up at random and some written by hand.

import sim
import ./src/read_error { ReadReason }
import ./src/tune { Field }
import ./tests/helpers/composed {
  Figures, Passages, Verses, expect_song, expect_tempo, expect_tones, expect_verses,
}
import ./tests/helpers/composer { Composer, one_in, ornaments, words_with_jump }
import ./tests/helpers/drummer { Beat, Drummer, laid_out }
import ./tests/helpers/songs {
  before_and_after_saving, hear, hop_header, hops, message_for, pitches_in, read_error_of,
  saved_and_read, saved_music, time_text,
}

test "each verse has the words that its composer meant, through repeats and endings" (
  repeats: Passages,
  verses: Verses,
) {
  var composer = Composer {}
  composer.write_header()
  composer.write_repeats(repeats, verses)
  composer.write_verses(1 + Sim.below(verses))
  expect_song(composer)
}

test "any song may have words after its end, but no note or rest" (figures: Figures) {
  var composer = Composer {}
  composer.write_header()
  composer.write_music(figures)
  composer.close_tie()
  composer.carry_on()
  composer.text += "|]"
  composer.write_verses(Sim.below(3))
  composer.text += sim.one_of(["\n", " \n", "\t\n"])
  for _ in 0..Sim.below(6) {
    match Sim.below(4) {
      0 => composer.write_remark()
      1 => composer.write_change()
      2 => composer.text += sim.one_of(["|", "|]", "\n", "\nT:Other\n"])
      else => composer.text += sim.one_of(ornaments)
    }
  }

  heard = timeline_of(read_tune(composer.text))
  expect_tones(heard, composer)
  expect_verses(heard, composer)

  (_, last_line) = composer.text.cut_last('\n')
  line = composer.text.count("\n") + 1
  column = (last_line else panic("there's a header")).char_count() + 1
  composer.text += sim.one_of(["C", "^f2", "=B,/", "z", "x3", "Z2", "X"])
  expect (composer.text, message_for(composer.text))
    == (composer.text, "line {line}, column {column}: the tune has already ended")
}

type FieldCount = Int where 0 <= it <= 40

test "a song keeps its number, title, fields and tempo when it's read and saved" (
  number: Natural,
  in_header: FieldCount,
  in_music: FieldCount,
) {
  letters = "ABCDFGHNORSTWZ".bytes
  var composer = Composer { text: "X:{number}\n" }, fields = List<Field>()
  for _ in 0..in_header {
    letter = sim.one_of(letters)
    fields.push(Field { letter, text: composer.write_field(letter, may_be_inline: false) })
  }

  if one_in(2) { composer.text += "{composer.new_tempo()}\n" }
  composer.text += "{composer.new_meter()}\n{composer.new_key()}\n"
  for _ in 0..in_music {
    composer.text += sim.one_of(["", "C", "D|", "E\nw:la\n"])
    letter = sim.one_of(letters)
    fields.push(Field { letter, text: composer.write_field(letter, may_be_inline: one_in(2)) })
  }

  first_title = fields.find_where(field => field.letter == 'T')
  title = if first_title is some(at) { fields.remove(at).text } else { "" }
  song = read_tune(composer.text)
  for version in before_and_after_saving(song, 100) {
    expect (version.number, version.title, version.information) == (number, title, fields)
    expect version.key == song.key
    expect_tempo(version, composer)
  }
}

test "prose or a second tune after the end is refused at its first note or rest" {
  finished = "{hop_header}C D|E F|]\nw:up we go now\n"
  expect message_for("{finished}\nBaa, baa") == "line 9, column 1: the tune has already ended"
  expect message_for("{finished}  \nT:Other\nM:3/4\nK:G\n| z A B|]")
    == "line 12, column 3: the tune has already ended"
}

test "a tune only ends at a blank line that follows a final bar line" {
  finals = ["|]", "||]", "| |]", `|] "Fine" )`, "|][K:G]", "|]% more", "|]\nw:up\nN:a note"]
  others = ["", "|", "||", "[|", "[|]", "|]|", "|]\nD", "|] z", "|]Z", `"|]"`, "[r:|]", "% |]"]
  blanks = ["", " ", "\t \t", "% a\n", "\n% a", "%%begintext\n%%endtext\n"]
  fillers = ["%", " % a", "\u{c}", "\\", `""`, "N:", "%%begintext\n\n \n%%endtext"]

  (ending, gap) = (each(finals[..] + others), each(blanks[..] + fillers))
  before = "{hop_header}C{ending}\n{gap}\n"
  text = "{before}| E|]".replace("\n", each("\n", "\r\n", "\r"))
  if finals.has(ending) and blanks.has(gap) {
    line = before.count("\n") + 1
    expect message_for(text) == "line {line}, column 3: the tune has already ended"
  } else {
    expect read_tune(text).notes == read_tune("{hop_header}C{ending}\n| E|]").notes
  }
}

test "lyrics and fields are read after the end" {
  song = read_tune("{hop_header}C D|\n\nE F|]\n\nw:up we go now\nW:Baa, baa")
  heard = timeline_of(song)
  expect heard.tones.map(tone => tone.pitch) == [60, 62, 64, 65] and heard.length == Fraction(1, 1)
  expect heard.verses[0].cues.map(cue => (cue.syllable.text, Int(cue.pitch)))
    == [("up", 60), ("we", 62), ("go", 64), ("now", 65)]
  expect song.information == [Field { letter: 'W', text: "Baa, baa" }]
}

test "a comment after a final bar line doesn't end the tune" {
  heard = timeline_of(read_tune("{hop_header}C D|]\n% the second half\nE F|]"))
  expect heard.tones.map(tone => tone.pitch) == [60, 62, 64, 65] and heard.length == Fraction(1, 1)
}

test "saving a song keeps its title and its printed words" {
  song = read_tune("{hop_header}C D|]\nw:up we\nW:Down we go\nN:Slowly\nW:Home we go")
  saved = saved_and_read(song, 1)
  expect saved.title == "Hop"
    and saved.information == [
      Field { letter: 'W', text: "Down we go" },
      Field { letter: 'N', text: "Slowly" },
      Field { letter: 'W', text: "Home we go" },
    ]
}

test "saving keeps a field that's continued from or onto an empty line" {
  song = read_tune(each("T:\n+:Hop", "H:\n+:An old song", "N:Slowly\n+:") + "\nK:C")
  expect saved_and_read(song, 0) == song
}

test "a repeat is read in the key where it's written, and goes back to the latest sign" {
  expect pitches_in(hear(["|:F [K:G]F:|F2|]"])) == [65, 66, 65, 66, 66]
  expect pitches_in(hear(["C D||E F::G A:|]"])) == [60, 62, 64, 65, 64, 65, 67, 69, 67, 69]
}

test "a repeat that can't be followed is refused at the sign at fault" {
  (music, column, reason) = each(
    ("|:C D|:E F:|", 6, ReadReason.nested_repeat),
    ("C D|:E F|]", 4, ReadReason.unclosed),
    ("C D|1E F:|G A|]", 4, ReadReason.bad_ending),
    ("C D|[3E F|]", 5, ReadReason.bad_ending),
    ("C D|1E F:|2G A:|", 15, ReadReason.repeat_of_second_ending),
    ("|:C D-:|D F|]", 7, ReadReason.bad_tie),
  )
  expect read_error_of(hop_header + music) == ReadError { line: 6, column, reason }
}

test "a repeat may end with a final bar line" {
  expect message_for("{hop_header}|:C D:|]\n\nBaa, baa")
    == "line 8, column 1: the tune has already ended"
}

test "one line of words under a repeat is sung both times" {
  heard = hear([each("|:C D|E C:|G2|]", "C D|E C:|G2|]"), "w:are you sleep-ing John"])
  expect pitches_in(heard) == [60, 62, 64, 60, 60, 62, 64, 60, 67]
    and heard.length == Fraction(5, 2)
  expect hops(heard)
    == ["are 0, you 1/4, sleep 1/2, ing 3/4, are 1, you 5/4, sleep 3/2, ing 7/4, John 2"]
}

test "two lines are the first and second time, and a tie leads into both endings" {
  heard = hear(["G|:c ^F-|1F G:|2F A|]", "w:Oh bun-ny_ hops", "w:* kit-ty * * _ naps"])
  expect pitches_in(heard) == [67, 72, 66, 67, 72, 66, 69] and heard.length == Fraction(9, 4)
  expect [2, 5].map(at => "{time_text(heard.tones[at].start)} to {time_text(heard.tones[at].end)}")
    == ["1/2 to 1", "3/2 to 2"]
  expect hops(heard) == ["Oh 0, bun 1/4, ny 1/2, hops 1, kit 5/4, ty 3/2, naps 2"]
}

test "three lines under a repeat are two verses" {
  expect hops(hear(["|:C D:|E2|]", "w:a b end", "w:c d stop", "w:e f home"]))
    == ["a 0, b 1/4, c 1/2, d 3/4, end 1, (stop)", "e 0, f 1/4, e 1/2, f 3/4, home 1"]
}

test "several verses may each repeat their words, as README.md shows" {
  heard = hear([
    "|: C D | E C :| G2 |]",
    "w:Are you sleep-ing, John?",
    "w:Are you sleep-ing,",
    "w:Are you hop-ping, Jill?",
    "w:Are you hop-ping,",
  ])
  expect heard.verses.map(verse => verse.cues.map(cue => cue.syllable.text).join(" "))
    == ["Are you sleep ing, Are you sleep ing, John?", "Are you hop ping, Are you hop ping, Jill?"]
  expect heard.verses.all(verse => verse.leftovers.is_empty())
}

test "a meter's first bar is one bar, even if a repeat sign or a double bar line splits it" {
  expect saved_music("|: G | c d e f | [M:2/4] d B | [M:4/4] c3 :|")
    == "G2 | c2 d2 e2 f2 | [M:2/4] d2 B2 | [M:4/4] c6 G2 | "
      + "c2 d2 e2 f2 | [M:2/4] d2 B2 | [M:4/4] c6 |]"
  expect saved_music("G | c4 | [M:2/4] d B | [M:4/4] c3 || G | c4 | c3 |]")
    == "G2 | c8 | [M:2/4] d2 B2 | [M:4/4] c6 G2 | c8 | c6 |]"
}

test "a split bar is one bar if its meter changes on a jump, or is only given again" {
  expect saved_music("|: G | c4 |1 [M:3/4] d3 | c2 :|2 c2 || G | c3 |]")
    == "G2 | c8 | [M:3/4] d6 | c4 | [M:4/4] G2 | c8 | [M:3/4] c4 G2 | c6 |]"
  expect saved_music("|: G | c4 | [M:4/4] c3 :|") == "G2 | c8 | [M:4/4] c6 G2 | c8 | [M:4/4] c6 |]"
}

test "a tune's first bar or pickup is one bar, even if a repeat sign splits it" {
  expect saved_music("C E G |: G | c4 | c3 :|") == "C2 E2 G2 G2 | c8 | c6 G2 | c8 | c6 |]"
  expect saved_music("G |: A | c4 | c2 G :|") == "G2 A2 | c8 | c4 G2 A2 | c8 | c4 G2 |]"
}

test "a true pickup is saved as a pickup" {
  expect saved_music("G |: c4 :|") == "G2 | c8 | c8 |]"
  expect saved_music("G | c3 |]") == "G2 | c6 |]"
}

test "a pickup doesn't fill a bar with what follows, if a later bar rules that out" {
  expect saved_music("G |: c3 || G | c4 :|") == "G2 | c6 G2 | c8 | c6 G2 | c8 |]"
  expect saved_music("G || c3 || G || c4 || c3 |]") == "G2 | c6 G2 | c8 | c6 |]"
  expect saved_music("G || c3 || G || Z2 | c3 |]") == "G2 | c6 G2 | z8 | z8 | c6 |]"
}

test "if the bars add up in several ways, the last downbeat is as late as it can be" {
  expect saved_music("G || c3 |]") == "G2 c6 |]"
  expect saved_music("G |: c2 :|") == "G2 | c4 c4 |]"
  expect saved_music("G || c3 || c2 | [M:2/4] c2") == "G2 c6 | c4 | [M:2/4] c4 |]"
}

test "a wrong bar doesn't move the bar lines before it" {
  expect saved_music("G |: c5 | c3 :|").starts_with("G2 | c8- | c2 c6 |")
  expect saved_music("C E G || G || c5 | c4 |]").starts_with("C2 E2 G2 G2 | c8- |")
}

// **Correct bars.**
test "saving moves no downbeat that the text shows" (strains: Passages) {
  var drummer = Drummer {}
  drummer.next.place = Sim.below(4)
  for _ in 0..strains {
    if one_in(2) { drummer.write_repeat() } else { drummer.write_beats(1 + Sim.below(6)) }
  }

  var sections = List<List<Beat>>()
  for beat in drummer.played {
    if beat.starts_meter { sections.push([]) }
    sections[sections.size - 1].push(beat)
  }

  music = "{sections[0][0].meter}/4] {saved_music(drummer.text).trim_suffix("]")}"
  saved = music.split_text(" [M:").list()
  expect (drummer.text, saved.size) == (drummer.text, sections.size)
  for at, beats in sections {
    // The drummer's own layout is always possible, and usually no other is.
    possible = List.filled_by(beats[0].meter, place => laid_out(beats, place))
    expect possible[beats[0].place] is not none

    actual: Text? = "{saved[at]}"
    right = possible[possible.find(actual) else beats[0].place]
    expect (drummer.text, actual) == (drummer.text, right)
  }
}

test "a repeat doesn't go back to a double bar line that's straight before its first ending" {
  music = each("C D ||1 E F :|2 G A |]", "C D ||\n[1 E F :|\n[2 G A |]")
  expect pitches_in(hear([music])) == [60, 62, 64, 65, 60, 62, 67, 69]
}

test "a repeat doesn't go back to a double bar line that's straight before its closing sign" {
  expect pitches_in(hear(["C D | E F || :|"])) == [60, 62, 64, 65, 60, 62, 64, 65]
  expect pitches_in(hear([each("C D || E F || :|", "C D || E F :|")])) == [60, 62, 64, 65, 64, 65]
}

test "a jump in quotes is refused, as one between exclamation marks is" {
  jump = each(`"^D.C. al Fine"`, `"_Da Capo"`, "!D.C.!")
  expect read_error_of(hop_header + `C D "^Fine"|| E F ` + "{jump}|]")
    == ReadError { line: 6, column: 19, reason: :unsupported_repeat }
}

test "quoted words that name no jump are skipped, and a jump's name may be sung" {
  expect hops(hear([`C D "^Fine"|| "D"E F |]`, "w:Wash-ing-ton D.C."]))
    == ["Wash 0, ing 1/4, ton 1/2, D.C. 3/4"]
}

// **As if written out.**
test "no song is played straight through a jump that's named in its music" (figures: Figures) {
  var composer = Composer {}
  composer.write_header()
  composer.write_music(figures)
  composer.close_tie()

  // Anywhere else, the same words are only words.
  words = words_with_jump()
  composer.text += "[r:{words}][Q:\"{words}\"] % \"{words}\"\nN:\"{words}\"\nw:\"{words}\"\n"
  expect_tones(timeline_of(read_tune(composer.text)), composer)

  line = composer.text.count("\n") + 1
  composer.text += "\"é\" \"{words}\""
  composer.write_music(5)
  expect (composer.text, read_error_of(composer.text))
    == (composer.text, ReadError { line, column: 5, reason: :unsupported_repeat })
}
