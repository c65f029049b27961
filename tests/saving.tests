// Saving keeps a song's number, title, fields and tempo. src/round_trip.tests tries its music.

import sim
import /singalong { read_tune, write_tune }
import /src/fraction { Natural }
import /src/tune { Field }
import ./helpers/composed { expect_tempo }
import ./helpers/composer { Composer, one_in }
import ./helpers/songs { before_and_after_saving, hear, hop_header, hops, saved_and_read }

test "saving a song keeps its title and its printed words" {
  song = read_tune("{hop_header}C D|]\nw:up we\nW:Down we go\nN:Slowly\nW:Home we go")
  saved = saved_and_read(song, 1)
  expect saved.title == "Hop"
    and saved.information == [
      Field { letter: 'W', text: "Down we go" },
      Field { letter: 'N', text: "Slowly" },
      Field { letter: 'W', text: "Home we go" },
    ]
}

test "saving keeps a field that's continued from or onto an empty line" {
  song = read_tune(each("T:\n+:Hop", "H:\n+:An old song", "N:Slowly\n+:") + "\nK:C")
  expect saved_and_read(song, 0) == song
}

test "saving drops a tempo's words, chord names, slurs, remarks, decorations and comments" {
  lines: List<Str> = [
    `Q:"Gently" 1/4=60`,
    `"Am"(C D) [r:breathe] | !fermata!E2 |] % slowly`,
    "w:up we go",
  ]
  expect write_tune(read_tune(hop_header + lines.join("\n")), 2)
    == "X:1\nT:Hop\nM:2/4\nL:1/8\nQ:1/4=60\nK:C\nC2 D2 | E4 |]\nw:up we go\n"
  expect hops(hear(lines)) == ["up 0, we 1/4, go 1/2"]
}

type FieldCount = Int where 0 <= it <= 40

test "a song keeps its number, title, fields and tempo when it's read and saved" (
  number: Natural,
  in_header: FieldCount,
  in_music: FieldCount,
) {
  letters = "ABCDFGHNORSTWZ".bytes
  var composer = Composer { text: "X:{number}\n" }, fields = List<Field>()
  for _ in 0..in_header {
    letter = sim.one_of(letters)
    fields.push(Field { letter, text: composer.write_field(letter, may_be_inline: false) })
  }

  if one_in(2) { composer.text += "{composer.new_tempo()}\n" }
  composer.text += "{composer.new_meter()}\n{composer.new_key()}\n"
  for _ in 0..in_music {
    composer.text += sim.one_of(["", "C", "D|", "E\nw:la\n"])
    letter = sim.one_of(letters)
    fields.push(Field { letter, text: composer.write_field(letter, may_be_inline: one_in(2)) })
  }

  first_title = fields.find_where(field => field.letter == 'T')
  title = if first_title is some(at) { fields.remove(at).text } else { "" }
  song = read_tune(composer.text)
  for version in before_and_after_saving(song, 100) {
    expect (version.number, version.title, version.information) == (number, title, fields)
    expect version.key == song.key
    expect_tempo(version, composer)
  }
}
