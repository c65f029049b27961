// Saving finds each meter's pickup, and puts the bar lines at the song's downbeats.

import sim
import ./helpers/composed { Passages }
import ./helpers/composer { one_in }
import ./helpers/drummer { Beat, Drummer, laid_out }
import ./helpers/songs { saved_music }

test "a meter's first bar is one bar, even if a repeat sign or a double bar line splits it" {
  expect saved_music("|: G | c d e f | [M:2/4] d B | [M:4/4] c3 :|")
    == "G2 | c2 d2 e2 f2 | [M:2/4] d2 B2 | [M:4/4] c6 G2 | "
      + "c2 d2 e2 f2 | [M:2/4] d2 B2 | [M:4/4] c6 |]"
  expect saved_music("G | c4 | [M:2/4] d B | [M:4/4] c3 || G | c4 | c3 |]")
    == "G2 | c8 | [M:2/4] d2 B2 | [M:4/4] c6 G2 | c8 | c6 |]"
}

test "a split bar is one bar if its meter changes on a jump, or is only given again" {
  expect saved_music("|: G | c4 |1 [M:3/4] d3 | c2 :|2 c2 || G | c3 |]")
    == "G2 | c8 | [M:3/4] d6 | c4 | [M:4/4] G2 | c8 | [M:3/4] c4 G2 | c6 |]"
  expect saved_music("|: G | c4 | [M:4/4] c3 :|") == "G2 | c8 | [M:4/4] c6 G2 | c8 | [M:4/4] c6 |]"
}

test "a tune's first bar or pickup is one bar, even if a repeat sign splits it" {
  expect saved_music("C E G |: G | c4 | c3 :|") == "C2 E2 G2 G2 | c8 | c6 G2 | c8 | c6 |]"
  expect saved_music("G |: A | c4 | c2 G :|") == "G2 A2 | c8 | c4 G2 A2 | c8 | c4 G2 |]"
}

test "a final bar line may split a bar" {
  expect saved_music("C E G |] G | c4 |]") == "C2 E2 G2 G2 | c8 |]"
}

test "a meter starts a new bar, even inside a split one" {
  expect saved_music("C E || [M:4/4] G A | c4 |]") == "C2 E2 | [M:4/4] G2 A2 | c8 |]"
}

test "a true pickup is saved as a pickup" {
  expect saved_music("G |: c4 :|") == "G2 | c8 | c8 |]"
  expect saved_music("G | c3 |]") == "G2 | c6 |]"
}

test "a pickup doesn't fill a bar with what follows, if a later bar rules that out" {
  expect saved_music("G |: c3 || G | c4 :|") == "G2 | c6 G2 | c8 | c6 G2 | c8 |]"
  expect saved_music("G || c3 || G || c4 || c3 |]") == "G2 | c6 G2 | c8 | c6 |]"
  expect saved_music("G || c3 || G || Z2 | c3 |]") == "G2 | c6 G2 | z8 | z8 | c6 |]"
}

test "if the bars add up in several ways, the last downbeat is as late as it can be" {
  expect saved_music("G || c3 |]") == "G2 c6 |]"
  expect saved_music("G |: c2 :|") == "G2 | c4 c4 |]"
  expect saved_music("G || c3 || c2 | [M:2/4] c2") == "G2 c6 | c4 | [M:2/4] c4 |]"
}

test "a wrong bar doesn't move the bar lines before it" {
  expect saved_music("G |: c5 | c3 :|").starts_with("G2 | c8- | c2 c6 |")
  expect saved_music("C E G || G || c5 | c4 |]").starts_with("C2 E2 G2 G2 | c8- |")
}

// **Correct bars.**
test "saving moves no downbeat that the text shows" (strains: Passages) {
  var drummer = Drummer {}
  drummer.next.place = Sim.below(4)
  for _ in 0..strains {
    if one_in(2) { drummer.write_repeat() } else { drummer.write_beats(1 + Sim.below(6)) }
  }

  var sections = List<List<Beat>>()
  for beat in drummer.played {
    if beat.starts_meter { sections.push([]) }
    sections[sections.size - 1].push(beat)
  }

  music = "{sections[0][0].meter}/4] {saved_music(drummer.text).trim_suffix("]")}"
  saved = music.split_text(" [M:").list()
  expect (drummer.text, saved.size) == (drummer.text, sections.size)
  for at, beats in sections {
    // The drummer's own layout is always possible, and usually no other is.
    possible = List.filled_by(beats[0].meter, place => laid_out(beats, place))
    expect possible[beats[0].place] is not none

    actual: Text? = "{saved[at]}"
    right = possible[possible.find(actual) else beats[0].place]
    expect (drummer.text, actual) == (drummer.text, right)
  }
}
