import ./reader { read_tune }
import ./tune { Field, Syllable }

// Returns what's written after the header.
fn body_of(song: Tune) -> Text {
  lines = write_tune(song, 100).lines()
  key = lines.find_where(line => line.starts_with("K:")) else panic("every tune has a key")
  lines[key + 1..].join("\n")
}

fn rewritten(body: Str) -> Text { body_of(read_tune("M:2/4\nL:1/8\nK:C\n{body}")) }

test "a tune's header is kept" {
  text = """
    X:4
    T:100\\% Sheep
    T:Another name
    C: :-) Caf\\'e\\\\
    M:6/8
    L:1/8
    Q:3/8=60
    K:F#m

    """
  expect write_tune(read_tune(text), 100) == text
}

test rewritten {
  "G | C3/2 D/ z2 | c'4"    => "G | C3/2 D/2 z2 | c'4 |]"
  "C4 D4 E4 F4 G4"          => "C4 | D4 | E4 | F4 |\nG4 |]"
  "Z2"                      => "z4 | z4 |]"
  "^F2 F2 F2"               => "^F2 F2 | ^F2 |]"
  "C4 | ^F | F"             => "C4 | ^F =F |]"
  "C2 ^F4 =F2"              => "C2 ^F2- | F2 =F2 |]"
  "C4 | D-|D"               => "C4 | D2 |]"
  "F- [K:G] F F [M:3/8] F4" => "F- [K:G] F ^F | [M:3/8] F3- | F |]"
  "[M:none] C32 D10/3"      => "C32 (3:2:1D5 |]"
  "(3CDE (3:2:2F2G"         => "(3C D E (3:2:2F2 G |]"
  "(6C/D/E/F/G/A/ C/11"     => "(3C/4 D/4 E/4 (3F/4 G/4 A/4 C/11 |]"
}

test "a length that no single note has is written as tied notes" {
  expect rewritten("[M:9/8] ^C5 D4 | E9 | z7\nw:a b c")
    == "^C3- C2 D4 | E6- E3 | z6 z |]\nw:a _ b c _"
}

test "a long bar keeps its accidentals over a line break" {
  expect rewritten("[M:none] ^{"F".repeat(33)} =F") == "^F{" F".repeat(31)}\nF =F |]"
  expect rewritten("[M:none] {"F".repeat(32)}") == "F{" F".repeat(31)} |]"
}

test "a field that would change the music is refused" {
  field = each(
    Field { letter: 'K', text: "G" },
    Field { letter: 'C', text: "me\nK:G" },
    Field { letter: 'C', text: "me\rK:G" },
  )
  expect write_tune(Tune { information: [field] }, 100) fails TuneError { reason: :bad_field, .. }
}

test "a note that's cut at a bar line holds its syllable" {
  expect rewritten("C2 D4 E2\nw:a b c\nw:d e-f\nw:g * h")
    == "C2 D2- | D2 E2 |]\nw:a b _ c\nw:d e--f\nw:g * * h"
}

test "every verse has a line under each line of music" {
  expect rewritten("C4 z8 D8 E4\nw:a\nw:* b c")
    == "C4 | z4 | z4 | D4- |\nw:a\nw:* b\nD4 | E4 |]\nw:\nw:_ c"
}

test "leftovers are written after the verse's last note" {
  expect rewritten("C\nw:a ex-tra\nDE\nw:b") == "C D E |]\nw:a b * ex-tra"
  expect rewritten("w:no notes") == "w:no notes"
}

test "signs in a syllable are escaped" {
  words = `of~the e\-i\_\*\|\~\%\u007en caf\'e\\`
  expect rewritten("CDE\nw:{words}") == "C D E |]\nw:{words}"
}

test "a line is only numbered if its first syllable would be taken for a number" {
  expect rewritten("CD\nw:1.~a b\nw:2. 1.5 2.\nw:3. * 3.") == "C D |]\nw:a b\nw:1.5 2.\nw:* 3."
  expect rewritten("CD\nw:7. 3. Go\nw:7. 12.~a-b") == "C D |]\nw:1.~3. Go\nw:2.~12.~a-b"
  expect rewritten("C16 D\nw:a 3.") == "C4- | C4- | C4- | C4 |\nw:a _ _ _\nD |]\nw:1.~3."
  expect rewritten("w:7. 3.") == "w:1.~3."
}

test "a syllable that would move the others is refused" {
  var song = read_tune("K:C\nCD\nw:a b")
  song.notes[0].lyrics[0] = :syllable(Syllable { text: each("", "a\tb", "a\nb", "a\r", "\u{c}") })
  expect write_tune(song, 100) fails TuneError { reason: :bad_syllable, .. }
}

// The ways that ABC spells letters with accents, ligatures and other characters.
const spelled_letters = "\\`A \\`e "
  + `\'E \'i \^O \^u \"A \"u \=a \.z \;e \cC \cc \AA \aa \/O \/o \uA \ue \vS \vz \HO \Hu `
  + `\~A \~a \~I \~i \~N \~n \~O \~o \~U \~u \AE \oe \ss \u00f1 \U0001f430 &ntilde;`

test "a spelled letter is read and written as it is, in a syllable as in a title" {
  word = each("", "x") + each(spelled_letters.words().list()) + each("", "o")
  song = read_tune("T:{word}\nK:C\nC\nw:{word}")
  expect song.title == word and song.notes[0].lyrics == [:syllable(Syllable { text: word })]
  expect write_tune(song, 100) == "X:1\nT:{word}\nM:none\nL:1/8\nK:C\nC |]\nw:{word}\n"
}
