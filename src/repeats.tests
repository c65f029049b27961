import ./reader { read_tune }
import ./timeline { Timeline, timeline_of }

const header = "M:2/4\nL:1/4\nK:C\n"

test "a repeat gives the same tune as writing it out" {
  (short, full) = each(
    ("G|:C D:|E", "G|C D|C D|E"),
    ("C D:|E F:|]", "C D|C D|E F|E F"),
    ("|:C::D:|:E:||:F:|", "C C|D D|E E|F F"),
    ("C||D:|E[|F:|G|]A:|", "C|D|D|E|F|F|G|A|A"),
    ("C| |D[|]E:|", "C|D|E|C|D|E"),
    ("C|:D||E|]F:|", "C|D|E|F|D|E|F"),
    ("C|: :|D:| :|", "C|D|D"),
    ("C D|] || :|E F|| |] :|G A||:B2:| || :|", "C D|E F|G A|B2|B2"),
    ("C\nx:|\nX::\nG:|", "Cz|Cz|z2|z2|G|G"),
    ("^F|:F ^F:|F", "^F|F ^F|F ^F|F"),
    ("|:(3CDE F>G:|", "(3CDE F>G|(3CDE F>G"),
    ("|:[Q:1/4=90]C:|", "[Q:1/4=90]C C"),
    // Each note is read in the key, meter and unit in force where it's written.
    ("F [K:G]F:|F", "F [K:G]F|[K:C]F [K:G]F|F"),
    ("C|:\nK:G\nF:|F", "C [K:G]F|F F"),
    ("F||[K:G](3FFF[K:C]F:|", "F|[K:G](3FFF[K:C]F|[K:G](3FFF[K:C]F"),
    ("F||[K:G]|| :|F", "F|[K:C]F|[K:G]F"),
    ("|:C [L:1/8]C:|C", "C C/|C C/|C/"),
    ("|:Z|[M:6/8](5::1C:|Z", "Z|[M:6/8](5::1C|[M:2/4]Z|[M:6/8](5::1C|Z"),
    // A tie joins notes that are played in turn.
    ("|:C D C-:|C", "C D C-|C D C-|C"),
    ("^F-|:F-|F G:|", "^F-F-|F G|F-|F G"),
    ("|:F G ^F-:|F", "F G ^F-|F G ^F-|F"),
    ("|:C D:|-D", "C D|C D-|D"),
  )
  expect read_tune(header + short) == read_tune(header + full)
}

test "a repeat with endings gives the same tune as writing it out" {
  (short, full) = each(
    ("|:C|1D:|2E", "C D|C E"),
    ("C[1D:|[2E||F:|", "C D|C E|F F"),
    ("C|[1D:|]\nN:\n| [2E|:F:|", "N:\nC D|C E|F F"),
    ("C|1D||E:|2F", "C|D|E|C|F"),
    ("C||1D:|2E", "C D|C E"),
    ("C|][1D:|2E", "C|D|E"),
    ("C|1:|2", "C C"),
    ("^F[1F ^F:|2F", "^F|F ^F|^F|F"),
    ("F|1[K:G][L:1/8]F:|2F", "F|[K:G]F/|[K:C]F|[K:G]F/"),
    ("^F-|1F G:|2F A", "^F-|F G|^F-|F A"),
    ("C|1D C-:|2C", "C|D C-|C|C"),
    ("C|1-C:|2C", "C-C|C C"),
  )
  expect read_tune(header + short) == read_tune(header + full)
}

// Ties, accidentals and fields, which may meet on each side of any sign.
const figures: List<Text> = [
  "F", "F", "F-", "^F", "^F-", "G", "Z", "|", "[K:G]", "[K:C]", "[L:1/8]", "[M:3/4]",
]

type Choice = Int where 0 <= it < figures.size
type Phrase = List<Choice> where it.size <= 4
type Strain { before: Phrase, body: Phrase, endings: (Phrase, Phrase)? }
type Strains = List<Strain> where it.size <= 3

// Returns a phrase, and then the same after all the fields that are in force at the end of `text`.
fn placed_after(text: Str, phrase: Phrase) -> (Text, Text) {
  fields = text.words().filter(word => word.starts_with("[") and word.has(':')).join("")
  music = phrase.map(choice => figures[choice]).join(" ")
  (music, "| [K:C][L:1/4][M:2/4]{fields} {music} ")
}

// Returns a tune's timeline, or why it's refused.
fn outcome(music: Str) -> (Timeline?, ReadReason?) {
  song = read_tune(header + music) catch error { return (none, error.reason) }
  (timeline_of(song), none)
}

test "any tune sounds as it would if it were written out, or is refused as that is" (
  strains: Strains,
) {
  var short = "", full = ""
  for strain in strains {
    (before, full_before) = placed_after(short, strain.before)
    short += "{before} |: "
    (body, full_body) = placed_after(short, strain.body)
    short += "{body} "
    full += full_before + full_body
    if strain.endings is some(endings) {
      (first, full_first) = placed_after(short, endings.0)
      short += "[1 {first} :|2 "
      (second, full_second) = placed_after(short, endings.1)
      short += "{second} | "
      full += full_first + full_body + full_second
    } else {
      short += ":| "
      full += full_body
    }
  }

  expect (short, outcome("{short} F")) == (short, outcome("{full}{placed_after(short, []).1} F"))
}

// None of these is a note or a rest.
const silent_figures: List<Text> = ["||", "[|", "|", "-", "[K:G]", "[L:1/8]", `"Am"`, "\n"]

type SilentChoice = Int where 0 <= it < silent_figures.size
type Gap = List<SilentChoice> where it.size <= 4

test "a repeat plays its notes twice, whatever marks come between them and its end" (
  phrase: Phrase,
  gap: Gap,
) {
  (intro, full_intro) = each(
    ("", ""),
    ("G |:", "G |"),
    ("G ||", "G |"),
    ("G |]", "G |"),
    ("G :|", "G | G |"),
    ("G |1 A :|2 B ||", "G | A | G | B |"),
  )
  body = "{placed_after("", phrase).0} F {gap.map(choice => silent_figures[choice]).join(" ")} "
  (end, first, second) = each((":|", "", ""), (":: :|", "", ""), ("[1 F2 :|2 F3", "F2", "F3"))
  full = "{full_intro} {body} | {first} {placed_after("", []).1} {body} | {second} F"
  short = "{intro} {body} {end} F"
  expect (short, outcome(short)) == (short, outcome(full))
}

// Returns the column at which a line of music is refused, and why.
fn sign_at_fault(music: Str) -> (Int, ReadReason)? {
  _ = read_tune(header + music) catch error { return (error.column, error.reason) }
  none
}

test sign_at_fault {
  "|:C|:D:|"         => some((4, :nested_repeat))
  "C::D||:E:|"       => some((6, :nested_repeat))
  "\"é\"C|:D|]"      => some((5, :unclosed))
  "|:C:||:D"         => some((4, :unclosed))
  "(3C|:DE:|"        => some((4, :repeat_in_rhythm))
  "(3CD:|E"          => some((5, :repeat_in_rhythm))
  "C>::D:|"          => some((3, :repeat_in_rhythm))
  "C:| |>D"          => some((2, :repeat_in_rhythm))
  "|:>D:|"           => some((3, :bad_broken_rhythm))
  "(3C||DE:|"        => some((4, :repeat_in_rhythm))
  "C>||D:|"          => some((3, :repeat_in_rhythm))
  "C||>D:|"          => some((2, :repeat_in_rhythm))
  "(3C|]DE:|"        => some((4, :repeat_in_rhythm))
  "C|]>D:|"          => some((2, :repeat_in_rhythm))
  "C||(3D>EF:|"      => none
  "(3C||DE|:F||>G:|" => none
  "|:C D-:|D"        => some((7, :bad_tie))
  "|:C C-:|"         => some((9, :bad_tie))
  "|:C|]\n\n :|"     => some((2, :music_after_end))
  "C|1D|]"           => some((2, :bad_ending))
  "C|1D:|"           => some((2, :bad_ending))
  "C|1D:|z[2E"       => some((2, :bad_ending))
  "C|1D::[2E:|"      => some((2, :bad_ending))
  "C|1D:| |:[2E:|"   => some((2, :bad_ending))
  "C|1D[1E:|2F"      => some((2, :bad_ending))
  "C:|2D"            => some((2, :bad_ending))
  "C:|[2D"           => some((4, :bad_ending))
  "C|1D[2E"          => some((5, :bad_ending))
  "C|1D|:E:|2F"      => some((5, :nested_repeat))
  "C|1D:|2E::F:|"    => some((9, :repeat_of_second_ending))
  "C|1D:|2E|1F:|2G"  => some((12, :repeat_of_second_ending))
  "C|1D:|2E|| :|"    => some((12, :repeat_of_second_ending))
  "(3C||DE|| :|"     => some((4, :repeat_in_rhythm))
  "(3C|1DE:|2F"      => some((4, :repeat_in_rhythm))
  "C|1D:|(3[2EFG"    => some((9, :repeat_in_rhythm))
  "C[1>D:|2E"        => some((2, :repeat_in_rhythm))
  "C-|1C:|2D"        => some((9, :bad_tie))
  "C|1D|]\n\n:|2"    => some((1, :music_after_end))
  "C|]\n\n:| |: :|"  => none
}
