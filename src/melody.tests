import scan

pub fn tune_of(music: Str) -> Tune {
  var melody = Melody(), line = scan.new(music)
  while symbols.next_symbol(edit line) is some(symbol) { melody.add(symbol) }
  melody.finish()
}

fn pitches(music: Str) -> List<Pitch> {
  tune_of("[K:C]{music}").notes.filter_map(note => note.pitch)
}

fn lengths(music: Str) -> Text {
  notes = tune_of("[K:C]{music}").notes
  notes.map(note => "{note.length.numerator}/{note.length.denominator}").join(" ")
}

test "an accidental lasts only through its bar" {
  expect pitches("F ^F z F | F") == [65, 66, 66, 65]
  expect pitches("[K:F] B =B B || B") == [70, 71, 71, 70]
}

test "a new key cancels accidentals" { expect pitches("^C [K:G] C F") == [61, 60, 66] }

test "a tied note keeps its pitch across bar lines and keys, and the next note doesn't" {
  expect pitches("^F-|F-|F F") == [66, 66, 66, 65]
  expect pitches("[K:G] =F-|F F") == [65, 65, 66]
  expect pitches("F-|[K:G] F F") == [65, 65, 66]
  expect pitches("^C-|_D D") == [61, 61, 61]
}

test "a tie needs the same pitch on both sides" {
  expect pitches(each("C-D", "C-c", "^F-|=F", "C-z", "z-z", "-C", "C-|")) fails :bad_tie
}

test lengths {
  "C C2 [L:1/4] C z3/2"           => "1/8 1/4 1/4 3/8"
  "C>D E2<<z2"                    => "3/16 1/16 1/16 7/16"
  "(3CDE F"                       => "1/12 1/12 1/12 1/8"
  "(3:2:2C2D E"                   => "1/6 1/12 1/8"
  "(3C>DE"                        => "1/8 1/24 1/12"
  "(2CD"                          => "3/16 3/16"
  "[M:3/4] (5::1C [M:6/8] (5::1C" => "1/20 3/40"
  "[M:2/4] Z3 C"                  => "3/2 1/8"
}

test "an unfinished rhythm is refused" {
  expect lengths(each(">C", "C>", "C><D", "C>>>>D")) fails :bad_broken_rhythm
  expect lengths(each("(3CD", "(3C(3DEF", "(11::1C")) fails :bad_tuplet
  expect lengths("Z") fails :rest_without_meter
}

test "a tune has one tempo" {
  expect tune_of("[K:C][Q:1/4=90] C").tempo?.beats_per_minute == 90
  expect tune_of(`[K:C] C [Q:"Gently"] D`).tempo is none
  expect tune_of("[K:C] C [Q:1/4=90] D") fails :unsupported_tempo_change
}
