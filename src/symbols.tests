// Returns a line's symbols, apart from its ornaments.
fn symbols(text: Str) -> List<Symbol> {
  var line = scan.new(text), found = List<Symbol>()
  while next_symbol(edit line) is some(symbol) {
    if symbol is not :ornament { found.push(symbol) }
  }

  found
}

test "a note has an accidental, a letter, an octave and a length" {
  expect symbols("C __B,,3 ^^f'/ =e,3/2") == [
    :note(Spelling { letter: :c }, Fraction(1, 1)),
    :note(Spelling { letter: :b, octave: -2, accidental: -2 }, Fraction(3, 1)),
    :note(Spelling { letter: :f, octave: 2, accidental: 2 }, Fraction(1, 2)),
    :note(Spelling { letter: :e, accidental: 0 }, Fraction(3, 2)),
  ]
}

test "a rest has a length, or a number of bars" {
  expect symbols("z// x/3") == [:rest(Fraction(1, 4)), :rest(Fraction(1, 3))]
  expect symbols("Z Z4") == [:rest_for_bars(1), :rest_for_bars(4)]
}

test "bar lines, ties, fields, arrows and tuplets are symbols of their own" {
  expect symbols("[| - [K: G] |]")
    == [:bar_line(:double), :tie, :field('K', "G"), :bar_line(:final)]
  expect symbols(">") == [:broken_rhythm(Fraction(3, 2), Fraction(1, 2))]
  expect symbols("<<<") == [:broken_rhythm(Fraction(1, 8), Fraction(15, 8))]
  expect symbols("(3") == [:tuplet(Tuplet { notes: 3, in_time_of: none, count: 3 })]
  expect symbols("(3::2") == [:tuplet(Tuplet { notes: 3, in_time_of: none, count: 2 })]
  expect symbols("(5:4") == [:tuplet(Tuplet { notes: 5, in_time_of: 4, count: 5 })]
}

fn bar_lines(text: Str) -> List<BarLine> {
  symbols(text).filter_map(symbol => if symbol is :bar_line(sign) { some(sign) } else { none })
}

test bar_lines {
  "| | [|]"     => [:ordinary, :ordinary, :ordinary]
  "||]"         => [:double, :final]
  "||:"         => [:double, :repeat_start]
  "|: :| :|]"   => [:repeat_start, :repeat_end, :final_repeat_end]
  ":: :|: :||:" => [:repeat_end_and_start, :repeat_end_and_start, :repeat_end_and_start]
  ":||"         => [:repeat_end, :ordinary]
  "|1 [1 ||1"   => [:first_ending, :first_ending, :double, :first_ending]
  ":|2 :|[2"    => [:repeat_end_and_second_ending, :repeat_end, :second_ending]
}

test "letters in chord names and decorations aren't notes" {
  expect symbols(`"Gm7" (!fermata!C .D) \`) == symbols("CD")
}

test "quoted words that only come close to a jump's name are skipped" {
  expect symbols(each(`"DC al Fine"`, `"D.C"`, `"D. S."`, `"dacapo"`, `"D."".C."`, `"Fine"`)) == []
}

test "quoted words and decorations each have their own names for a jump" {
  expect symbols(each(`"d.c."`, `"to D.S."`, "!dacoda!", "!D.S.alcoda!")) fails :unsupported_repeat
  expect symbols(`!d.c.! !toD.S.! !DaCapo! !dalsegno! "dacoda" "Da Coda"`) == []
}

test "a repeat sign or a jump that isn't supported is refused" {
  sign = each(
    ":",
    "::|",
    "|::",
    ":::",
    "|:|",
    ":|:|",
    "[|:",
    "|:1",
    "!D.C.!",
    "!D.S.!",
    "!dacapo!",
    "!dacoda!",
  )
  expect symbols(sign) fails :unsupported_repeat
}

test "an ending with another number, or with several, is refused" {
  expect symbols(each("[3", "|2", ":|1", "[0", "|12", "[01", "[1,2", ":|2-3")) fails :bad_ending
}

test "what can't be followed is refused" {
  expect symbols("[CEG]") fails :unsupported_chord
  expect symbols(`{g}A`) fails :unsupported_grace_notes
  expect symbols(each(`"Gm`, `"Gm\"`, `"D.C.`, "!trill", "! CDE !", "[K:G")) fails :unclosed
  expect symbols(each("C0", "C/0", "(0", "Z0")) fails :zero
  expect symbols(each("C99999999999999999999", "C" + "/".repeat(63))) fails :too_large
  expect symbols(each("^", "^z", "^_C")) fails :missing_letter
  expect symbols("c'''''") fails :pitch_out_of_range
  expect symbols(each("C 2", "C#", "♪", "C & E")) fails :unexpected_character
}
