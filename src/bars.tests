import ./reader { read_tune }
import ./rhythm { TimeSignature }

// Shows each piece's length, with a hyphen at each end where its note goes on.
fn layout_of(music: Str) -> Text {
  bars = bars_of(read_tune("L:1/4\nK:C\n{music}"), 10)
  bars.map(bar => bar.pieces.map(piece => piece.show()).join(" ")).join(" | ")
}

fn Piece.show(self) -> Text {
  before = if @starts_note { "" } else { "-" }
  after = if @ends_note { "" } else { "-" }
  "{before}{@length.numerator}/{@length.denominator}{after}"
}

test layout_of {
  ""                                     => ""
  "C4 | D4"                              => "1/1 1/1"
  "[M:2/4] C D E F G"                    => "1/4 1/4 | 1/4 1/4 | 1/4"
  "[M:2/4] C D4 E"                       => "1/4 1/4- | -1/2- | -1/4 1/4"
  "[M:3/4] C | D2 z2"                    => "1/4 | 1/2 1/4- | -1/4"
  "[M:1/4] (3CDE"                        => "1/6 1/12- | -1/12 1/6"
  "[M:2/4] C [M:3/4] D | E3 [M:none] F9" => "1/4 | 1/4 | 3/4 | 9/4"
}

test "a pickup has to be shorter than a bar" {
  meter = Meter.regular(TimeSignature { beats: 3, beat_unit: 4, pickup: Fraction(3, 4) })
  expect bars_of(Tune { meter }, 10) fails TuneError { reason: :long_pickup, note: none }
}

test "the caller's limit stops one long note from filling memory with bars" {
  expect bars_of(read_tune("M:C\nK:C\nZ10"), 10).size == 10
  song = read_tune("M:C\nK:C\nC Z{each(10, 999_999_999_999)}")
  expect bars_of(song, 10) fails TuneError { reason: :too_many_bars, note: some(1) }
}

test "a cut that can't be exact is refused" {
  song = read_tune("M:1/4000000007\nK:C\nC/4000000009")
  expect bars_of(song, 10) fails TuneError { reason: :too_large, note: some(0) }
}
