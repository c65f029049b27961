// The values of the fields that change how a tune sounds: K, M, L and Q.

import scan
import ./escapes { skip_quoted }
import ./fraction { Fraction, Length, Positive }
import ./pitch { KeySignature, Letter, Mode, Sharps }
import ./rhythm { Meter, Tempo, TimeSignature }
import ./speller { name_by_fifths }

// Reads a key such as "G", "F#m" or "Bb mixolydian".
pub fn parse_key(text: Str) -> KeySignature? {
  name = text.words().filter(word => not is_plain_clef(word)).join("")
  if name == "none" { return KeySignature { sharps: 0 } }

  tonic = try Letter.all.first_where(letter => name.get(0) == letter.symbol)
  alteration = if name.get(1) == '#' { 1 } else if name.get(1) == 'b' { -1 } else { 0 }
  mode = try parse_mode(name[1 + alteration.abs()..].lower_ascii())
  KeySignature { sharps: try Sharps.of(tonic.fifths + 7 * alteration - mode.fifths), mode }
}

pub fn key_text(key: KeySignature) -> Text {
  (tonic, alteration) = name_by_fifths(key.sharps + key.mode.fifths)
  sign = if alteration > 0 { "#" } else if alteration < 0 { "b" } else { "" }
  "{Char(tonic.symbol)}{sign}{key.mode.suffix}"
}

// These only change how a tune is drawn. Others, such as "treble-8", would change its pitches.
fn is_plain_clef(word: Str) -> Bool {
  word.trim_prefix("clef=") is "treble" | "alto" | "tenor" | "bass"
}

// A mode's name may be cut to as few as three letters.
fn parse_mode(word: Str) -> Mode? {
  if word == "" { return :major }
  if word == "m" { return :minor }
  if word.size < 3 { return none }
  if "ionian".starts_with(word) { return :major }
  if "aeolian".starts_with(word) { return :minor }
  Mode.all.first_where(mode => mode.name.starts_with(word))
}

pub fn parse_meter(text: Str) -> Meter? {
  (beats, beat_unit) = match text {
    "none" => return :free
    "C" => (4, 4)
    "C|" => (2, 2)
    else => try parse_ratio(text)
  }

  :regular(TimeSignature { beats, beat_unit })
}

pub fn meter_text(meter: Meter) -> Text {
  match meter {
    :free => "none"
    :regular(signature) => "{signature.beats}/{signature.beat_unit}"
  }
}

// Reads a length such as "1/8", or "1" for a whole note.
pub fn parse_length(text: Str) -> Length? {
  if parse_positive(text) is some(whole_notes) { return Fraction(whole_notes, 1) }
  (numerator, denominator) = try parse_ratio(text)
  Fraction(numerator, denominator)
}

// Returns the length of a plain letter in a tune that has no L field.
pub fn default_unit(meter: Meter) -> Length {
  is_short = meter is :regular(signature) and signature.bar_length().is_less_than(Fraction(3, 4))
  Fraction(1, if is_short { 16 } else { 8 })
}

// Reads a tempo such as "1/4=120". A bare "120" is refused, since programs disagree on its beat.
pub fn parse_tempo(text: Str) -> Tempo? {
  (beat, rate) = text.cut('=')
  Tempo { beat: try parse_length(beat), beats_per_minute: try parse_positive(try rate) }
}

pub fn tempo_text(tempo: Tempo) -> Text {
  "{tempo.beat.numerator}/{tempo.beat.denominator}={tempo.beats_per_minute}"
}

// Removes the quoted words, such as "Gently", that may come before or after a tempo.
pub fn without_label(text: Str) -> Text {
  (before, quoted) = text.cut('"')
  var label = scan.new(quoted else return text)
  if not skip_quoted(edit label) { return text }
  "{before} {label.rest}".trim()
}

fn parse_ratio(text: Str) -> (Positive, Positive)? {
  (above, below) = text.cut('/')
  (try parse_positive(above), try parse_positive(try below))
}

fn parse_positive(text: Str) -> Positive? { Positive.of(try text.trim().to_int()) }
