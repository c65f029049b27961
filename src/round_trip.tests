import scan
import ./fraction { Fraction }
import ./pitch { KeySignature, Pitch }
import ./rhythm { Meter, TimeSignature }
import ./tune { Field, Leftover, Lyric, Note, Syllable, Verse }
import ./tune_error { TuneReason }

type Small = Int where 1 <= it <= 12

// Pitches that are close together make accidentals meet in a bar.
type Sound = rest | near(Small, Bool) | anywhere(Pitch) | tied
type Change = key(KeySignature) | meter(MeterDraft?)
type MeterDraft { eighths: Small, pickup: Small }
type LyricDraft = skip | hold | sing(Small, List<Small>, Bool)

type NoteDraft { sound: Sound, units: Small, unit: Small, change: Change?, lyrics: [LyricDraft; 2] }

const denominators = [8, 8, 4, 16, 12, 24, 20, 28, 36, 44, 32, 3]
const characters = ["a", "é", " ", "-", "_", "*", "|", "~", "%", "\\", "\\", ":"]

fn text_from(choices: [Small]) -> Text { choices.map(choice => characters[choice - 1]).join("") }

fn meter_from(draft: MeterDraft?) -> Meter {
  MeterDraft { eighths, pickup } = draft else return :free
  :regular(TimeSignature { beats: eighths, beat_unit: 8, pickup: Fraction(pickup % eighths, 8) })
}

fn lyric_from(draft: LyricDraft) -> Lyric {
  match draft {
    :skip => :wordless
    :hold => :hold
    :sing(first, others, joins_next) => {
      :syllable(Syllable { text: text_from([first]) + text_from(others), joins_next })
    }
  }
}

fn tune_from(key: KeySignature, meter: MeterDraft?, drafts: [NoteDraft]) -> Tune {
  var notes = List<Note>()
  for draft in drafts {
    length = Fraction { numerator: draft.units, denominator: denominators[draft.unit - 1] }
    var note = Note { pitch: none, length }
    match draft.sound {
      :rest => {}
      :near(step, is_high) => note.pitch = step + if is_high { 71 } else { 59 }
      :anywhere(sounded) => note.pitch = sounded
      :tied => if edit notes.last() is some(last) and last.pitch is not none {
        last.is_tied = true
        note.pitch = last.pitch
      }
    }

    if draft.change is some(:key(new_key)) { note.new_key = new_key }
    if draft.change is some(:meter(new_meter)) { note.new_meter = meter_from(new_meter) }
    if note.pitch is not none { note.lyrics = draft.lyrics.map(lyric => lyric_from(lyric)) }
    notes.push(note)
  }

  Tune { key, meter: meter_from(meter), notes, verses: [Verse {}, Verse {}] }
}

test "writing and then reading keeps every pitch, syllable and time" (
  key: KeySignature,
  meter: MeterDraft?,
  drafts: List<NoteDraft>,
  extra: LyricDraft,
) {
  var song = tune_from(key, meter, drafts)
  if lyric_from(extra) is :syllable(syllable) {
    song.verses[1].leftovers.push(Leftover { syllable, line: 1 })
  }

  reread = read_tune(write_checked(song, 100_000))
  expect timeline_of(reread) == timeline_of(song)
}

test "it keeps titles and fields, whatever signs they have" (choices: List<Small>) {
  text = text_from(choices)
  song = Tune { title: text.trim(), information: [Field { letter: 'C', text: text.trim() }] }
  expect read_tune(write_checked(song, 0)) == song
}

const sample = """
  X:1
  T:Every part % of the format
  C:Some
  +:body
  M:3/4
  L:1/4
  Q:"Gently" 1/4=90
  K:Bb clef=treble
  %%scale 0.8
  F | "Gm"B>c ^f- | f !fermata!f z | (3D/E/F/ (G,<_g') ||
  w:The bun-ny hops_ up | and~so o\\-ver * the hill too far
  w:A sec-ond one that
  +:goes on
  [M:2/4] [K:Em] Z2 | (3:2:2FG/ =F3/4 x// |]
  """

test "a song with every part of the format comes to rest after one rewriting" {
  once = write_checked(read_tune(sample), 100)
  expect write_checked(read_tune(once), 100) == once
}

test "a tune that can't be timed isn't written" {
  var song = read_tune(sample)
  song.notes[0].pitch = none
  expect write_checked(song, 100) fails TuneError { reason: :sung_rest, note: some(0) }
}

test "a text that differs in any one way doesn't pass the check" {
  text = "K:C\nC D z E F-|F G A z\nw:up we-ee * * _ go\nw:a _ b c _ d e f"
  expected = timeline_of(read_tune(text))
  expect check_reads_back(text, expected) succeeds

  (right, wrong) = each(
    ("C D", "^C D"),         // A pitch.
    ("D z E", "D/ z3/2 E"),  // When a tone ends.
    ("z E", "z/ E3/2"),      // When it starts.
    ("F-|F", "F|F"),
    ("A z", "A z2"),     // The tune's length.
    ("* _ go", "* go"),  // When a syllable starts.
    ("a _ b", "a * b"),  // When it ends.
    ("up", "down"),
    ("we-ee", "we ee"),
    ("e f", "e"),  // A leftover.
    ("e f", "e g"),
    ("e f", "e f\nw:"),  // The number of verses.
    ("F-|F", "F-|G"),    // This can't be read at all.
  )
  expect check_reads_back(text.replace(right, wrong), expected) fails TuneError {
    reason: :failed_check,
    note: none,
  }
}

test "a text whose numbers don't fit isn't called a bug" {
  music = each("C/4000000007 C/4000000009", "C/4000000007-C/4000000009")
  expect check_reads_back("K:C\n{music}", timeline_of(Tune {})) fails TuneError {
    reason: :too_large,
    note: none,
  }
}

// Random text is seldom a tune, but random runs of these often are.
const fragments: List<Text> =
  "C,^F,F,_b,z,Z,2,3,/,-,|,>,(3,[K:D],[M:3/8],[M:none],4000000007".split(',')
      .map(fragment => "{fragment}")
    + ["\n", "\nw:", "\nT:", "\n+:", " ", "_", "*", "~", "\\", "%", "é", "\u{c}"]

fn refusal(song: Tune) -> TuneReason? {
  _ = write_checked(song, 1000) catch error { return error.reason }
  none
}

test "any text is refused, or can be written unless it's too large" (choices: List<u8>) {
  body = choices.map(choice => fragments[Int(choice) % fragments.size]).join("")
  song = read_tune("M:2/4\nK:C\n{body}") catch _ { return }
  expect refusal(song) is none | some(:too_large | :too_many_bars)
}

// The library's reader could share a mistake with its writer. This second reader shares no code
// with either, and follows the rule of printed music, in which an accidental stays in its own
// octave. It only knows the writer's own layout.
type Musician {
  sharps: Int,
  // Whether an accidental that's tied into a bar stays for the rest of it. Musicians differ.
  keeps_tied_accidentals: Bool,
  accidentals: Map<Text, Int> = Map(),
  tied_alteration: Int? = none,
  tuplet: (Int, Int, Int) = (1, 1, 0),
  pitches: List<Int> = [],
  bar_lengths: List<Int> = [],
  elapsed: Int = 0,
}

// Every length that these tests generate is a whole number of ticks.
const ticks_per_eighth = 64 * 9 * 5 * 7 * 11

fn number_in(text: Str) -> Int {
  if text.is_empty() { 1 } else { text.to_int() else panic("{text}") }
}

fn Musician.play(edit self, word: Str) {
  if word is "|" | "|]" {
    @bar_lengths.push(replace(edit @elapsed, 0))
    return @accidentals.clear()
  }

  digits = ascii_set("0123456789")
  var rest = scan.new(word)
  if rest.eat("(") {
    ratio = rest.eat_while(ascii_set(":0123456789")).split(':').map(part => number_in(part))
    @tuplet = if ratio == [3] { (3, 2, 3) } else { (ratio[0], ratio[1], ratio[2]) }
  }

  sign = rest.eat_while(ascii_set("^_="))
  name = rest.eat_while(ascii_set("ABCDEFGabcdefgz,'"))
  var ticks = ticks_per_eighth * number_in(rest.eat_while(digits))
  if rest.eat("/") { ticks /= number_in(rest.eat_while(digits)) }
  if @tuplet.2 > 0 {
    ticks = ticks * @tuplet.1 / @tuplet.0
    @tuplet.2 -= 1
  }

  @elapsed += ticks
  if name != "z" { @sound(sign, name, is_tied: rest.eat("-")) }
}

fn Musician.sound(edit self, sign: Str, name: Str, is_tied: Bool) {
  letter = name[0].upper_ascii()
  if sign != "" { @accidentals[name] = sign.count("^") - sign.count("_") }
  is_sharp = "FCGDAEB"[..max(@sharps, 0)].has(letter)
  is_flat = "BEADGCF"[..max(-@sharps, 0)].has(letter)
  in_key = if is_sharp { 1 } else if is_flat { -1 } else { 0 }
  alteration = @tied_alteration else @accidentals.get(name) else in_key

  if @tied_alteration is none {
    natural = "C D EF G A Bc d ef g a b".bytes.find(name[0]) else panic("{name}")
    @pitches.push(60 + natural + 12 * (name.count("'") - name.count(",")) + alteration)
  } else if @keeps_tied_accidentals {
    @accidentals[name] = alteration
  }

  @tied_alteration = if is_tied { alteration } else { none }
}

test "a musician finds full bars and the right pitches" (
  key: KeySignature,
  meter: MeterDraft,
  drafts: List<NoteDraft>,
  keeps_tied_accidentals: Bool,
) {
  song = tune_from(key, meter, drafts.map(draft => NoteDraft { ..draft, change: none }))
  var musician = Musician { sharps: key.sharps, keeps_tied_accidentals }
  for line in write_checked(song, 100_000).lines() {
    if line.get(1) == ':' { continue }
    for word in line.words() { musician.play(word) }
  }

  expect musician.pitches == timeline_of(song).tones.map(tone => Int(tone.pitch))

  var expected = List<Int>()
  var ticks_left =
    song.notes.sum(note => 8 * ticks_per_eighth * note.length.numerator / note.length.denominator)
  while ticks_left > 0 {
    pickup = meter.pickup % meter.eighths
    eighths = if expected.is_empty() and pickup > 0 { pickup } else { meter.eighths }
    ticks = min(ticks_left, eighths * ticks_per_eighth)
    expected.push(ticks)
    ticks_left -= ticks
  }

  expect musician.bar_lengths == expected
}
