import scan
import /tests/helpers/songs { saved_and_read }
import ./pitch { KeySignature, Pitch }
import ./rhythm { Meter, TimeSignature }
import ./tune { Leftover, Lyric, Note, Syllable, Verse }
import ./tune_error { TuneReason }

type Small = Int where 1 <= it <= 12

// Pitches that are close together make accidentals meet in a bar.
type Sound = rest | near(Small, Bool) | anywhere(Pitch) | tied
type Change = key(KeySignature) | meter(MeterDraft?)
type MeterDraft { eighths: Small, pickup: Small }
type LyricDraft = skip | hold | sing(Small, List<Small>, Bool)

type NoteDraft { sound: Sound, units: Small, unit: Small, change: Change?, lyrics: [LyricDraft; 5] }

// What each verse has left over.
type VerseDrafts = List<List<LyricDraft>> where it.size <= 5

const denominators = [8, 8, 4, 16, 12, 24, 20, 28, 36, 44, 32, 3]
const characters = ["a", "é", " ", "-", "_", "*", "|", "~", "%", "\\", "\\", ":"]

fn text_from(choices: [Small]) -> Text { choices.map(choice => characters[choice - 1]).join("") }

fn meter_from(draft: MeterDraft?) -> Meter {
  MeterDraft { eighths, pickup } = draft else return :free
  :regular(TimeSignature { beats: eighths, beat_unit: 8, pickup: Fraction(pickup % eighths, 8) })
}

fn lyric_from(draft: LyricDraft) -> Lyric {
  match draft {
    :skip => :wordless
    :hold => :hold
    :sing(first, others, joins_next) => {
      :syllable(Syllable { text: text_from([first]) + text_from(others), joins_next })
    }
  }
}

fn tune_from(
  key: KeySignature,
  meter: MeterDraft?,
  drafts: [NoteDraft],
  verses: [Verse] = [],
) -> Tune {
  var notes = List<Note>()
  for draft in drafts {
    length = Fraction { numerator: draft.units, denominator: denominators[draft.unit - 1] }
    var note = Note { pitch: none, length }
    match draft.sound {
      :rest => {}
      :near(step, is_high) => note.pitch = step + if is_high { 71 } else { 59 }
      :anywhere(sounded) => note.pitch = sounded
      :tied => if edit notes.last() is some(last) and last.pitch is not none {
        last.is_tied = true
        note.pitch = last.pitch
      }
    }

    if draft.change is some(:key(new_key)) { note.new_key = new_key }
    if draft.change is some(:meter(new_meter)) { note.new_meter = meter_from(new_meter) }
    if note.pitch is not none {
      note.lyrics = draft.lyrics.first_items(verses.size).map(lyric => lyric_from(lyric))
    }

    notes.push(note)
  }

  Tune { key, meter: meter_from(meter), notes, verses }
}

fn verse_from(extras: [LyricDraft]) -> Verse {
  leftovers = extras.filter_map(extra => {
    :syllable(syllable) = lyric_from(extra) else return none
    some(Leftover { syllable, line: 1 })
  })

  Verse { leftovers }
}

test "writing and then reading keeps every pitch, syllable and time" (
  key: KeySignature,
  meter: MeterDraft?,
  drafts: List<NoteDraft>,
  verses: VerseDrafts,
) {
  song = tune_from(key, meter, drafts, verses.map(extras => verse_from(extras)))
  reread = saved_and_read(song, 100_000)
  expect timeline_of(reread) == timeline_of(song)
}

test "a syllable of any characters is kept, unless it's empty or has a tab or a line break" (
  syllable: Syllable,
) {
  var song = read_tune("K:C\nC D\nw:a b c")
  song.notes[0].lyrics[0] = :syllable(syllable)
  song.verses[0].leftovers[0].syllable = syllable
  is_bad = syllable.text.is_empty() or syllable.text.bytes.any(byte => "\t\n\r\u{c}".has(byte))
  expect why_not_saved(song) == if is_bad { some(TuneReason.bad_syllable) } else { none }
}

test "a syllable in which backslashes, tildes and accents meet is kept" {
  parts = ["", "\\", "~", " ", "n", "x", "-", "u007e"]
  text = List.filled_by(4, _ => each(parts)).join("") + "a"
  var song = read_tune("K:C\nC D\nw:a b")
  song.notes[0].lyrics[0] = :syllable(Syllable { text })
  song.title = text.trim()
  expect saved_and_read(song, 1) == song
}

test "a syllable like a verse number is kept, sung or left over, in the first verse or the last" {
  parts = ["", "1", "23", ".", " ", "~"]
  text = List.filled_by(3, _ => each(parts)).join("") + each(".", "a")
  syllable = Syllable { text, joins_next: each(false, true) }
  for music in ["C", "z"] {
    var song = read_tune("K:C\n{music}\n{"w:a\n".repeat(32)}")
    for verse in [0, 31] {
      if song.notes[0].pitch is none {
        song.verses[verse].leftovers[0].syllable = syllable
      } else {
        song.notes[0].lyrics[verse] = :syllable(syllable)
      }
    }

    expect timeline_of(saved_and_read(song, 1)) == timeline_of(song)
  }
}

test "a syllable of punctuation alone is kept, whatever comes before it" {
  syllable = Syllable { text: each(",", `?")`), joins_next: each(false, true) }
  var song = read_tune("K:C\nC D E F\nw:a b c d")
  for edit note in song.notes {
    note.lyrics[0] = each(Lyric.wordless, Lyric.hold, Lyric.syllable(syllable))
  }

  expect timeline_of(saved_and_read(song, 1)) == timeline_of(song)
}

test "saving keeps titles and fields, whatever signs they have" (choices: List<Small>) {
  text = text_from(choices)
  song = Tune { title: text.trim(), information: [Field { letter: 'C', text: text.trim() }] }
  expect saved_and_read(song, 0) == song
}

test "no number, title, field or tempo that the game sets fails the check" (
  number: Natural,
  text: Text,
  choices: List<Small>,
  tempo: Tempo?,
) {
  edge = each("", " ", "\t", "\u{c}")
  title = "{edge}{text}{text_from(choices)}{edge}"
  song = Tune { number, title, information: [Field { letter: 'C', text: title }], tempo }
  is_bad = text.has('\n') or text.has('\r')
  expect why_not_saved(song) == if is_bad { some(TuneReason.bad_field) } else { none }
}

const sample = """
  X:1
  T:Every part % of the format
  C:Some
  +:body
  M:3/4
  L:1/4
  Q:"Gently" 1/4=90
  K:Bb clef=treble
  %%scale 0.8
  F | "Gm"B>c ^f- | f !fermata!f z | (3D/E/F/ (G,<_g') ||
  w:The bun-ny hops_ up | and~so o\\-ver * the hill too far
  w:A sec-ond one that
  +:goes on
  [M:2/4] [K:Em] Z2 | (3:2:2FG/ =F3/4 x// ||
  E2 :: G A- |1 A B :|[2 A2 |]
  w:Hop and stop_ now
  w:Skip to bed * * _ now
  """

test "a song with every part of the format comes to rest after one rewriting" {
  once = write_checked(read_tune(sample), 100)
  expect write_checked(read_tune(once), 100) == once
}

test "a tune that can't be timed isn't written" {
  var song = read_tune(sample)
  song.notes[0].pitch = none
  expect write_checked(song, 100) fails TuneError { reason: :sung_rest, note: some(0) }
}

test "a text that differs in any one way doesn't pass the check" {
  text = "X:7\nT:Hop\nW:One\nW:Two\nQ:1/4=90\n"
    + "K:C\nC D z E F-|F G A z\nw:up we-ee * * _ go\nw:a _ b c _ d e f"
  (heading, expected) = (heading_of(read_tune(text)), timeline_of(read_tune(text)))
  expect check_reads_back(text, heading, expected) succeeds

  (right, wrong) = each(
    ("C D", "^C D"),         // A pitch.
    ("D z E", "D/ z3/2 E"),  // When a tone ends.
    ("z E", "z/ E3/2"),      // When it starts.
    ("F-|F", "F|F"),
    ("A z", "A z2"),     // The tune's length.
    ("* _ go", "* go"),  // When a syllable starts.
    ("a _ b", "a * b"),  // When it ends.
    ("up", "down"),
    ("we-ee", "we ee"),
    ("e f", "e"),  // A leftover.
    ("e f", "e g"),
    ("e f", "e f\nw:"),  // The number of verses.
    ("X:7", "X:8"),
    ("Hop", "Skip"),
    ("W:One\n", ""),
    ("W:One", "N:One"),
    ("W:One", "W:Won"),
    ("One\nW:Two", "Two\nW:One"),
    ("Q:1/4=90\n", ""),
    ("1/4=90", "1/8=90"),
    ("1/4=90", "1/4=91"),
    ("F-|F", "F-|G"),  // This can't be read at all.
  )
  expect check_reads_back(text.replace(right, wrong), heading, expected) fails TuneError {
    reason: :failed_check,
    note: none,
  }
}

test "a text whose numbers don't fit isn't called a bug" {
  music = each("C/4000000007 C/4000000009", "C/4000000007-C/4000000009")
  expect check_reads_back(
    "K:C\n{music}",
    heading_of(Tune {}),
    timeline_of(Tune {}),
  ) fails TuneError { reason: :too_large, note: none }
}

// Random text is seldom a tune, but random runs of these often are.
const fragments: List<Text> =
  "C,^F,F,_b,z,Z,2,3,/,-,|,>,(3,[K:D],[M:3/8],[M:none],4000000007,|:,:|,::,[1,:|2".split(',')
      .map(fragment => "{fragment}")
    + ["\n", "\nw:", "\nT:", "\n+:", " ", "_", "*", "~", "\\", "%", "é", "\u{c}", "1.", "\nw:2."]

fn why_not_saved(song: Tune) -> TuneReason? {
  _ = write_checked(song, 1000) catch error { return error.reason }
  none
}

test "any text is refused, or can be written unless it's too large" (choices: List<u8>) {
  body = choices.map(choice => fragments[Int(choice) % fragments.size]).join("")
  song = read_tune("M:2/4\nK:C\n{body}") catch _ { return }
  expect why_not_saved(song) is none | some(:too_large | :too_many_bars)
}

// The library's reader could share a mistake with its writer. This second reader shares no code
// with either, and follows the rule of printed music, in which an accidental stays in its own
// octave. It only knows the writer's own layout.
type Musician {
  sharps: Int = 0,
  meter: Text = "",
  // Whether an accidental that's tied into a bar stays for the rest of it. Musicians differ.
  keeps_tied_accidentals: Bool,
  accidentals: Map<Text, Int> = Map(),
  tied_alteration: Int? = none,
  tuplet: (Int, Int, Int) = (1, 1, 0),
  // Each sound's pitch, start and end.
  tones: List<(Int, Int, Int)> = [],
  // Each bar's meter and length.
  bars: List<(Text, Int)> = [],
  now: Int = 0,
  bar_start: Int = 0,
}

// Every length that these tests generate is a whole number of ticks.
const ticks_per_eighth = 64 * 9 * 5 * 7 * 11

fn number_in(text: Str) -> Int {
  if text.is_empty() { 1 } else { text.to_int() else panic("{text}") }
}

fn ticks_in(length: Fraction) -> Int {
  8 * ticks_per_eighth * length.numerator / length.denominator
}

// Each mode's tonics, from seven flats to seven sharps.
const key_names = """
  Cb Gb Db Ab Eb Bb F C G D A E B F# C#
  Abm Ebm Bbm Fm Cm Gm Dm Am Em Bm F#m C#m G#m D#m A#m
  DbDor AbDor EbDor BbDor FDor CDor GDor DDor ADor EDor BDor F#Dor C#Dor G#Dor D#Dor
  EbPhr BbPhr FPhr CPhr GPhr DPhr APhr EPhr BPhr F#Phr C#Phr G#Phr D#Phr A#Phr E#Phr
  FbLyd CbLyd GbLyd DbLyd AbLyd EbLyd BbLyd FLyd CLyd GLyd DLyd ALyd ELyd BLyd F#Lyd
  GbMix DbMix AbMix EbMix BbMix FMix CMix GMix DMix AMix EMix BMix F#Mix C#Mix G#Mix
  BbLoc FLoc CLoc GLoc DLoc ALoc ELoc BLoc F#Loc C#Loc G#Loc D#Loc A#Loc E#Loc B#Loc
  """

fn Musician.read(edit self, text: Str) {
  for line in text.lines() {
    if line.get(1) == ':' {
      @read_field(line)
    } else {
      for word in line.words() { @play(word) }
    }
  }
}

fn Musician.read_field(edit self, field: Str) {
  if field.strip_prefix("L:") is some(unit) and unit != "1/8" { panic("{field}") }
  if field.strip_prefix("M:") is some(meter) {
    if @now != @bar_start { panic("the meter changes in the middle of a bar") }
    @meter = meter
  }

  if field.strip_prefix("K:") is some(name) {
    place = key_names.words().list().find(name) else panic("{field}")
    @sharps = place % 15 - 7
    @accidentals.clear()
  }
}

fn Musician.play(edit self, word: Str) {
  if word.starts_with("[") { return @read_field(word[1..word.size - 1]) }
  if word is "|" | "|]" {
    @bars.push((@meter, @now - @bar_start))
    @bar_start = @now
    return @accidentals.clear()
  }

  digits = ascii_set("0123456789")
  var rest = scan.new(word)
  if rest.eat("(") {
    ratio = rest.eat_while(ascii_set(":0123456789")).split(':').map(part => number_in(part))
    @tuplet = if ratio == [3] { (3, 2, 3) } else { (ratio[0], ratio[1], ratio[2]) }
  }

  sign = rest.eat_while(ascii_set("^_="))
  name = rest.eat_while(ascii_set("ABCDEFGabcdefgz,'"))
  var ticks = ticks_per_eighth * number_in(rest.eat_while(digits))
  if rest.eat("/") { ticks /= number_in(rest.eat_while(digits)) }
  if @tuplet.2 > 0 {
    ticks = ticks * @tuplet.1 / @tuplet.0
    @tuplet.2 -= 1
  }

  if name != "z" { @sound(sign, name, ticks, is_tied: rest.eat("-")) }
  @now += ticks
}

fn Musician.sound(edit self, sign: Str, name: Str, ticks: Int, is_tied: Bool) {
  letter = name[0].upper_ascii()
  if sign != "" { @accidentals[name] = sign.count("^") - sign.count("_") }
  is_sharp = "FCGDAEB"[..max(@sharps, 0)].has(letter)
  is_flat = "BEADGCF"[..max(-@sharps, 0)].has(letter)
  in_key = if is_sharp { 1 } else if is_flat { -1 } else { 0 }
  alteration = @tied_alteration else @accidentals.get(name) else in_key

  if @tied_alteration is none {
    natural = "C D EF G A Bc d ef g a b".bytes.find(name[0]) else panic("{name}")
    @tones.push((60 + natural + 12 * (name.count("'") - name.count(",")) + alteration, @now, @now))
  } else if @keeps_tied_accidentals {
    @accidentals[name] = alteration
  }

  @tones[@tones.size - 1].2 += ticks

  @tied_alteration = if is_tied { alteration } else { none }
}

// Fills each meter's bars in turn, until its notes run out.
fn expected_bars(song: Tune) -> List<(Text, Int)> {
  var sections: List<(Meter, Int)> = [(song.meter, 0)]
  for note in song.notes {
    if note.new_meter is some(meter) { sections.push((meter, 0)) }
    sections[sections.size - 1].1 += ticks_in(note.length)
  }

  var bars = List<(Text, Int)>()
  for (meter, ticks) in sections {
    if meter is :free and ticks > 0 { bars.push(("none", ticks)) }
    :regular(signature) = meter else continue
    full = ticks_in(Fraction(signature.beats, signature.beat_unit))
    var ticks_left = ticks
    var due = if signature.pickup.is_zero() { full } else { ticks_in(signature.pickup) }
    while ticks_left > 0 {
      bars.push(("{signature.beats}/{signature.beat_unit}", min(due, ticks_left)))
      (ticks_left, due) = (ticks_left - due, full)
    }
  }

  bars
}

fn expect_musician_to_agree(song: Tune, keeps_tied_accidentals: Bool) {
  var musician = Musician { keeps_tied_accidentals }
  text = write_checked(song, 100_000)
  musician.read(text)
  expect musician.bars == expected_bars(song)

  // Reading finds each meter and pickup again, so a second saving wouldn't move a bar line.
  expect expected_bars(read_tune(text)) == musician.bars
  expect musician.tones == timeline_of(song).tones
    .map(tone => (Int(tone.pitch), ticks_in(tone.start), ticks_in(tone.end)))
}

test "a musician finds full bars, and the right pitches and times" (
  key: KeySignature,
  meter: MeterDraft?,
  drafts: List<NoteDraft>,
  keeps_tied_accidentals: Bool,
) {
  steady = drafts.map(draft => NoteDraft { ..draft, change: none })
  for notes in [drafts, steady] {
    expect_musician_to_agree(
      tune_from(key, meter, notes, [Verse {}, Verse {}]),
      keeps_tied_accidentals,
    )
  }
}

// Generated lists are short, so this repeats one, and lets each key or meter last a while.
test "a musician finds full bars, and the right pitches and times, in a long tune" (
  key: KeySignature,
  meter: MeterDraft?,
  phrase: List<NoteDraft>,
  notes_per_change: Small,
  keeps_tied_accidentals: Bool,
) {
  if phrase.is_empty() { return }
  drafts = List.filled_by(150, at => {
    draft = phrase[at % phrase.size]
    if at % (4 * notes_per_change + 1) == 0 { draft } else { NoteDraft { ..draft, change: none } }
  })

  expect_musician_to_agree(tune_from(key, meter, drafts, [Verse {}]), keeps_tied_accidentals)
}
