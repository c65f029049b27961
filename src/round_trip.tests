import ./fraction { Fraction }
import ./pitch { KeySignature, Pitch }
import ./rhythm { Meter, TimeSignature }
import ./tune { Field, Leftover, Lyric, Note, Syllable, Verse }
import ./tune_error { TuneReason }

type Small = Int where 1 <= it <= 12

// Pitches that are close together make accidentals meet in a bar.
type Sound = rest | near(Small, Bool) | anywhere(Pitch) | tied
type Change = key(KeySignature) | meter(MeterDraft?)
type MeterDraft { eighths: Small, pickup: Small }
type LyricDraft = skip | hold | sing(Small, List<Small>, Bool)

type NoteDraft { sound: Sound, units: Small, unit: Small, change: Change?, lyrics: [LyricDraft; 2] }

const denominators = [8, 8, 4, 16, 12, 24, 20, 28, 36, 44, 32, 3]
const characters = ["a", "é", " ", "-", "_", "*", "|", "~", "%", "\\", "\\", ":"]

fn text_from(choices: [Small]) -> Text { choices.map(choice => characters[choice - 1]).join("") }

fn meter_from(draft: MeterDraft?) -> Meter {
  MeterDraft { eighths, pickup } = draft else return :free
  :regular(TimeSignature { beats: eighths, beat_unit: 8, pickup: Fraction(pickup % eighths, 8) })
}

fn lyric_from(draft: LyricDraft) -> Lyric {
  match draft {
    :skip => :wordless
    :hold => :hold
    :sing(first, others, joins_next) => {
      :syllable(Syllable { text: text_from([first]) + text_from(others), joins_next })
    }
  }
}

fn tune_from(key: KeySignature, meter: MeterDraft?, drafts: [NoteDraft]) -> Tune {
  var notes = List<Note>()
  for draft in drafts {
    length = Fraction { numerator: draft.units, denominator: denominators[draft.unit - 1] }
    var note = Note { pitch: none, length }
    match draft.sound {
      :rest => {}
      :near(step, is_high) => note.pitch = step + if is_high { 71 } else { 59 }
      :anywhere(sounded) => note.pitch = sounded
      :tied => if edit notes.last() is some(last) and last.pitch is not none {
        last.is_tied = true
        note.pitch = last.pitch
      }
    }

    if draft.change is some(:key(new_key)) { note.new_key = new_key }
    if draft.change is some(:meter(new_meter)) { note.new_meter = meter_from(new_meter) }
    if note.pitch is not none { note.lyrics = draft.lyrics.map(lyric => lyric_from(lyric)) }
    notes.push(note)
  }

  Tune { key, meter: meter_from(meter), notes, verses: [Verse {}, Verse {}] }
}

test "writing and then reading keeps every pitch, syllable and time" (
  key: KeySignature,
  meter: MeterDraft?,
  drafts: List<NoteDraft>,
  extra: LyricDraft,
) {
  var song = tune_from(key, meter, drafts)
  if lyric_from(extra) is :syllable(syllable) {
    song.verses[1].leftovers.push(Leftover { syllable, line: 1 })
  }

  reread = read_tune(write_checked(song, 100_000))
  expect timeline_of(reread) == timeline_of(song)
}

test "it keeps titles and fields, whatever signs they have" (choices: List<Small>) {
  text = text_from(choices)
  song = Tune { title: text.trim(), information: [Field { letter: 'C', text: text.trim() }] }
  expect read_tune(write_checked(song, 0)) == song
}

const sample = """
  X:1
  T:Every part % of the format
  C:Some
  +:body
  M:3/4
  L:1/4
  Q:"Gently" 1/4=90
  K:Bb clef=treble
  %%scale 0.8
  F | "Gm"B>c ^f- | f !fermata!f z | (3D/E/F/ (G,<_g') ||
  w:The bun-ny hops_ up | and~so o\\-ver * the hill too far
  w:A sec-ond one that
  +:goes on
  [M:2/4] [K:Em] Z2 | (3:2:2FG/ =F3/4 x// |]
  """

test "a song with every part of the format comes to rest after one rewriting" {
  once = write_checked(read_tune(sample), 100)
  expect write_checked(read_tune(once), 100) == once
}

test "a tune that can't be timed isn't written" {
  var song = read_tune(sample)
  song.notes[0].pitch = none
  expect write_checked(song, 100) fails TuneError { reason: :sung_rest, note: some(0) }
}

// Random text is seldom a tune, but random runs of these often are.
const fragments: List<Text> =
  "C,^F,F,_b,z,Z,2,3,/,-,|,>,(3,[K:D],[M:3/8],[M:none],4000000007".split(',')
      .map(fragment => "{fragment}")
    + ["\n", "\nw:", "\nT:", "\n+:", " ", "_", "*", "~", "\\", "%", "é", "\u{c}"]

fn refusal(song: Tune) -> TuneReason? {
  _ = write_checked(song, 1000) catch error { return error.reason }
  none
}

test "any text is refused, or can be written unless it's too large" (choices: List<u8>) {
  body = choices.map(choice => fragments[Int(choice) % fragments.size]).join("")
  song = read_tune("M:2/4\nK:C\n{body}") catch _ { return }
  expect refusal(song) is none | some(:too_large | :too_many_bars)
}
