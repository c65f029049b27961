// A composer makes up songs at random, and keeps its own account of what their text means. It
// follows README.md and NOTES.md, and imports nothing from the library, so they can't share a slip.

import sim

// Every length that the composer writes is a whole number of ticks.
pub const ticks_per_whole_note = 16_384 * 27 * 5 * 7

// `sharps` and `flats` are the letters that the key makes sharp and flat.
pub data Key { name: Text, sharps: Text = "", flats: Text = "" }

const keys: List<Key> = [
  Key { name: "C" },
  Key { name: "G", sharps: "F" },
  Key { name: "F#m", sharps: "FCG" },
  Key { name: "E dorian", sharps: "FC" },
  Key { name: "C#", sharps: "ABCDEFG" },
  Key { name: "F clef=treble", flats: "B" },
  Key { name: "Cmin", flats: "BEA" },
  Key { name: "EbMix", flats: "BEAD" },
  Key { name: "Abm", flats: "ABCDEFG" },
]

pub data Meter { name: Text, beats: Int, beat_unit: Int }

const meters: List<Meter> = [
  Meter { name: "none", beats: 0, beat_unit: 1 },
  Meter { name: "2/4", beats: 2, beat_unit: 4 },
  Meter { name: "3/4", beats: 3, beat_unit: 4 },
  Meter { name: "C", beats: 4, beat_unit: 4 },
  Meter { name: "C|", beats: 2, beat_unit: 2 },
  Meter { name: "5/8", beats: 5, beat_unit: 8 },
  Meter { name: "6/8", beats: 6, beat_unit: 8 },
  Meter { name: "9/8", beats: 9, beat_unit: 8 },
  Meter { name: "12/8", beats: 12, beat_unit: 8 },
]

// These are each written as some text, and multiply a length by a ratio.
type Scale = (Text, Int, Int)

const lengths: List<Scale> = [
  ("", 1, 1),
  ("2", 2, 1),
  ("3", 3, 1),
  ("12", 12, 1),
  ("/", 1, 2),
  ("//", 1, 4),
  ("/4", 1, 4),
  ("3/2", 3, 2),
  ("3/", 3, 2),
  ("2/3", 2, 3),
]

const arrows: List<Scale> = [
  (">", 3, 2),
  (">>", 7, 4),
  (">>>", 15, 8),
  ("<", 1, 2),
  ("<<", 1, 4),
  ("<<<", 1, 8),
]

pub const ornaments: List<Text> = [
  " ",
  `"Am7"`,
  "!fermata!",
  "~",
  ".",
  "( ",
  ")",
  "[P:B]",
  "[r:a C]",
]

// Pieces of text that would mean something if they were taken for music.
const lookalikes: List<Text> = ["baa", "^F-", "z2", "(3", "|", ":", "[", " ", "é", `\"`, `\\`, `\%`]

// How some text is written, and what that means.
type Spelling = (Text, Text)

const syllables: List<Spelling> = [
  ("la", "la"),
  ("é", "é"),
  ("of~the", "of the"),
  (`e\-i`, "e-i"),
  (`\%\*\|`, "%*|"),
  (`caf\'e`, `caf\'e`),
  (`"...`, `"...`),
]

// These begin as a verse number does, so they're only written where one can't be.
const numeric_syllables: List<Spelling> = [("3.~", "3. "), ("12.a", "12.a"), ("1.", "1.")]

const field_parts: List<Spelling> = [
  ("Baa, baa", "Baa, baa"),
  ("É", "É"),
  ("|", "|"),
  (":", ":"),
  ("~ _", "~ _"),
  (`\%`, "%"),
  (`\\`, `\`),
  (`\'e`, `\'e`),
]

// Any run of these may follow a syllable.
const lyric_signs = "   \t---__*|"

// A note or a rest each time that it's played, so a tie has two. `written` is its first time's
// index.
pub data Sound {
  pitch: Int?,
  start: Int,
  end: Int,
  is_tied_from_last: Bool,
  role: Role,
  written: Int,
}

pub type Role = once | first_time | second_time | first_ending

// What's under a note in one verse.
pub type Word = skip | hold | syllable(Text, Bool)

pub data Leftover { text: Text, joins_next: Bool, line: Int }

// Words are by the index of a sound's first time.
pub data Singer {
  words: Map<Int, Word> = Map(),
  second_words: Map<Int, Word> = Map(),
  leftovers: List<Leftover> = [],
}

// `alteration` is in semitones, whether it comes from the key or from an accidental.
pub data Note { letter: u8, octave: Int, alteration: Int }

// `beat` is a length in ticks.
pub data Tempo { beat: Int, beats_per_minute: Int }

// What the game should play and show. Times are in ticks.
pub data Tone { pitch: Int, start: Int, end: Int }
pub data Cue { text: Text, joins_next: Bool, pitch: Int, start: Int, end: Int }

pub data Composer {
  text: Text = "",
  sounds: List<Sound> = [],
  key: Key = Key { name: "C" },
  meter: Meter = Meter { name: "none", beats: 0, beat_unit: 1 },
  unit: Int = 0,
  tempo: Tempo? = none,
  // The accidentals in this bar.
  marked: Map<u8, Int> = Map(),
  // A note whose tie is still open.
  tie: Note? = none,
  // The bars since the last lyrics, each with the indexes of its notes and rests.
  bars: List<List<Int>> = [[]],
  // Where a "|]" ends in the text, if no note, rest or bar line has followed it.
  final_bar_line: Size? = none,
  role: Role = :once,
  // Whether a repeat with no "|:" has begun, which a double bar line would cut short.
  needs_plain_bar_lines: Bool = false,
  singers: List<Singer> = [],
  // What a verse sings if it has no lines of its own.
  choruses: Singer = Singer {},
  syllable_count: Int = 0,
}

pub fn one_in(count: Int) -> Bool { Sim.below(count) == count - 1 }

pub fn Composer.now(self) -> Int { @sounds.last()?.end else 0 }

pub fn Composer.write_header(edit self) {
  if one_in(4) { @text += lines_to_print() }
  if not one_in(4) { @text += "{@new_meter()}\n" }
  if one_in(2) {
    @text += "{@new_unit()}\n"
  } else {
    is_short = @meter.name is "2/4" | "5/8"
    @unit = ticks_per_whole_note / if is_short { 16 } else { 8 }
  }

  if one_in(2) { @text += "{@new_tempo()}\n" }
  @text += "{@new_key()}\n"
}

fn words_like_music() -> Text {
  List.filled_by(Sim.below(6), _ => sim.one_of(lookalikes)).join("")
}

fn quoted_words() -> Text { "\"{words_like_music()}\"" }

// Returns the name of a jump, in any mix of capitals, among other words.
pub fn words_with_jump() -> Text {
  name = sim.one_of(["d.c.", "d.s.", "da capo", "dal segno"])
  letters = name.bytes.map(byte => "{Char(if one_in(2) { byte.upper_ascii() } else { byte })}")
  "{words_like_music()}{letters.join("")}{words_like_music()}"
}

// Returns whole lines, in each of the ways that ABC has for text that isn't sung.
fn lines_to_print() -> Text {
  if one_in(2) {
    return "{sim.one_of(["%", "%%text ", "%%center ", "W:", "N: "])}{words_like_music()}\n"
  }

  starts = ["", "%%", "w:", "K:", "X:", "%%transpose "]
  lines = List.filled_by(Sim.below(4), _ => "{sim.one_of(starts)}{words_like_music()}\n")
  "%%begintext{sim.one_of(["", " center", "% rhyme"])}\n{lines.join("")}%%endtext\n"
}

// Writes a field in brackets or on some lines, any of which may be empty, and returns its meaning.
pub fn Composer.write_field(edit self, letter: u8, may_be_inline: Bool) -> Text {
  lines = List.filled_by(1 + Sim.below(3), _ => {
    List.filled_by(Sim.below(4), _ => sim.one_of(field_parts))
  })

  written = lines.map(parts => parts.map(((spelled, _)) => spelled).join(""))
  @text += if may_be_inline and lines.size == 1 {
    "[{Char(letter)}: {written[0]}]"
  } else {
    "\n{Char(letter)}: {written.join(" % more\n+:")}\n"
  }

  lines.map(parts => parts.map(((_, meant)) => meant).join("")).join(" ").trim()
}

pub fn Composer.new_tempo(edit self) -> Text {
  (eighths, rate) = (1 + Sim.below(8), 1 + Sim.below(300))
  @tempo = Tempo { beat: eighths * ticks_per_whole_note / 8, beats_per_minute: rate }
  speed = "{eighths}/8={rate}"
  sim.one_of(["Q:{speed}", "Q:{quoted_words()} {speed}", "Q:{speed} {quoted_words()}"])
}

pub fn Composer.new_key(edit self) -> Text {
  @key = sim.one_of(keys)
  @marked.clear()
  "K:{@key.name}"
}

pub fn Composer.new_meter(edit self) -> Text {
  @meter = sim.one_of(meters)
  "M:{@meter.name}"
}

fn Composer.new_unit(edit self) -> Text {
  parts = sim.one_of([2, 4, 8, 16])
  @unit = ticks_per_whole_note / parts
  "L:1/{parts}"
}

pub fn Composer.write_music(edit self, figures: Int) {
  if one_in(4) { @write_bar_line() }
  @write_sound(1, 1)
  for _ in 0..figures {
    match Sim.below(17) {
      0..=6 => @write_sound(1, 1)
      7..=9 => @write_bar_line()
      10 => @write_broken_rhythm(1, 1)
      11 => @write_tuplet()
      12 => @write_change()
      13 => @text += sim.one_of(["\n", " % ^C |\n", "\\\n", "\n\n"])
      14 => @text += sim.one_of(ornaments)
      15 => @write_remark()
      else => @write_rest_for_bars()
    }
  }
}

// Writes words that are only for people to read, and so change no note.
pub fn Composer.write_remark(edit self) {
  @text += match Sim.below(6) {
    0 => "[Q:{quoted_words()}]"
    1 => "[r:{words_like_music()}]"
    2 | 3 => "\n{lines_to_print()}"
    else => quoted_words()
  }
}

fn Composer.write_bar_line(edit self) {
  if @needs_plain_bar_lines { return @write_sign(sim.one_of([" | ", " [|]\t"])) }
  @write_sign(sim.one_of(["|", " | ", "||", "|]", "[|"]))
}

fn Composer.write_sign(edit self, sign: Str) {
  @carry_on()
  @text += sign
  if @text.ends_with("|]") { @final_bar_line = @text.size }
  if @bars.size == 1 or not @bars[@bars.size - 1].is_empty() { @bars.push([]) }
  @marked.clear()
}

// If a blank line has ended the tune, this takes that back by making its "|]" a double bar line.
pub fn Composer.carry_on(edit self) {
  end = @final_bar_line.take() else return
  lines = @text[end..].split('\n').list()
  var is_in_block = false, has_ended = false
  for at in 1..lines.size - 1 {
    if lines[at].starts_with("%%begintext") { is_in_block = true }
    if lines[at] == "%%endtext" { is_in_block = false }
    if lines[at].is_blank() and not is_in_block { has_ended = true }
  }

  if has_ended { @text = "{@text[..end - 1]}|{@text[end..]}" }
}

pub fn Composer.write_change(edit self) {
  field = match Sim.below(4) {
    0 => @new_meter()
    1 => @new_unit()
    else => @new_key()
  }

  @text += if one_in(3) { "\n{field}\n" } else { "[{field}]" }
}

fn Composer.write_rest_for_bars(edit self) {
  if @meter.beats == 0 or @tie is not none { return }
  (written, bars) = sim.one_of([("Z", 1), ("Z3", 3), ("X2", 2)])
  @text += written
  @add(none, bars * ticks_per_whole_note * @meter.beats / @meter.beat_unit)
}

fn Composer.write_broken_rhythm(edit self, above: Int, below: Int) {
  (written, share, parts) = sim.one_of(arrows)
  @write_sound(above * share, below * parts)
  @text += written
  @write_sound(above * (2 * parts - share), below * parts)
}

fn Composer.write_tuplet(edit self) {
  notes = 2 + Sim.below(8)
  is_compound = @meter.name is "6/8" | "9/8" | "12/8"
  usual = if notes is 2 | 4 | 8 or (notes is 5 | 7 | 9 and is_compound) { 3 } else { 2 }
  (ending, in_time_of, count) =
    sim.one_of([("", usual, notes), (":4", 4, notes), ("::2", usual, 2), (":5:3", 5, 3)])
  @text += "({notes}{ending}"

  is_broken = one_in(4)
  if is_broken { @write_broken_rhythm(in_time_of, notes) }
  for _ in (if is_broken { 2 } else { 0 })..count {
    @write_sound(in_time_of, notes)
    if one_in(8) { @write_bar_line() }
  }
}

// Writes a note or a rest, which the rhythm around it makes longer or shorter by some ratio.
fn Composer.write_sound(edit self, above: Int, below: Int) {
  (written, units, parts) = sim.one_of(lengths)
  ticks = @unit * units * above / (parts * below)
  if @tie is none and one_in(8) {
    @text += "{sim.one_of(["z", "x"])}{written}"
    return @add(none, ticks)
  }

  note = if @tie is some(tied) { @finish_tie(tied) } else { @choose_note() }
  Note { letter, octave, alteration } = note
  name = Char(if octave > 0 { letter.lower_ascii() } else { letter })
  @text += "{name}{"'".repeat(max(octave - 1, 0))}{",".repeat(max(-octave, 0))}{written}"
  natural = "C D EF G A B".find(letter) else panic("not a letter")
  @add(60 + 12 * octave + natural + alteration, ticks)

  @tie = if one_in(4) { note } else { none }
  if @tie is not none { @text += "-" }
}

// Most notes are an F or a B, so that accidentals often meet in a bar.
fn Composer.choose_note(edit self) -> Note {
  letter = sim.one_of("FFFFBBBACDEG".bytes)
  if one_in(3) { @write_accidental(letter, Sim.below(5) - 2) }
  in_key = if @key.sharps.has(letter) { 1 } else if @key.flats.has(letter) { -1 } else { 0 }
  octave = sim.one_of([0, 0, 0, 1, 1, -1, -3, 3])
  Note { letter, octave, alteration: @marked.get(letter) else in_key }
}

// The second note of a tie has the first one's pitch, whether or not it's marked again.
fn Composer.finish_tie(edit self, tied: Note) -> Note {
  if one_in(4) { @write_accidental(tied.letter, tied.alteration) }
  tied
}

fn Composer.write_accidental(edit self, letter: u8, alteration: Int) {
  @text += ["__", "_", "=", "^", "^^"][alteration + 2]
  @marked[letter] = alteration
}

fn Composer.add(edit self, pitch: Int?, ticks: Int) {
  @carry_on()
  start = @now()
  @bars[@bars.size - 1].push(@sounds.size)
  @sounds.push(Sound {
    pitch,
    start,
    end: start + ticks,
    is_tied_from_last: @tie is not none,
    role: @role,
    written: @sounds.size,
  })
}

pub fn Composer.close_tie(edit self) {
  while @tie is not none { @write_sound(1, 1) }
}

// Writes some music, which may have words under it or share those of the music that follows.
fn Composer.write_phrase(edit self, role: Role, verses: Int) {
  @role = role
  for _ in 0..1 + Sim.below(2) {
    @write_music(Sim.below(6))
    if one_in(3) { @write_verses(1 + Sim.below(verses)) }
  }

  @close_tie()
}

// Writes a repeat that has been opened, up to its closing sign, and plays it again.
fn Composer.write_repeat(edit self, has_ending: Bool, verses: Int) {
  start = @sounds.size
  @write_phrase(:first_time, verses)
  @needs_plain_bar_lines = false
  if one_in(3) { @write_sign(sim.one_of([" || ", " [| "])) }
  body = copy @sounds[start..]
  if has_ending {
    @write_sign(sim.one_of([" |1 ", " [1 ", " |[1 "]))
    @write_phrase(:first_ending, verses)
  }

  delay = @now() - body[0].start
  for sound in body {
    @sounds.push(Sound {
      ..sound,
      start: sound.start + delay,
      end: sound.end + delay,
      role: :second_time,
    })
  }
}

// Writes repeats with and without their opening signs and endings, and music between them.
pub fn Composer.write_repeats(edit self, count: Int, verses: Int) {
  var is_open = false
  for at in 0..count {
    if not is_open {
      @needs_plain_bar_lines = one_in(2)
      if not @needs_plain_bar_lines { @write_sign(" |: ") }
    }

    has_endings = one_in(2)
    @write_repeat(has_endings, verses)
    is_open = not has_endings and at < count - 1 and one_in(2)
    if is_open {
      @write_sign(sim.one_of([" :: ", " :|: ", " :||: "]))
      continue
    }

    @write_sign(
      sim.one_of(
        if has_endings { [" :|2 ", " :|[2 ", " :|\n[2 "] } else { [" :| ", " :|| ", " :|] "] }
      )
    )
    if has_endings or one_in(2) {
      @write_phrase(:once, verses)
      @write_sign(sim.one_of([" || ", " [| "]))
    }
  }
}

pub fn Composer.write_verses(edit self, count: Int) {
  @text += "\n"
  is_in_twos =
    @bars.any(bar => bar.any(at => @sounds[at].pitch is not none and @sounds[at].role != :once))
  for verse in 0..count {
    if verse == @singers.size { @singers.push(@choruses) }
    var part = @write_lyrics()
    if is_in_twos and (verse < count - 1 or one_in(2)) {
      line = @text.count("\n") + 1
      partner = @write_lyrics()
      @add_second_time(edit part, partner, line)
    } else {
      part.second_words = part.words
    }

    if count == 1 {
      @choruses.learn(part)
      for edit singer in @singers { singer.learn(part) }
    } else {
      @singers[verse].learn(part)
    }
  }

  @bars = [[]]
}

fn Composer.add_second_time(self, edit part: Singer, partner: Singer, line: Int) {
  for at, word in partner.words {
    first = part.words.get(at) else Word.skip
    match (first, word) {
      _ if @sounds[at].role == :first_time => part.second_words[at] = word
      (:syllable(_, _), :syllable(text, joins_next)) =>
        part.leftovers.push(Leftover { text, joins_next, line })
      (:skip, _) | (:hold, :syllable(_, _)) => part.words[at] = word
      else => {}
    }
  }

  part.leftovers.extend(partner.leftovers)
}

fn Singer.word_on(self, sound: Sound) -> Word {
  if sound.role == :second_time { return @second_words.get(sound.written) else :skip }
  @words.get(sound.written) else :skip
}

fn Singer.learn(edit self, part: Singer) {
  for at, word in part.second_words { @second_words[at] = word }
  for at, word in part.words { @words[at] = word }
  @leftovers.extend(part.leftovers)
}

// Writes a line, which may have too many words or too few, and returns what it means.
fn Composer.write_lyrics(edit self) -> Singer {
  line = @text.count("\n") + 1
  var part = Singer {}
  var bars = @bars.map(bar => bar.filter(at => @sounds[at].pitch is not none))
  @text += "w:"
  is_after_number = one_in(2) and @write_verse_number()
  for at in 0..Sim.below(bars.sum(bar => bar.size) + 4) {
    if one_in(12) { @text += sim.one_of([" % so\n+:", "\\\nw:"]) }
    for step in @write_word(may_be_numeric: is_after_number or at > 0) {
      word = step else {
        if not bars.is_empty() { _ = bars.remove(0) }
        continue
      }

      while bars.size > 0 and bars[0].is_empty() { _ = bars.remove(0) }
      if bars.size > 0 {
        part.words[bars[0].remove(0)] = word
      } else if word is :syllable(text, joins_next) {
        part.leftovers.push(Leftover { text, joins_next, line })
      }
    }
  }

  @text += "\n"
  if one_in(6) { @text += sim.one_of(["% w:no\n", "\n", "N:a note\n"]) }
  if one_in(6) { @text += lines_to_print() }
  part
}

// Returns whether a digit may come next.
fn Composer.write_verse_number(edit self) -> Bool {
  before = sim.one_of(["", "", " ", "\t", "\n+:", "\\\nw:"])
  after = sim.one_of(["", "~", " ", " ~\t~", "\n+:~"])
  @text += "{before}{Sim.below(100).zero_pad(1 + Sim.below(2))}.{after}"
  not after.is_empty()
}

// Returns what the word puts under each note, with none where it skips to the next bar. No two
// syllables are alike, so none can be mistaken.
fn Composer.write_word(edit self, may_be_numeric: Bool) -> List<Word?> {
  if one_in(3) {
    (written, word) = sim.one_of([("* ", some(Word.skip)), ("_ ", some(Word.hold)), ("| ", none)])
    @text += written
    return [word]
  }

  @syllable_count += 1
  (spelled, meant) =
    sim.one_of(if may_be_numeric and one_in(4) { numeric_syllables } else { syllables })
  @text += "{spelled}{@syllable_count}"
  var steps = List<Word?>(), text = "{meant}{@syllable_count}", joins_next = false
  for _ in 0..1 + Sim.below(1 + Sim.below(5)) {
    if @text.ends_with("_") and one_in(2) {
      marks = List.filled_by(1 + Sim.below(3), _ => "{Char(sim.one_of(`,.;:!?")`.bytes))}").join("")
      @text += marks
      text += marks
    }

    sign = sim.one_of(lyric_signs.bytes)
    match sign {
      '|' => steps.push(none)
      '*' => steps.push(Word.skip)
      '_' => steps.push(Word.hold)
      '-' => {
        joins_next = true
        if @text.bytes.last() is some(' ' | '\t' | '-') { steps.push(Word.hold) }
      }
      else => {}
    }

    @text.push_char(Char(sign))
  }

  steps.insert(0, Word.syllable(text, joins_next))
  steps
}

pub fn Composer.cues(self, singer: Singer) -> List<Cue> {
  var cues = List<Cue>()
  for at, sound in @sounds {
    :syllable(text, joins_next) = singer.word_on(sound) else continue
    var end = sound.end
    for later in at + 1..@sounds.size {
      if @sounds[later].pitch is none { continue }
      word = singer.word_on(@sounds[later])
      if word is :syllable(_, _) or (word is :skip and not @sounds[later].is_tied_from_last) {
        break
      }

      end = @sounds[later].end
    }

    pitch = sound.pitch else panic("a rest isn't sung")
    cues.push(Cue { text, joins_next, pitch, start: sound.start, end })
  }

  cues
}

pub fn Composer.tones(self) -> List<Tone> {
  var tones = List<Tone>()
  for sound in @sounds {
    pitch = sound.pitch else continue
    if not sound.is_tied_from_last {
      tones.push(Tone { pitch, start: sound.start, end: sound.end })
    }

    tones[tones.size - 1].end = sound.end
  }

  tones
}
