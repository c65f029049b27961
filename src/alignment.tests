import ./lyrics { parse_lyrics }

fn Syllable.show(self) -> Text {
  if @joins_next { "{@text}+" } else { @text }
}

// Each letter of `music` is a note. Returns what each note gets, and then the leftovers.
fn pair(music: Str, words: Str) -> Text {
  places = music.bytes.map(byte => if byte == '|' { Place.bar_line } else { Place.note(0) })
  alignment = align(parse_lyrics(words), places)
  var shown = List<Text>()
  for at, lyric in alignment.lyrics {
    if places[at] is :bar_line { continue }
    shown.push(match lyric {
      :wordless => "*"
      :hold => "_"
      :syllable(syllable) => syllable.show()
    })
  }

  (shown + alignment.leftovers.map(syllable => "({syllable.show()})")).join(",")
}

test pair {
  "CC|GG", "Twin-kle twin- kle" => "Twin+,kle,twin+,kle"
  "CDEF", "star__ how"          => "star,_,_,how"
  "CDEF", "syll-a--ble"         => "syll+,a+,_,ble"
  "CDEF", "a - gain"            => "a+,_,gain"
  "C|D", "|-gain"               => "*,gain"
  "CD", "-gain"                 => "_,gain"
  "CDEF", "a_-gain"             => "a+,_,gain"
  "CDEF", "* of~the\tday"       => "*,of the,day"
  "CDEF", `e\-i \* caf\'e ü\\`  => `e-i,*,caf\'e,ü\`
  "CD", `a\ \~`                 => `a\,~`
  "CDE|F", "one | two"          => "one,*,*,two"
  "CD|EF", "one two | three"    => "one,two,three"
  "G|CD", "| one"               => "*,one"
  "|CD|", "| one two |"         => "one,two"
  "CD", "one two _ three-fold"  => "one,two,(three+),(fold)"
  "CDEF", "a * _;_)"            => "a;),*,_,_"
  "CDE", "_! a"                 => "_,!,a"
  "CD", "_!_?"                  => "_,!?"
  "CDE", "a_' b"                => "a,_,',(b)"
  "CDE", "a_!~"                 => "a,_,! "
  "CD", `a\_ !`                 => "a_,!"
  "CD", "one | two"             => "one,*,(two)"
  "", "one"                     => "(one)"
}
