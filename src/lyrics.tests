test without_verse_number {
  "1.~This old"          => "This old"
  " \t12. ~\t\u{c}~ Old" => "Old"
  "00.é"                 => "é"
  "9."                   => ""
  "1. 2. Go"             => "2. Go"
  "1.~5 cups"            => "5 cups"
  "1..."                 => ".."
  "1.-a"                 => "-a"
  "1. * _ | a"           => "* _ | a"
  `1.\~x`                => `\~x`
  "1.\u{a0}a"            => "\u{a0}a"
}

test "digits that aren't a verse number are words" {
  line = each("", ".", "1", "1,", "10 a", "1.5", "12.3.", "100.", "1 .", "~1.", "* 1.", "|1.", "١.")
  expect without_verse_number(line) == line
}
