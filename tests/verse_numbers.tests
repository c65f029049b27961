// A verse number is never sung or left over, and never takes a note.

import /singalong { read_tune }
import /src/tune { Field }
import ./helpers/songs { before_and_after_saving, hear, hop_header, hops }

test "a verse number isn't sung, with a tilde, a space or nothing after it" {
  lines: List<Str> = [
    "C D|E F|]",
    "w:1.~This old man, he",
    "w:2. That old dog, she",
    "w: 12.Those old cats, they",
  ]
  expect hops(hear(lines)) == [
    "This 0, old 1/4, man, 1/2, he 3/4",
    "That 0, old 1/4, dog, 1/2, she 3/4",
    "Those 0, old 1/4, cats, 1/2, they 3/4",
  ]
}

test "a verse number takes no note" {
  expect hops(hear(["C D|E2|]", "w:1.~Bun-ny hops", "w:2. * Frog hops"]))
    == ["Bun 0, ny 1/4, hops 1/2", "Frog 1/4, hops 1/2"]
}

test "digits at the start of a line are sung if they aren't a verse number" {
  heard = hear([
    "C D|E F|]",
    "w:1, 2, 3, go",
    "w:10 green bot-tles",
    "w:1.5 cups of milk",
    "w:100. What a lot",
  ])
  expect hops(heard) == [
    "1, 0, 2, 1/4, 3, 1/2, go 3/4",
    "10 0, green 1/4, bot 1/2, tles 3/4",
    "1.5 0, cups 1/4, of 1/2, milk 3/4",
    "100. 0, What 1/4, a 1/2, lot 3/4",
  ]
}

test "numbered lines go in twos under a repeat" {
  expect hops(hear(["|:C D:|E2|]", "w:1.~a b end", "w:1.~c d", "w:2.~e f home"]))
    == ["a 0, b 1/4, c 1/2, d 3/4, end 1", "e 0, f 1/4, e 1/2, f 3/4, home 1"]
}

test "verses go by their lines' order, and a line with only a number is empty" {
  lines: List<Str> = ["C D|", "w:2.~up we", "w:1.~down we", "E F|]", "w:1.~go now"]
  first = "up 0, we 1/4, go 1/2, now 3/4"
  expect hops(hear(lines + ["w:2."])) == [first, "down 0, we 1/4"]
  expect hops(hear(lines)) == [first, "down 0, we 1/4, go 1/2, now 3/4"]
}

test "a number later in a line is sung, and titles and fields keep theirs" {
  lines: List<Str> = ["C D|E F|]", "w:1.~Count to", "+:3. Go", "W:2. Count to four"]
  expect hops(hear(lines)) == ["Count 0, to 1/4, 3. 1/2, Go 3/4"]

  song = read_tune(hop_header.replace("Hop", "1. Hop") + lines.join("\n"))
  for version in before_and_after_saving(song, 2) {
    expect version.title == "1. Hop"
      and version.information == [Field { letter: 'W', text: "2. Count to four" }]
  }
}
