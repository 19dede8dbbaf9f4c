import unicode

// One of each kind of character that Unicode's bidirectional algorithm treats in its own way.
pub table Piece      | text: Str   | acts: Acts {
  latin              | "a"         | :in_place
  digit              | "5"         | :in_place
  space              | " "         | :in_place
  bracket            | "("         | :in_place
  hebrew             | "\u{5d3}"   | :pulls
  arabic             | "\u{639}"   | :pulls
  arabic_digit       | "\u{665}"   | :pulls
  adlam              | "\u{1e900}" | :pulls
  right_to_left_mark | "\u{200f}"  | :pulls
  embed_left         | "\u{202a}"  | :pulls
  embed_right        | "\u{202b}"  | :pulls
  end_embedding      | "\u{202c}"  | :pulls
  override_left      | "\u{202d}"  | :pulls
  override_right     | "\u{202e}"  | :pulls
  isolate_left       | "\u{2066}"  | :opens
  isolate_right      | "\u{2067}"  | :opens
  isolate_either     | "\u{2068}"  | :opens
  close_isolate      | "\u{2069}"  | :closes
  next_line          | "\u{85}"    | :closes_all
  separator          | "\u{1c}"    | :closes_all
  next_paragraph     | "\u{2029}"  | :closes_all
}

// One that pulls can move its neighbors, as far as the ends of the isolate that it's in.
pub type Acts = in_place | pulls | opens | closes | closes_all

pub fn written_from(pieces: [Piece]) -> Text { pieces.map(piece => piece.text).join("") }

// Whether all that's outside a line's isolates is drawn from left to right, by that algorithm.
pub fn is_undisturbed(line: Str) -> Bool {
  var depth = 0
  for c in line.chars {
    match Piece.all.first_where(piece => piece.text == "{c}")?.acts else :in_place {
      :in_place => {}
      :pulls => if depth == 0 { return false }
      :opens => depth += 1
      :closes if depth > 0 => depth -= 1
      :closes | :closes_all => return false
    }
  }

  depth == 0
}

test "no writing disturbs a line, and none loses a letter or a figure" (pieces: List<Piece>) {
  shown = self_contained(written_from(pieces))
  expect is_undisturbed("17 to {shown}, and 17 to {shown}.")
  letters = pieces.filter(piece => piece.text.chars.all(unicode.is_word_char))
  expect unicode.split_where(shown, c => not unicode.is_word_char(c)).join("")
    == written_from(letters)
}

test "every letter of a right-to-left script is set apart" {
  scripts = [
    "Adlm", "Arab", "Gara", "Hebr", "Hung", "Mand", "Mend", "Nkoo", "Rohg", "Samr", "Syrc", "Thaa",
  ]
  for code in 0..0x20000 {
    c = Char.of(code) else continue
    if scripts.has(unicode.script(c).label) { expect is_right_to_left(c) }
  }
}

expect self_contained("Zoë O'Neil (李) 🎩") == "Zoë O'Neil (李) 🎩"
expect self_contained("Cy\u{2069}\u{202e}") == "Cy"
expect self_contained("דן!") == "\u{2068}דן!\u{2069}" and bare(self_contained("דן!")) == "דן!"

// A Persian word can need the non-joiner.
expect bare(self_contained("علی\u{200c}رضا")) == "علی\u{200c}رضا"

// The joiners take no room, so marks go on piling up across them.
table Stroke       | text: Str  | height: Int {
  letter           | "a"        | 0
  ring_above       | "\u{30a}"  | 1
  thai_tone        | "\u{e49}"  | 1
  enclosing_circle | "\u{20dd}" | 1
  joiner           | "\u{200d}" | 0
  override         | "\u{202e}" | 0
}

test "marks neither pile up out of their line, nor land on the word before" (
  runs: List<(Stroke, u8)>,
) {
  written = runs.map(((stroke, count)) => stroke.text.repeat(count % 8)).join("")
  for at, marks in self_contained(written).split_text("a") {
    height = Stroke.all.sum(stroke => stroke.height * (marks.split_text(stroke.text).size - 1))
    expect height <= if at == 0 { 0 } else { 5 }
  }
}

test "real names keep all of their marks" {
  // Vietnamese, Hebrew with its chant, Thai, Tibetan, Burmese and a keycap
  for name in [
    "Nguye\u{302}\u{303}n",
    "\u{5e9}\u{5bc}\u{5c1}\u{5b8}\u{5bd}\u{591}",
    "น้ำผึ้ง",
    "བསྒྲུབས",
    "ကျော်",
    "1\u{fe0f}\u{20e3}",
  ] {
    expect bare(self_contained(name)) == name
  }
}
