// One of each kind of character that Unicode's bidirectional algorithm treats in its own way.
pub table Piece | text: Str | acts: Acts {
  latin | "a" | :in_place
  digit | "5" | :in_place
  space | " " | :in_place
  bracket | "(" | :in_place
  hebrew | "\u{5d3}" | :pulls
  arabic | "\u{639}" | :pulls
  arabic_digit | "\u{665}" | :pulls
  adlam | "\u{1e900}" | :pulls
  right_to_left_mark | "\u{200f}" | :pulls
  embed_left | "\u{202a}" | :pulls
  embed_right | "\u{202b}" | :pulls
  end_embedding | "\u{202c}" | :pulls
  override_left | "\u{202d}" | :pulls
  override_right | "\u{202e}" | :pulls
  isolate_left | "\u{2066}" | :opens
  isolate_right | "\u{2067}" | :opens
  isolate_either | "\u{2068}" | :opens
  close_isolate | "\u{2069}" | :closes
  next_line | "\u{85}" | :closes_all
  separator | "\u{1c}" | :closes_all
  next_paragraph | "\u{2029}" | :closes_all
}

// One that pulls can move its neighbors, as far as the ends of the isolate that it's in.
pub type Acts = in_place | pulls | opens | closes | closes_all

pub fn written_from(pieces: [Piece]) -> Text { pieces.map(piece => piece.text).join("") }

// Whether all that's outside a line's isolates is drawn from left to right, by that algorithm.
pub fn is_undisturbed(line: Str) -> Bool {
  var depth = 0
  for c in line.chars {
    match Piece.all.first_where(piece => piece.text == "{c}")?.acts else :in_place {
      :in_place => {}
      :pulls => if depth == 0 { return false }
      :opens => depth += 1
      :closes if depth > 0 => depth -= 1
      :closes | :closes_all => return false
    }
  }

  depth == 0
}
