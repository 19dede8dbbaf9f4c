// Names and remarks, made safe to put in a sentence or a list. A browser lays out each line by
// Unicode's bidirectional algorithm (UAX #9), in which one character can move all of the others.

// Text that can't change how anything around it reads.
pub type SelfContained = Text where keeps_to_itself(it)

// What's between these two is laid out by itself, in the direction of its first letter.
const isolate = "\u{2068}"
const end_isolate = "\u{2069}"

// Most text is returned as it is. What's saved stays as it was written.
pub fn self_contained(written: Str) -> SelfContained {
  claim never panics  // So the test in its type always passes.

  var text = ""
  for c in written.chars {
    invariant not text.chars.any(it => sets_direction(it) or ends_paragraph(it))

    if not sets_direction(c) {
      text.push_char(if ends_paragraph(c) { ' ' } else { c })
    }
  }

  if text.chars.any(is_right_to_left) { "{isolate}{text}{end_isolate}" } else { text }
}

// For a name's initials, which would otherwise begin with the isolate.
pub fn bare(text: Str) -> Str {
  text.strip_prefix(isolate)?.strip_suffix(end_isolate) else text
}

fn keeps_to_itself(text: Str) -> Bool {
  match text.strip_prefix(isolate)?.strip_suffix(end_isolate) {
    some(inside) => not inside.chars.any(c => sets_direction(c) or ends_paragraph(c))
    none => not text.chars.any(c => sets_direction(c) or ends_paragraph(c) or is_right_to_left(c))
  }
}

// These begin or end an embedding, an override or an isolate.
fn sets_direction(c: Char) -> Bool { c is '\u{202a}'..='\u{202e}' | '\u{2066}'..='\u{2069}' }

// An isolate ends with its paragraph.
fn ends_paragraph(c: Char) -> Bool {
  c is '\n' | '\r' | '\u{1c}'..='\u{1e}' | '\u{85}' | '\u{2028}' | '\u{2029}'
}

// The right-to-left mark, and the blocks that Unicode keeps for such scripts.
fn is_right_to_left(c: Char) -> Bool {
  c is '\u{200f}' | '\u{590}'..='\u{8ff}' | '\u{fb1d}'..='\u{fdff}' | '\u{fe70}'..='\u{fefe}'
    | '\u{10800}'..='\u{10fff}' | '\u{1e800}'..='\u{1efff}'
}
