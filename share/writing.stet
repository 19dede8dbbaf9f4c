// Names and remarks, made safe to put in a sentence or a list. A browser lays out each line by
// Unicode's bidirectional algorithm (UAX #9), in which one character can move all of the others.
import unicode

// Text that can't change the order of anything around it.
pub type SelfContained = Text where keeps_to_itself(it)

// What's between these two is laid out by itself, in the direction of its first letter.
const isolate = "\u{2068}"
const end_isolate = "\u{2069}"

// Marks such as accents pile up on their letter, and would cover the lines around it. This many is
// enough for Hebrew with its chant.
const max_marks = 5

// Most text is returned as it is. What's saved stays as it was written.
pub fn self_contained(written: Str) -> SelfContained {
  claim never panics  // So the test in its type always passes.

  var text = "", room_for_marks = 0
  for c in written.chars {
    invariant not text.chars.any(it => sets_direction(it) or ends_paragraph(it))

    if sets_direction(c) { continue }
    if unicode.mark_category(c) is some(:nonspacing_mark | :enclosing_mark) {
      if room_for_marks == 0 { continue }
      room_for_marks -= 1
    } else if unicode.char_width(c) > 0 {
      room_for_marks = max_marks
    }

    text.push_char(if ends_paragraph(c) { ' ' } else { c })
  }

  if text.chars.any(is_right_to_left) { "{isolate}{text}{end_isolate}" } else { text }
}

// For a name's initials, which would otherwise begin with the isolate.
pub fn bare(text: Str) -> Str {
  text.strip_prefix(isolate)?.strip_suffix(end_isolate) else text
}

fn keeps_to_itself(text: Str) -> Bool {
  match text.strip_prefix(isolate)?.strip_suffix(end_isolate) {
    some(inside) => not inside.chars.any(c => sets_direction(c) or ends_paragraph(c))
    none => not text.chars.any(c => sets_direction(c) or ends_paragraph(c) or is_right_to_left(c))
  }
}

// These begin or end an embedding, an override or an isolate.
fn sets_direction(c: Char) -> Bool { c is '\u{202a}'..='\u{202e}' | '\u{2066}'..='\u{2069}' }

// An isolate ends with its paragraph.
fn ends_paragraph(c: Char) -> Bool {
  c is '\n' | '\r' | '\u{1c}'..='\u{1e}' | '\u{85}' | '\u{2028}' | '\u{2029}'
}

// The right-to-left mark, and the blocks that Unicode keeps for such scripts.
fn is_right_to_left(c: Char) -> Bool {
  c is '\u{200f}' | '\u{590}'..='\u{8ff}' | '\u{fb1d}'..='\u{fdff}' | '\u{fe70}'..='\u{fefe}'
    | '\u{10800}'..='\u{10fff}' | '\u{1e800}'..='\u{1efff}'
}
