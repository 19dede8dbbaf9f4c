// What a street corner is made of. Both the server and the page use these.

pub const max_buskers = 6

pub type CornerName = Text
  where not it.is_blank() and it.char_count() <= 40, "Enter a name of up to 40 characters."

// Every busker gets one turn in each round.
pub table DayLength | label: Str   | rounds: Int {
  lunch_hour        | "Lunch hour" | 3
  morning           | "Morning"    | 5
  afternoon         | "Afternoon"  | 8
  all_day           | "All day"    | 12
}

// An invitation's code is in capitals, with no letter or digit that looks like another.
pub const code_alphabet = "ABCDEFGHJKMNPQRSTUVWXYZ23456789"
pub const code_length = 8
