// What a street corner is made of. Both the server and the page use these.
import ./writing { SelfContained }

pub const max_buskers = 6

// Why `what` can't start, which is "day" or "festival".
pub fn too_few_buskers(what: Str, is_anyone_sitting_out: Bool) -> Text {
  who = if is_anyone_sitting_out { "two buskers who aren't sitting out" } else { "two buskers" }
  "A {what} needs {who}. Invite a friend, or add a house busker."
}

pub type CornerName = Text
  where not it.is_blank() and it.char_count() <= 40, "Enter a name of up to 40 characters."

// Every busker gets one turn in each round.
pub table DayLength | label: Str   | rounds: Int {
  lunch_hour        | "Lunch hour" | 3
  morning           | "Morning"    | 5
  afternoon         | "Afternoon"  | 8
  all_day           | "All day"    | 12
}

// How long someone has for a turn. There's always a limit, so that no day is stuck for good.
pub table Pace | label: Str   | limit: Duration {
  brisk        | "30 seconds" | 30s
  easy         | "5 minutes"  | 5m
  by_post      | "A day"      | 24h
}

// The buskers that the server plays. One passes the hat once the ring has `enough` coins in it.
pub table HouseBusker | title: Str       | manner: Str               | enough: Int {
  pip                 | "Penny Pip"      | "takes what's there"      | 8
  marlo               | "Steady Marlo"   | "waits for a fair crowd"  | 14
  zora                | "Zora the Great" | "holds out for a fortune" | 21
}

pub fn HouseBusker.shown_name(self) -> SelfContained { SelfContained(@title) }

// An invitation's code is in capitals, with no letter or digit that looks like another.
pub const code_alphabet = "ABCDEFGHJKMNPQRSTUVWXYZ23456789"
pub const code_length = 12

pub type RemarkText = Text
  where not it.is_blank() and it.char_count() <= 200, "Say something, in up to 200 characters."

// How long a request to take over from the host has to stand.
pub const takeover_days = 7
