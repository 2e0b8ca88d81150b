// Parses a manager's line into a request. README.md lists the commands.
import time

pub type Request =
  | fleet
  | stats
  | calls(time.Date)
  | sailings(time.Date)
  | stops(day: time.Date, sailing: Text)
  | quit

pub table Refusal | message: Str {
  unknown_command | "unknown command"
  wrong_arguments | "wrong arguments"
  bad_date        | "a date is written as 2027-03-01"
}

pub fn parse(line: [u8]) -> Request fails Refusal {
  text = line.utf8() else fail :unknown_command
  match text.words().list()[..] {
    ["FLEET"] => :fleet
    ["STATS"] => :stats
    ["CALLS", day] => :calls(parse_date(day))
    ["SAILINGS", day] => :sailings(parse_date(day))
    ["STOPS", day, sailing] => :stops(parse_date(day), sailing)
    ["QUIT"] => :quit
    ["FLEET" | "STATS" | "CALLS" | "SAILINGS" | "STOPS" | "QUIT", ..] => fail :wrong_arguments
    else => fail :unknown_command
  }
}

fn parse_date(word: Str) -> time.Date fails Refusal { time.Date.parse(word) else fail :bad_date }
