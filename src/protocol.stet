// Parses a manager's line into a request. README.md lists the commands.
import time
import ./corrections { Command, Wish }
import ./fleet { Name }
import ./istanbul

const max_days = 366

pub type Request =
  | fleet
  | stats
  | calls(time.Date)
  | sailings(time.Date)
  | stops(day: time.Date, sailing: Text)
  | punctuality(first: time.Date, last: time.Date)
  | correct(Command)
  | corrections(time.Date)
  | quit

pub table Refusal | message: Str {
  unknown_command | "unknown command"
  wrong_arguments | "wrong arguments"
  bad_date        | "a date is written as 2027-03-01"
  bad_period      | "a period runs forward, for 366 days at most"
}

// A connection's first line has to be this one. Returns its token.
pub fn parse_login(line: [u8]) -> Text? {
  ["LOGIN", token] = (try line.utf8()).words().list()[..] else return none
  token
}

pub fn parse(line: [u8]) -> Request fails Refusal {
  text = line.utf8() else fail :unknown_command
  match text.words().list()[..] {
    ["FLEET"] => :fleet
    ["STATS"] => :stats
    ["CALLS", day] => :calls(parse_date(day))
    ["SAILINGS", day] => :sailings(parse_date(day))
    ["STOPS", day, sailing] => :stops(parse_date(day), sailing)
    ["PUNCTUALITY", first, last] => punctuality_over(parse_date(first), parse_date(last))
    ["CANCEL", day, sailing, reason] =>
      correcting(parse_date(day), sailing, :cancel(Name.of(reason) else fail :wrong_arguments))
    ["ASSIGN", day, sailing, vessel, left] => assigning(parse_date(day), sailing, vessel, left)
    ["RESTORE", day, sailing] => correcting(parse_date(day), sailing, :restore)
    ["CORRECTIONS", day] => :corrections(parse_date(day))
    ["QUIT"] => :quit
    ["FLEET" | "STATS" | "CALLS" | "SAILINGS" | "STOPS" | "PUNCTUALITY" | "QUIT", ..] =>
      fail :wrong_arguments
    ["CANCEL" | "ASSIGN" | "RESTORE" | "CORRECTIONS", ..] => fail :wrong_arguments
    else => fail :unknown_command
  }
}

fn parse_date(word: Str) -> time.Date fails Refusal { time.Date.parse(word) else fail :bad_date }

fn correcting(day: time.Date, sailing: Str, wish: Wish) -> Request {
  :correct(Command { day, sailing, wish })
}

fn assigning(day: time.Date, sailing: Str, vessel: Str, left: Str) -> Request fails Refusal {
  at = istanbul.parse_time_on(day, left.trim_prefix("<")) else fail :wrong_arguments
  correcting(day, sailing, :assign(vessel, at))
}

fn punctuality_over(first: time.Date, last: time.Date) -> Request fails Refusal {
  if not (0 <= time.days_between(first, last) < max_days) { fail :bad_period }
  :punctuality(first, last)
}

expect parse("PUNCTUALITY 2028-01-01 2028-12-31") is :punctuality(_, _)
expect parse("PUNCTUALITY 2028-01-01 2029-01-01") fails :bad_period
expect parse("PUNCTUALITY 2027-03-02 2027-03-01") fails :bad_period
