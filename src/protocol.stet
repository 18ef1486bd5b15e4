// Parses a line into a request. README.md lists the commands.
import time
import ./accounts { TeamName }
import ./history { EntryNumber }
import ./manifest { FileName, Manifest, Piece }
import ./orders { Action, Instruction, Reason, Seconds, Target }
import ./rejection { Rejection }
import ./schedule { Slots }

// This leaves room for the largest list.
pub const max_line_size = 160 << 10

const max_slots = 1_000

pub type TeamRequest = time | register(Manifest) | missing(EntryNumber) | put(Piece) | status

pub type OrganizerRequest =
  | time
  | report
  | pending
  | explain(TeamName)
  | fetch(TeamName, EntryNumber, FileName)
  | order(Instruction)
  | log
  | slots
  | set_slots(Slots)

pub fn parse_team_request(line: [u8]) -> TeamRequest {
  words = split(line)
  match words[..] {
    ["TIME"] => :time
    ["REGISTER", ..] => :register(Manifest.parse(words[1..]) else fail Rejection.bad)
    ["MISSING", number] => :missing(parse_entry_number(number))
    ["PUT", piece] => :put(Piece.parse(piece) else fail Rejection.bad)
    ["STATUS"] => :status
    ["TIME" | "MISSING" | "PUT" | "STATUS", ..] => fail Rejection.bad
    else => fail Rejection.unknown
  }
}

pub fn parse_organizer_request(line: [u8]) -> OrganizerRequest {
  // A reason or a number that was typed in another encoding is only a bad argument.
  if not line.is_ascii() and line.words().first() is some("EXTEND" | "POSTPONE" | "SLOTS") {
    fail Rejection.bad
  }

  words = split(line)
  match words[..] {
    ["TIME"] => :time
    ["REPORT"] => :report
    ["PENDING"] => :pending
    ["EXPLAIN", team] => :explain(parse_team(team))
    ["FETCH", team, number, name] =>
      :fetch(parse_team(team), parse_entry_number(number), parse_file_name(name))
    ["EXTEND", team, seconds, ..] =>
      parse_order(:extend(parse_target(team), parse_seconds(seconds)), words[3..])
    ["POSTPONE", deadline, ..] => parse_order(:postpone(parse_time(deadline)), words[2..])
    ["LOG"] => :log
    ["SLOTS"] => :slots
    ["SLOTS", number] => :set_slots(parse_slots(number))
    [
      "TIME" | "REPORT" | "PENDING" | "EXPLAIN" | "FETCH" | "EXTEND" | "POSTPONE" | "LOG" | "SLOTS",
      ..,
    ] => fail Rejection.bad
    else => fail Rejection.unknown
  }
}

fn split(line: [u8]) -> List<Str> {
  text = line.utf8() else fail Rejection.unknown
  text.words().list()
}

fn parse_team(word: Str) -> TeamName { TeamName.of(word) else fail Rejection.bad }

fn parse_file_name(word: Str) -> FileName { FileName.of(word) else fail Rejection.bad }

fn parse_entry_number(word: Str) -> EntryNumber {
  number = word.parse_digits(10) else fail Rejection.bad
  EntryNumber.of(number) else fail Rejection.bad
}

fn parse_order(action: Action, words: [Str]) -> OrganizerRequest {
  reason = Reason.of(words.join(" ")) else fail Rejection.bad
  :order(Instruction { action, reason })
}

fn parse_target(word: Str) -> Target {
  if word == "*" { :all_open } else { :team(parse_team(word)) }
}

fn parse_seconds(word: Str) -> Seconds {
  number = word.parse_digits(10) else fail Rejection.bad
  Seconds.of(number) else fail Rejection.bad
}

fn parse_time(word: Str) -> Moment { time.parse(word) else fail Rejection.bad }

fn parse_slots(word: Str) -> Slots {
  number = word.parse_digits(10) else fail Rejection.bad
  if not 1 <= number <= max_slots { fail Rejection.bad }
  Int(number)
}
