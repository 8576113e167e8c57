// Reads a file of requests, one on each line. Blank lines and lines that begin with # are skipped.
//
//     propose ID firm|standby charge|discharge SLOT MW
//     cancel ID

must only panic explicitly

import ./battery { Megawatts, Power }
import ./commitments { Commitment, Direction, Kind }
import ./envelope { Slot }

pub type Action = propose(Commitment) | cancel
pub data Request { line_number: Int, id: Str, action: Action }

pub table Problem | message: LogLine {
  bad_form        | "expected `propose ID KIND DIRECTION SLOT MW` or `cancel ID`"
  bad_kind        | "the kind must be firm or standby"
  bad_direction   | "the direction must be charge or discharge"
  bad_slot        | "the slot must be a whole number from 0 to 2^63 - 1"
  bad_power       | "the power must be from 0 to 1000000000 MW, with at most 6 decimal places"
}

pub data BadLine { line_number: Int, problem: Problem }

pub fn parse(text: Str) -> List<Request> fails BadLine {
  var requests = List<Request>()
  for index, line in text.lines() {
    if line.is_blank() or line.trim_start().starts_with("#") { continue }
    line_number = index + 1
    (id, action) = parse_line(line) catch problem { fail BadLine { line_number, problem } }
    requests.push(Request { line_number, id, action })
  }

  requests
}

fn parse_line(line: Str) -> (Str, Action) fails Problem {
  match line.words().list() {
    ["cancel", id] => (id, :cancel)
    ["propose", id, kind, direction, slot, power] => {
      proposal = Commitment {
        kind: Kind.from_name(kind) else fail :bad_kind,
        direction: Direction.from_name(direction) else fail :bad_direction,
        slot: parse_slot(slot) else fail :bad_slot,
        power: parse_power(power) else fail :bad_power,
      }

      (id, :propose(proposal))
    }
    else => fail :bad_form
  }
}

fn parse_slot(word: Str) -> Slot? { Slot.of(try word.to_int()) }

fn parse_power(word: Str) -> Power? { Power.of(try Megawatts.read(word)) }
