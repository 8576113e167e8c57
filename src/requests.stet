// Reads a file of requests, one on each line. Blank lines and lines that begin with # are skipped.
//
//     propose ID firm|standby charge|discharge SLOT MW
//     cancel ID
//
// SLOT may be a block, FIRST-LAST.

must only panic explicitly

import unicode
import ./battery { Megawatts, Power }
import ./commitments { Commitment, Direction, Kind, SlotCount }
import ./envelope { Slot }

pub type Action = propose(Commitment) | cancel
pub data Request { line_number: Int, id: Str, action: Action }

pub table Problem | message: LogLine {
  bad_ending      | "a line must end with LF or CR LF, and not with CR alone or another line break"
  bad_form        | "expected `propose ID KIND DIRECTION SLOT MW` or `cancel ID`"
  bad_kind        | "the kind must be firm or standby"
  bad_direction   | "the direction must be charge or discharge"
  bad_slot        | "the slot must be a whole number from 0 to 2^63 - 1, or a block FIRST-LAST"
  bad_block       | "a block must run forwards, and cover at most 40000 slots"
  bad_power       | "the power must be from 0 to 1000000000 MW, with at most 6 decimal places"
}

pub data BadLine { line_number: Int, problem: Problem }

pub fn parse(text: Str) -> List<Request> fails BadLine {
  spec lines = text.lines()

  // No request is dropped, repeated or moved, and each is what its line says.
  claim if succeeds {
    result.map(request => request.line_number - 1)
      == range_list(0, lines.size).filter(index => not may_be_skipped(lines[index]))
  }

  claim if succeeds {
    every request in result {
      lines.get(request.line_number - 1) is some(line) and says(line, request.id, request.action)
    }
  }

  // A file is rejected just when one of its lines is wrong.
  claim fails == any line in lines { is_wrong(line) }

  var requests = List<Request>()
  for index, line in text.lines() {
    line_number = index + 1

    // An editor may show this as several lines, and a comment on the first would hide the rest.
    if has_inner_break(line) { fail BadLine { line_number, problem: :bad_ending } }
    if line.is_blank() or line.trim_start().starts_with("#") { continue }
    (id, action) = parse_line(line) catch problem { fail BadLine { line_number, problem } }
    requests.push(Request { line_number, id, action })
  }

  requests
}

fn has_inner_break(line: Str) -> Bool {
  unicode.trim(line)
    .char_list()
    .any(c => c is '\r' | '\u{b}' | '\u{c}' | '\u{85}' | '\u{2028}' | '\u{2029}')
}

fn parse_line(line: Str) -> (Str, Action) fails Problem {
  claim if succeeds { says(line, result.0, result.1) } else { not is_request(line) }

  match line.words().list() {
    ["cancel", id] => (id, :cancel)
    ["propose", id, kind_word, direction_word, slots, power_word] => {
      kind = Kind.from_name(kind_word) else fail :bad_kind
      direction = Direction.from_name(direction_word) else fail :bad_direction
      (first, last) = parse_slots(slots) else fail :bad_slot
      slot_count = SlotCount.of(i128(last) - first + 1) else fail :bad_block
      power = parse_power(power_word) else fail :bad_power
      (id, :propose(Commitment { kind, direction, slot: first, slot_count, power }))
    }
    else => fail :bad_form
  }
}

// Returns the first slot and the last.
fn parse_slots(word: Str) -> (Slot, Slot)? {
  // A number may have a sign, so "-0" is one slot.
  if parse_slot(word) is some(slot) { return (slot, slot) }
  (first, last) = word.cut_last('-')
  (try parse_slot(first), try parse_slot(try last))
}

fn parse_slot(word: Str) -> Slot? { Slot.of(try word.to_int()) }

fn parse_power(word: Str) -> Power? { Power.of(try Megawatts.read(word)) }

// The rest of this file is the format that the claims are stated in.

spec fn may_be_skipped(line: Str) -> Bool { line.is_blank() or line.trim_start().get(0) == '#' }

spec fn is_wrong(line: Str) -> Bool {
  is_split(unicode.trim(line)) or not (may_be_skipped(line) or is_request(line))
}

// Besides LF, these are the characters that Unicode says end a line.
spec fn is_split(line: Str) -> Bool {
  any c in line.char_list() { Int(c) is 0xb..=0xd | 0x85 | 0x2028 | 0x2029 }
}

spec fn is_request(line: Str) -> Bool {
  any id: Text, action: Action { says(line, id, action) }
}

spec fn says(line: Str, id: Str, action: Action) -> Bool {
  words = line.words().list()
  match action {
    :cancel => words.size == 2 and words[0] == "cancel" and words[1] == id
    :propose(proposal) => words.size == 6
      and words[0] == "propose"
      and words[1] == id
      and words[2] == proposal.kind.name
      and words[3] == proposal.direction.name
      and says_slots(words[4], proposal.slot, proposal.slot + proposal.slot_count - 1)
      and Megawatts.read(words[5]) == proposal.power
  }
}

spec fn says_slots(word: Str, first: Int, last: Int) -> Bool {
  if parsed_int(word) is some(slot) { return first == slot and last == slot }
  (before, after) = word.cut_last('-')
  parsed_int(before) == first and after is some(rest) and parsed_int(rest) == last
}
