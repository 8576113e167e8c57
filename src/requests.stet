// Reads a file of requests, one on each line. Blank lines and lines that begin with # are skipped.
//
//     propose ID firm|standby charge|discharge SLOT MW
//     cancel ID
//     trim ID SLOT
//
// SLOT may be a block, FIRST-LAST. The requests between `deal NAME` and `end` are a deal's steps.

must only panic explicitly

part definitions/requests, proofs/requests

import unicode
import ./battery { Megawatts, Power }
import ./book { Step }
import ./commitments { Commitment, Direction, Kind, SlotCount, Slots }
import ./envelope { Slot }

pub data Request { line_number: Int, step: Step }

// The steps have a list to themselves, so that the book can be given it as it is.
pub data Deal {
  line_number: Int,
  name: Str,
  steps: List<Step> = [],
  step_line_numbers: List<Int> = [],
  end_line_number: Int = 0,  // This is set when its end is read.
} where step_line_numbers.size == steps.size

// What gets one verdict.
pub type Order = single(Request) | deal(Deal)

// What one line says.
type Line = nothing | request(Step) | deal(Str) | end

pub type Problem =
  | no_ending
  | bad_ending(Char)
  | bad_id(Char)
  | bad_form
  | bad_kind
  | bad_direction
  | bad_slot
  | bad_block
  | bad_power
  | nested_deal
  | stray_end
  | unclosed_deal

pub fn Problem.message(self) -> Text {
  match self {
    :no_ending => "this line's ending is missing (LF or CR LF), so it may have been cut short"
    :bad_ending(c) => "a line must end with LF or CR LF, and not with CR alone or another line break ({code_point(c)})"
    :bad_id(c) => "an id can't hold {code_point(c)}, or any control, space or invisible character"
    :bad_form => "expected `propose ID KIND DIRECTION SLOT MW` or `cancel ID`, or `deal NAME` or `end`, or `trim ID SLOT`"
    :bad_kind => "the kind must be firm or standby"
    :bad_direction => "the direction must be charge or discharge"
    :bad_slot => "the slot must be a whole number from 0 to 2^63 - 1, or a block FIRST-LAST"
    :bad_block => "a block must run forwards, and cover at most 40000 slots"
    :bad_power => "the power must be from 0 to 1000000000 MW, with at most 6 decimal places"
    :nested_deal => "a deal can't be opened inside another"
    :stray_end => "there's no open deal to end"
    :unclosed_deal => "this deal is never closed by `end`"
  }
}

fn code_point(c: Char) -> Text { "U+{Int(c).hex(4).upper_ascii()}" }

pub data BadLine { line_number: Int, problem: Problem }

// This is reported ahead of any bad line, unless the bad bytes are all in a last line that was cut.
pub data NotUtf8 {}

pub fn parse(input: [u8]) -> List<Order> fails BadLine | NotUtf8 {
  spec lines = lines_of(input)

  // No request is dropped, repeated or moved, into a deal or out of one, and each is what its line
  // says.
  claim if succeeds {
    result.flat_map(order => line_indexes(order))
      == range_list(0, lines.size).filter(index => not may_be_skipped(lines[index]))
  }

  claim if succeeds {
    every order in result { is_order_in(lines, order) }
  }

  // Requests that are cut inside a line are never read.
  claim if succeeds { not is_cut(input) }

  // No request or step has an id that could differ from another by something that doesn't show.
  claim if succeeds {
    every order in result { has_visible_ids(order) }
  }

  // A file is rejected just when it's cut or isn't UTF-8, a line is wrong, or its deals and ends
  // don't pair up.
  claim fails
    == (is_cut(input)
      or input.utf8() is none
      or (any line in lines { is_wrong(line) })
      or not are_paired(lines))

  // What's left of a cut line may read as another request, or end inside a character, so it isn't
  // looked at. The lines before it still are, since the first fault is the one that's reported.
  uncut = without_cut_line(input)
  text = uncut.utf8() else fail NotUtf8 {}
  uncut_lines = text.lines()

  var batch = Batch {}, words = List<Str>()
  for index, line in uncut_lines {
    invariant batch.line_indexes()
      == range_list(0, index).filter(at => not may_be_skipped(uncut_lines[at]))
    invariant batch.is_in(uncut_lines)
    invariant depth(uncut_lines[..index]) == if batch.open_deal is none { 0 } else { 1 }
    invariant every count in 0..=index { 0 <= depth(uncut_lines[..count]) <= 1 }
    invariant every earlier in uncut_lines[..index] { not is_wrong(earlier) }

    proof one_more_line(uncut_lines, index)
    line_number = index + 1
    batch.add(line_number, parse_line(line, edit words)) catch problem {
      fail BadLine { line_number, problem }
    }
  }

  if uncut.size < input.size {
    fail BadLine { line_number: uncut_lines.size + 1, problem: :no_ending }
  }

  if batch.open_deal is some(Deal { line_number, .. }) {
    fail BadLine { line_number, problem: :unclosed_deal }
  }

  batch.orders
}

// Leaves off the last line if it has no ending. A byte order mark alone isn't a line.
fn without_cut_line(input: [u8]) -> [u8] {
  claim if is_cut(input) { result.size < input.size } else { result == input }

  if input == "\u{feff}" { return input }
  input[..input.find_last('\n').map(at => at + 1) else 0]
}

// The orders that have been read so far, and the deal whose end hasn't been.
type Batch { orders: List<Order> = [], open_deal: Deal? = none }

// Takes the next line, pairing each deal with its end and giving it the requests in between.
fn Batch.add(edit self, line_number: Int, take line: Line) fails Problem {
  claim if succeeds {
    @line_indexes()
      == (old self).line_indexes() + if old line is :nothing { [] } else { [line_number - 1] }
  }

  // If the line is what the file says there, the batch still holds only what the file says.
  claim every lines: [Str] {
    if succeeds and (old self).is_in(lines) and is_line_in(lines, line_number, old line) {
      @is_in(lines)
    }
  }

  match take line {
    :nothing => {}
    :request(step) => if edit @open_deal is some(deal) {
      deal.add(line_number, step)
    } else {
      @orders.push(:single(Request { line_number, step }))
    }
    :deal(name) => {
      if @open_deal is not none { fail :nested_deal }
      @open_deal = Deal { line_number, name }
    }
    :end => {
      var deal = @open_deal.take() else fail :stray_end
      deal.end_line_number = line_number
      @orders.push(:deal(deal))
    }
  }
}

fn Deal.add(edit self, line_number: Int, take step: Step) {
  @steps.push(step)
  @step_line_numbers.push(line_number)
}

// `words` is only scratch space. Using it again for each line is much quicker than a new list.
fn parse_line(take line: Str, edit words: List<Str>) -> Line fails Problem {
  claim fails == is_wrong(line)
  claim if succeeds { (result is :nothing) == may_be_skipped(line) }
  claim if succeeds { means(line, result) }

  is_skipped = line.is_blank() or line.trim_start().starts_with("#")
  if is_skipped { words.clear() } else { split_words(line, edit words) }

  // A bad character in an id is named ahead of the line's other faults.
  if words is ["propose" | "cancel" | "trim", id, ..] and first_hidden(id) is some(c) {
    fail :bad_id(c)
  }

  // An editor may show this as several lines, and a comment on the first would hide the rest.
  if inner_break(line) is some(c) { fail :bad_ending(c) }

  if is_skipped { return :nothing }
  parsed = parse_words(words)
  prove if parsed is :request(step) { says(line, step) }
  parsed
}

fn split_words(take line: Str, edit words: List<Str>) {
  claim words == (old line).words().list()

  words.clear()
  for word in line.words() { words.push(word) }
}

inline fn parse_words(words: [Str]) -> Line fails Problem {
  match words {
    ["deal", name] => :deal(name)
    ["end"] => :end
    ["cancel", id] => :request(:cancel(id))
    ["trim", id, slots] => :request(:trim(id, parse_slots(slots)))
    ["propose", id, kind_word, direction_word, slots, power_word] => {
      kind = Kind.from_name(kind_word) else fail :bad_kind
      direction = Direction.from_name(direction_word) else fail :bad_direction
      Slots { slot, slot_count } = parse_slots(slots)
      power = parse_power(power_word) else fail :bad_power
      :request(:propose(id, Commitment { kind, direction, slot, slot_count, power }))
    }
    else => fail :bad_form
  }
}

fn parse_slots(word: Str) -> Slots fails Problem {
  (first, last) = parse_ends(word) else fail :bad_slot
  slot_count = SlotCount.of(i128(last) - first + 1) else fail :bad_block
  Slots { slot: first, slot_count }
}

// Returns the first slot and the last.
fn parse_ends(word: Str) -> (Slot, Slot)? {
  // A number may have a sign, so "-0" is one slot.
  if parse_slot(word) is some(slot) { return (slot, slot) }
  (first, last) = word.cut_last('-')
  (try parse_slot(first), try parse_slot(try last))
}

fn parse_slot(word: Str) -> Slot? { Slot.of(try word.to_int()) }

fn parse_power(word: Str) -> Power? { Power.of(try Megawatts.read(word)) }

inline fn inner_break(line: Str) -> Char? {
  claim (result is not none) == is_split(unicode.trim(line))

  inner = unicode.trim(line)

  // Few lines have a byte that can begin a break, and counting those is quicker than decoding.
  proof lead_bytes_are_found(inner.bytes)
  if inner.bytes.count(may_begin_break) == 0 { return none }
  inner.char_list().first_where(is_break)
}

// Besides LF, a line can be broken by a vertical tab, a form feed, a carriage return, Unicode's
// next line character, or its line or paragraph separator.
fn is_break(c: Char) -> Bool {
  c is '\u{b}' | '\u{c}' | '\r' | '\u{85}' | '\u{2028}' | '\u{2029}'
}

// The first three of those are one byte in UTF-8. U+0085 begins with 0xc2, and U+2028 and U+2029
// begin with 0xe2.
fn may_begin_break(byte: u8) -> Bool { byte is 0xb..=0xd | 0xc2 | 0xe2 }

fn first_hidden(id: Str) -> Char? {
  claim (result is none) == is_visible(id)

  // Most ids are printable ASCII, which needs no decoding.
  proof lead_bytes_are_found(id.bytes)
  if is_printable_ascii(id) { return none }
  id.chars.first_where(is_hidden)
}

pub fn is_printable_ascii(word: Str) -> Bool {
  word.bytes.count(byte => byte is not '!'..='~') == 0
}

fn is_hidden(c: Char) -> Bool {
  c is '\u{0}'..='\u{1f}' | '\u{7f}'..='\u{9f}' or c.is_space() or unicode.is_default_ignorable(c)
}
