// The format that the reader's claims are stated in. It's written apart from the reader, so that a
// slip in one doesn't change the other.
part of requests

// A byte order mark isn't part of a line, and is all that some editors save of an empty file.
spec fn is_cut(input: [u8]) -> Bool {
  input.size > 0 and input[input.size - 1] != '\n' and input != "\u{feff}"
}

spec fn lines_of(input: [u8]) -> [Str] {
  if input.utf8() is some(text) { text.lines() } else { [] }
}

spec fn may_be_skipped(line: Str) -> Bool { line.is_blank() or line.trim_start().get(0) == '#' }

spec fn is_wrong(line: Str) -> Bool {
  is_split(unicode.trim(line))
    or not (may_be_skipped(line) or is_request(line) or opens_deal(line) or ends_deal(line))
}

// Besides LF, these are the characters that Unicode says end a line.
spec fn is_split(line: Str) -> Bool {
  any c in line.char_list() { Int(c) is 0xb..=0xd | 0x85 | 0x2028 | 0x2029 }
}

spec fn has_visible_ids(order: Order) -> Bool {
  match order {
    :single(request) => is_visible(id_of(request.step))
    :deal(deal) => deal.steps.all(step => is_visible(id_of(step)))
  }
}

spec fn id_of(step: Step) -> Str {
  match step {
    :propose(id, _) | :cancel(id) | :trim(id, _) => id
  }
}

spec fn is_visible(id: Str) -> Bool {
  every c in id.char_list() {
    not (is_control(Int(c)) or is_white_space(Int(c)) or unicode.is_default_ignorable(c))
  }
}

spec fn is_control(code: Int) -> Bool { code is 0..=0x1f | 0x7f..=0x9f }

spec fn is_white_space(code: Int) -> Bool {
  code is 0x9..=0xd | 0x20 | 0x85 | 0xa0 | 0x1680
    or code is 0x2000..=0x200a | 0x2028 | 0x2029 | 0x202f | 0x205f | 0x3000
}

spec fn is_request(line: Str) -> Bool {
  any step: Step { says(line, step) }
}

spec fn says(line: Str, step: Step) -> Bool {
  words = line.words().list()
  is_visible(id_of(step)) and match step {
    :cancel(id) => words.size == 2 and words[0] == "cancel" and words[1] == id
    :trim(id, kept) => words.size == 3
      and words[0] == "trim"
      and words[1] == id
      and says_slots(words[2], kept.slot, kept.slot + kept.slot_count - 1)
    :propose(id, proposal) => words.size == 6
      and words[0] == "propose"
      and words[1] == id
      and words[2] == proposal.kind.name
      and words[3] == proposal.direction.name
      and says_slots(words[4], proposal.slot, proposal.slot + proposal.slot_count - 1)
      and Megawatts.read(words[5]) == proposal.power
  }
}

spec fn says_slots(word: Str, first: Int, last: Int) -> Bool {
  if parsed_int(word) is some(slot) { return first == slot and last == slot }
  (before, after) = word.cut_last('-')
  parsed_int(before) == first and after is some(rest) and parsed_int(rest) == last
}

// A skipped line can't have these words. Saying so saves proving it from how words are split.
spec fn opens_deal(line: Str) -> Bool {
  words = line.words().list()
  not may_be_skipped(line) and words.size == 2 and words[0] == "deal"
}

spec fn ends_deal(line: Str) -> Bool {
  words = line.words().list()
  not may_be_skipped(line) and words.size == 1 and words[0] == "end"
}

// Returns how many deals these lines leave open.
spec fn depth(lines: [Str]) -> Int {
  lines.count(line => opens_deal(line)) - lines.count(line => ends_deal(line))
}

spec fn are_paired(lines: [Str]) -> Bool {
  depth(lines) == 0 and every count in 0..=lines.size { 0 <= depth(lines[..count]) <= 1 }
}

spec fn line_indexes(order: Order) -> [Int] {
  match order {
    :single(request) => [request.line_number - 1]
    :deal(deal) => [deal.line_number - 1]
      + deal.step_line_numbers.map(line_number => line_number - 1)
      + [deal.end_line_number - 1]
  }
}

spec fn is_step_in(lines: [Str], line_number: Int, step: Step) -> Bool {
  lines.get(line_number - 1) is some(line) and says(line, step)
}

spec fn are_steps_in(lines: [Str], line_numbers: [Int], steps: [Step]) -> Bool {
  line_numbers.size == steps.size
    and every at in 0..steps.size { is_step_in(lines, line_numbers[at], steps[at]) }
}

spec fn is_opening_in(lines: [Str], line_number: Int, name: Str) -> Bool {
  lines.get(line_number - 1) is some(line) and opens_deal(line) and line.words().list()[1] == name
}

spec fn is_order_in(lines: [Str], order: Order) -> Bool {
  match order {
    :single(request) => is_step_in(lines, request.line_number, request.step)
    :deal(deal) => is_opening_in(lines, deal.line_number, deal.name)
      and are_steps_in(lines, deal.step_line_numbers, deal.steps)
      and lines.get(deal.end_line_number - 1) is some(last)
      and ends_deal(last)
  }
}

spec fn means(line: Str, parsed: Line) -> Bool {
  match parsed {
    :nothing => may_be_skipped(line)
    :request(step) => says(line, step)
    :deal(name) => opens_deal(line) and line.words().list()[1] == name
    :end => ends_deal(line)
  }
}

spec fn is_line_in(lines: [Str], line_number: Int, parsed: Line) -> Bool {
  lines.get(line_number - 1) is some(line) and means(line, parsed)
}

spec fn Batch.is_in(self, lines: [Str]) -> Bool {
  (every order in @orders { is_order_in(lines, order) })
    and if @open_deal is some(deal) {
      is_opening_in(lines, deal.line_number, deal.name)
        and are_steps_in(lines, deal.step_line_numbers, deal.steps)
    }
}

spec fn Batch.line_indexes(self) -> [Int] {
  @orders.flat_map(order => line_indexes(order)) + open_indexes(@open_deal)
}

// Returns the lines that have been read of the open deal, if there is one.
spec fn open_indexes(open_deal: Deal?) -> [Int] {
  deal = open_deal else return []
  [deal.line_number - 1] + deal.step_line_numbers.map(line_number => line_number - 1)
}
