// Lemmas for the reader: how deals pair up, and why it's enough to look at a character's first
// byte.
part of requests

proof fn one_more_line(lines: [Str], index: Int) {
  require 0 <= index < lines.size

  claim depth(lines[..index + 1])
    == depth(lines[..index]) + Int(opens_deal(lines[index])) - Int(ends_deal(lines[index]))
  claim if are_paired(lines) { 0 <= depth(lines[..index + 1]) <= 1 }
}

// Returns the first byte of this code point in UTF-8.
spec fn lead_byte(code: Int) -> Int {
  if code < 0x80 { return code }
  if code < 0x800 { return 0xc0 + code / 0x40 }
  if code < 0x10000 { 0xe0 + code / 0x1000 } else { 0xf0 + code / 0x40000 }
}

proof fn lead_bytes_are_found(bytes: [u8]) {
  decreases bytes.size

  claim every code in utf8_chars(bytes) {
    any byte in bytes { byte == lead_byte(code) }
  }

  if bytes.size > 0 and utf8_whole(bytes, 0) { lead_bytes_are_found(bytes[utf8_width(bytes[0])..]) }
}
