// Characters that a builder can't see, but that would change what a table means.

import ./refusal { Refusal }

const byte_order_mark = '\u{feff}'

pub fn refuse_invisible(source: Str) fails Refusal {
  spec text = source.char_list()

  claim never panics
  claim fails == any at in 0..text.size { is_ruled_out(text, at) }
  claim every at in 0..text.size {
    if is_first_ruled_out(text, at) { fails reason and points_to(reason, text, at) }
  }

  var line_number = 1, in_comment = false, previous: Char? = none

  // From `settled` up to `at` are the CRs that may yet turn out to end their line.
  spec var at = 0
  spec var settled = 0
  for char in source.chars {
    invariant 0 <= settled <= at <= text.size
    invariant _rest.chars.remaining() == text[at..]
    invariant previous == text.get(at - 1)
    invariant line_number == line_number_at(text, at)
    invariant line_number == line_number_at(text, settled)
    invariant in_comment == is_in_comment(text, at)
    invariant (settled < at) == (previous == '\r')
    invariant every index in settled..at {
      text[index] == '\r' and line_goes_on(text, index) == line_goes_on(text, at - 1)
    }

    // Nothing has been missed, so whatever is found next is the first.
    invariant every index in 0..settled { not is_ruled_out(text, index) }

    prove char == text[at]
    if previous == '\r' and char is not '\r' | '\n' {
      prove is_first_ruled_out(text, settled)
      fail :bad_line(line_number, problem_with('\r'))
    }

    is_skipped = in_comment or (previous is none and char == byte_order_mark)
    if looks_like_line_end(char) or (is_invisible(char) and not is_skipped) {
      fail :bad_line(line_number, problem_with(char))
    }

    if char == '#' { in_comment = true }
    if char == '\n' {
      line_number += 1
      in_comment = false
    }

    previous = char
    spec at += 1
    spec settled = if char == '\r' { settled } else { at }
  }
}

fn looks_like_line_end(char: Char) -> Bool { char is '\u{b}' | '\u{85}' | '\u{2028}' | '\u{2029}' }

table is_invisible(char: Char) -> Bool {
  ' '..='~'                                 => false
  '\t' or '\n' or '\u{c}' or '\r'           => false
  '\u{0}'..='\u{1f}' or '\u{7f}'..='\u{9f}' => true   // Controls
  '\u{a0}' or '\u{1680}' or '\u{3000}'      => true   // Spaces
  '\u{200c}' or '\u{200d}'                  => false  // Some languages need these joiners.
  '\u{2000}'..='\u{200f}'                   => true   // More spaces, and marks of direction
  '\u{2028}'..='\u{202f}'                   => true
  '\u{205f}'..='\u{206f}'                   => true
  '\u{ad}' or '\u{feff}'                    => true  // The soft hyphen and the byte order mark
  else                                      => false
}

fn problem_with(char: Char) -> Text {
  "the invisible character U+{Int(char).hex(4).upper_ascii()} isn't allowed here"
}

// Says whether the character at this position isn't allowed there. The code above is proved against
// this, so the two mustn't share a list.
spec fn is_ruled_out(text: [Char], at: Int) -> Bool {
  char = text.get(at) else return false
  is_read = not is_in_comment(text, at)
  match Int(char) {
    0x09 | 0x0a | 0x0c => false
    0x0b | 0x85 | 0x2028 | 0x2029 => true
    0x0d => line_goes_on(text, at)
    0x00..=0x1f | 0x7f..=0xa0 | 0xad | 0x1680 | 0x2000..=0x200b => is_read
    0x200e | 0x200f | 0x2028..=0x202f | 0x205f..=0x206f | 0x3000 => is_read
    0xfeff => is_read and at > 0
    else => false
  }
}

spec fn is_in_comment(text: [Char], at: Int) -> Bool {
  previous = text.get(at - 1) else return false
  previous == '#' or (previous != '\n' and is_in_comment(text, at - 1))
}

// Says whether there's anything but CRs between this position and the next LF or the text's end.
spec fn line_goes_on(text: [Char], at: Int) -> Bool {
  decreases text.size - at

  next = text.get(at + 1) else return false
  if next == '\r' { line_goes_on(text, at + 1) } else { next != '\n' }
}

pub spec fn is_first_ruled_out(text: [Char], at: Int) -> Bool {
  is_ruled_out(text, at) and every earlier in 0..at { not is_ruled_out(text, earlier) }
}

spec fn line_number_at(text: [Char], at: Int) -> Int {
  1 + text.first_items(at).count(char => char == '\n')
}

// Says whether the refusal gives the line and the code of the character at this position.
pub spec fn points_to(refusal: Refusal, text: [Char], at: Int) -> Bool {
  char = text.get(at) else return false
  refusal is :bad_line(number, problem)
    and number == line_number_at(text, at)
    and problem == problem_with(char)
}
