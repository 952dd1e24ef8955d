// Characters that a builder can't see, but that would change what a table means.

import ./refusal { Refusal }

// Says whether the character at this position isn't allowed there.
spec fn is_ruled_out(text: [Char], at: Int) -> Bool {
  char = text.get(at) else return false
  is_read = not is_in_comment(text, at)
  match Int(char) {
    0x09 | 0x0a | 0x0c => false
    0x0b | 0x85 | 0x2028 | 0x2029 => true
    0x0d => line_goes_on(text, at)
    0x00..=0x1f | 0x7f..=0xa0 | 0xad | 0x1680 | 0x2000..=0x200b => is_read
    0x200e | 0x200f | 0x2028..=0x202f | 0x205f..=0x206f | 0x3000 => is_read
    0xfeff => is_read and at > 0
    else => false
  }
}

spec fn is_in_comment(text: [Char], at: Int) -> Bool {
  previous = text.get(at - 1) else return false
  previous == '#' or (previous != '\n' and is_in_comment(text, at - 1))
}

// Says whether there's anything but CRs between this position and the next LF or the text's end.
spec fn line_goes_on(text: [Char], at: Int) -> Bool {
  decreases text.size - at

  next = text.get(at + 1) else return false
  if next == '\r' { line_goes_on(text, at + 1) } else { next != '\n' }
}

pub spec fn is_first_ruled_out(text: [Char], at: Int) -> Bool {
  is_ruled_out(text, at) and every earlier in 0..at { not is_ruled_out(text, earlier) }
}

spec fn line_number_at(text: [Char], at: Int) -> Int {
  1 + text.first_items(at).count(char => char == '\n')
}

// Says whether the refusal gives the line and the code of the character at this position.
pub spec fn points_to(refusal: Refusal, text: [Char], at: Int) -> Bool {
  char = text.get(at) else return false
  refusal is :bad_line(number, problem)
    and number == line_number_at(text, at)
    and problem == problem_with(char)
}

fn problem_with(char: Char) -> Text {
  "the invisible character U+{Int(char).hex(4).upper_ascii()} isn't allowed here"
}
