// Why tables couldn't be compiled.

pub type Refusal =
  | bad_line(Int, Text)  // The line's number, from 1, and what's wrong with it.

pub Refusal is Shown {
  fn text(self) -> Text {
    match self {
      :bad_line(number, problem) => "line {number}: {problem}"
    }
  }
}
