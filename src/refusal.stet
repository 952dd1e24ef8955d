// Why tables couldn't be compiled.

pub data Place { table_name: Text, region: Text, level: Int }

pub type Refusal =
  // The line's number, from 1, and what's wrong with it.
  | bad_line(Int, Text)
  // Each of these tables includes the next, and the last includes the first.
  | includes_itself(List<Text>)
  // The chances here have no common denominator below 2^63, though those of its nested tables do.
  | fractions_too_large(Place)
  // An image's offsets have 32 bits.
  | image_too_large

pub Refusal is Shown {
  fn text(self) -> Text {
    match self {
      :bad_line(number, problem) => "line {number}: {problem}"
      :includes_itself(names) => {
        "a table includes itself: {(names + names.first_items(1)).join(" -> ")}"
      }
      :fractions_too_large(place) => {
        "the fractions of table '{place.table_name}' grow too large in {place.region} at level "
          + "{place.level}: their common denominator has to be below 2^63"
      }
      :image_too_large => "the image would be larger than 4 GiB"
    }
  }
}
