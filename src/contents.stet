// Finds the pieces of an image.

part of image

// An image without its indexes. It can be made before the image has been checked.
data Contents {
  bytes: [u8],
  header: read Header,
  directory: Size,
  parts: read Parts,
  label_width: LabelWidth,
}

fn Contents.schedule_offset(self, entry: Int) -> u32 { @bytes.load_le32(@directory + 4 * entry) }

fn Contents.schedule(self, entry: Int) -> PackedSchedule {
  PackedSchedule { bytes: @bytes[@schedule_offset(entry)..], format: @header.format }
}

fn Contents.schedules_of(self, table_id: Int) -> (List<PackedSchedule>, List<Int>) {
  layout.schedules_of(@bytes, @header, @directory, table_id)
}

inline fn Contents.crown_offset(self, table_id: Int) -> u32 {
  @bytes.load_le32(@directory + @header.crown_entry(table_id))
}

inline fn Contents.tree_at(self, offset: Int) -> Tree {
  Tree.trusted(@bytes[offset..], @header.format)
}

inline fn Contents.labels_at(self, offset: Int) -> Labels {
  Labels { bytes: @bytes[offset..], width: @label_width }
}

fn Contents.has_recipe(self, odds: PackedOdds) -> Bool { @bytes[odds.tail] != 0 }

// The odds must have a recipe.
fn Contents.terms(self, odds: PackedOdds) -> Terms { Terms.trusted(@bytes[odds.tail..]) }

// Returns none if these odds have a tail instead.
fn Contents.recipe(self, odds: PackedOdds) -> Recipe? { Recipe.read(@bytes[odds.tail..], @parts) }

fn Contents.whole_tree(self, odds: PackedOdds) -> WholeTree {
  WholeTree.within(@tree_at(odds.tree), @bytes[odds.tail..])
    else panic("tails are checked when an image is opened")
}

// Returns an outcome's chance, as a numerator and a denominator that may not be in lowest terms.
fn Contents.fraction(self, odds: PackedOdds, outcome: Int) -> (Int, Int) {
  if @has_recipe(odds) { return @parts.fraction(@terms(odds), outcome) }
  (whole, labels) = (@whole_tree(odds), @labels_at(odds.labels))
  for position in 0..whole.top.size {
    if labels.outcome(position) == outcome { return (whole.ways(position), whole.total) }
  }

  (0, 1)
}
