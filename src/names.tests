fn index_of(names: Set<Text>) -> NameIndex<Int> {
  NameIndex(names, -1, List.filled_by(names.size, position => position))
}

test "an index finds what its set does" (names: Set<Text>, others: List<Text>) {
  index = index_of(names)
  for name in names.keys() + others { expect index.find(name, names) == names.position(name) }
}

test "every byte of a short name is in its words" {
  size = each(1..=max_size)
  name = List.filled(size, u8('a'))
  for at in 0..size {
    var other = copy name
    other[at] = 'b'
    expect Words(other) != Words(name)
  }
}

test "names that are nearly alike all get slots" {
  var names = Set<Text>()
  for size in 0..=max_size { names.add("a".repeat(size)) }
  for number in 0..3000 { names.add("monster{number}") }
  index = index_of(names)
  for position, name in names.keys() { expect index.find(name, Set()) == position }
}

test "names that are too long to hash are still found" {
  names = Set<Text>.of(["a name that is too long", "a name that is also too long", "aaaa", "aaaaa"])
  index = index_of(names)
  for position, name in names.keys() { expect index.find(name, names) == position }
}

test "a list has its set's names, whether or not they're ASCII" (names: Set<Text>) {
  for chosen in [names.filter(name => name.is_ascii()), copy names] {
    list = NameList(chosen)
    for position, name in chosen.keys() { expect list.name(position, chosen) == name }
  }
}
