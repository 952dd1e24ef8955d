test "pieces read back, without those that repeat the last" (added: List<List<u8>>) {
  var pieces = Pieces(), expected = copy added
  for piece in added {
    for _ in 0..2 {
      pieces.bytes.extend(piece)
      number = pieces.end_piece()
      expect pieces.piece(number) == piece
    }
  }

  expected.dedup()
  expect pieces.count() == expected.size
}

test "an index finds the first place of each piece, even if hashes collide" (added: List<u8>) {
  var index = PieceIndex()
  for place, piece in added {
    poor_hash = [u32(0), 1, u32.max_value()][piece % 3]
    found = index.find_or_add(poor_hash, u32(place), earlier => added[earlier] == piece)
    expect added.find(piece) == Int(found)
  }
}
