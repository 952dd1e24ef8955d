// Many short strings of bytes, and a way to find those that have been seen before.

import crc

// To add a piece, append it to `bytes` and call `end_piece`.
pub type Pieces { pub bytes: List<u8> = [], bounds: List<Size> = [0] }

pub fn Pieces.new() -> Pieces { Pieces {} }

pub fn Pieces.count(self) -> Int { @bounds.size - 1 }

pub fn Pieces.piece(self, number: Int) -> [u8] { @bytes[@bounds[number]..@bounds[number + 1]] }

// Says whether each piece has been ended.
pub spec fn Pieces.is_tidy(self) -> Bool {
  @bounds.last() == @bytes.size and every bound in @bounds { bound <= @bytes.size }
}

pub spec fn Pieces.has_piece(self, number: Int, piece: [u8]) -> Bool {
  0 <= number < @bounds.size - 1
    and @bounds[number] + piece.size == @bounds[number + 1]
    and appears_at(@bytes, piece, @bounds[number])
}

pub spec fn Pieces.extends(self, earlier: Pieces) -> Bool {
  earlier.bytes.is_prefix_of(@bytes) and earlier.bounds.is_prefix_of(@bounds)
}

// Returns the piece's number. One that's the same as the last is dropped, and gets that one's.
pub fn Pieces.end_piece(edit self) -> u32 {
  start = @bounds[@count()]
  if @count() > 0 and @piece(@count() - 1) == @bytes[start..] {
    @bytes.truncate(start)
  } else {
    @bounds.push(@bytes.size)
  }

  u32(@count() - 1)
}

pub fn Pieces.largest_size(self) -> Int {
  var largest = 0
  for number in 0..@count() { largest = max(largest, @piece(number).size) }
  largest
}

pub fn Pieces.hashes(self) -> List<u32> { List.filled_by(@count(), number => hash(@piece(number))) }

// Multiplying spreads out the checksums of pieces that are nearly alike.
pub fn hash(piece: [u8]) -> u32 { crc.crc32c(0, piece) *% 0x9e37_79b1 }

// A hash table that holds where pieces are, and not their bytes. A slot has a hash in its high half
// and a place in its low half. The hash is made odd, so that only an empty slot is 0.
pub type PieceIndex { slots: List<u64> = [], count: Size = 0 }

pub fn PieceIndex.new() -> PieceIndex { PieceIndex {} }

pub fn PieceIndex.reserve(edit self, more: Size) {
  if 5 * (@count + more) < 4 * @slots.size { return }
  size = max(4 * (@count + more) / 3 + 1, 2 * @slots.size)
  for slot in replace(edit @slots, List.filled(size, u64(0))) {
    if slot != 0 { @slots[@search(u32(slot >> 32), _ => false)] = slot }
  }
}

// Has the processor fetch the slots for all these hashes at once.
pub fn PieceIndex.prefetch(self, hashes: [u32]) {
  for piece_hash in hashes { @slots.prefetch(@home(piece_hash | 1)) }
}

// Returns the place of an earlier piece that `is_same` accepts, or else adds and returns `place`.
pub fn PieceIndex.find_or_add<E>(
  edit self,
  piece_hash: u32,
  place: u32,
  is_same: fn(u32) -> Bool fails E,
) -> u32 fails E {
  @reserve(1)
  at = @search(piece_hash | 1, is_same)
  if @slots[at] != 0 { return u32.wrap(@slots[at]) }
  @slots[at] = (u64(piece_hash | 1) << 32) | place
  @count += 1
  place
}

fn PieceIndex.home(self, tag: u32) -> Int { Int((u64(tag) << 32).mul_high(u64(@slots.size))) }

// Returns the slot that matches, or else an empty one.
fn PieceIndex.search<E>(self, tag: u32, is_same: fn(u32) -> Bool fails E) -> Int fails E {
  var at = @home(tag)
  for _ in 0..@slots.size {
    slot = @slots[at]
    if slot == 0 or (slot >> 32 == tag and is_same(u32.wrap(slot))) { return at }
    at = if at + 1 == @slots.size { 0 } else { at + 1 }
  }

  panic("an index is never full")
}
