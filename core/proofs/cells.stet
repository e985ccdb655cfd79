// Lemmas that connect the words which Cells loads and stores with the cells' values. They go
// through single bits, since a word can cover parts of several cells.

part of cells

spec fn is_set(bytes: [u8], bit: Int) -> Bool { bit_at(bytes, bit) == 1 }

proof fn load_gives_cell(bytes: [u8], width: Width, cell: Int) {
  require 0 <= cell, cell * width / 8 + 8 <= bytes.size
  claim unpacked(bytes, width, cell)
    == u32.wrap((bytes.load_le64(cell * width / 8) >> (cell * width % 8)) & ((u64(1) << width) - 1))

  bit = cell * width
  low_bits.load_matches(bytes, bit / 8)
  low_bits.number_is_in_word(bytes, 8 * (bit / 8), bit % 8, width)
}

proof fn cell_has_bits(bytes: [u8], width: Width, cell: Int) {
  claim every k in 0..32 {
    has_bit32(unpacked(bytes, width, cell), k) == (k < width and is_set(bytes, cell * width + k))
  }

  low_bits.number_is_in_word(bytes, cell * width, 0, width)
  low_bits.word_at_matches(bytes, cell * width)
}

spec fn has_flipped_bits(before: [u8], after: [u8], start: Int, difference: u32) -> Bool {
  every bit in 0..8 * before.size {
    is_set(after, bit) == (is_set(before, bit) != has_bit32(difference, bit - start))
  }
}

proof fn store_flips_bits(before: [u8], after: [u8], start: Int, difference: u32) {
  require 0 <= start, start / 8 + 8 <= before.size, after.size == before.size
  require has_le64(
    after,
    start / 8,
    before.load_le64(start / 8) ^ (u64(difference) <<% (start % 8)),
  )
  require every i in 0..before.size { start / 8 <= i < start / 8 + 8 or after[i] == before[i] }
  claim has_flipped_bits(before, after, start, difference)

  at = start / 8
  word = before.load_le64(at)
  low_bits.load_matches(before, at)
  low_bits.stored_word_matches(word ^ (u64(difference) <<% (start % 8)), after, at)
}

proof fn flipped_bits_flip_cell(
  before: [u8],
  after: [u8],
  width: Width,
  cell: Int,
  difference: u32,
  other: Int,
) {
  require 0 <= other, (other + 1) * width <= 8 * before.size, fits(difference, width)
  require has_flipped_bits(before, after, cell * width, difference)
  claim unpacked(after, width, other)
    == unpacked(before, width, other) ^ (if other == cell { difference } else { 0 })

  cell_has_bits(before, width, other)
  cell_has_bits(after, width, other)
  prove other == cell
    or other * width + width <= cell * width
    or cell * width + width <= other * width
}

// While cells are being packed, their bits are in some bytes and then in a pending word.
spec fn is_set_so_far(bytes: [u8], pending: u64, bit: Int) -> Bool {
  if bit < 8 * bytes.size { is_set(bytes, bit) } else { has_bit(pending, bit - 8 * bytes.size) }
}

spec fn is_written(bytes: [u8], pending: u64, width: Width, cell: Int, value: u32) -> Bool {
  opaque

  every k in 0..width {
    is_set_so_far(bytes, pending, cell * width + k) == has_bit32(value, k)
  }
}

proof fn append_writes_cell(
  bytes: [u8],
  pending: u64,
  count: Int,
  width: Width,
  cell: Int,
  value: u32,
) {
  spec after = pending | (u64(value) <<% count)

  require 0 <= count < 32,
    pending >> count == 0,
    fits(value, width),
    8 * bytes.size + count == cell * width

  claim after >> (count + width) == 0 by bits
  claim is_written(bytes, after, width, cell, value)
  claim every done in 0..cell {
    every earlier: u32 {
      if is_written(bytes, pending, width, done, earlier) {
        is_written(bytes, after, width, done, earlier)
      }
    }
  }

  prove every k in 0..64 {
    has_bit(after, k) == if k < count { has_bit(pending, k) } else { has_bit32(value, k - count) }
  }
}

proof fn flush_keeps_bit(bytes: [u8], pending: u64, flushed: [u8], bit: Int) {
  require flushed
    == bytes
      + [u8.wrap(pending), u8.wrap(pending >> 8), u8.wrap(pending >> 16), u8.wrap(pending >> 24)]
  claim is_set_so_far(flushed, pending >> 32, bit) == is_set_so_far(bytes, pending, bit)

  k = bit - 8 * bytes.size
  if 0 <= k < 32 { byte_has_bit(pending, k) }
}

proof fn byte_has_bit(word: u64, k: Int) {
  require 0 <= k < 64
  claim (Int(u8.wrap(word >> (8 * (k / 8))) >> (k % 8)) % 2 == 1) == has_bit(word, k) by bits
}

proof fn flush_keeps_cells(bytes: [u8], pending: u64, flushed: [u8], width: Width) {
  require flushed
    == bytes
      + [u8.wrap(pending), u8.wrap(pending >> 8), u8.wrap(pending >> 16), u8.wrap(pending >> 24)]
  claim every cell: Size {
    every value: u32 {
      if is_written(bytes, pending, width, cell, value) {
        is_written(flushed, pending >> 32, width, cell, value)
      }
    }
  }

  prove every bit in 0..1 << 64 {
    is_set_so_far(flushed, pending >> 32, bit) == is_set_so_far(bytes, pending, bit)
  } by {
    flush_keeps_bit(bytes, pending, flushed, bit)
  }
}

proof fn written_cell_reads_back(
  bytes: [u8],
  pending: u64,
  padded: [u8],
  width: Width,
  cell: Int,
  value: u32,
) {
  require 0 <= cell, (cell + 1) * width <= 8 * bytes.size, bytes.is_prefix_of(padded)
  require is_written(bytes, pending, width, cell, value), fits(value, width)
  claim unpacked(padded, width, cell) == value

  cell_has_bits(padded, width, cell)
  unfold is_written(bytes, pending, width, cell, value)
}

proof fn high_bits_are_zeros(bytes: [u8], used: Int) {
  require bytes.size > 0, 0 <= used <= 8
  claim (Int(bytes[bytes.size - 1]) >> used == 0)
    == every bit in 8 * (bytes.size - 1) + used..8 * bytes.size { not is_set(bytes, bit) }

  last = bytes[bytes.size - 1]
  start = 8 * (bytes.size - 1)
  prove every k in 0..8 { is_set(bytes, start + k) == (Int(last >> k) % 2 == 1) }
}
