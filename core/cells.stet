// The two arrays of cells, and the hash functions that choose a meter's cell in each. This is all
// that a relay needs for a lookup.

must not panic

part proofs/cells

import splitmix
import cursor/low_bits { bit_at, number_at }

pub type Meter = u64
pub type Collector = u32

// Cells are numbered through the first array and on into the second.
pub type Cell = u32

// The bits in a cell, which are also the bits in a collector's number.
pub type Width = Int where 1 <= it <= 32

// The cells in one array. The limit lets a Cell number those of both.
pub type ArraySize = Int where 1 <= it < 1 << 31

// With these spare bytes at the end, even the last cell can be read with a single 64-bit load.
const padding = 7

const batch_size = 64

// Decides which two cells belong to each meter.
pub data Layout { array_size: ArraySize, first_seed: u64, second_seed: u64 }

pub fn Layout.cell_count(self) -> Size { 2 * @array_size }

// The meter's cell in the first array if the side is 0, and otherwise its cell in the second. No
// proof depends on how the hash works, so they use this in place of cells_of.
pub spec fn Layout.end(self, meter: Meter, side: Int) -> Cell {
  opaque

  claim result < 2 * @array_size and (result < @array_size) == (side == 0)

  if side == 0 {
    u32(position(meter, @first_seed, @array_size))
  } else {
    u32(@array_size + position(meter, @second_seed, @array_size))
  }
}

// Returns the meter's cell in the first array, and its cell in the second.
pub inline fn Layout.cells_of(self, meter: Meter) -> (Cell, Cell) {
  claim result.0 < @array_size <= result.1 < @cell_count()
  claim result.0 == @end(meter, 0) and result.1 == @end(meter, 1)

  first = position(meter, @first_seed, @array_size)
  second = position(meter, @second_seed, @array_size)
  (u32(first), u32(@array_size + second))
}

// Scales the hash by a multiplication, so an array can be any size and a lookup needs no division.
inline fn position(meter: Meter, seed: u64, array_size: ArraySize) -> Int {
  claim 0 <= result < array_size

  Int(splitmix.mix(meter ^ seed).mul_high(u64(array_size)))
}

// Both arrays, packed end to end with the lowest bit first.
pub type Cells { pub readonly layout: Layout, pub readonly width: Width, bytes: List<u8> }
  where bytes.size == packed_size(layout, width) + padding

pub fn packed_size(layout: Layout, width: Width) -> Size { (layout.cell_count() * width + 7) / 8 }

// The value of a cell in some packed bytes.
spec fn unpacked(bytes: [u8], width: Width, cell: Int) -> u32 {
  opaque

  u32.wrap(number_at(bytes, cell * width, width))
}

spec fn all_unpacked(bytes: [u8], width: Width, count: Size) -> [u32] {
  opaque

  claim result.size == count
  claim every cell in 0..count { result[cell] == unpacked(bytes, width, cell) }

  range_list(0, count).map(cell => unpacked(bytes, width, cell))
}

// What the arrays hold, as a plain list. The claims on Cells say that it acts like this.
pub spec data Contents { layout: Layout, width: Width, values: List<u32> }

pub spec fn Cells.contents(self) -> Contents {
  Contents {
    layout: @layout,
    width: @width,
    values: all_unpacked(@bytes, @width, @layout.cell_count()),
  }
}

pub spec fn Image.contents(self) -> Contents {
  Contents {
    layout: @layout,
    width: @width,
    values: all_unpacked(@packed, @width, @layout.cell_count()),
  }
}

pub spec fn Contents.value(self, cell: Int) -> u32 { @values.get(cell) else 0 }

pub spec fn Contents.lookup(self, meter: Meter) -> Collector {
  @value(@layout.end(meter, 0)) ^ @value(@layout.end(meter, 1))
}

pub spec fn Contents.with_flip(self, cell: Cell, difference: u32) -> Contents {
  if cell >= @values.size { return self }
  Contents { ..self, values: @values.with_item_at(cell, @values[cell] ^ difference) }
}

pub fn fits(value: u32, width: Width) -> Bool {
  claim result == (value < 1 << width)

  u64(value) >> width == 0
}

pub proof fn xor_fits(a: u32, b: u32, width: Width) {
  claim if fits(a, width) and fits(b, width) { fits(a ^ b, width) } by bits
}

// Packs the values that value_at gives for each cell in turn.
pub inline fn Cells.filled_by(layout: Layout, width: Width, value_at: fn(Int) -> u32) -> Cells {
  spec all_fit = every cell in 0..layout.cell_count() { fits(value_at(cell), width) }

  claim result.layout == layout and result.width == width
  claim if all_fit { result.is_clean() }
  claim if all_fit {
    every cell in 0..layout.cell_count() { result.contents().value(cell) == value_at(cell) }
  }

  var bytes = List<u8>(), pending = u64(0), pending_bits = 0
  size = packed_size(layout, width) + padding
  bytes.reserve_exact(size)
  for cell in 0..layout.cell_count() {
    invariant 0 <= pending_bits < 32 and 8 * bytes.size + pending_bits == cell * width
    invariant if all_fit { pending >> pending_bits == 0 }
    invariant if all_fit {
      every done in 0..cell { is_written(bytes, pending, width, done, value_at(done)) }
    }

    spec before = pending
    pending |= u64(value_at(cell)) << pending_bits
    prove if all_fit {
      pending >> (pending_bits + width) == 0
        and every done in 0..cell + 1 { is_written(bytes, pending, width, done, value_at(done)) }
    } by {
      append_writes_cell(bytes, before, pending_bits, width, cell, value_at(cell))
    }

    pending_bits += width
    if pending_bits >= 32 {
      spec unflushed = bytes
      bytes.put_le32(u32.wrap(pending))
      proof flush_keeps_cells(unflushed, pending, bytes, width)
      pending >>= 32
      pending_bits -= 32
    }
  }

  spec unflushed = bytes
  bytes.put_le32(u32.wrap(pending))
  proof flush_keeps_cells(unflushed, pending, bytes, width)
  spec flushed = bytes
  bytes.grow_to(size, 0)
  prove if all_fit {
    every cell in 0..layout.cell_count() { unpacked(bytes, width, cell) == value_at(cell) }
  } by {
    prove every cell in 0..layout.cell_count() {
      unpacked(bytes, width, cell) == value_at(cell)
    } by {
      prove (cell + 1) * width <= layout.cell_count() * width
      written_cell_reads_back(flushed, pending >> 32, bytes, width, cell, value_at(cell))
    }
  }

  Cells { layout, width, bytes }
}

// Both arrays as they are in a message.
pub data Image { layout: Layout, width: Width, packed: [u8] }
  where packed.size == packed_size(layout, width)

// The bits that fill out the last byte are all zeros.
pub spec fn Cells.is_clean(self) -> Bool { are_zeros_after_cells(@bytes, @layout, @width) }

pub spec fn Image.is_clean(self) -> Bool { are_zeros_after_cells(@packed, @layout, @width) }

spec fn are_zeros_after_cells(bytes: [u8], layout: Layout, width: Width) -> Bool {
  opaque

  every bit in layout.cell_count() * width..8 * packed_size(layout, width) {
    not is_set(bytes, bit)
  }
}

pub fn Image.ends_in_zeros(self) -> Bool {
  claim result == @is_clean()

  used = @layout.cell_count() * @width - 8 * (@packed.size - 1)
  proof high_bits_are_zeros(@packed, used)
  Int(@packed[@packed.size - 1]) >> used == 0
}

pub fn Cells.of(image: Image) -> Cells {
  claim result.contents() == image.contents()
  claim if image.is_clean() { result.is_clean() }

  var bytes = List<u8>()
  bytes.reserve_exact(image.packed.size + padding)
  bytes.extend(image.packed)
  bytes.grow_by(padding, 0)
  Cells { layout: image.layout, width: image.width, bytes }
}

// Replaces both arrays. The old ones are freed first, since a relay may not have room for both.
pub fn Cells.load(edit self, image: Image) {
  claim @contents() == image.contents()

  smallest = Layout { ..image.layout, array_size: 1 }
  self = Cells.of(Image { layout: smallest, width: 1, packed: [0] })
  self = Cells.of(image)
}

pub fn Cells.image(self) -> Image {
  claim result.contents() == @contents()
  claim if @is_clean() { result.is_clean() }

  Image { layout: @layout, width: @width, packed: @bytes[..@bytes.size - padding] }
}

pub inline fn Cells.lookup(self, meter: Meter) -> Collector {
  claim result == @contents().lookup(meter)
  claim fits(result, @width)

  (first, second) = @layout.cells_of(meter)
  @get(first) ^ @get(second)
}

pub fn Cells.lookup_all(self, meters: [Meter], edit collectors: [Collector]) {
  require collectors.size == meters.size
  claim every at, meter in meters { collectors[at] == @contents().lookup(meter) }

  for start in 0..meters.size by batch_size {
    end = min(start + batch_size, meters.size)
    @lookup_batch(meters[start..end], edit collectors[start..end])
  }
}

// Asks for all of the cells' memory before it reads any, so that the cache misses overlap.
fn Cells.lookup_batch(self, meters: [Meter], edit collectors: [Collector]) {
  require collectors.size == meters.size, meters.size <= batch_size
  claim every at, meter in meters { collectors[at] == @contents().lookup(meter) }

  var firsts = [u32(0); batch_size], seconds = [u32(0); batch_size]
  for at, meter in meters {
    (first, second) = @layout.cells_of(meter)
    @bytes.prefetch(Int(first) * @width / 8)
    @bytes.prefetch(Int(second) * @width / 8)
    firsts[at] = first
    seconds[at] = second
  }

  for at in 0..meters.size { collectors[at] = @get(firsts[at]) ^ @get(seconds[at]) }
}

pub inline fn Cells.get(self, cell: Cell) -> u32 {
  require cell < @layout.cell_count()
  claim result == @contents().value(cell)

  bit = Int(cell) * @width
  proof load_gives_cell(@bytes, @width, cell)
  u32.wrap((@bytes.load_le64(bit / 8) >> (bit % 8)) & ((u64(1) << @width) - 1))
}

// XORs the difference into one cell.
pub fn Cells.flip(edit self, cell: Cell, difference: u32) {
  require cell < @layout.cell_count(), fits(difference, @width)
  claim @contents() == (old self).contents().with_flip(cell, difference)
  claim if (old self).is_clean() { @is_clean() }

  bit = Int(cell) * @width
  @bytes.store_le64(bit / 8, @bytes.load_le64(bit / 8) ^ (u64(difference) << (bit % 8)))
  proof store_flips_bits(old @bytes, @bytes, bit, difference)
  prove every other in 0..@layout.cell_count() {
    unpacked(@bytes, @width, other)
      == unpacked(old @bytes, @width, other) ^ (if other == cell { difference } else { 0 })
  } by {
    flipped_bits_flip_cell(old @bytes, @bytes, @width, cell, difference, other)
  }
}
