// The two arrays of cells, and the hash functions that choose a meter's cell in each. This is all
// that a relay needs for a lookup.

must not panic

import splitmix

pub type Meter = u64
pub type Collector = u32

// Cells are numbered through the first array and on into the second.
pub type Cell = u32

// The bits in a cell, which are also the bits in a collector's number.
pub type Width = Int where 1 <= it <= 32

// The cells in one array. The limit lets a Cell number those of both.
pub type ArraySize = Int where 1 <= it < 1 << 31

// With these spare bytes at the end, even the last cell can be read with a single 64-bit load.
const padding = 7

const batch_size = 64

// Decides which two cells belong to each meter.
pub data Layout { array_size: ArraySize, first_seed: u64, second_seed: u64 }

pub fn Layout.cell_count(self) -> Size { 2 * @array_size }

// Returns the meter's cell in the first array, and its cell in the second.
pub inline fn Layout.cells_of(self, meter: Meter) -> (Cell, Cell) {
  claim result.0 < @array_size <= result.1 < @cell_count()

  first = position(meter, @first_seed, @array_size)
  second = position(meter, @second_seed, @array_size)
  (u32(first), u32(@array_size + second))
}

// Scales the hash by a multiplication, so an array can be any size and a lookup needs no division.
inline fn position(meter: Meter, seed: u64, array_size: ArraySize) -> Int {
  claim 0 <= result < array_size

  Int(splitmix.mix(meter ^ seed).mul_high(u64(array_size)))
}

// Both arrays, packed end to end with the lowest bit first.
pub type Cells { pub readonly layout: Layout, pub readonly width: Width, bytes: List<u8> }
  where bytes.size == packed_size(layout, width) + padding

pub fn packed_size(layout: Layout, width: Width) -> Size { (layout.cell_count() * width + 7) / 8 }

pub fn fits(value: u32, width: Width) -> Bool { u64(value) >> width == 0 }

// Packs the values that value_at gives for each cell in turn.
pub inline fn Cells.filled_by(layout: Layout, width: Width, value_at: fn(Int) -> u32) -> Cells {
  var bytes = List<u8>(), pending = u64(0), pending_bits = 0
  size = packed_size(layout, width) + padding
  bytes.reserve_exact(size)
  for cell in 0..layout.cell_count() {
    invariant 0 <= pending_bits < 32 and 8 * bytes.size + pending_bits == cell * width

    pending |= u64(value_at(cell)) << pending_bits
    pending_bits += width
    if pending_bits >= 32 {
      bytes.put_le32(u32.wrap(pending))
      pending >>= 32
      pending_bits -= 32
    }
  }

  bytes.put_le32(u32.wrap(pending))
  bytes.grow_to(size, 0)
  Cells { layout, width, bytes }
}

// Both arrays as they are in a message.
pub data Image { layout: Layout, width: Width, packed: [u8] }
  where packed.size == packed_size(layout, width)

pub fn Cells.of(image: Image) -> Cells {
  var bytes = List<u8>()
  bytes.reserve_exact(image.packed.size + padding)
  bytes.extend(image.packed)
  bytes.grow_by(padding, 0)
  Cells { layout: image.layout, width: image.width, bytes }
}

// Replaces both arrays. The old ones are freed first, since a relay may not have room for both.
pub fn Cells.load(edit self, image: Image) {
  smallest = Layout { ..image.layout, array_size: 1 }
  self = Cells.of(Image { layout: smallest, width: 1, packed: [0] })
  self = Cells.of(image)
}

pub fn Cells.image(self) -> Image {
  Image { layout: @layout, width: @width, packed: @bytes[..@bytes.size - padding] }
}

pub inline fn Cells.lookup(self, meter: Meter) -> Collector {
  (first, second) = @layout.cells_of(meter)
  @get(first) ^ @get(second)
}

pub fn Cells.lookup_all(self, meters: [Meter], edit collectors: [Collector]) {
  require collectors.size == meters.size

  for start in 0..meters.size by batch_size {
    end = min(start + batch_size, meters.size)
    @lookup_batch(meters[start..end], edit collectors[start..end])
  }
}

// Asks for all of the cells' memory before it reads any, so that the cache misses overlap.
fn Cells.lookup_batch(self, meters: [Meter], edit collectors: [Collector]) {
  require collectors.size == meters.size, meters.size <= batch_size

  var firsts = [u32(0); batch_size], seconds = [u32(0); batch_size]
  for at, meter in meters {
    (first, second) = @layout.cells_of(meter)
    @bytes.prefetch(Int(first) * @width / 8)
    @bytes.prefetch(Int(second) * @width / 8)
    firsts[at] = first
    seconds[at] = second
  }

  for at in 0..meters.size { collectors[at] = @get(firsts[at]) ^ @get(seconds[at]) }
}

pub inline fn Cells.get(self, cell: Cell) -> u32 {
  require cell < @layout.cell_count()

  bit = Int(cell) * @width
  u32.wrap((@bytes.load_le64(bit / 8) >> (bit % 8)) & ((u64(1) << @width) - 1))
}

// XORs the difference into one cell.
pub fn Cells.flip(edit self, cell: Cell, difference: u32) {
  require cell < @layout.cell_count(), fits(difference, @width)

  bit = Int(cell) * @width
  @bytes.store_le64(bit / 8, @bytes.load_le64(bit / 8) ^ (u64(difference) << (bit % 8)))
}
