import random

fn layout_of(array_size: ArraySize) -> Layout {
  Layout { array_size, first_seed: 1, second_seed: 2 }
}

// Packs the values one bit at a time.
fn plainly_packed(values: [u32], width: Width) -> List<u8> {
  var bytes = List.filled((values.size * width + 7) / 8, u8(0))
  for bit in 0..values.size * width {
    if (values[bit / width] >> (bit % width)) & 1 == 1 { bytes[bit / 8] |= u8(1) << (bit % 8) }
  }

  bytes
}

test "the packing, worked by hand" {
  values: [u32; 4] = [6, 1, 4, 7]
  cells = Cells.filled_by(layout_of(2), 3, cell => values[cell])
  expect cells.image().packed == [0b00_001_110, 0b111_1]
}

test "packed cells agree with a plain list, at every width" {
  var rng = random.new(1)
  for width in 1..=32 {
    for array_size in [1, 2, 3, 4, 16, 17] {
      var values = List.filled_by(2 * array_size, _ => u32(rng.below(1 << width)))
      var cells = Cells.filled_by(layout_of(array_size), width, cell => values[cell])
      for cell in 0..values.size {
        expect cells.get(u32(cell)) == values[cell]
        difference = u32(rng.below(1 << width))
        cells.flip(u32(cell), difference)
        values[cell] ^= difference
        expect cells.image().packed == plainly_packed(values, width)
      }
    }
  }
}

// Relays in the field have these hash functions built in, so they can never change. The answers
// come from the first two outputs of the reference SplitMix64 for the seed 0, which begin with
// 0xe220a839 and 0x6e789e6a.
test "a meter's cells, worked by hand" {
  layout = Layout {
    array_size: 1 << 16,
    first_seed: 0x9e37_79b9_7f4a_7c15 ^ 5,
    second_seed: 0x3c6e_f372_fe94_f82a ^ 5,
  }

  expect layout.cells_of(5) == (0xe220, 0x1_6e78)
}

test "a lookup is the XOR of the meter's two cells" (meter: Meter) {
  cells = Cells.filled_by(layout_of(100), 8, cell => u32(cell))
  (first, second) = cells.layout.cells_of(meter)
  expect cells.lookup(meter) == first ^ second
}

test "a batch of lookups agrees with one at a time" {
  var rng = random.new(2)
  cells = Cells.filled_by(layout_of(100), 13, _ => u32(rng.below(1 << 13)))
  meters = List.filled_by(each(0, 1, 63, 64, 65, 128, 200), _ => rng.next())
  var collectors = List.filled(meters.size, u32(0))
  cells.lookup_all(meters, edit collectors)
  expect collectors == meters.map(meter => cells.lookup(meter))
}

test "only the bits after the last cell have to be zeros" {
  layout = Layout { array_size: 1, first_seed: 0, second_seed: 0 }
  expect Image { layout, width: 5, packed: [0xff, 0x03] }.ends_in_zeros()
  expect Image { layout, width: 4, packed: [0xff] }.ends_in_zeros()
  for bit in 2..8 {
    expect not Image { layout, width: 5, packed: [0, u8(1) << bit] }.ends_in_zeros()
  }
}
