import codec

const header = Header { version: Version { generation: 0x0102, sequence: 3 }, history: 9 }
const layout = Layout { array_size: 2, first_seed: 4, second_seed: 5 }

fn sample_snapshot() -> List<u8> {
  encode_snapshot(header, Image { layout, width: 3, packed: [0x0e, 0x0f] })
}

// Returns the message with one byte replaced, and a checksum that's right for the result.
fn with_byte(message: [u8], at: Int, byte: u8) -> List<u8> {
  var bytes = copy message[..message.size - checksum_size]
  bytes[at] = byte
  seal(bytes)
}

test "a snapshot, worked by hand" {
  bytes = sample_snapshot()
  expect bytes[..21] == ['S', 2, 1, 0, 0, 0, 0, 0, 0, 3, 0, 0, 0, 0, 0, 0, 0, 9, 0, 0, 0]
  expect bytes[21..44] == [3, 2, 0, 0, 0, 4, 0, 0, 0, 0, 0, 0, 0, 5, 0, 0, 0, 0, 0, 0, 0, 14, 15]
  expect bytes[44..] == crc.crc32c(0, bytes[..44]).le_bytes()

  image = Image { layout, width: 3, packed: [0x0e, 0x0f] }
  expect decode(bytes) == Message { header, body: :snapshot(image) }
}

test "a rebuild differs from a snapshot only in its kind" {
  image = Image { layout, width: 3, packed: [0x0e, 0x0f] }
  bytes = encode_rebuild(header, image)
  expect bytes == with_byte(sample_snapshot(), 0, 'R')
  expect decode(bytes) == Message { header, body: :rebuild(image) }
}

test "an impossible image is refused, even with a good checksum" {
  bytes = sample_snapshot()
  expect decode(with_byte(bytes, 0, 'X')) is none
  for width in [0, 2, 5, 33] { expect decode(with_byte(bytes, 21, u8(width))) is none }
  for array_size in [0, 1, 3] { expect decode(with_byte(bytes, 22, u8(array_size))) is none }
  expect decode(with_byte(bytes, 25, 0x80)) is none
  for size in 0..44 { expect decode(seal(copy bytes[..size])) is none }
}

test "a group's patch, worked by hand" {
  bytes = encode_group(header, 6, [1, 0x0203])
  expect bytes[..21] == ['P', 2, 1, 0, 0, 0, 0, 0, 0, 3, 0, 0, 0, 0, 0, 0, 0, 9, 0, 0, 0]
  expect bytes[21..37] == [2, 0, 0, 0, 6, 0, 0, 0, 1, 0, 0, 0, 3, 2, 0, 0]
  expect bytes[37..] == crc.crc32c(0, bytes[..37]).le_bytes()

  :group(group) = decode(bytes)?.body else panic("it's a group")
  expect group.difference == 6 and group.size() == 2 and group.cell(1) == 0x0203
}

test "a group that doesn't match its count is refused, even with a good checksum" {
  bytes = encode_group(header, 6, [1, 2])
  for size in 0..=41 {
    expect (decode(seal(copy bytes[..size])) is not none) == (size == 37)
  }

  for count in [0, 1, 3] { expect decode(with_byte(bytes, 21, u8(count))) is none }

  // With 0x40 in its top byte, four times the count would wrap around to the right size.
  for at in 22..25 { expect decode(with_byte(bytes, at, 0x40)) is none }
}

// No two of these bytes are the same and none is zero, so a field that loses some of its bits
// shows.
test "every byte of every field is written, worked by hand" {
  version = Version { generation: 0x8887_8685_8483_8281, sequence: 0x9897_9695_9493_9291 }
  full = Header { version, history: 0xa4a3_a2a1 }
  patch = encode_group(full, 0xb4b3_b2b1, [0xc4c3_c2c1])
  expect codec.hex(patch[1..21]) == "8182838485868788" + "9192939495969798" + "a1a2a3a4"
  expect codec.hex(patch[21..33]) == "01000000" + "b1b2b3b4" + "c1c2c3c4"

  seeded = Layout {
    array_size: 1,
    first_seed: 0xd8d7_d6d5_d4d3_d2d1,
    second_seed: 0xe8e7_e6e5_e4e3_e2e1,
  }

  snapshot = encode_snapshot(full, Image { layout: seeded, width: 4, packed: [0xf1] })
  expect snapshot[1..21] == patch[1..21]
  expect codec.hex(snapshot[26..43]) == "d1d2d3d4d5d6d7d8" + "e1e2e3e4e5e6e7e8" + "f1"
}

test "a group's patch reads back" (sent: Header, difference: u32, numbers: List<Cell>) {
  bytes = encode_group(sent, difference, numbers)
  message = decode(bytes) else panic("it's undamaged")
  :group(group) = message.body else panic("it's a group")
  expect message.header == sent and group.difference == difference
  expect List.filled_by(group.size(), at => group.cell(at)) == numbers
}

test "a handover, worked by hand" {
  version = Version { generation: 0x8887_8685_8483_8281, sequence: 0x9897_9695_9493_9291 }
  bytes = encode_handover(0xb8b7_b6b5_b4b3_b2b1, Header { version, history: 0xa4a3_a2a1 })
  expect bytes[0] == 'H'
  expect codec.hex(bytes[1..21]) == "b1b2b3b4b5b6b7b8" + "0000000000000000" + "a1a2a3a4"
  expect codec.hex(bytes[21..37]) == "8182838485868788" + "9192939495969798"
  expect bytes[37..] == crc.crc32c(0, bytes[..37]).le_bytes()
  expect decode(bytes)?.body is some(:handover(start)) and start == version
}

test "a handover that doesn't begin a later generation is refused, even with a good checksum" {
  bytes = encode_handover(0x0103, header)
  expect decode(bytes) is not none
  expect decode(with_byte(bytes, 9, 1)) is none
  for low_byte in [1, 2] { expect decode(with_byte(bytes, 1, u8(low_byte))) is none }
}

fn sample_save() -> Save {
  Save {
    header,
    capacity: 0xa4a3_a2a1,
    seed_state: 0xb8b7_b6b5_b4b3_b2b1,
    meters: [0xc8c7_c6c5_c4c3_c2c1, 7],
    link_order: [0xd4d3_d2d1, 0],
    image: Image { layout, width: 3, packed: [0x0e, 0x0f] },
  }
}

test "a save, worked by hand" {
  bytes = encode_save(sample_save())
  expect bytes[0] == 'D' and bytes[1..21] == sample_snapshot()[1..21]
  expect codec.hex(bytes[21..37]) == "02000000" + "a1a2a3a4" + "b1b2b3b4b5b6b7b8"
  expect bytes[37..60] == sample_snapshot()[21..44]
  expect codec.hex(bytes[60..76]) == "c1c2c3c4c5c6c7c8" + "0700000000000000"
  expect codec.hex(bytes[76..84]) == "d1d2d3d4" + "00000000"
  expect bytes[84..] == crc.crc32c(0, bytes[..84]).le_bytes()
  expect decode_save(bytes) == sample_save()
}

test "a save isn't a message, and no other kind is a save" {
  bytes = encode_save(sample_save())
  expect decode(bytes) is none and decode_save(sample_snapshot()) is none
  for kind in "SRPHG".bytes { expect decode_save(with_byte(bytes, 0, kind)) is none }
}

test "a save that doesn't match its count is refused, even with a good checksum" {
  bytes = encode_save(sample_save())
  for size in 0..=88 {
    expect (decode_save(seal(copy bytes[..size])) is not none) == (size == 84)
  }

  for count in [0, 1, 3] { expect decode_save(with_byte(bytes, 21, u8(count))) is none }

  // With 0x40 in its top byte, twelve times the count would wrap around to the right size.
  for at in 22..25 { expect decode_save(with_byte(bytes, at, 0x40)) is none }
}
