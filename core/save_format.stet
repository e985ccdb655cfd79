// The bytes of a directory's save. It begins and ends as a message does, with the kind 'D', which
// no relay reads. Its body is:
//
//   4 bytes       how many meters there are
//   4 bytes       how many there's room for
//   8 bytes       the state that the next seeds are drawn from
//   an image      of both arrays, as in a snapshot
//   8 bytes each  the meters, in the order of their edges
//   4 bytes each  the edges' ids, in the order to link them in
//
// So its first 42 bytes fix its size. It has no collectors, since the arrays give those.

part of wire

const save_header_size = 16

pub data Save {
  header: Header,
  capacity: u32,
  seed_state: u64,
  meters: List<Meter>,
  link_order: List<u32>,
  image: Image,
}

pub fn encode_save(save: Save) -> List<u8> {
  proved require save.link_order.size == save.meters.size, save.meters.size <= u32.max_value()
  claim decode_save(result) == save
  claim decode(result) is none
  claim result.size == 62 + 12 * save.meters.size + save.image.packed.size

  image_size = image_header_size + save.image.packed.size
  var bytes = begin('D', save.header, save_header_size + 12 * save.meters.size + image_size)
  bytes.put_le32(u32(save.meters.size))
  bytes.put_le32(save.capacity)
  bytes.put_le64(save.seed_state)
  put_image(edit bytes, save.image)
  spec meters_start = bytes.size
  bytes.put_le64s(save.meters, meter => meter)
  spec order_start = bytes.size
  bytes.put_le32s(save.link_order, id => id)
  prove has_header(bytes, 'D', save.header)
  prove bytes.load_le32(21) == save.meters.size and bytes.load_le32(25) == save.capacity
  prove bytes.load_le64(29) == save.seed_state
  prove decode_image(bytes[37..meters_start]) == save.image
  prove every at, meter in save.meters { bytes.load_le64(meters_start + 8 * at) == meter }
  prove every at, id in save.link_order { bytes.load_le32(order_start + 4 * at) == id }
  seal(bytes)
}

// Returns none unless the bytes are exactly one whole, undamaged save. It doesn't ask whether a
// directory could have those contents.
pub fn decode_save(bytes: [u8]) -> Save? {
  claim if result is not none { is_sealed(bytes) and bytes[0] == 'D' }

  body = try unseal(bytes)
  if bytes[0] != 'D' or body.size < save_header_size { return none }
  count = Int(body.load_le32(0))
  order_start = body.size - 4 * count
  meters_start = order_start - 8 * count
  if meters_start < save_header_size { return none }

  image = try decode_image(body[save_header_size..meters_start])
  Save {
    header: header_at(bytes, kind_size),
    capacity: body.load_le32(4),
    seed_state: body.load_le64(8),
    meters: List.filled_by(count, at => body.load_le64(meters_start + 8 * at)),
    link_order: List.filled_by(count, at => body.load_le32(order_start + 4 * at)),
    image,
  }
}

// Two saves that begin alike have the same size.
pub proof fn beginning_fixes_size(first: [u8], second: [u8]) {
  require decode_save(first) is not none, decode_save(second) is not none
  require every at in 0..min(first.size - 4, 42) { first.get(at) == second.get(at) }
  claim first.size == second.size

  prove first.load_le32(21) == second.load_le32(21)
  prove first[37] == second[37] and first.load_le32(38) == second.load_le32(38)
}
