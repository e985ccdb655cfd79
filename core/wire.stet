// The messages that headquarters sends to relays. All numbers are little-endian.
//
//   1 byte    the kind: 'S' for a snapshot, 'R' for a rebuild's patch, 'P' for one group's patch,
//             or 'H' for a handover
//   8 bytes   the generation
//   8 bytes   the sequence number
//   4 bytes   the history
//   the body
//   4 bytes   the CRC-32C of all the bytes before it
//
// The history identifies all that led to a state. In a patch, it's that of the state that the patch
// applies to, and the patch's checksum is the next one.
//
// The body of a snapshot or a rebuild is an image of both arrays:
//
//   1 byte    the bits in a cell, from 1 to 32
//   4 bytes   the cells in each array, from 1 to 2^31 - 1
//   16 bytes  the first array's seed, and the second's
//   the rest  the cells, lowest bit first, and padded with zeros to a whole byte
//
// A group's body is:
//
//   4 bytes   how many cells there are, which may be 0
//   4 bytes   the number to XOR into each of the cells
//   the rest  the cells' numbers, in 4 bytes each
//
// A handover is the patch that begins a restored directory's generation, so its sequence number is
// 0. Its body is the version that it leaves from:
//
//   8 bytes   the generation, which is lower than the handover's own
//   8 bytes   the sequence number
//
// So each message begins by fixing its own size, and a cut is found without the checksum's help.
//
// An older relay refuses any kind that it doesn't know. The oldest know 'S', 'R' and 'G', which was
// a group's patch with no count, so never use 'G'. Later ones, from before handovers, know 'S', 'R'
// and 'P'.
//
// A relay's fingerprint goes the other way, and has just its generation, sequence number and
// history, in 20 bytes. It needs no checksum, since a damaged one doesn't match.

must not panic

part save_format

import crc
import ./cells { ArraySize, Cell, Image, Layout, Meter, Width, packed_size }

const kind_size = 1
const fingerprint_size = 20
const header_size = kind_size + fingerprint_size
const image_header_size = 21
const group_header_size = 8
const handover_size = 16
const checksum_size = 4

// Says which directory a state comes from, and how many patches that had emitted.
pub data Version { generation: u64, sequence: u64 }

Version is Ordered

// A difference to XOR into some cells. Their numbers are left in the message, so that a relay needs
// no memory for them.
pub data Group { difference: u32, numbers: [u8] }

pub fn Group.size(self) -> Size { @numbers.size / 4 }

pub fn Group.cell(self, at: Int) -> Cell {
  require 0 <= at < @size()

  @numbers.load_le32(4 * at)
}

pub spec fn Group.cells(self) -> [Cell] {
  opaque

  claim result.size == @size()
  claim every at in 0..@size() { result[at] == @cell(at) }

  range_list(0, @size()).map(at => @cell(at))
}

pub type Body = snapshot(Image) | rebuild(Image) | group(Group) | handover(Version)

pub data Header { version: Version, history: u32 }

pub data Message { header: Header, body: Body }

pub fn encode_snapshot(header: Header, image: Image) -> List<u8> {
  claim decode(result) == Message { header, body: :snapshot(image) }

  encode_image('S', header, image)
}

pub fn encode_rebuild(header: Header, image: Image) -> List<u8> {
  claim decode(result) == Message { header, body: :rebuild(image) }

  encode_image('R', header, image)
}

fn encode_image(kind: u8, header: Header, image: Image) -> List<u8> {
  claim is_framed(result, kind, header) and decode_image(body_of(result)) == image

  var bytes = begin(kind, header, image_header_size + image.packed.size)
  put_image(edit bytes, image)
  seal(bytes)
}

fn put_image(edit bytes: List<u8>, image: Image) {
  claim bytes.size == old bytes.size + image_header_size + image.packed.size
  claim bytes[..old bytes.size] == old bytes and decode_image(bytes[old bytes.size..]) == image

  bytes.push(u8(image.width))
  bytes.put_le32(u32(image.layout.array_size))
  bytes.put_le64(image.layout.first_seed)
  bytes.put_le64(image.layout.second_seed)
  bytes.extend(image.packed)
}

pub fn encode_group(header: Header, difference: u32, group: [Cell]) -> List<u8> {
  proved require group.size <= u32.max_value()
  claim decode(result) is some(message)
    and message.header == header
    and message.body is :group(sent)
    and sent.difference == difference
    and sent.cells() == group

  // So the oldest relays refuse it, and don't misread it as a patch with no count.
  claim result.first() is some(kind) and kind is not 'S' | 'R' | 'G'

  var bytes = begin('P', header, group_header_size + 4 * group.size)
  bytes.put_le32(u32(group.size))
  bytes.put_le32(difference)
  bytes.put_le32s(group, cell => cell)
  seal(bytes)
}

pub fn encode_handover(generation: u64, start: Header) -> List<u8> {
  spec header = Header { ..start, version: Version { generation, sequence: 0 } }

  proved require generation > start.version.generation
  claim decode(result) == Message { header, body: :handover(start.version) }
  claim result.size <= 64

  // No relay from before handovers knows this kind, so they all refuse it.
  claim result.first() == 'H'

  version = Version { generation, sequence: 0 }
  var bytes = begin('H', Header { version, history: start.history }, handover_size)
  bytes.put_le64(start.version.generation)
  bytes.put_le64(start.version.sequence)
  seal(bytes)
}

pub fn encode_fingerprint(header: Header) -> List<u8> {
  claim decode_fingerprint(result) == header

  var bytes = List<u8>()
  put_header(edit bytes, header)
  bytes
}

pub fn decode_fingerprint(bytes: [u8]) -> Header? {
  if bytes.size != fingerprint_size { return none }
  header_at(bytes, 0)
}

// These bytes are the whole of a fingerprint, and come after the kind in a message or a save.
inline fn put_header(edit bytes: List<u8>, header: Header) {
  bytes.put_le64(header.version.generation)
  bytes.put_le64(header.version.sequence)
  bytes.put_le32(header.history)
}

inline fn header_at(bytes: [u8], at: Int) -> Header {
  require 0 <= at <= bytes.size - fingerprint_size

  version = Version { generation: bytes.load_le64(at), sequence: bytes.load_le64(at + 8) }
  Header { version, history: bytes.load_le32(at + 16) }
}

spec fn has_header(bytes: [u8], kind: u8, header: Header) -> Bool {
  bytes.size >= header_size
    and bytes[0] == kind
    and bytes.load_le64(1) == header.version.generation
    and bytes.load_le64(9) == header.version.sequence
    and bytes.load_le32(17) == header.history
}

spec fn is_framed(bytes: [u8], kind: u8, header: Header) -> Bool {
  bytes.size >= header_size + checksum_size and has_header(bytes, kind, header) and is_sealed(bytes)
}

spec fn body_of(bytes: [u8]) -> [u8] {
  require bytes.size >= header_size + checksum_size

  bytes[header_size..bytes.size - checksum_size]
}

fn begin(kind: u8, header: Header, body_size: Int) -> List<u8> {
  require 0 <= body_size < 1 << 60
  claim result.size == header_size and has_header(result, kind, header)

  var bytes = List<u8>()
  bytes.reserve_exact(header_size + body_size + checksum_size)
  bytes.push(kind)
  put_header(edit bytes, header)
  bytes
}

fn seal(take bytes: List<u8>) -> List<u8> {
  claim result.size == bytes.size + checksum_size and result[..bytes.size] == bytes
  claim is_sealed(result)

  var sealed = bytes
  sealed.put_le32(crc.crc32c(0, sealed))
  sealed
}

// The message ends with the checksum of all that's before it.
pub spec fn is_sealed(message: [u8]) -> Bool {
  message.size >= checksum_size
    and checksum_of(message) == crc.crc32c(0, message[..message.size - checksum_size])
}

pub fn checksum_of(message: [u8]) -> u32 {
  require message.size >= checksum_size

  message.load_le32(message.size - checksum_size)
}

// Returns none unless the bytes are exactly one whole, undamaged message.
pub fn decode(bytes: [u8]) -> Message? {
  claim if result is not none { is_sealed(bytes) }
  claim if bytes.first() == 'G' { result is none }

  content = try unseal(bytes)
  header = header_at(bytes, kind_size)
  body: Body = match bytes[0] {
    'S' => :snapshot(try decode_image(content))
    'R' => :rebuild(try decode_image(content))
    'P' => :group(try decode_group(content))
    'H' => :handover(try decode_handover(content, header.version))
    else => return none
  }

  Message { header, body }
}

// Returns the body, if there's a whole header and the checksum is right.
inline fn unseal(bytes: [u8]) -> [u8]? {
  if bytes.size < header_size + checksum_size { return none }
  end = bytes.size - checksum_size
  if checksum_of(bytes) != crc.crc32c(0, bytes[..end]) { return none }
  bytes[header_size..end]
}

fn decode_image(body: [u8]) -> Image? {
  if body.size < image_header_size { return none }
  width = try Width.of(body[0])
  array_size = try ArraySize.of(body.load_le32(1))
  layout = Layout { array_size, first_seed: body.load_le64(5), second_seed: body.load_le64(13) }
  packed = body[image_header_size..]
  if packed.size != packed_size(layout, width) { return none }
  Image { layout, width, packed }
}

fn decode_group(body: [u8]) -> Group? {
  if body.size < group_header_size { return none }
  numbers = body[group_header_size..]
  if numbers.size != 4 * Int(body.load_le32(0)) { return none }
  Group { difference: body.load_le32(4), numbers }
}

fn decode_handover(body: [u8], version: Version) -> Version? {
  if body.size != handover_size { return none }
  start = Version { generation: body.load_le64(0), sequence: body.load_le64(8) }
  if version.sequence != 0 or version.generation <= start.generation { return none }
  start
}
