// The meters and helpers that several files of tests share.

import crc
import ../othello { Directory, Meter, Refusal, Relay, Settings }

pub const a: Meter = 4_000_000_001
pub const b: Meter = 4_000_000_002
pub const c: Meter = 4_000_000_003
pub const d: Meter = 4_000_000_013

pub fn small_directory(generation: u64 = 200, capacity: othello.Capacity? = none) -> Directory {
  Directory.new(Settings { collector_bits: 10, generation, capacity }, [(a, 7), (b, 8)])
}

// Returns the small directory, its first save, and a relay that starts from its snapshot.
pub fn start() -> (Directory, List<u8>, Relay) {
  directory = small_directory()
  (directory, directory.save(), Relay.new(directory.snapshot()))
}

// The relay has to give this reason, and be left just as it was.
pub fn expect_refusal(edit relay: Relay, patch: [u8], refusal: Refusal) {
  before = copy relay
  relay.apply(patch) catch e {
    expect e == refusal and relay == before
    return
  }

  expect false
}

// Returns a message or a save without its checksum.
pub fn unsealed(bytes: [u8]) -> [u8] { bytes[..bytes.size - 4] }

// Returns the bytes with a right checksum after them.
pub fn sealed(bytes: [u8]) -> List<u8> { concat([bytes, crc.crc32c(0, bytes).le_bytes()]) }

// Returns each cut of a message or a save, and it with 1 to 24 more bytes, each sealed again.
pub fn resized(bytes: [u8]) -> List<List<u8>> {
  content = unsealed(bytes)
  expect sealed(content) == bytes
  cut = List.filled_by(content.size, size => sealed(content[..size]))
  cut + List.filled_by(24, n => sealed(content + List.filled(n + 1, u8(0))))
}
