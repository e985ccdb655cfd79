// Checks that a relay never holds more than its arrays and one message, even while it replaces the
// arrays or makes a snapshot. Only the built program can show that.

import crc
import othello { Relay }
import unix { Process }
import ../core/cells { Image, Layout }
import ../core/wire { Header, Version }
import ../test_support/check { check }

const arrays_size = 64 << 20

// A real directory of this size would take far more memory than the relay that's being measured.
fn blank_snapshot() -> List<u8> {
  layout = Layout { array_size: arrays_size / 2, first_seed: 1, second_seed: 2 }
  packed = List.filled(arrays_size, u8(0))
  header = Header { version: Version { generation: 1, sequence: 0 }, history: 0 }
  wire.encode_snapshot(header, Image { layout, width: 8, packed })
}

// Edits the message in place, since a second one would count toward the peak.
fn relabel(edit message: [u8], kind: u8, sequence: u64) {
  message[0] = kind
  message.store_le64(9, sequence)
  end = message.size - 4
  message.store_le32(end, crc.crc32c(0, message[..end]))
}

fn check_peak(step: Str) {
  :ok(_, _, peak) = Process.resource_usage() else panic("the peak memory can be read")
  Console.print("{step}: {peak >> 20} MB at the peak, for arrays of {arrays_size >> 20} MB")
  check(peak >= 2 * arrays_size, "the measurement covers the arrays and the message")
  check(peak <= 2 * arrays_size + arrays_size / 4, "a relay needs twice its arrays")
}

fn main() {
  var message = blank_snapshot(), relay = Relay.new(message)
  check_peak("starting")

  relabel(edit message, 'R', 1)
  relay.apply(message)
  check_peak("a rebuild")

  relabel(edit message, 'S', 9)
  relay.catch_up(message)
  check_peak("catching up")

  checksum = wire.checksum_of(message)
  _ = take message
  check(wire.checksum_of(relay.snapshot()) == checksum, "the snapshot is the same")
  check_peak("making a snapshot")

  check(relay.version.sequence == 9 and relay.lookup(5) == 0, "the relay followed")
}
