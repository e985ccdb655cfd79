// The relay's side: two arrays of cells, with no meter numbers.

pub module

// A relay reads bytes from the network, so nothing here may be able to crash it.
must not panic

import ./core/cells { Cells, Collector, Meter }
import ./core/wire

pub type Version = wire.Version

// Why a relay refused a message. A refused message changes nothing.
pub type Refusal = damaged

Refusal is Shown {
  fn text(self) -> Text {
    match self {
      :damaged => "the message is incomplete or damaged"
    }
  }
}

pub type Relay { cells: Cells, pub readonly version: Version }

// Starts a relay from the bytes of Directory.snapshot.
pub fn Relay.new(snapshot: [u8]) -> Relay fails Refusal {
  message = wire.decode(snapshot) else fail :damaged
  :snapshot(image) = message.body
  Relay { cells: Cells.of(image), version: message.version }
}

// Returns a registered meter's collector. A relay can't tell which meters are registered, so for
// any other it returns an arbitrary number that fits in the directory's collector_bits.
pub fn Relay.lookup(self, meter: Meter) -> Collector {
  claim never allocates

  @cells.lookup(meter)
}

// The bytes that the two arrays take.
pub fn Relay.memory_size(self) -> Size { @cells.image().packed.size }
