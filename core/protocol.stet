// What each message means. Nothing here runs: headquarters is proved to emit messages that lead to
// its own state, and a relay is proved to go where they lead.

import ./cells { Cell, Contents, Meter, fits }
import ./graph { Cut, are_distinct, crosses }
import ./wire { Body, Header, Message, Version }

// All that a relay knows. Headquarters has one too, beside its graph.
pub spec data State { header: Header, contents: Contents }

// The state that a snapshot describes, or none if the bytes aren't a snapshot.
pub spec fn state_in(snapshot: [u8]) -> State? {
  message = try wire.decode(snapshot)
  :snapshot(image) = message.body else return none
  State { header: message.header, contents: image.contents() }
}

// The version that a patch offers, or none if the bytes aren't a patch.
pub spec fn version_of_patch(patch: [u8]) -> Version? {
  message = try wire.decode(patch)
  if message.body is :snapshot(_) { return none }
  message.header.version
}

// The state that a patch leads to, or none if it has to be refused.
pub spec fn State.after(self, patch: [u8]) -> State? {
  message = try wire.decode(patch)
  if not follows(message, @header) { return none }

  header = Header { version: message.header.version, history: wire.checksum_of(patch) }
  State { header, contents: try changed_by(@contents, message.body) }
}

pub spec fn changed_by(contents: Contents, body: Body) -> Contents? {
  opaque

  match body {
    :snapshot(_) => none
    :rebuild(image) => image.contents()
    :handover(_) => contents
    :group(group) => {
      if not can_flip(contents, group.cells(), group.difference) { return none }
      flipped(contents, group.cells(), group.difference)
    }
  }
}

pub spec fn follows(message: Message, current: Header) -> Bool {
  offered = message.header
  if message.body is :handover(start) {
    return start == current.version and offered.history == current.history
  }

  offered.version.generation == current.version.generation
    and offered.version.sequence == current.version.sequence + 1
    and offered.history == current.history
}

pub spec fn can_flip(contents: Contents, group: [Cell], difference: u32) -> Bool {
  fits(difference, contents.width) and every cell in group { cell < contents.layout.cell_count() }
}

// XORs the difference into each of the group's cells in turn.
pub spec fn flipped(contents: Contents, group: [Cell], difference: u32) -> Contents {
  claim result.layout == contents.layout and result.width == contents.width
  claim result.values.size == contents.values.size

  last = group.last() else return contents
  flipped(contents, group[..group.size - 1], difference).with_flip(last, difference)
}

// A cell that's listed twice would be flipped back.
pub proof fn flips_each_cell_once(contents: Contents, group: [Cell], difference: u32) {
  require are_distinct(group)
  decreases group.size
  claim every cell in 0..contents.values.size {
    flipped(contents, group, difference).values[cell]
      == contents.values[cell] ^ if group.has(cell) { difference } else { 0 }
  }

  if group.size > 0 {
    flips_each_cell_once(contents, group[..group.size - 1], difference)
  }
}

// A flip changes the collectors of just the meters that have one of their cells in the group.
pub proof fn flip_changes_crossing_meter(
  contents: Contents,
  group: [Cell],
  difference: u32,
  meter: Meter,
) {
  spec is_changed = crosses(contents.layout, meter, Cut { cells: group })

  require are_distinct(group), contents.values.size == contents.layout.cell_count()

  claim flipped(contents, group, difference).lookup(meter)
    == if is_changed { contents.lookup(meter) ^ difference } else { contents.lookup(meter) }

  flips_each_cell_once(contents, group, difference)
  xor_moves(
    contents.value(contents.layout.end(meter, 0)),
    contents.value(contents.layout.end(meter, 1)),
    difference,
  )
}

proof fn xor_moves(a: u32, b: u32, difference: u32) {
  claim (a ^ difference) ^ b == (a ^ b) ^ difference
    and a ^ (b ^ difference) == (a ^ b) ^ difference by bits
  claim (a ^ difference) ^ (b ^ difference) == a ^ b by bits
}
