// What each message means. Nothing here runs: headquarters is proved to emit messages that lead to
// its own state, and a relay is proved to go where they lead.

import ./cells { Cell, Contents, fits }
import ./wire { Header }

// All that a relay knows. Headquarters has one too, beside its graph.
pub spec data State { header: Header, contents: Contents }

// The state that a snapshot describes, or none if the bytes aren't a snapshot.
pub spec fn state_in(snapshot: [u8]) -> State? {
  message = try wire.decode(snapshot)
  :snapshot(image) = message.body else return none
  State { header: message.header, contents: image.contents() }
}

// The state that a patch leads to, or none if it has to be refused.
pub spec fn State.after(self, patch: [u8]) -> State? {
  message = try wire.decode(patch)
  if not follows(message.header, @header) { return none }

  header = Header { version: message.header.version, history: wire.checksum_of(patch) }
  match message.body {
    :snapshot(_) => none
    :rebuild(image) => State { header, contents: image.contents() }
    :group(group) if can_flip(@contents, group.cells(), group.difference) => State {
      header,
      contents: flipped(@contents, group.cells(), group.difference),
    }
    :group(_) => none
  }
}

pub spec fn follows(offered: Header, current: Header) -> Bool {
  offered.version.generation == current.version.generation
    and offered.version.sequence == current.version.sequence + 1
    and offered.history == current.history
}

pub spec fn can_flip(contents: Contents, group: [Cell], difference: u32) -> Bool {
  fits(difference, contents.width) and every cell in group { cell < contents.layout.cell_count() }
}

// XORs the difference into each of the group's cells in turn.
pub spec fn flipped(contents: Contents, group: [Cell], difference: u32) -> Contents {
  claim result.layout == contents.layout and result.width == contents.width
  claim result.values.size == contents.values.size

  last = group.last() else return contents
  flipped(contents, group[..group.size - 1], difference).with_flip(last, difference)
}
