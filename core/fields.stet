// Reads a message's fields straight from its bytes, for claims. Nothing here runs. It shares no
// code or offset with the decoder in wire.stet, so that one slip can't change both.

import ./wire { Version }

const version_offset = 1
const history_offset = 17
const handover_start_offset = 21

pub spec fn is_handover(message: [u8]) -> Bool { message.first() == 'H' }

// The generation of the version that the message leads to.
pub spec fn generation(message: [u8]) -> u64? { message.le64(version_offset) }

// The version that the message leads to.
pub spec fn version(message: [u8]) -> Version? { version_at(message, version_offset) }

// In a patch, this is the history of the state that it applies to.
pub spec fn history(message: [u8]) -> u32? { message.le32(history_offset) }

// The version that a handover leaves from.
pub spec fn handover_start(message: [u8]) -> Version? { version_at(message, handover_start_offset) }

spec fn version_at(message: [u8], offset: Int) -> Version? {
  Version { generation: try message.le64(offset), sequence: try message.le64(offset + 8) }
}
