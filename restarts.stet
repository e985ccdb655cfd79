// Saving a directory, and restoring it so that relays can carry on without a snapshot.

part of othello

// Why a directory couldn't be restored.
pub type RestoreError = damaged | generation_too_low

RestoreError is Shown {
  fn text(self) -> Text {
    match self {
      :damaged => "the save is incomplete or damaged"
      :generation_too_low => "the new generation isn't higher than the one before it"
    }
  }
}

// Send all of the patches to every relay, in order. The last is the handover.
pub data Restored { directory: Directory, patches: List<Patch> }

// Returns bytes that hold all of the directory. Unlike a snapshot, they have the meters' numbers.
pub fn Directory.save(self) -> List<u8> {
  claim never panics
  claim terminates

  wire.encode_save(Save {
    header: Header { version: @version, history: @history },
    capacity: u32(@capacity),
    seed_state: @seed_state,
    meters: @forest.meters(),
    link_order: @forest.link_order(),
    image: @cells.image(),
  })
}

// Makes a directory again from a save, at a higher generation.
pub fn Directory.restore(save: [u8], generation: u64) -> Restored fails RestoreError {
  claim never panics

  var directory = load(save) else fail :damaged
  handover = directory.hand_over(generation) else fail :generation_too_low
  Restored { directory, patches: [handover] }
}

// Returns the directory as it was when it was saved, or none if no directory gives such a save.
fn load(bytes: [u8]) -> Directory? {
  save = try wire.decode_save(bytes)
  capacity = try Capacity.of(save.capacity)
  layout = save.image.layout
  if save.meters.size > capacity or layout.array_size != array_size_for(capacity) { return none }
  if not peeling.are_last_seeds(layout, save.seed_state) { return none }
  if not save.image.ends_in_zeros() { return none }

  arrays = Cells.of(save.image)
  var collectors = List.filled(save.meters.size, u32(0))
  arrays.lookup_all(save.meters, edit collectors)
  if not peeling.can_peel(layout, save.meters, collectors, arrays.width) { return none }

  Directory {
    forest: try Forest.linked_in(save.link_order, layout, save.meters, collectors),
    cells: arrays,
    walks: Walks.new(),
    seed_state: save.seed_state,
    history: save.header.history,
    capacity,
    version: save.header.version,
  }
}

// Begins a generation, or returns none if that isn't higher than the directory's.
fn Directory.hand_over(edit self, generation: u64) -> Patch? {
  if generation <= @version.generation { return none }

  bytes = wire.encode_handover(generation, Header { version: @version, history: @history })
  @version = Version { generation, sequence: 0 }
  @history = wire.checksum_of(bytes)
  Patch { version: @version, is_rebuild: false, bytes }
}
