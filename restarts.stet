// Saving a directory, and restoring it so that relays can carry on without a snapshot.

part of othello

// One thing that has happened since a save: a change that the directory accepted, or a restore with
// its generation. An assignment that was :unchanged may be left out.
pub type Entry =
  | add(Meter, Collector)
  | reassign(Meter, Collector)
  | remove(Meter)
  | restore(u64)
  | assign(Meter, Collector)

// Why a log's entry can't be carried out.
pub type EntryError = refused(Error) | generation_too_low | out_of_sequence_numbers

EntryError is Shown {
  fn text(self) -> Text {
    match self {
      :refused(error) => "{error}"
      :generation_too_low => "its generation isn't higher than the one before it"
      :out_of_sequence_numbers => "its generation has used all of its sequence numbers"
    }
  }
}

// Why a directory couldn't be restored. A bad entry has its index in the log, which counts from 0.
pub type RestoreError = damaged | bad_entry(Size, EntryError) | generation_too_low

RestoreError is Shown {
  fn text(self) -> Text {
    match self {
      :damaged => "the save is incomplete or damaged"
      :bad_entry(index, reason) => "log entry {index} (from 0) can't be carried out: {reason}"
      :generation_too_low => "the new generation isn't higher than the one before it"
    }
  }
}

// The patches are the log's, as they were first given, and then the handover. Send them in order.
pub data Restored { directory: Directory, patches: List<Patch> }

// Returns bytes that hold all of the directory. Unlike a snapshot, they have the meters' numbers.
pub fn Directory.save(self) -> List<u8> {
  claim never panics
  claim terminates
  claim is_valid_save(result) and state_in_save(result) == @state()
  claim ledger_in(result, []) == @ledger()
  claim result.size <= 24 * @size() + @snapshot().size + 100
  claim wire.decode(result) is none

  wire.encode_save(Save {
    header: @header(),
    capacity: u32(@capacity),
    seed_state: @seed_state,
    meters: @forest.meters(),
    link_order: @forest.link_order(),
    image: @cells.image(),
  })
}

// Makes a directory again from a save and the log of what has happened since, at a higher
// generation. Add that generation to the log before you send any of the patches.
pub fn Directory.restore(save: [u8], log: [Entry], generation: u64) -> Restored fails RestoreError {
  claim never panics
  claim (fails :damaged) == not is_valid_save(save)
  claim if fails :bad_entry(index, _) {
    index < log.size
      and ledger_in(save, log[..index]) is some(before)
      and before.after(log[index]) is none
  }

  claim (fails :generation_too_low)
    == (ledger_in(save, log) is some(before) and generation <= before.version.generation)
  claim succeeds
    == (ledger_in(save, log) is some(before) and generation > before.version.generation)
  claim if succeeds {
    ledger_in(save, log) is some(before)
      and result.directory.ledger()
        == Ledger { ..before, version: Version { generation, sequence: 0 } }
  }

  claim if succeeds {
    state_after(state_in_save(save), result.patches) == result.directory.state()
  }

  claim if succeeds { result.patches.size == patch_count(save, log) + 1 }

  claim if succeeds {
    result.patches.last() is some(last) and last.bytes.first() == 'H' and last.bytes.size <= 64
  }

  proof refusal_is_final(save, log, 0)
  var directory = load(save) else fail :damaged
  var patches = List<Patch>()
  for index, entry in log {
    invariant ledger_in(save, log[..index]) == directory.ledger()
    invariant state_after(state_in_save(save), patches) == directory.state()
    invariant patches.size == patch_count(save, log[..index])

    proof refusal_is_final(save, log, index + 1)
    patch = directory.replay(entry) catch reason { fail :bad_entry(index, reason) }
    if take patch is some(made) { patches.push(made) }
  }

  patches.push(directory.hand_over(generation) else fail :generation_too_low)
  Restored { directory, patches }
}

// The bytes are one whole save, whose contents a directory could have.
internal spec fn is_valid_save(bytes: [u8]) -> Bool {
  save = wire.decode_save(bytes) else return false
  layout = save.image.layout
  save.meters.size <= save.capacity <= max_meters
    and layout.array_size == Int(save.capacity) + save.capacity / 6 + 1
    and peeling.are_last_seeds(layout, save.seed_state)
    and save.image.is_clean()
    and are_distinct(save.meters)
    and is_acyclic(layout, save.meters)
    and has_each_edge_once(save.link_order, save.meters.size)
}

// What a relay knew when the save was made, if it had had every patch.
internal spec fn state_in_save(bytes: [u8]) -> State? {
  save = try wire.decode_save(bytes)
  State { header: save.header, contents: save.image.contents() }
}

// Returns the directory as it was when it was saved, or none if no directory gives such a save.
fn load(bytes: [u8]) -> Directory? {
  claim terminates
  claim (result is not none) == is_valid_save(bytes)
  claim if result is some(directory) {
    directory.state() == state_in_save(bytes) and directory.ledger() == saved_ledger(bytes)
  }

  save = try wire.decode_save(bytes)
  capacity = try Capacity.of(save.capacity)
  layout = save.image.layout
  if save.meters.size > capacity or layout.array_size != array_size_for(capacity) { return none }
  if not peeling.are_last_seeds(layout, save.seed_state) { return none }
  if not save.image.ends_in_zeros() { return none }

  arrays = Cells.of(save.image)
  var collectors = List.filled(save.meters.size, u32(0))
  arrays.lookup_all(save.meters, edit collectors)
  prove every at, collector in collectors { collector == arrays.lookup(save.meters[at]) }
  if not peeling.can_peel(layout, save.meters, collectors) { return none }

  Directory {
    forest: try Forest.linked_in(save.link_order, layout, save.meters, collectors),
    cells: arrays,
    walks: Walks.new(),
    seed_state: save.seed_state,
    history: save.header.history,
    capacity,
    version: save.header.version,
  }
}

// Carries an entry out again, and returns its patch if it has one.
fn Directory.replay(edit self, entry: Entry) -> Patch? fails EntryError {
  claim never panics
  claim succeeds == ((old self).ledger().after(entry) is not none)
  claim if succeeds { (old self).ledger().after(entry) == @ledger() }
  claim if succeeds {
    (result is not none) == (old self).ledger().gives_patch(entry)
  }

  claim if succeeds {
    @state()
      == if result is some(patch) {
        (old self).state().after(patch.bytes)
      } else {
        (old self).state()
      }
  }

  // The change itself would panic, and a save can give any sequence number.
  if @version.sequence == u64.max_value() and @needs_sequence_number(entry) {
    fail :out_of_sequence_numbers
  }

  match entry {
    :add(meter, collector) => @add(meter, collector) catch e { fail :refused(e) }
    :reassign(meter, collector) => @reassign(meter, collector) catch e { fail :refused(e) }
    :remove(meter) => {
      @remove(meter) catch e { fail :refused(e) }
      none
    }
    :restore(generation) => @hand_over(generation) else fail :generation_too_low
    :assign(meter, collector) => (@assign(meter, collector) catch e { fail :refused(e) }).patch
  }
}

// A handover needs none, since it begins a generation at 0.
fn Directory.needs_sequence_number(edit self, entry: Entry) -> Bool {
  claim terminates
  claim identical(self, old self)
  claim result == (entry is not :restore(_) and @ledger().gives_patch(entry))

  match entry {
    :add(_, _) | :reassign(_, _) => true
    :assign(meter, collector) => {
      owner = @lookup(meter) else return @new_meter_needs_patch(meter, collector)
      owner != collector
    }
    :remove(_) | :restore(_) => false
  }
}

// Begins a generation, or returns none if that isn't higher than the directory's.
fn Directory.hand_over(edit self, generation: u64) -> Patch? {
  claim (result is not none) == (generation > old @version.generation)
  claim if result is some(patch) {
    (old self).state().after(patch.bytes) == @state()
      and @ledger()
        == Ledger { ..(old self).ledger(), version: Version { generation, sequence: 0 } }
      and patch.bytes.first() == 'H'
      and patch.bytes.size <= 64
  }

  if generation <= @version.generation { return none }

  bytes = wire.encode_handover(generation, @header())
  @emit(Patch { version: Version { generation, sequence: 0 }, is_rebuild: false, bytes })
}
