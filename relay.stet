// The relay's side: two arrays of cells, with no meter numbers.

pub module

// A relay reads bytes from the network, so nothing here may be able to crash or hang it.
must not panic
must terminate

import ./core/cells { Cells, Collector, Meter, fits }
import ./core/fields
import ./core/protocol { State, can_flip, flipped, state_in, version_of_patch }
import ./core/wire { Group, Header }

pub type Version = wire.Version

// Why a relay refused a message. A refused message changes nothing.
pub type Refusal =
  | damaged         // It's cut short, corrupt or in the old form. Ask again, or for a snapshot.
  | wrong_kind      // It's a snapshot where a patch was needed, or the other way around.
  | stale           // It's from the relay's own generation, and the relay is past it. Drop it.
  | gap             // The relay has missed something before it. Ask for that, or for a snapshot.
  | diverged        // It follows other patches than the relay has had. Ask for a snapshot.
  | old_generation  // It's late, or headquarters is behind the relay. Compare their versions.

Refusal is Shown {
  fn text(self) -> Text {
    match self {
      :damaged => "the message is incomplete or damaged"
      :wrong_kind => "a snapshot and a patch have been mixed up"
      :stale => "the relay is already past this message"
      :gap => "the relay has missed an earlier message"
      :diverged => "the patch is for a directory with a different history"
      :old_generation => "the message is from an earlier generation than the relay's"
    }
  }
}

pub type Relay { cells: Cells, pub readonly version: Version, history: u32 }

// All that the relay knows. Claims compare the code with this, so it doesn't call `header`.
internal spec fn Relay.state(self) -> State {
  State { header: Header { version: @version, history: @history }, contents: @cells.contents() }
}

// Starts a relay from a snapshot, which may be a directory's or a relay's.
pub fn Relay.new(snapshot: [u8]) -> Relay fails Refusal {
  claim succeeds == (state_in(snapshot) is not none)
  claim if succeeds { result.state() == state_in(snapshot) }

  message = wire.decode(snapshot) else fail :damaged
  :snapshot(image) = message.body else fail :wrong_kind
  Relay { cells: Cells.of(image), version: message.header.version, history: message.header.history }
}

// Returns a registered meter's collector. A relay can't tell which meters are registered, so for
// any other it returns an arbitrary number that fits in the directory's collector_bits.
pub fn Relay.lookup(self, meter: Meter) -> Collector {
  claim never allocates
  claim fits(result, @cells.width)
  claim result == @state().contents.lookup(meter)

  @cells.lookup(meter)
}

// Returns each meter's collector. Once the arrays outgrow the processor's cache, this is several
// times as fast as a lookup for each.
pub fn Relay.lookup_all(self, meters: [Meter]) -> List<Collector> {
  claim result.size == meters.size
  claim every at, meter in meters { result[at] == @lookup(meter) }

  var collectors = List.filled(meters.size, u32(0))
  @cells.lookup_all(meters, edit collectors)
  collectors
}

// Applies the whole of a patch if it's the next one, and otherwise none of it.
pub fn Relay.apply(edit self, patch: [u8]) fails Refusal {
  spec current = old @version

  // It goes where core/protocol.stet says that the patch leads.
  claim succeeds == ((old self).state().after(patch) is not none)
  claim if succeeds { @state() == (old self).state().after(patch) }
  claim if fails { identical(self, old self) }

  // What's true of any patch that it accepts. These read the bytes without the decoder.
  claim if succeeds {
    wire.is_sealed(patch) and fields.history(patch) == old @history
  }

  claim if succeeds { fields.version(patch) == @version }
  claim if succeeds and not fields.is_handover(patch) {
    @version.generation == current.generation and @version.sequence == current.sequence + 1
  }

  claim if succeeds and fields.is_handover(patch) {
    fields.handover_start(patch) == current
      and @version.generation > current.generation
      and @version.sequence == 0
      and identical(@cells, old @cells)
  }

  // Callers drop what's stale without a word, so it must never be another generation's news.
  claim if fails :stale { fields.generation(patch) == current.generation }
  claim (fails :stale)
    == (version_of_patch(patch) is some(offered)
      and offered.generation == current.generation
      and offered.sequence <= current.sequence)
  claim (fails :old_generation)
    == (version_of_patch(patch) is some(offered) and offered.generation < current.generation)

  // A handover to a later generation is accepted just by a relay in the state that it leaves from.
  claim if wire.decode(patch) is some(message) and message.body is :handover(start) {
    if message.header.version.generation > current.generation {
      (fails :gap) == (current < start)
        and succeeds == (current == start and old @history == message.header.history)
        and (succeeds or fails :gap or fails :diverged)
    }
  }

  message = wire.decode(patch) else fail :damaged
  match message.body {
    :snapshot(_) => fail :wrong_kind
    :rebuild(image) => {
      @check_follows(message.header)
      @cells.load(image)
    }
    :group(group) => {
      @check_follows(message.header)
      apply_group(edit @cells, group)
    }
    :handover(start) => @check_handover(message.header, start)
  }

  @move_to(Header { ..message.header, history: wire.checksum_of(patch) })
}

// Jumps to a snapshot, after patches were lost or headquarters made a new directory. One that's
// older than the relay is refused, so a late message can't undo newer changes.
pub fn Relay.catch_up(edit self, snapshot: [u8]) fails Refusal {
  claim succeeds == (state_in(snapshot) is some(state) and state.header.version >= old @version)
  claim if succeeds { @state() == state_in(snapshot) }
  claim if fails { identical(self, old self) }
  claim @version >= old @version
  claim if fails :stale { fields.generation(snapshot) == old @version.generation }
  claim (fails :old_generation)
    == (state_in(snapshot) is some(state)
      and state.header.version.generation < old @version.generation)

  message = wire.decode(snapshot) else fail :damaged
  :snapshot(image) = message.body else fail :wrong_kind
  if message.header.version.generation < @version.generation { fail :old_generation }
  if message.header.version < @version { fail :stale }
  @cells.load(image)
  @move_to(message.header)
}

// Returns the snapshot that headquarters would give at the relay's version, to restart from or to
// pass to a neighbor.
pub fn Relay.snapshot(self) -> List<u8> {
  claim state_in(result) == @state()

  wire.encode_snapshot(@header(), @cells.image())
}

// Returns the few bytes that headquarters needs for `Directory.agrees_with`.
pub fn Relay.fingerprint(self) -> List<u8> {
  claim result.size == 20 and wire.decode_fingerprint(result) == @state().header

  wire.encode_fingerprint(@header())
}

// The version and the history are kept as two fields only because callers read `version`.
fn Relay.header(self) -> Header { Header { version: @version, history: @history } }

fn Relay.move_to(edit self, header: Header) {
  @version = header.version
  @history = header.history
}

// Two directories can give out the same version, if one is a copy or a generation was used twice.
// Then only the history keeps one's patch from scrambling the other's cells.
fn Relay.check_follows(self, header: Header) fails Refusal {
  check_is_next(header.version, @version)
  if header.history != @history { fail :diverged }
}

// A relay that's past the handover's start has had a change that headquarters has since lost.
fn Relay.check_handover(self, header: Header, start: Version) fails Refusal {
  if header.version.generation < @version.generation { fail :old_generation }
  if header.version.generation == @version.generation { fail :stale }
  if @version < start { fail :gap }
  if @version != start or header.history != @history { fail :diverged }
}

fn check_is_next(offered: Version, current: Version) fails Refusal {
  claim succeeds
    == (offered.generation == current.generation and offered.sequence == current.sequence + 1)

  if offered.generation < current.generation { fail :old_generation }
  if offered <= current { fail :stale }
  if offered.generation > current.generation or offered.sequence - current.sequence > 1 {
    fail :gap
  }
}

// Checks the whole group before it changes any cell.
fn apply_group(edit arrays: Cells, group: Group) fails Refusal {
  spec before = (old arrays).contents()

  claim succeeds == can_flip(before, group.cells(), group.difference)
  claim if succeeds {
    arrays.contents() == flipped(before, group.cells(), group.difference)
  }

  claim if fails { fails :damaged and identical(arrays, old arrays) }

  if not fits(group.difference, arrays.width) { fail :damaged }
  for at in 0..group.size() {
    if group.cell(at) >= arrays.layout.cell_count() { fail :damaged }
  }

  for at in 0..group.size() {
    invariant arrays.contents() == flipped(before, group.cells()[..at], group.difference)

    arrays.flip(group.cell(at), group.difference)
  }
}

// The bytes that the two arrays take.
pub fn Relay.memory_size(self) -> Size {
  claim 0 <= 8 * result - @state().contents.values.size * @cells.width < 8

  @cells.image().packed.size
}
