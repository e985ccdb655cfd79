// The two jobs of test/growth.sh. Each runs in a process of its own, so that the relay's peak
// memory is only its own.
//
//   growth grow BITS FIRST_COUNT LAST_COUNT   Writes the messages of a directory that grows.
//   growth follow MEGABYTES SEED              Has a relay follow them, within that allowance.

import io
import othello { Directory, Relay, Settings, Width }
import random
import unix { Process }

// This has a snapshot and then the patches, each after its size.
const messages: Path = "messages.bin"

fn assignment(n: Int) -> (u64, u32) { (u64(4_000_000_000 + n), u32(n % 1000)) }

fn put_message(edit bytes: List<u8>, message: [u8]) {
  bytes.put_le32(u32(message.size))
  bytes.extend(message)
}

fn next_message(file: io.File, edit at: Int) -> List<u8>? {
  size = Int((try file.read_exact(at, 4)).load_le32(0))
  at += 4 + size
  file.read_exact(at - size, size)
}

fn grow(collector_bits: Width, first_count: Int, last_count: Int) {
  settings = Settings { collector_bits, generation: 1 }
  var directory = Directory.new(settings, List.filled_by(first_count, n => assignment(n)))
  var bytes = List<u8>()
  put_message(edit bytes, directory.snapshot())
  for n in first_count..last_count {
    (meter, collector) = assignment(n)
    put_message(edit bytes, directory.add(meter, collector).bytes)
  }

  io.save(messages, bytes, durable: false)
}

fn check_peak(relay: Relay, allowance: Int) {
  :ok(_, _, peak) = Process.resource_usage() else panic("the peak memory can be read")
  if peak > 2 * relay.memory_size() + allowance {
    Log.line("{peak} bytes at the peak, for arrays of {relay.memory_size()}")
    panic("broken: a relay needs no more memory than README.md says")
  }
}

// What the runtime keeps depends on the order in which large blocks are freed. So with a seed above
// 0, the relay stores its snapshot and catches up from it a random number of times after a rebuild.
fn follow(allowance: Int, seed: u64) {
  file = io.open(messages)
  var at = 0, rng = random.new(seed)
  var relay = Relay.new(next_message(file, edit at) else panic("there's a snapshot"))
  while at < file.size() {
    start = at
    relay.apply(next_message(file, edit at) else panic("each patch is whole"))
    if seed > 0 and at - start > relay.memory_size() {
      for _ in 0..rng.below(3) {
        io.save("relay.bin", relay.snapshot(), durable: false)
        if rng.below(2) == 0 { relay.catch_up(io.read("relay.bin")) }
      }
    }

    check_peak(relay, allowance)
  }

  Console.print("{relay.version.sequence} patches, and arrays of {relay.memory_size()} bytes")
}

fn number(argument: Str) -> Int { argument.to_int() else panic("{argument} isn't a number") }

fn main() {
  match Env.args().map(argument => argument.text()) {
    ["grow", bits, first, last] => grow(number(bits), number(first), number(last))
    ["follow", megabytes, seed] => follow(number(megabytes) * 1_000_000, u64(number(seed)))
    else => panic("give `grow BITS FIRST_COUNT LAST_COUNT` or `follow MEGABYTES SEED`")
  }
}
