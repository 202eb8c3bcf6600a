// Simulates what a cold start costs. It reads the index, and then fetches and unpacks each group
// when it needs a page that isn't in the cache. Nothing overlaps, and times are in microseconds.
import big
import cli
import parallel
import ./blocks { Coder, Entry }
import ./cache
import ./index { Index }
import ./layout { PageSize }
import ./traces { Trace }

// In megabytes a second, which is also bytes a microsecond.
pub type Speed = Int where it >= 1, "has to be at least 1"
pub type Latency = Duration where it >= 0s, "can't be negative"

// The machine that's simulated. The coders' speeds were measured on x86-64 machine code.
pub data Machine {
  latency: Latency = 200us,   // the wait for a read from a new place in the image
  read_speed: Speed = 500,    // how fast the image is read, in MB/s
  quick_speed: Speed = 3000,  // how fast the quick coder unpacks, in MB/s
  tight_speed: Speed = 90,    // how fast the tight coder unpacks, in MB/s
}

pub Machine is cli.Cli

pub fn Machine.read_time(self, size: Size) -> F64 { F64(size) / F64(@read_speed) }

pub fn Machine.unpack_time(self, coder: Coder, size: Size) -> F64 {
  match coder {
    :stored => 0.0
    :quick => F64(size) / F64(@quick_speed)
    :tight => F64(size) / F64(@tight_speed)
  }
}

// The time to read and unpack a group that has `size` bytes, once the reader is at its start.
pub fn Machine.load_time(self, entry: Entry, size: Size) -> F64 {
  @read_time(entry.packed_size) + @unpack_time(entry.coder, size)
}

pub fn Machine.seek_time(self) -> F64 { F64(@latency.micros()) }

// Returns about how many pages could be loaded in the time that a seek takes. It supposes the tight
// coder, since groups are made before anyone knows which of them the budget has room to move.
pub fn Machine.seek_pages(self, page_size: PageSize) -> F64 {
  @seek_time() / (@read_time(page_size) + @unpack_time(:tight, page_size))
}

pub data Cost {
  groups: Size,
  seeks: Size,
  bytes_read: Size,
  bytes_unpacked: Size,
  quick_bytes: Size = 0,  // Of the bytes unpacked, those from each coder. The rest were stored.
  tight_bytes: Size = 0,
  time: F64,  // This is rounded, so it's only for showing. Compare runs by `exact_time`.
}

pub fn simulate(
  contents: Index,
  trace: Trace,
  machine: Machine,
  cache_limit: Size = cache.no_limit,
) -> Cost {
  var position = contents.offsets[0]
  var cost = Cost { groups: 0, seeks: 1, bytes_read: position, bytes_unpacked: 0, time: 0.0 }
  for group in cache.groups_unpacked(contents.layout, trace, cache_limit) {
    // A group that's a little way ahead is reached by reading on, if that's quicker than a seek.
    gap = contents.offsets[group] - position
    if gap >= 0 and machine.read_time(gap) <= machine.seek_time() {
      cost.bytes_read += gap
    } else {
      cost.seeks += 1
    }

    entry = contents.entries[group]
    size = contents.layout.group_size(group)
    cost.groups += 1
    cost.bytes_read += entry.packed_size
    cost.bytes_unpacked += size
    if entry.coder == :quick { cost.quick_bytes += size }
    if entry.coder == :tight { cost.tight_bytes += size }
    cost.time += machine.unpack_time(entry.coder, size)
    position = contents.offsets[group + 1]
  }

  cost.time += F64(cost.seeks) * machine.seek_time() + machine.read_time(cost.bytes_read)
  cost
}

pub fn simulate_all(contents: Index, runs: [Trace], machine: Machine) -> List<Cost> {
  parallel.map(runs, run => simulate(contents, run, machine))
}

// Returns the time that some runs take in all. Floats would round two equal totals differently, so
// this is a whole number: microseconds, multiplied by each of the machine's three speeds.
pub fn exact_time(costs: [Cost], machine: Machine) -> big.Integer {
  (read, quick, tight) = (machine.read_speed, machine.quick_speed, machine.tight_speed)
  product([costs.sum(cost => cost.seeks), machine.latency.micros(), read, quick, tight])
    .add(product([costs.sum(cost => cost.bytes_read), quick, tight]))
    .add(product([costs.sum(cost => cost.quick_bytes), read, tight]))
    .add(product([costs.sum(cost => cost.tight_bytes), read, quick]))
}

fn product(factors: [Int]) -> big.Integer {
  var total = big.Integer.from_int(1)
  for factor in factors { total = total.mul_int(factor) }
  total
}
