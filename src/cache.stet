// A direct-mapped cache. It holds no data, and only decides how long a load takes.
import ./design { Design, MissCycles, hit_cycles }

const line_bytes = 64

// No address is in the block that an empty line holds.
type Line { block: u32 = u32.max_value(), filled_at: Int = 0 }

pub type Cache { lines: List<Line>, miss_cycles: MissCycles }

pub fn Cache.new(design: Design) -> Cache {
  Cache { lines: List.filled(design.cache_lines, Line {}), miss_cycles: design.miss_cycles }
}

// Whether an address's line is missing, or won't have arrived in the time of a hit.
pub spec fn Cache.is_slow(self, address: u32, now: Int) -> Bool {
  not @has_line_by(address, now + hit_cycles)
}

pub spec fn Cache.has_line_by(self, address: u32, cycle: Int) -> Bool {
  @lines.get(Int(address / 64) & (@lines.size - 1)) is some(line)
    and line.block == address / 64
    and line.filled_at <= cycle
}

// Returns how many cycles the load takes. A load whose line is on its way waits for the rest.
pub inline fn Cache.load(edit self, address: u32, now: Int) -> Int {
  claim if (old self).is_slow(address, now) { result > hit_cycles } else { result == hit_cycles }
  claim @has_line_by(address, now + result)

  block = address / line_bytes
  edit line = @lines[Int(block) & (@lines.size - 1)]
  if line.block != block { line = Line { block, filled_at: now + @miss_cycles } }
  max(line.filled_at - now, hit_cycles)
}

// A store's line is there at once. Otherwise a load that just follows it would miss.
pub inline fn Cache.store(edit self, address: u32) {
  block = address / line_bytes
  @lines[Int(block) & (@lines.size - 1)] = Line { block }
}

test "a miss is slow, until its line arrives or is replaced" {
  var cache = Cache.new(Design { cache_lines: 2 })
  expect cache.load(0, 0) == 100
  expect cache.load(63, 40) == 60
  expect cache.load(64, 40) == 100
  expect cache.load(0, 99) == 3
  expect cache.load(128, 200) == 100
  expect cache.load(0, 400) == 100
  cache.store(4)
  expect cache.load(0, 401) == 3
}
