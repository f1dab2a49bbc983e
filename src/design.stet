// The dimensions of the machine. Each is an option of the `run` command.
import cli
import ./guesses { max_guesses }
import ./window { slot_count }

pub const hit_cycles = 3
pub const max_delay = 1000

pub type WindowSize = Int where 1 <= it <= slot_count
pub type GuessCount = Int where 1 <= it <= max_guesses
pub type MissCycles = Int where hit_cycles < it <= max_delay
pub type Delay = Int where 1 <= it <= max_delay

// With this many, the cache holds the largest memory.
pub type LineCount = Int
  where 1 <= it <= 1 << 18 and it.is_power_of_two(), "must be a power of two from 1 to 262144"

pub data Design {
  width: WindowSize = 4,          // instructions fetched, started and committed in a cycle
  window: WindowSize = 64,        // instructions in flight
  cache_lines: LineCount = 256,   // 64-byte lines in the cache
  miss_cycles: MissCycles = 100,  // cycles for a load that misses the cache
  refetch_cycles: Delay = 10,     // cycles to fetch again after discarding work
  repair_cycles: Delay = 2,       // cycles to replace a wrong guess with the true value
  guesses: GuessCount = 8,        // unconfirmed guesses at once, which is the bits in a mask
  confidence: u8 = 4,             // steps in a row that must fit a pattern before a load is guessed
  early_loads: Bool = false,      // let a load pass a store whose address is a guess
  compare_values: Bool = false,   // spare an early load that already has the bytes that are stored
}

pub Design is cli.Cli
