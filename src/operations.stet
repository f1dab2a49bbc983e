// What the instructions compute, apart from when they compute it.
import ./instruction { Op, Unit }
import ./meaning
import ./state { Outcome }

pub table Fault    | message: Str {
  division_by_zero | "division by zero"
  outside_memory   | "an address outside memory"
  misaligned       | "a word's address that isn't a multiple of 4"
}

// Returns none for a division by zero.
pub inline fn calculate(op: Op, left: u32, right: u32) -> u32? {
  claim result == meaning.arithmetic(op, left, right)

  match op {
    :add => left +% right
    :subtract => left -% right
    :multiply => left *% right
    :divide => left.checked_div(right)
    :remainder => if right == 0 { none } else { left % right }
    :bit_and => left & right
    :bit_or => left | right
    :bit_xor => left ^ right
    :shift_left => left <<% (right % 32)
    :shift_right => left >> (right % 32)
    else => panic("only arithmetic is calculated")
  }
}

pub inline fn is_taken(op: Op, left: u32, right: u32) -> Bool {
  claim result == meaning.holds(op, left, right)

  match op {
    :if_equal => left == right
    :if_unequal => left != right
    :if_less => left < right
    :if_at_least => left >= right
    else => panic("only a branch is taken")
  }
}

// The bytes that a load or a store touches.
pub data Access { address: u32, unit: Unit }

pub fn Access.by(op: Op, address: u32) -> Access { Access { address, unit: op.unit() } }

pub spec fn Access.as_load(self) -> Op {
  if @unit == :word { :load_word } else { :load_byte }
}

pub spec fn Access.as_store(self) -> Op {
  if @unit == :word { :store_word } else { :store_byte }
}

pub fn Access.size(self) -> Int { @unit.size() }

pub fn Access.fault(self, memory_size: Size) -> Fault? {
  if Int(@address) + @size() > memory_size { return :outside_memory }
  if @unit == :word and @address % 4 != 0 { :misaligned } else { none }
}

pub fn Access.overlaps(self, other: Access) -> Bool {
  @address < Int(other.address) + other.size() and other.address < Int(@address) + @size()
}

// Returns what a load reads from a store of `stored`, or none if the store lacks any of its bytes.
pub fn Access.read_from(self, store: Access, stored: u32) -> u32? {
  claim (result is not none)
    == (store.address <= @address and @address + @size() <= store.address + store.size())
  claim if result is some(value) {
    value == meaning.read_from(stored, @as_load(), @address - store.address)
  }

  offset = Int(@address) - Int(store.address)
  if offset < 0 or offset + @size() > store.size() { return none }
  if @unit == :word { stored } else { (stored >> (8 * offset)) & 0xff }
}

// Returns a load's value, with the bytes that it shares with a store of `stored` taken from that.
pub fn Access.overwrite(self, value: u32, store: Access, stored: u32) -> u32 {
  spec outcome = Outcome { value: stored, address: store.address }
  claim result == meaning.overwritten(value, @as_load(), @address, store.as_store(), outcome)

  if not @overlaps(store) { return value }
  offset = Int(store.address) - Int(@address)
  shared = moved(store.value_bits(), offset) & @value_bits()
  merged = (value & ~shared) | (moved(stored, offset) & shared)

  // The claim is about bytes, so show each of them, and then that a word is its four bytes.
  prove every number in 0..4 {
    meaning.byte_of(merged, number)
      == if number < @size() and 0 <= number - offset < store.size() {
        meaning.byte_of(stored, number - offset)
      } else {
        meaning.byte_of(value, number)
      }
  }

  proof meaning.is_its_bytes(merged)
  merged
}

fn Access.value_bits(self) -> u32 {
  if @unit == :word { 0xffff_ffff } else { 0xff }
}

// Moves a word's bytes up by `offset` places, or down if that's negative.
fn moved(word: u32, offset: Int) -> u32 {
  if offset < 0 { word >> (-8 * offset) } else { word <<% (8 * offset) }
}
