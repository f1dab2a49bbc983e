// Random programs and machines. Uniformly random code would fault at once, so these are loops over
// a few registers and a small memory, whose words are mostly regular and mostly good addresses.
import random
import ./design { Design }
import ./instruction { Instruction, Op, Register }
import ./program { Program }

const memory_size = 1024

fn pick<T: Copy>(edit rng: random.Rng, choices: [T]) -> T { choices[rng.below(choices.size)] }

pub fn random_design(edit rng: random.Rng) -> Design {
  Design {
    width: pick(edit rng, [1, 2, 4, 4, 64]),
    window: pick(edit rng, [1, 5, 16, 33, 64, 64]),
    cache_lines: pick(edit rng, [1, 1, 2, 4]),
    miss_cycles: pick(edit rng, [4, 9, 20, 45]),
    refetch_cycles: pick(edit rng, [1, 3, 10]),
    repair_cycles: pick(edit rng, [1, 2, 7]),
    guesses: pick(edit rng, [1, 3, 8, 16]),
    confidence: pick(edit rng, [0, 0, 1, 3]),
  }
}

pub fn random_program(edit rng: random.Rng) -> Program {
  var image = List<u8>()
  stride = pick(edit rng, [0, 4, 64, 68, 200])
  is_constant = rng.chance(0.3)
  noise = pick(edit rng, [0.0, 0.05, 0.3])
  for address in 0..memory_size by 4 {
    regular = if is_constant { stride } else { (address + stride) % 896 }
    irregular = if rng.chance(0.2) { rng.below(2 * memory_size) } else { 4 * rng.below(224) }
    image.put_le32(u32(if rng.chance(noise) { irregular } else { regular }))
  }

  var code = List<Instruction>()
  for d in 1..5 {
    code.push(Instruction { op: :add, d: u8(d), k: u32(4 + 4 * rng.below(200)) })
  }

  loop_start = code.size
  loop_end = loop_start + 2 + rng.below(14)
  while code.size < loop_end { add_random_code(edit code, edit rng, loop_end) }
  code.push(Instruction { op: pick(edit rng, [:if_equal, :if_at_least]), k: u32(loop_start) })
  Program { code, memory_size, image }
}

fn add_random_code(edit code: List<Instruction>, edit rng: random.Rng, loop_end: Int) {
  (d, a, b) = (register(edit rng), register(edit rng), register(edit rng))
  offset = u32(pick(edit rng, [0, 0, 0, 4, 64]))
  match rng.below(20) {
    0..=3 => code.push(Instruction { op: :load_word, d, a, k: offset })
    4..=6 => code.push(Instruction { op: :load_word, d, a: d })
    7 => code.push(Instruction { op: :load_byte, d: 5, a, k: u32(rng.below(4)) })
    8 | 9 => code.push(Instruction { op: :store_word, a: pick(edit rng, [0, a]), b, k: offset })
    10 => code.push(Instruction { op: :store_byte, a, b, k: pick(edit rng, [0, 0, 0, 1]) })
    11 => code.push(Instruction { op: :output, a: pick(edit rng, [5, a]) })
    12 | 13 => {
      op = pick(edit rng, Op.all.filter(each => each.form == :branch))
      code.push(Instruction { op, a, b, k: u32(min(code.size + 1 + rng.below(4), loop_end)) })
    }
    14..=16 => {
      op = pick(edit rng, Op.all.filter(each => each.form == :arithmetic))
      code.push(Instruction { op, d: 5, a: pick(edit rng, [5, a]), b, k: offset })
    }
    else => {
      code.push(Instruction { op: :add, d, a: pick(edit rng, [5, a, d]), k: offset })
      code.push(Instruction { op: :bit_and, d, a: d, k: 0x1fc })
    }
  }
}

fn register(edit rng: random.Rng) -> Register {
  u8(if rng.chance(0.05) { 0 } else { 1 + rng.below(4) })
}
