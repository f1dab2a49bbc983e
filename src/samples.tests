// Random programs and machines. Uniformly random code would fault at once, so these are loops over
// a few registers and a small memory, whose words are mostly regular and mostly good addresses.
import random
import ./design { Design }
import ./instruction { Instruction, Op, Register }
import ./program { Program }

fn pick<T: Copy>(edit rng: random.Rng, choices: [T]) -> T { choices[rng.below(choices.size)] }

pub fn random_design(edit rng: random.Rng) -> Design {
  Design {
    width: pick(edit rng, [1, 2, 4, 4, 64]),
    window: pick(edit rng, [1, 5, 16, 33, 64, 64]),
    cache_lines: pick(edit rng, [1, 1, 2, 4]),
    miss_cycles: pick(edit rng, [4, 9, 20, 45]),
    refetch_cycles: pick(edit rng, [1, 3, 10]),
    repair_cycles: pick(edit rng, [1, 2, 7]),
    guesses: pick(edit rng, [1, 3, 8, 16]),
    confidence: pick(edit rng, [0, 0, 1, 3]),
    early_loads: rng.chance(0.5),
    compare_values: rng.chance(0.5),
  }
}

// A machine with early loads, on which a guess is often made and is open for long.
pub fn bold_design(edit rng: random.Rng) -> Design {
  Design {
    ..random_design(edit rng),
    window: pick(edit rng, [16, 33, 64]),
    miss_cycles: pick(edit rng, [9, 20, 45]),
    confidence: 0,
    early_loads: true,
  }
}

// Each dimension is its default, at or near one of its limits, or anything between. Such a machine
// needs a `roomy_program`, since a small memory would all be in its cache.
pub fn extreme_design(edit rng: random.Rng) -> Design {
  usual = Design {}
  Design {
    width: dimension(edit rng, usual.width, 1, 64),
    window: dimension(edit rng, usual.window, 1, 64),
    cache_lines: 1 << dimension(edit rng, usual.cache_lines.trailing_zeros(), 0, 18),
    miss_cycles: dimension(edit rng, usual.miss_cycles, 4, 1000),
    refetch_cycles: dimension(edit rng, usual.refetch_cycles, 1, 1000),
    repair_cycles: dimension(edit rng, usual.repair_cycles, 1, 1000),
    guesses: dimension(edit rng, usual.guesses, 1, 16),
    confidence: u8(dimension(edit rng, usual.confidence, 0, 8)),
    early_loads: rng.chance(0.5),
    compare_values: rng.chance(0.5),
  }
}

fn dimension(edit rng: random.Rng, usual: Int, low: Int, high: Int) -> Int {
  between = low + rng.below(high - low + 1)
  pick(edit rng, [usual, usual, low, high - 1, high, between])
}

pub fn random_program(edit rng: random.Rng) -> Program {
  stride = pick(edit rng, [0, 4, 64, 68, 200])
  is_constant = rng.chance(0.3)
  noise = pick(edit rng, [0.0, 0.05, 0.3])
  image = random_words(edit rng, 1024, stride, is_constant, noise)
  Program { code: random_loop(edit rng, []), memory_size: image.size, image }
}

// Each pass follows a pointer through twice as much memory as the default cache holds, so there's a
// load that's still slow once the machine is confident about it.
pub fn roomy_program(edit rng: random.Rng) -> Program {
  stride = pick(edit rng, [64, 68, 200, 1024])
  image = random_words(edit rng, 32_768, stride, is_constant: false, noise: 0.08)
  chase = [Instruction { op: :load_word, d: 6, a: 6 }, Instruction { op: :add, d: 1, a: 6 }]
  Program { code: random_loop(edit rng, chase), memory_size: image.size, image }
}

// Any valid code at all: it may halt anywhere, branch anywhere, and run off its end. Its numbers
// are mostly small, so that it gets past a few loads.
pub fn wild_program(edit rng: random.Rng) -> Program {
  size = rng.below(24)
  code = List.filled_by(size, _ => {
    op = if rng.chance(0.3) { Op.load_word } else { pick(edit rng, Op.all) }
    (d, a, b) = (u8(rng.below(16)), u8(rng.below(16)), u8(rng.below(16)))
    k = u32(if rng.chance(0.05) { rng.below(1 << 32) } else { 4 * rng.below(64) })
    match op.form {
      :halt => Instruction { op }
      :output => Instruction { op, a }
      :arithmetic => Instruction { op, d, a, b, k }
      :load => Instruction { op, d, a, k }
      :store => Instruction { op, a, b, k }
      :branch => Instruction { op, a, b, k: u32(rng.below(size + 1)) }
    }
  })

  image = random_words(edit rng, 512, 64, is_constant: false, noise: 0.1)
  Program { code, memory_size: image.size + rng.below(600), image }
}

// Each pass loads a pointer that's slow and often guessed wrongly, and then loads and stores in the
// few words that it points to. Those hold addresses of each other, so a stale one is used as well.
pub fn crowded_program(edit rng: random.Rng) -> Program {
  var image = List<u8>(), pointer = 0
  for address in 0..1024 by 4 {
    if address < 64 or (address % 64 == 0 and rng.chance(0.5)) { pointer = near_address(edit rng) }
    image.put_le32(u32(pointer))
  }

  var code: List<Instruction> = [
    Instruction { op: :add, d: 6, a: 6, k: 64 },
    Instruction { op: :bit_and, d: 6, a: 6, k: 0x3c0 },
    Instruction { op: :load_word, d: 1, a: 6 },
    Instruction { op: :store_word, a: 1, b: u8(rng.below(5)) },
  ]

  loop_end = code.size + 4 + rng.below(14)
  while code.size < loop_end {
    code.push(crowded_instruction(edit rng, code.size, loop_end))
  }

  code.push(Instruction { op: :if_equal })
  Program { code, memory_size: image.size, image }
}

// Each pass stores into a row of the table that a slow key has picked, and loads from the few rows
// that it might be. Those are slow too, and are mostly alike, so guessed values often agree.
pub fn repetitive_program(edit rng: random.Rng) -> Program {
  var image = List<u8>()
  for address in 0..1024 by 4 {
    is_key = address >= 512 and address % 64 == 0
    image.put_le32(if is_key { u32(64 * rng.below(3)) } else { pick(edit rng, common_words) })
  }

  var code: List<Instruction> = [
    Instruction { op: :add, d: 6, a: 6, k: 64 },
    Instruction { op: :bit_and, d: 6, a: 6, k: 0x1c0 },
    Instruction { op: :load_word, d: 1, a: 6, k: 512 },
    // Loads that start from r7 or r5 are later, so their guesses outlast the key's.
    Instruction { op: pick(edit rng, [:multiply, :divide]), d: 7, a: 6, k: 1 },
    Instruction { op: :bit_and, d: 5, a: 7 },
    Instruction { op: :load_word, d: 2, a: 7, k: 4 },
    Instruction { op: :store_byte, a: 1, b: 2 },
  ]

  for _ in 0..5 + rng.below(10) { code.push(repetitive_instruction(edit rng, code.size)) }
  code.push(Instruction { op: :if_equal })
  code.push(Instruction { op: :if_equal })  // The last branch may skip the one above.
  Program { code, memory_size: image.size, image }
}

const common_words: List<u32> = [0, 0, 0, 0, 64, 64, 0x100, 0x140]

fn repetitive_instruction(edit rng: random.Rng, index: Int) -> Instruction {
  (d, b) = (u8(2 + rng.below(3)), u8(pick(edit rng, [0, 2, 3, 4])))
  (row, byte) = (u32(64 * rng.below(3)), u32(rng.below(2)))
  match rng.below(16) {
    0..=3 => Instruction { op: :load_word, d, a: pick(edit rng, [0, 5]), k: row }
    4 => Instruction { op: :load_byte, d, k: row + byte }
    5 | 6 => Instruction { op: :load_word, d, a: pick(edit rng, [6, 7]), k: 4 }
    7 => Instruction { op: :load_word, d, a: b }
    8 | 9 => Instruction { op: :store_word, a: 1, b }
    10..=12 => Instruction { op: :store_byte, a: 1, b, k: byte }
    13 => Instruction { op: :store_word, a: d, b }
    14 => Instruction { op: :if_equal, a: d, b, k: u32(index + 2) }
    else => Instruction { op: :output, a: d }
  }
}

fn near_address(edit rng: random.Rng) -> Int {
  if rng.chance(0.01) { rng.below(2048) } else { 4 * rng.below(4) }
}

fn crowded_instruction(edit rng: random.Rng, index: Int, loop_end: Int) -> Instruction {
  (d, a, b) = (u8(2 + rng.below(3)), u8(rng.below(5)), u8(rng.below(5)))
  k = u32(4 * rng.below(3))
  match rng.below(16) {
    0..=4 => Instruction { op: :load_word, d, a: pick(edit rng, [0, a]), k }
    5 => Instruction { op: :load_word, d, a: 6, k: pick(edit rng, [4, 128]) }
    6 => Instruction { op: :load_byte, d, a, k: k + u32(pick(edit rng, [0, 0, 1, 3])) }
    7..=9 => Instruction { op: :store_word, a, b, k }
    10 => Instruction { op: :store_byte, a, b: pick(edit rng, [0, 0, b]), k: k + u32(rng.below(4)) }
    11 => Instruction { op: :output, a }
    12 => Instruction { op: pick(edit rng, [:bit_xor, :remainder]), d, a, b, k }
    else => {
      target = u32(min(index + 1 + rng.below(4), loop_end))
      Instruction { op: pick(edit rng, [:if_equal, :if_less]), a, b, k: target }
    }
  }
}

fn random_words(
  edit rng: random.Rng,
  size: Int,
  stride: Int,
  is_constant: Bool,
  noise: F64,
) -> List<u8> {
  var image = List<u8>()
  reach = size - 128
  for address in 0..size by 4 {
    regular = if is_constant { stride } else { (address + stride) % reach }
    irregular = if rng.chance(0.2) { rng.below(2 * size) } else { 4 * rng.below(reach / 4) }
    image.put_le32(u32(if rng.chance(noise) { irregular } else { regular }))
  }

  image
}

fn random_loop(edit rng: random.Rng, opening: [Instruction]) -> List<Instruction> {
  var code = List<Instruction>()
  for d in 1..5 {
    code.push(Instruction { op: :add, d: u8(d), k: u32(4 + 4 * rng.below(200)) })
  }

  loop_start = code.size
  code.extend(opening)
  loop_end = code.size + 2 + rng.below(14)
  while code.size < loop_end { add_random_code(edit code, edit rng, loop_end) }
  code.push(Instruction { op: pick(edit rng, [:if_equal, :if_at_least]), k: u32(loop_start) })
  code
}

fn add_random_code(edit code: List<Instruction>, edit rng: random.Rng, loop_end: Int) {
  (d, a, b) = (register(edit rng), register(edit rng), register(edit rng))
  offset = u32(pick(edit rng, [0, 0, 0, 4, 64]))
  match rng.below(20) {
    0..=3 => code.push(Instruction { op: :load_word, d, a, k: offset })
    4..=6 => code.push(Instruction { op: :load_word, d, a: d })
    7 => code.push(Instruction { op: :load_byte, d: 5, a, k: u32(rng.below(4)) })
    8 | 9 => code.push(Instruction { op: :store_word, a: pick(edit rng, [0, a]), b, k: offset })
    10 => code.push(Instruction { op: :store_byte, a, b, k: pick(edit rng, [0, 0, 0, 1]) })
    11 => code.push(Instruction { op: :output, a: pick(edit rng, [5, a]) })
    12 | 13 => {
      op = pick(edit rng, Op.all.filter(each => each.form == :branch))
      code.push(Instruction { op, a, b, k: u32(min(code.size + 1 + rng.below(4), loop_end)) })
    }
    14..=16 => {
      op = pick(edit rng, Op.all.filter(each => each.form == :arithmetic))
      code.push(Instruction { op, d: 5, a: pick(edit rng, [5, a]), b, k: offset })
    }
    else => {
      code.push(Instruction { op: :add, d, a: pick(edit rng, [5, a, d]), k: offset })
      code.push(Instruction { op: :bit_and, d, a: d, k: 0x1fc })
    }
  }
}

fn register(edit rng: random.Rng) -> Register {
  u8(if rng.chance(0.05) { 0 } else { 1 + rng.below(4) })
}
