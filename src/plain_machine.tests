// A slow and obvious version of the machine's timing. It visits every instruction in every cycle,
// and has no masks: to learn what rests on a guess, it follows the values that were really used.
import ./design { Design }
import ./instruction { Instruction }
import ./interpreter { arithmetic, compare }
import ./machine { Policy, Tally }
import ./program { Program }

const word_values = 1 << 32

// One attempt at running an instruction.
type Attempt {
  // The serial numbers of the instructions whose values it read or was compared with.
  used: List<Int>,
  ready_at: Int,
  value: Int = 0,
  faults: Bool = false,
  is_slow: Bool = false,
  is_early: Bool = false,
  address: Int = 0,           // A load's.
  feeder: Int? = none,        // The serial number of the store whose value a load took.
  check: (Int, Int)? = none,  // For an unconfirmed guess, the cycle of its check and the truth.
  spared: List<Int> = [],     // The numbers of a load's bytes that stores have agreed with.
}

type Work {
  serial: Int,
  index: Int,
  code: Instruction,
  is_followed: Bool,
  is_certain: Bool = false,  // Only a store becomes certain.
  attempt: Attempt? = none,
}

// All of a load's committed values, and how many there were when a guess was last wrong.
// Its steps and guesses are taken modulo `modulus`.
type Past { modulus: Int, values: List<Int> = [], doubted_at: Int = 0 }

fn Past.step(self, at: Int) -> Int { (@values[at] - @values[at - 1]).floor_mod(@modulus) }

// How many steps in a row have fitted the period, counting only those from `since` on.
fn Past.streak(self, period: Int, since: Int) -> Int {
  var at = @values.size - 1
  while at >= since and at > period and @step(at) == @step(at - period) { at -= 1 }
  @values.size - 1 - at
}

fn Past.guess(self, confidence: Int, skipped: Int) -> Int? {
  periods = [1, 2, 3, 4]
  if @values.is_empty() or periods.all(each => @streak(each, @doubted_at) < confidence) {
    return none
  }

  period = try periods.min_by(each => (-@streak(each, 0), each))
  var future = copy self
  for _ in 0..=skipped {
    at = future.values.size
    step = if at > period { future.step(at - period) } else { 0 }
    future.values.push((future.values[at - 1] + step) % @modulus)
  }

  future.values.last()
}

type Model {
  program: read Program,
  design: Design,
  policy: Policy,
  memory: List<u8>,
  tallies: List<Tally>,
  pasts: List<Past>,
  counters: List<Int>,
  registers: List<Int> = List.filled(16, 0),
  lines: Map<Int, (Int, Int)> = Map(),  // Each line's block, and when it arrives.
  window: List<Work> = [],
  now: Int = 0,
  fetched: Int = 0,
  committed: Int = 0,
  next_index: Int? = 0,
  fetch_at: Int = 0,
}

// Returns the number of cycles, and each instruction's tally.
pub fn time_plainly(
  program: Program,
  design: Design,
  policy: Policy,
  limit: Int,
) -> (Int, List<Tally>) {
  size = program.code.size
  var model = Model {
    program,
    design,
    policy,
    memory: program.image,
    tallies: List.filled(size, Tally {}),
    pasts: program.code.map(code => Past { modulus: 256.pow(size_of(code)) }),
    counters: List.filled_by(size, i => if program.code[i].k <= i { 2 } else { 1 }),
  }

  model.memory.grow_to(program.memory_size, 0)
  loop {
    model.check_guesses()
    model.check_stores()
    model.check_branches()
    if model.commit(limit) { return (model.now + 1, model.tallies) }
    model.start()
    model.fetch()
    model.now += 1
  }
}

// Returns the positions of the instructions that are chosen, or have used one of those at any
// remove.
fn Model.tainted_by(self, is_chosen: fn(Work) -> Bool) -> List<Int> {
  var serials = List<Int>(), positions = List<Int>()
  for at, work in @window {
    if is_chosen(work) or (work.attempt is some(its) and its.used.any(each => serials.has(each))) {
      serials.push(work.serial)
      positions.push(at)
    }
  }

  positions
}

fn Work.is_guess(self) -> Bool { @attempt is some(its) and its.check is not none }
fn Model.rests_on_guess(self, at: Int) -> Bool { @tainted_by(work => work.is_guess()).has(at) }

fn Model.finished(self, at: Int) -> Attempt? {
  if @window[at].attempt is some(its) and its.ready_at <= @now { its } else { none }
}

fn Model.check_guesses(edit self) {
  var at = -1
  while at + 1 < @window.size {
    at += 1
    Work { serial, index, .. } = @window[at]
    edit attempt = @window[at].attempt else continue
    (checked_at, truth) = attempt.check else continue
    if checked_at != @now { continue }
    attempt.check = none
    if attempt.value == truth {
      @tallies[index].right += 1
      continue
    }

    guess = replace(edit attempt.value, truth)
    for i in 0..4 {
      if attempt.spared.has(i) {
        attempt.value += (byte_of(guess, i) - byte_of(truth, i)) * 256.pow(i)
      }
    }

    attempt.ready_at = @now + @design.repair_cycles
    @tallies[index].wrong += 1
    @pasts[index].doubted_at = @pasts[index].values.size
    users = @tainted_by(work => work.serial == serial).filter(user => user != at)
    @tallies[index].false_faults += users.count(user => @window[user].attempt?.faults == true)
    if @policy.repair == :selective {
      @tallies[index].repeated += users.size
      for user in users { @window[user].attempt = none }
    } else {
      @tallies[index].repeated += @window[at + 1..].count(work => work.attempt is not none)
      @discard_after(at, index + 1)
    }
  }
}

fn Model.discard_after(edit self, at: Int, index: Int) {
  @window.truncate(at + 1)
  @next_index = index
  @fetch_at = @now + @design.refetch_cycles
}

fn Work.is_uncertain_store(self) -> Bool { @code.op.form == :store and not @is_certain }

fn Model.check_stores(edit self) {
  while @window.find_where(work => work.is_uncertain_store()) is some(at) {
    store = @window[at].code
    base = @operand(at, store.a) else return
    if @writer(at, store.a) is some(writer) and @rests_on_guess(writer) { return }
    @window[at].is_certain = true
    start = (base + store.k) % word_values
    for later in at + 1..@window.size {
      if @clashes(later, at, start) and not @try_sparing(later, at, start) { @undo_clash(later) }
    }
  }
}

fn Model.clashes(self, at: Int, store: Int, start: Int) -> Bool {
  code = @window[at].code
  attempt = @window[at].attempt else return false
  end = start + size_of(@window[store].code)
  code.op.form == :load
    and not attempt.faults
    and [0, 1, 2, 3][..size_of(code)].any(i => start <= attempt.address + i < end)
    and not @window[store..at].any(work => attempt.feeder == work.serial)
}

fn byte_of(value: Int, number: Int) -> Int { value / 256.pow(number) % 256 }

fn Model.try_sparing(edit self, at: Int, store: Int, start: Int) -> Bool {
  if not @design.compare_values { return false }
  (load, code) = (@window[at].code, @window[store].code)
  Attempt { value, address, .. } = @finished(at) else return false
  stored = @operand(store, code.b) else return false
  shared = [0, 1, 2, 3][..size_of(load)].filter(i => start <= address + i < start + size_of(code))
  if shared.any(i => byte_of(value, i) != byte_of(stored, address + i - start)) { return false }

  source = @writer(store, code.b).map(writer => @window[writer].serial)
  edit attempt = @window[at].attempt else panic("the load has finished")
  attempt.spared.extend(shared)
  if source is some(serial) { attempt.used.push(serial) }
  true
}

fn Model.undo_clash(edit self, at: Int) {
  Work { serial, index, .. } = @window[at]
  @tallies[index].clashes += 1
  for undone in @tainted_by(work => work.serial == serial) {
    @tallies[index].repeated += 1
    @tallies[index].false_faults += Int(@window[undone].attempt?.faults == true)
    @window[undone].attempt = none
  }
}

// Whether it used an early load, and a store that's older than that load still isn't certain.
fn Model.awaits_stores(self, at: Int) -> Bool {
  @tainted_by(load => {
    load.attempt?.is_early == true
      and @window.any(store => store.is_uncertain_store() and store.serial < load.serial)
  }).has(at)
}

fn Model.check_branches(edit self) {
  for at in 0..@window.size {
    Work { code, index, is_followed, .. } = @window[at]
    if code.op.form != :branch { continue }
    is_taken = (@finished(at) else continue).value == 1
    if is_taken == is_followed or @rests_on_guess(at) or @awaits_stores(at) { continue }
    @window[at].is_followed = is_taken
    @discard_after(at, if is_taken { code.k } else { index + 1 })
    return
  }
}

// Returns true if the program has ended.
fn Model.commit(edit self, limit: Int) -> Bool {
  for _ in 0..min(@design.width, @window.size) {
    attempt = @finished(0) else break
    if @rests_on_guess(0) { break }
    Work { code, index, .. } = @window[0]
    if attempt.faults or code.op == :halt { return true }
    if code.op.form == :load {
      @pasts[index].values.push(attempt.value)
      @tallies[index].runs += 1
      @tallies[index].slow += Int(attempt.is_slow)
      @tallies[index].early += Int(attempt.is_early)
    } else if code.op.form == :store {
      address = (@registers[code.a] + code.k) % word_values
      for i in 0..size_of(code) { @memory[address + i] = u8(attempt.value / 256.pow(i) % 256) }
      @lines[address / 64 % @design.cache_lines] = (address / 64, 0)
    } else if code.op.form == :branch {
      @counters[index] = (@counters[index] + 2 * attempt.value - 1).clamp(0, 3)
    }

    if code.d != 0 { @registers[code.d] = attempt.value }
    @window.remove(0)
    @committed += 1
    if @committed == limit { return true }
  }

  false
}

fn size_of(code: Instruction) -> Int {
  if code.op.mnemonic.ends_with("w") { 4 } else { 1 }
}

fn Model.writer(self, at: Int, register: Int) -> Int? {
  if register == 0 {
    none
  } else {
    @window[..at].find_last_where(work => work.code.d == register)
  }
}

fn Model.operand(self, at: Int, register: Int) -> Int? {
  writer = @writer(at, register) else return @registers[register]
  attempt = try @finished(writer)
  if attempt.faults { none } else { attempt.value }
}

fn Model.start(edit self) {
  var room = @design.width
  for at in 0..@window.size {
    if room == 0 or @window[at].attempt is not none { continue }
    attempt = @try_running(at) else continue
    @window[at].attempt = attempt
    room -= 1
  }
}

fn Model.try_running(edit self, at: Int) -> Attempt? {
  code = @window[at].code
  (a, b) = (try @operand(at, code.a), try @operand(at, code.b))
  used = [code.a, code.b].filter_map(each => @writer(at, each)).map(each => @window[each].serial)
  (name, address) = (code.op.mnemonic, (a + code.k) % word_values)
  is_bad = address + size_of(code) > @memory.size or address % size_of(code) != 0
  var attempt = Attempt { used, ready_at: @now + 1 }
  match code.op.form {
    :halt | :output => {}
    :branch => attempt.value = Int(compare(name, a, b))
    :store => (attempt.value, attempt.faults) = (b, is_bad)
    :load => return @try_loading(at, address, Attempt { ..attempt, address, faults: is_bad })
    :arithmetic => {
      value = arithmetic(name, a, (b + code.k) % word_values)
      (attempt.value, attempt.faults) = (value else 0, value is none)
      attempt.ready_at = @now + match name {
        "mul" => 3
        "div" | "rem" => 12
        else => 1
      }
    }
  }

  attempt
}

fn Model.try_loading(edit self, at: Int, address: Int, take begun: Attempt) -> Attempt? {
  var attempt = begun, feeder: (Int, Int)? = none
  Work { code, index, .. } = @window[at]
  size = size_of(code)
  for older in 0..at {
    store = @window[older].code
    if store.op.form != :store { continue }
    start = (try @operand(older, store.a) + store.k) % word_values
    is_guessed = @writer(older, store.a) is some(writer) and @rests_on_guess(writer)
    if is_guessed and not @design.early_loads { return none }
    if not @window[older].is_certain { attempt.is_early = true }
    if start < address + size and address < start + size_of(store) { feeder = (older, start) }
  }

  if attempt.faults { return attempt }
  attempt.ready_at = @now + 3
  if feeder is some((older, start)) {
    stored = try @finished(older)
    if stored.faults or size_of(@window[older].code) < size { return none }
    attempt.used.push(@window[older].serial)
    attempt.feeder = @window[older].serial
    attempt.value = stored.value / 256.pow(address - start) % 256.pow(size)
    return attempt
  }

  for i in 0..size { attempt.value += Int(@memory[address + i]) * 256.pow(i) }
  line = address / 64 % @design.cache_lines
  if @lines.get(line)?.0 != address / 64 {
    @lines[line] = (address / 64, @now + @design.miss_cycles)
  }

  arrives_at = (try @lines.get(line)).1
  if arrives_at <= attempt.ready_at { return attempt }

  attempt.is_slow = true
  may_guess = @policy.repair is not none
    and @policy.never_guessed != index
    and @window.count(work => work.is_guess()) < @design.guesses
  skipped = @window[..at].count(work => work.index == index)
  if may_guess and @pasts[index].guess(@design.confidence, skipped) is some(guess) {
    @tallies[index].guesses += 1
    return Attempt { ..attempt, value: guess, check: (arrives_at, attempt.value) }
  }

  Attempt { ..attempt, ready_at: arrives_at }
}

fn Model.fetch(edit self) {
  for _ in 0..@design.width {
    index = @next_index else return
    if @now < @fetch_at or @window.size == @design.window { return }
    code = @program.code.get(index) else Instruction { op: :halt }
    is_followed = code.op.form == :branch and @counters[index] >= 2
    @window.push(Work { serial: @fetched, index, code, is_followed })
    @fetched += 1
    @next_index = if code.op == :halt {
      none
    } else if is_followed {
      Int(code.k)
    } else {
      index + 1
    }
  }
}
