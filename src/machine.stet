// The processor. It fetches along predicted branches, starts instructions as their operands come,
// oldest first, and commits them in program order.
part guessing, loading

import ./cache { Cache }
import ./design { Delay, Design, hit_cycles }
import ./guesses { Guesses }
import ./instruction { Instruction, Op, Register }
import ./operations { Access, calculate, is_taken }
import ./predictor { History }
import ./program { Program }
import ./state { Outcome, State }
import ./timers { Timers }
import ./window { Entry, Id, Slots, Window, each_slot, includes, only, slot_count, slot_of }

// What's thrown away after a wrong guess: the work that used it, or all later work.
pub type Repair = selective | discard

// With no way to repair, the machine doesn't guess. `never_guessed` is the index of a load.
pub data Policy { repair: Repair? = none, never_guessed: Int? = none }

// What happened to one load.
pub data Tally {
  runs: Int = 0,  // Only committed runs count here and as slow.
  slow: Int = 0,
  guesses: Int = 0,  // A guess is neither right nor wrong if it's thrown away before it's checked.
  right: Int = 0,
  wrong: Int = 0,
  repeated: Int = 0,      // Instructions that had started, and were undone by its wrong guesses.
  false_faults: Int = 0,  // Faults that depended on its wrong guesses, and were dropped.
}

// There's a tally for each instruction.
pub data Run { state: State, cycles: Int, tallies: List<Tally> }

type Machine {
  code: [Instruction],
  design: Design,
  policy: Policy,
  limit: Int,
  state: State,
  cache: Cache,
  window: Window = Window.new(),
  timers: Timers = Timers.new(),
  now: Int = 0,
  // If nothing happens in a cycle, nothing will until a timer is due or fetch resumes.
  is_active: Bool = false,
  fetch_index: Int = 0,
  fetch_resumes_at: Int = 0,
  // A counter from 0 to 3 for each instruction. At 2 or more, a branch is expected to be taken.
  branch_counters: List<u8>,
  fetched_as_taken: Slots = 0,
  // The branches that have finished, and disagree with the way that fetch went.
  mispredicted: Slots = 0,
  // The stores whose addresses aren't certain yet.
  unplaced: Slots = 0,
  slow_loads: Slots = 0,
  guesses: Guesses = Guesses.new(),
  replies: [Reply; slot_count] = [Reply {}; slot_count],
  histories: List<History>,
  tallies: List<Tally>,
}

const after_halt = Int.max_value()

// Runs the program until it ends, or has committed `limit` instructions.
pub fn run(program: Program, design: Design, policy: Policy, limit: Int?) -> Run {
  claim never uses Guesses.begin except [Machine.execute_load]

  var machine = Machine {
    code: program.code,
    design,
    policy,
    limit: limit else Int.max_value(),
    state: State.new(program),
    cache: Cache.new(design),
    branch_counters: List.filled_by(program.code.size, index => {
      if program.code[index].k <= index { 2 } else { 1 }  // A backward branch is probably a loop.
    }),
    histories: List.filled(program.code.size, History.new()),
    tallies: List.filled(program.code.size, Tally {}),
  }

  while not machine.has_ended() { machine.run_cycle() }
  Run { cycles: machine.now, state: take machine.state, tallies: take machine.tallies }
}

inline fn Machine.has_ended(self) -> Bool {
  @state.ending is not none or @state.instruction_count >= @limit
}

fn Machine.run_cycle(edit self) {
  @is_active = false
  while @window.oldest_of(@timers.due(@now)) is some(id) { @finish(id) }
  @resolve_branches()
  @commit()
  if not @has_ended() {
    @place_stores()
    @start_ready()
    @fetch()
  }

  @now = if @is_active { @now + 1 } else { @next_event() }
}

fn Machine.next_event(self) -> Int {
  timer = @timers.earliest()
  if @now < @fetch_resumes_at < after_halt {
    return min(@fetch_resumes_at, timer else @fetch_resumes_at)
  }

  timer else panic("the machine is waiting for nothing")
}

inline fn Machine.fetch(edit self) {
  if @now < @fetch_resumes_at { return }
  for _ in 0..min(@design.width, @design.window - @window.size()) {
    index = @fetch_index
    fetched = if index == @code.size { Instruction { op: :halt } } else { @code[index] }
    id = @window.add(index, fetched)
    @is_active = true
    @fetch_index += 1
    @fetched_as_taken &= ~only(id)
    match fetched.op.form {
      :branch => if @branch_counters[index] >= 2 {
        @fetched_as_taken |= only(id)
        @fetch_index = fetched.k
      }
      :store => @unplaced |= only(id)
      :halt => {
        @fetch_resumes_at = after_halt
        return
      }
      :output | :arithmetic | :load => {}
    }
  }
}

inline fn Machine.start_ready(edit self) {
  var candidates = @window.ready & ~@held_loads(), room = @design.width
  while room > 0 and @window.oldest_of(candidates) is some(id) {
    candidates &= ~only(id)
    cycles = @execute(id) else continue
    @inherit_guesses(id, @window.entries[slot_of(id)].a_producer)
    @inherit_guesses(id, @window.entries[slot_of(id)].b_producer)
    @window.start(id)
    @timers.set(id, @now, cycles)
    @is_active = true
    room -= 1
  }
}

inline fn Machine.inherit_guesses(edit self, id: Id, producer: Id) {
  if producer >= @window.oldest { @guesses.inherit(slot_of(id), slot_of(producer)) }
}

inline fn Machine.is_certain(self, id: Id) -> Bool {
  id < @window.oldest or @guesses.masks[slot_of(id)] == 0
}

inline fn Machine.operand(self, producer: Id, register: Register) -> u32 {
  if producer < @window.oldest { return @state.registers[register] }
  @window.entries[slot_of(producer)].outcome.value
}

// Works out an instruction's outcome, and returns how long that takes, or none if it can't start.
inline fn Machine.execute(edit self, id: Id) -> Delay? {
  entry = @window.entries[slot_of(id)]
  Instruction { op, k, .. } = entry.instruction
  a = @operand(entry.a_producer, entry.instruction.a)
  b = @operand(entry.b_producer, entry.instruction.b)
  outcome = match op.form {
    :halt | :output => Outcome { value: a }
    :arithmetic => match calculate(op, a, b +% k) {
      some(value) => Outcome { value }
      none => Outcome { fault: :division_by_zero }
    }
    :branch => Outcome { value: u32(Int(is_taken(op, a, b))) }
    :store => {
      Outcome { value: b, address: a +% k, fault: Access.by(op, a +% k).fault(@state.memory.size) }
    }
    :load => return @execute_load(id, Access.by(op, a +% k))
  }

  @window.set_outcome(id, outcome)
  cycles_for(op)
}

table cycles_for(op: Op) -> Delay {
  :multiply             => 3
  :divide or :remainder => 12
  else                  => 1
}

inline fn Machine.finish(edit self, id: Id) {
  @timers.expire(id, @now)
  @is_active = true
  entry = @window.entries[slot_of(id)]
  if @guesses.is_guess(slot_of(id)) {
    @advance_guess(id)
  } else if entry.instruction.op.form == :branch {
    if (entry.outcome.value != 0) != includes(@fetched_as_taken, id) { @mispredicted |= only(id) }
  } else if entry.outcome.fault is none {
    @window.publish(id)
  }
}

// A branch that rests on a guess doesn't turn fetch around. If it did, a wrong guess would discard
// work that never used it.
inline fn Machine.resolve_branches(edit self) {
  var candidates = @mispredicted
  while @window.oldest_of(candidates) is some(id) {
    candidates &= ~only(id)
    if not @is_certain(id) { continue }
    entry = @window.entries[slot_of(id)]
    @mispredicted &= ~only(id)
    @refetch_after(id, if entry.outcome.value != 0 { entry.instruction.k } else { entry.index + 1 })
    return
  }
}

// Stops these instructions, and forgets what came of running them.
fn Machine.cancel(edit self, slots: Slots) {
  @timers.cancel(slots)
  @guesses.forget(slots)
  @mispredicted &= ~slots
  @slow_loads &= ~slots
}

// Discards all the work that's younger than `id`, and sends fetch to the instruction at `index`.
fn Machine.refetch_after(edit self, id: Id, index: Int) {
  discarded = @window.younger_than(id)
  @cancel(discarded)
  @unplaced &= ~discarded
  @window.discard_after(id)
  @fetch_index = index
  @fetch_resumes_at = @now + @design.refetch_cycles
}

inline fn Machine.commit(edit self) {
  claim @window.next == old @window.next

  for _ in 0..min(@design.width, @window.size()) {
    id = @window.oldest
    if includes(@window.waiting | @timers.running, id) or @has_ended() { return }
    depends_on = @guesses.masks[slot_of(id)]
    if depends_on != 0 { return }

    entry = @window.entries[slot_of(id)]
    @state.commit(entry.index, entry.instruction, entry.outcome, depends_on)
    if entry.outcome.fault is none { @learn_from(id) }
    @unplaced &= ~only(id)
    @slow_loads &= ~only(id)
    @window.remove_oldest()
    @is_active = true
  }
}

// The predictors only learn from committed instructions, so a wrong guess can't teach them.
inline fn Machine.learn_from(edit self, id: Id) {
  Entry { index, instruction, outcome, .. } = @window.entries[slot_of(id)]
  match instruction.op.form {
    :load => {
      @histories[index].learn(outcome.value)
      @tallies[index].runs += 1
      @tallies[index].slow += Int(includes(@slow_loads, id))
    }
    :store => @cache.store(outcome.address)
    :branch => {
      edit counter = @branch_counters[index]
      counter = if outcome.value != 0 { min(counter + 1, 3) } else { max(counter, 1) - 1 }
    }
    :halt | :output | :arithmetic => {}
  }
}
