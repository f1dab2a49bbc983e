// The processor. It fetches along predicted branches, starts instructions as their operands come,
// oldest first, and commits them in program order.
part loading

import ./cache { Cache }
import ./design { Delay, Design, hit_cycles }
import ./instruction { Instruction, Op, Register }
import ./operations { Access, calculate, is_taken }
import ./program { Program }
import ./state { Outcome, State }
import ./timers { Timers }
import ./window { Id, Slots, Window, only, slot_of }

pub data Run { state: State, cycles: Int }

type Machine {
  code: [Instruction],
  design: Design,
  limit: Int,
  state: State,
  cache: Cache,
  window: Window = Window.new(),
  timers: Timers = Timers.new(),
  now: Int = 0,
  // If nothing happens in a cycle, nothing will until a timer is due or fetch resumes.
  is_active: Bool = false,
  fetch_index: Int = 0,
  fetch_resumes_at: Int = 0,
  // A counter from 0 to 3 for each instruction. At 2 or more, a branch is expected to be taken.
  branch_counters: List<u8>,
  fetched_as_taken: Slots = 0,
  // The branches that have finished, and disagree with the way that fetch went.
  mispredicted: Slots = 0,
  // The stores whose addresses aren't known yet.
  unplaced: Slots = 0,
}

const after_halt = Int.max_value()

// Runs the program until it ends, or has committed `limit` instructions.
pub fn run(program: Program, design: Design, limit: Int?) -> Run {
  var machine = Machine {
    code: program.code,
    design,
    limit: limit else Int.max_value(),
    state: State.new(program),
    cache: Cache.new(design),
    branch_counters: List.filled_by(program.code.size, index => {
      if program.code[index].k <= index { 2 } else { 1 }  // A backward branch is probably a loop.
    }),
  }

  while not machine.has_ended() { machine.run_cycle() }
  Run { cycles: machine.now, state: take machine.state }
}

inline fn Machine.has_ended(self) -> Bool {
  @state.ending is not none or @state.instruction_count >= @limit
}

fn Machine.run_cycle(edit self) {
  @is_active = false
  while @window.oldest_of(@timers.due(@now)) is some(id) { @finish(id) }
  @resolve_branches()
  @commit()
  if not @has_ended() {
    @place_stores()
    @start_ready()
    @fetch()
  }

  @now = if @is_active { @now + 1 } else { @next_event() }
}

fn Machine.next_event(self) -> Int {
  timer = @timers.earliest()
  if @now < @fetch_resumes_at < after_halt {
    return min(@fetch_resumes_at, timer else @fetch_resumes_at)
  }

  timer else panic("the machine is waiting for nothing")
}

inline fn Machine.fetch(edit self) {
  if @now < @fetch_resumes_at { return }
  for _ in 0..min(@design.width, @design.window - @window.size()) {
    index = @fetch_index
    fetched = if index == @code.size { Instruction { op: :halt } } else { @code[index] }
    id = @window.add(index, fetched)
    @is_active = true
    @fetch_index += 1
    @fetched_as_taken &= ~only(id)
    match fetched.op.form {
      :branch => if @branch_counters[index] >= 2 {
        @fetched_as_taken |= only(id)
        @fetch_index = fetched.k
      }
      :store => @unplaced |= only(id)
      :halt => {
        @fetch_resumes_at = after_halt
        return
      }
      :output | :arithmetic | :load => {}
    }
  }
}

inline fn Machine.start_ready(edit self) {
  var candidates = @window.ready & ~@held_loads(), room = @design.width
  while room > 0 and @window.oldest_of(candidates) is some(id) {
    candidates &= ~only(id)
    cycles = @execute(id) else continue
    @window.start(id)
    @timers.set(id, @now, cycles)
    @is_active = true
    room -= 1
  }
}

inline fn Machine.operand(self, producer: Id, register: Register) -> u32 {
  if producer < @window.oldest { return @state.registers[register] }
  @window.entries[slot_of(producer)].outcome.value
}

// Works out an instruction's outcome, and returns how long that takes, or none if it can't start.
inline fn Machine.execute(edit self, id: Id) -> Delay? {
  entry = @window.entries[slot_of(id)]
  Instruction { op, k, .. } = entry.instruction
  a = @operand(entry.a_producer, entry.instruction.a)
  b = @operand(entry.b_producer, entry.instruction.b)
  @window.entries[slot_of(id)].outcome = match op.form {
    :halt | :output => Outcome { value: a }
    :arithmetic => match calculate(op, a, b +% k) {
      some(value) => Outcome { value }
      none => Outcome { fault: :division_by_zero }
    }
    :branch => Outcome { value: u32(Int(is_taken(op, a, b))) }
    :store => {
      Outcome { value: b, address: a +% k, fault: Access.by(op, a +% k).fault(@state.memory.size) }
    }
    :load => return @execute_load(id, Access.by(op, a +% k))
  }

  cycles_for(op)
}

table cycles_for(op: Op) -> Delay {
  :multiply             => 3
  :divide or :remainder => 12
  else                  => 1
}

inline fn Machine.finish(edit self, id: Id) {
  @timers.expire(id, @now)
  @is_active = true
  entry = @window.entries[slot_of(id)]
  if entry.instruction.op.form == :branch {
    if (entry.outcome.value != 0) != (@fetched_as_taken & only(id) != 0) {
      @mispredicted |= only(id)
    }
  } else if entry.outcome.fault is none {
    @window.publish(id)
  }
}

inline fn Machine.resolve_branches(edit self) {
  id = @window.oldest_of(@mispredicted) else return
  entry = @window.entries[slot_of(id)]
  @mispredicted &= ~only(id)
  @refetch_after(id, if entry.outcome.value != 0 { entry.instruction.k } else { entry.index + 1 })
}

// Discards all the work that's younger than `id`, and sends fetch to the instruction at `index`.
fn Machine.refetch_after(edit self, id: Id, index: Int) {
  discarded = @window.younger_than(id)
  @timers.cancel(discarded)
  @mispredicted &= ~discarded
  @unplaced &= ~discarded
  @window.discard_after(id)
  @fetch_index = index
  @fetch_resumes_at = @now + @design.refetch_cycles
}

inline fn Machine.commit(edit self) {
  for _ in 0..min(@design.width, @window.size()) {
    id = @window.oldest
    if (@window.waiting | @timers.running) & only(id) != 0 or @has_ended() { return }
    entry = @window.entries[slot_of(id)]
    @state.commit(entry.index, entry.instruction, entry.outcome)
    if entry.instruction.op.form == :store { @cache.store(entry.outcome.address) }
    if entry.instruction.op.form == :branch {
      edit counter = @branch_counters[entry.index]
      counter = if entry.outcome.value != 0 { min(counter + 1, 3) } else { max(counter, 1) - 1 }
    }

    @unplaced &= ~only(id)
    @window.remove_oldest()
    @is_active = true
  }
}
