// The processor. It fetches along predicted branches, starts instructions as their operands come,
// oldest first, and commits them in program order.
part guessing
part loading
part clashing
part sparing
part undoing
part soundness
part changes
part proofs/steps
part proofs/masks
part proofs/clashes
part proofs/compares
part proofs/commits

import ./cache { Cache }
import ./design { Delay, Design, hit_cycles }
import ./guesses { Guesses, Mask }
import ./instruction { Instruction, Op, Register, register_count }
import ./operations { Access, calculate, is_taken }
import ./predictor { History }
import ./program { Program }
import ./state { Outcome, State }
import ./timers { Timers }
import ./window {
  Entry, Id, Slots, Window, each_slot, has, includes, only, pop_slot, slot_count, slot_of,
  spec_slot_of,
}

// What's thrown away after a wrong guess: the work that used it, or all later work.
pub type Repair = selective | discard

// With no way to repair, the machine doesn't guess. `never_guessed` is the index of a load.
pub data Policy { repair: Repair? = none, never_guessed: Int? = none }

// What happened to one load.
pub data Tally {
  runs: Int = 0,  // Only committed runs count here and as slow.
  slow: Int = 0,
  guesses: Int = 0,  // A guess is neither right nor wrong if it's thrown away before it's checked.
  right: Int = 0,
  wrong: Int = 0,
  repeated: Int = 0,      // Started instructions that its wrong guesses or its clashes undid.
  false_faults: Int = 0,  // Faults that depended on its wrong guesses or clashes, and were dropped.
  early: Int = 0,         // Committed runs that last started while an older store wasn't certain.
  clashes: Int = 0,
}

// There's a tally for each instruction.
pub data Run { state: State, cycles: Int, tallies: List<Tally> }

type Machine {
  program: read Program,
  design: Design,
  policy: Policy,
  limit: Int,
  state: State,
  cache: Cache,
  window: Window = Window.new(),
  timers: Timers = Timers.new(),
  now: Int = 0,
  // If nothing happens in a cycle, nothing will until a timer is due or fetch resumes.
  is_active: Bool = false,
  fetch_index: Int = 0,
  fetch_resumes_at: Int = 0,
  // A counter from 0 to 3 for each instruction. At 2 or more, a branch is expected to be taken.
  branch_counters: List<u8>,
  fetched_as_taken: Slots = 0,
  // The branches that have finished, and disagree with the way that fetch went.
  mispredicted: Slots = 0,
  uncertain_stores: Slots = 0,
  slow_loads: Slots = 0,
  // The loads that had an uncertain store before them when they last tried to start.
  started_early: Slots = 0,
  guesses: Guesses = Guesses.new(),
  replies: [Reply; slot_count] = [Reply {}; slot_count],
  // For a load that took its value from a store in the window, that store.
  feeders: [Id; slot_count] = [no_feeder; slot_count],
  histories: List<History>,
  tallies: List<Tally>,
}
  // Just the byte loads have histories of bytes.
  claim @histories.size == @program.code.size
  claim every index, history in @histories {
    (history.width == :byte) == (@program.code[index].op == :load_byte)
  }

const no_feeder: Id = -1
const after_halt = Int.max_value()

// Runs the program until it ends, or has committed `limit` instructions.
pub fn run(program: Program, design: Design, policy: Policy, limit: Int?) -> Run {
  // Whatever the machine and its guesses, the output, registers, memory and ending are those of
  // running the program one instruction at a time.
  claim meaning.run(program, limit else Int.max_value()).matches(result.state)

  claim never uses Guesses.begin except [Machine.execute_load]
  claim never uses Guesses.end except [Machine.advance_guess, Guesses.forget]
  claim never uses Window.withdraw except [Machine.advance_guess, Machine.undo_clash]
  claim never uses Window.discard_after except [Machine.advance_guess, Machine.turn_around]
  claim never uses State.commit except [Machine.commit_oldest]

  var machine = Machine {
    program,
    design,
    policy,
    limit: limit else Int.max_value(),
    state: State.new(program),
    cache: Cache.new(design),
    branch_counters: List.filled_by(program.code.size, index => {
      if program.code[index].k <= index { 2 } else { 1 }  // A backward branch is probably a loop.
    }),
    histories: program.code.map(
      each => History.new(if each.op == :load_byte { :byte } else { :word })
    ),
    tallies: List.filled(program.code.size, Tally {}),
  }

  prove machine.core().is_sound()

  while not machine.has_ended() {
    invariant machine.core().is_up_to_date()
    invariant machine.state.ending is not none or machine.core().is_sound()

    machine.run_cycle()
  }

  proof if machine.state.ending is not none and machine.window.oldest <= machine.limit {
    meaning.stays_ended(program, machine.window.oldest, machine.limit)
  }

  Run { cycles: machine.now, state: take machine.state, tallies: take machine.tallies }
}

inline fn Machine.has_ended(self) -> Bool {
  @state.ending is not none or @state.instruction_count >= @limit
}

// This is too long to be inlined unasked, and a call in every cycle costs a tenth of the speed.
inline fn Machine.run_cycle(edit self) {
  proved require @core().is_sound()
  claim @core().is_up_to_date()
  claim @state.ending is not none or @core().is_sound()

  @is_active = false
  while @window.oldest_of(@timers.due(@now)) is some(id) {
    invariant @core().is_sound()

    prove has(@timers.due(@now), spec_slot_of(id))
    @finish(id)
  }

  @make_stores_certain()
  @resolve_branches()
  @commit()
  if not @has_ended() {
    @start_ready()
    @fetch()
  }

  @now = if @is_active { @now + 1 } else { @next_event() }
}

fn Machine.next_event(self) -> Int {
  timer = @timers.earliest()
  if @now < @fetch_resumes_at < after_halt {
    return min(@fetch_resumes_at, timer else @fetch_resumes_at)
  }

  timer else panic("the machine is waiting for nothing")
}

inline fn Machine.fetch(edit self) {
  proved require @core().is_sound()
  claim @core().is_sound()

  if @now < @fetch_resumes_at { return }
  for _ in 0..min(@design.width, @design.window - @window.size()) {
    if @fetch_one() == :halt {
      @fetch_resumes_at = after_halt
      return
    }
  }
}

inline fn Machine.fetch_one(edit self) -> Op {
  proved require @core().is_sound()
  claim @core().is_sound()

  spec earlier = @core()
  index = @fetch_index
  fetched = if index == @program.code.size {
    Instruction { op: :halt }
  } else {
    @program.code[index]
  }

  id = @window.add(index, fetched)
  prove has(@window.waiting, id)
  @is_active = true
  @fetch_index += 1
  @fetched_as_taken &= ~only(id)
  match fetched.op.form {
    :branch => if @branch_counters[index] >= 2 {
      @fetched_as_taken |= only(id)
      @fetch_index = fetched.k
    }
    :store => @uncertain_stores |= only(id)
    :halt | :output | :arithmetic | :load => {}
  }

  proof earlier.look_at(id)
  spec later = @core()
  prove id == earlier.window.next
  prove has(later.window.waiting, id)
  prove later.work(id).is_waiting by { unfold later.work(id) }
  proof fetched_one(earlier, @core())
  fetched.op
}

inline fn Machine.start_ready(edit self) {
  proved require @core().is_sound()
  claim @core().is_sound()

  var candidates = @window.ready & ~@held_loads(), room = @design.width
  while room > 0 and @window.oldest_of(candidates) is some(id) {
    invariant @core().is_sound()
    invariant every each in @window.oldest..@window.oldest + slot_count {
      if has(candidates, each) {
        has(@window.ready, each) and (not has(@window.loads, each) or @core().may_load(each))
      }
    }

    candidates &= ~only(id)
    if @try_start(id) { room -= 1 }
  }
}

// Returns false if it's a load that has to wait for a store.
inline fn Machine.try_start(edit self, id: Id) -> Bool {
  proved require @core().is_sound(), @window.oldest <= id < @window.next, has(@window.ready, id)
  proved require if has(@window.loads, id) { @core().may_load(id) }
  claim @core().is_sound()
  claim @window.oldest == old @window.oldest and @window.next == old @window.next
  claim @window.loads == old @window.loads and @uncertain_stores == old @uncertain_stores
  claim @window.ready == if result { old @window.ready & ~only(id) } else { old @window.ready }

  spec earlier = @core()
  cycles = @execute(id) else return false
  spec executed = @core()
  @launch(id, cycles)
  proof started(earlier, executed, @core(), id)
  true
}

// Sets an instruction running, with the guesses of its operands.
inline fn Machine.launch(edit self, id: Id, cycles: Delay) {
  spec earlier = (old self).core()
  spec was = earlier.work(id)
  proved require @window.oldest <= id < @window.next, not was.is_running
  claim @core().is_step_of(earlier, id) and @window.ready == old @window.ready & ~only(id)
  claim @core().work(id) == earlier.launched(id)

  @inherit_guesses(id, @window.entries[slot_of(id)].a_producer)
  @inherit_guesses(id, @window.entries[slot_of(id)].b_producer)
  @window.start(id)
  @timers.set(id, @now, cycles)
  @is_active = true

  // Without this step, the proof needs the longer search.
  prove has(@timers.running, id) and not has(@window.waiting, id)
}

inline fn Machine.inherit_guesses(edit self, id: Id, producer: Id) {
  spec inherited = if producer < old @window.oldest {
    Mask(0)
  } else {
    (old @guesses).masks[spec_slot_of(producer)]
  }

  claim @guesses.own == old @guesses.own
  claim every slot in 0..slot_count {
    @guesses.masks[slot]
      == if slot == spec_slot_of(id) {
        (old @guesses).masks[slot] | inherited
      } else {
        (old @guesses).masks[slot]
      }
  }

  if producer >= @window.oldest { @guesses.inherit(slot_of(id), slot_of(producer)) }
}

inline fn Machine.rests_on_guess(self, id: Id) -> Bool {
  id >= @window.oldest and @guesses.masks[slot_of(id)] != 0
}

inline fn Machine.operand(self, producer: Id, register: Register) -> u32 {
  claim result == @core().value_from(producer, register)

  if producer < @window.oldest { return @state.registers[register] }
  @window.entries[slot_of(producer)].outcome.value
}

// Works out an instruction's outcome, and returns how long that takes, or none if it can't start.
inline fn Machine.execute(edit self, id: Id) -> Delay? {
  proved require @core().is_sound(),
    @window.oldest <= id < @window.next,
    @core().work(id) == @core().work(id).without_result()
  proved require if @core().work(id).instruction.op.form == :load { @core().may_load(id) }

  claim if result is none {
    @core() == (old self).core()
  } else {
    @core().has_executed((old self).core(), id)
  }

  claim @window.ready == old @window.ready

  entry = @window.entries[slot_of(id)]
  Instruction { op, k, .. } = entry.instruction
  a = @operand(entry.a_producer, entry.instruction.a)
  b = @operand(entry.b_producer, entry.instruction.b)
  outcome = match op.form {
    :halt | :output => Outcome { value: a }
    :arithmetic => match calculate(op, a, b +% k) {
      some(value) => Outcome { value }
      none => Outcome { fault: :division_by_zero }
    }
    :branch => Outcome { value: u32(Int(is_taken(op, a, b))) }
    :store => {
      Outcome { value: b, address: a +% k, fault: Access.by(op, a +% k).fault(@state.memory.size) }
    }
    :load => return @execute_load(id, Access.by(op, a +% k))
  }

  @record(id, outcome, no_feeder)
  cycles_for(op)
}

// Gives an instruction its outcome, and the guesses of the store that fed it.
inline fn Machine.record(edit self, id: Id, outcome: Outcome, feeder: Id) {
  spec earlier = (old self).core()
  spec was = earlier.work(id)
  proved require @window.oldest <= id < @window.next
  claim @core().is_step_of(earlier, id)
  claim @core().work(id)
    == Work { ..was, outcome, feeder, mask: was.mask | earlier.mask_of(feeder) }

  @window.set_outcome(id, outcome)
  @feeders[slot_of(id)] = feeder
  @inherit_guesses(id, feeder)
}

table cycles_for(op: Op) -> Delay {
  :multiply             => 3
  :divide or :remainder => 12
  else                  => 1
}

inline fn Machine.finish(edit self, id: Id) {
  proved require @core().is_sound(), @window.oldest <= id < @window.oldest + slot_count
  proved require has(@timers.running, id), @timers.is_due(id, @now)
  claim @core().is_sound()

  spec earlier = @core()
  proof earlier.look_at(id)
  @timers.expire(id, @now)
  @is_active = true
  entry = @window.entries[slot_of(id)]
  if @guesses.is_guess(slot_of(id)) {
    proof moved_on(earlier, @core(), id)
    @advance_guess(id)
    return
  }

  if entry.instruction.op.form == :branch {
    if (entry.outcome.value != 0) != includes(@fetched_as_taken, id) { @mispredicted |= only(id) }
  } else if entry.outcome.fault is none {
    @window.publish(id)
  }

  proof {
    unfold earlier.work(id)
    unfold @core().work(id)
    moved_on(earlier, @core(), id)
  }
}

// A branch that rests on a guess, or on a load that may yet clash, doesn't turn fetch around. If it
// did, a wrong value would discard work that never used it.
inline fn Machine.resolve_branches(edit self) {
  proved require @core().is_sound()
  claim @core().is_sound() and @core().has_resolved_branches()

  var candidates = @mispredicted
  while @window.oldest_of(candidates) is some(id) {
    invariant every each in @window.oldest..@window.oldest + slot_count {
      work = @core().work(each)
      if has(candidates, each) {
        work.is_mispredicted
      } else {
        not work.is_mispredicted or @core().may_be_undone(each)
      }
    }

    proof @core().look_at(id)

    candidates &= ~only(id)
    if @rests_on_guess(id) or @awaits_stores(id) { continue }
    @turn_around(id)
    return
  }
}

// Discards the wrong path after a mispredicted branch, and fetches the right one.
inline fn Machine.turn_around(edit self, branch: Id) {
  spec earlier = (old self).core()
  proved require earlier.is_sound(),
    earlier.has_started(branch),
    earlier.work(branch).is_mispredicted

  // No guess sent the branch that way, and no load that may yet clash, so neither can discard
  // independent work through it.
  proved require earlier.work(branch).mask == 0, not earlier.awaits_stores(branch)
  claim @core().is_sound() and @window.oldest == old @window.oldest and @window.next == branch + 1
  claim not @core().work(branch).is_mispredicted
  claim every kept in @window.oldest..branch { @core().work(kept) == earlier.work(kept) }

  proof {
    earlier.look_at(branch)
    unfold earlier.work(branch)
  }

  entry = @window.entries[slot_of(branch)]
  goes_to_target = entry.outcome.value != 0
  @refetch_after(branch, if goes_to_target { entry.instruction.k } else { entry.index + 1 })
  spec cut = Core { ..@core(), fetch_index: earlier.work(branch).successor() }
  prove cut.work(branch) == earlier.work(branch)
  @mispredicted &= ~only(branch)
  @fetched_as_taken ^= only(branch)
  proof {
    unfold cut.work(branch)
    unfold @core().work(branch)
    turned(cut, @core(), branch)
  }
}

inline fn Machine.commit(edit self) {
  proved require @core().is_sound(), @core().has_resolved_branches()
  claim @core().is_up_to_date()
  claim @state.ending is not none or @core().is_sound()

  for done in 0..min(@design.width, @window.size()) {
    invariant @state.ending is not none or @core().is_sound()
    invariant @core().is_up_to_date() and @core().has_resolved_branches()
    invariant @window.oldest == old @window.oldest + done and @window.next == old @window.next

    id = @window.oldest
    if includes(@window.waiting | @timers.running | @uncertain_stores, id) or @has_ended() {
      return
    }

    if @rests_on_guess(id) { return }
    @commit_oldest()
  }
}

inline fn Machine.commit_oldest(edit self) {
  spec earlier = (old self).core()
  spec oldest = earlier.work(earlier.window.oldest)

  // No result becomes permanent, and no fault is delivered, while it depends on a guess.
  proved require earlier.is_sound(), earlier.has_started(@window.oldest)
  proved require not oldest.is_running and oldest.mask == 0
  proved require earlier.has_resolved_branches(), not @has_ended()

  // Nothing after a store becomes permanent, or has its fault delivered, until the store is
  // certain.
  proved require not oldest.is_uncertain_store
  claim before State.commit(_, _, instruction, outcome) {
    instruction == oldest.instruction and outcome == oldest.outcome
  }

  claim @state.ending is not none or @core().is_sound()
  claim @core().is_up_to_date() and @core().has_resolved_branches()
  claim @window.oldest == old @window.oldest + 1 and @window.next == old @window.next

  id = @window.oldest
  entry = @window.entries[slot_of(id)]
  proof {
    earlier.look_at(id)
    earlier.oldest_is_right()
  }

  @state.commit(entry.index, entry.instruction, entry.outcome)
  proof takes_plain_step(earlier, @state)
  if entry.outcome.fault is none { @learn_from(id) }
  @slow_loads &= ~only(id)
  @window.remove_oldest()
  @is_active = true
  prove every kept in id + 1..id + slot_count { @core().work(kept) == earlier.work(kept) }

  // Its slot is now the ring's last, and is empty.
  prove @core().work(id + slot_count).is_vacant()
  proof if entry.outcome.fault is none { oldest_committed(earlier, @core()) }
}

// The predictors only learn from committed instructions, so a wrong guess can't teach them.
inline fn Machine.learn_from(edit self, id: Id) {
  claim @core() == (old self).core()

  Entry { index, instruction, outcome, .. } = @window.entries[slot_of(id)]
  match instruction.op.form {
    :load => {
      @histories[index].learn(outcome.value)
      @tallies[index].runs += 1
      @tallies[index].slow += Int(includes(@slow_loads, id))
      @tallies[index].early += Int(includes(@started_early, id))
    }
    :store => @cache.store(outcome.address)
    :branch => {
      edit counter = @branch_counters[index]
      counter = if outcome.value != 0 { min(counter + 1, 3) } else { max(counter, 1) - 1 }
    }
    :halt | :output | :arithmetic => {}
  }
}
