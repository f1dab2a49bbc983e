// The processor. It fetches along predicted branches, starts instructions as their operands come,
// oldest first, and commits them in program order.

// The steps.
part machine/fetching
part machine/executing
part machine/loading
part machine/guessing
part machine/clashing
part machine/sparing
part machine/branching
part machine/undoing
part machine/committing

// What the claims say. Start with soundness.
part specs/soundness
part specs/core
part specs/terms
part specs/changes

// The lemmas that prove them.
part proofs/steps
part proofs/masks
part proofs/clashes
part proofs/compares
part proofs/commits

import ./cache { Cache }
import ./design { Delay, Design, hit_cycles }
import ./guesses { Guesses, Mask }
import ./instruction { Instruction, Op, Register, register_count }
import ./meaning
import ./operations { Access, calculate, is_taken }
import ./predictor { History }
import ./program { Program }
import ./state { Outcome, State }
import ./timers { Timers }
import ./window {
  Entry, Id, Slots, Window, each_slot, has, includes, only, pop_slot, slot_count, slot_of,
  spec_slot_of,
}

// What's thrown away after a wrong guess: the work that used it, or all later work.
pub type Repair = selective | discard

// With no way to repair, the machine doesn't guess. `never_guessed` is the index of a load.
pub data Policy { repair: Repair? = none, never_guessed: Int? = none }

// What happened to one load.
pub data Tally {
  runs: Int = 0,  // Only committed runs count here and as slow.
  slow: Int = 0,
  guesses: Int = 0,  // A guess is neither right nor wrong if it's thrown away before it's checked.
  right: Int = 0,
  wrong: Int = 0,
  repeated: Int = 0,      // Started instructions that its wrong guesses or its clashes undid.
  false_faults: Int = 0,  // Faults that depended on its wrong guesses or clashes, and were dropped.
  early: Int = 0,         // Committed runs that last started while an older store wasn't certain.
  clashes: Int = 0,
}

// There's a tally for each instruction.
pub data Run { state: State, cycles: Int, tallies: List<Tally> }

type Machine {
  program: read Program,
  design: Design,
  policy: Policy,
  limit: Int,
  state: State,
  cache: Cache,
  window: Window = Window.new(),
  timers: Timers = Timers.new(),
  now: Int = 0,
  // If nothing happens in a cycle, nothing will until a timer is due or fetch resumes.
  is_active: Bool = false,
  fetch_index: Int = 0,
  fetch_resumes_at: Int = 0,
  // A counter from 0 to 3 for each instruction. At 2 or more, a branch is expected to be taken.
  branch_counters: List<u8>,
  fetched_as_taken: Slots = 0,
  // The branches that have finished, and disagree with the way that fetch went.
  mispredicted: Slots = 0,
  uncertain_stores: Slots = 0,
  slow_loads: Slots = 0,
  // The loads that had an uncertain store before them when they last tried to start.
  started_early: Slots = 0,
  guesses: Guesses = Guesses.new(),
  replies: [Reply; slot_count] = [Reply {}; slot_count],
  // For a load that took its value from a store in the window, that store.
  feeders: [Id; slot_count] = [no_feeder; slot_count],
  histories: List<History>,
  tallies: List<Tally>,
}
  // Each load's history is of the unit that it loads.
  claim @histories.size == @program.code.size
  claim every index, history in @histories {
    history.unit.size() == meaning.size_of(@program.code[index].op)
  }

const no_feeder: Id = -1
const after_halt = Int.max_value()

// Runs the program until it ends, or has committed `limit` instructions.
pub fn run(program: Program, design: Design, policy: Policy, limit: Int?) -> Run {
  // Whatever the machine and its guesses, the output, registers, memory and ending are those of
  // running the program one instruction at a time.
  claim meaning.run(program, limit else Int.max_value()).matches(result.state)

  claim never uses Guesses.begin except [Machine.execute_load]
  claim never uses Guesses.end except [Machine.advance_guess, Guesses.forget]
  claim never uses Window.withdraw except [Machine.advance_guess, Machine.undo_clash]
  claim never uses Window.discard_after except [Machine.advance_guess, Machine.turn_around]
  claim never uses State.commit except [Machine.commit_oldest]

  var machine = Machine {
    program,
    design,
    policy,
    limit: limit else Int.max_value(),
    state: State.new(program),
    cache: Cache.new(design),
    branch_counters: List.filled_by(program.code.size, index => {
      if program.code[index].k <= index { 2 } else { 1 }  // A backward branch is probably a loop.
    }),
    histories: program.code.map(each => History.new(each.op.unit())),
    tallies: List.filled(program.code.size, Tally {}),
  }

  // An empty window is sound, which starts off the loop's invariant.
  prove machine.core().is_sound()

  while not machine.has_ended() {
    invariant machine.core().is_up_to_date()
    invariant machine.state.ending is not none or machine.core().is_sound()

    machine.run_cycle()
  }

  // A program that ends before its limit would be no different at the limit.
  proof if machine.state.ending is not none and machine.window.oldest <= machine.limit {
    meaning.stays_ended(program, machine.window.oldest, machine.limit)
  }

  Run { cycles: machine.now, state: take machine.state, tallies: take machine.tallies }
}

inline fn Machine.has_ended(self) -> Bool {
  @state.ending is not none or @state.instruction_count >= @limit
}

// This is too long to be inlined unasked, and a call in every cycle costs a tenth of the speed.
inline fn Machine.run_cycle(edit self) {
  proved require @core().is_sound()
  claim @core().is_up_to_date()
  claim @state.ending is not none or @core().is_sound()

  @is_active = false
  while @window.oldest_of(@timers.due(@now)) is some(id) {
    invariant @core().is_sound()

    // The timers speak of slots, and not of ids.
    prove has(@timers.due(@now), spec_slot_of(id))
    @finish(id)
  }

  @make_stores_certain()
  @resolve_branches()
  @commit()
  if not @has_ended() {
    @start_ready()
    @fetch()
  }

  @now = if @is_active { @now + 1 } else { @next_event() }
}

fn Machine.next_event(self) -> Int {
  timer = @timers.earliest()
  if @now < @fetch_resumes_at < after_halt {
    return min(@fetch_resumes_at, timer else @fetch_resumes_at)
  }

  timer else panic("the machine is waiting for nothing")
}
