// Fetching instructions into the window, the way that each branch is expected to go.
part of machine

inline fn Machine.fetch(edit self) {
  proved require @core().is_sound()
  claim @core().is_sound()

  if @now < @fetch_resumes_at { return }
  for _ in 0..min(@design.width, @design.window - @window.size()) {
    if @fetch_one() == :halt {
      @fetch_resumes_at = after_halt
      return
    }
  }
}

inline fn Machine.fetch_one(edit self) -> Op {
  proved require @core().is_sound()
  claim @core().is_sound()

  spec earlier = @core()
  index = @fetch_index
  fetched = if index == @program.code.size {
    Instruction { op: :halt }
  } else {
    @program.code[index]
  }

  id = @window.add(index, fetched)

  // The new instruction waits. That's easiest to see here, before the other sets change.
  prove has(@window.waiting, id)
  @is_active = true
  @fetch_index += 1
  @fetched_as_taken &= ~only(id)
  match fetched.op.form {
    :branch => if @branch_counters[index] >= 2 {
      @fetched_as_taken |= only(id)
      @fetch_index = fetched.k
    }
    :store => @uncertain_stores |= only(id)
    :halt | :output | :arithmetic | :load => {}
  }

  // `fetched_one` needs the slot after the old window to have been vacant, and to be waiting now.
  // The window says that of its sets, so these steps carry it over to the slot's `Work`.
  proof earlier.look_at(id)
  spec later = @core()
  prove id == earlier.window.next
  prove has(later.window.waiting, id)
  prove later.work(id).is_waiting by { unfold later.work(id) }
  proof fetched_one(earlier, @core())
  fetched.op
}
