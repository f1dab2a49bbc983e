// Fetching instructions into the window, the way that each branch is expected to go.
part of machine

inline fn Machine.fetch(edit self) {
  proved require @core().is_sound()
  claim @core().is_sound()

  if @now < @fetch_resumes_at { return }
  for _ in 0..min(@design.width, @design.window - @window.size()) {
    if @fetch_one() == :halt {
      @fetch_resumes_at = after_halt
      return
    }
  }
}

inline fn Machine.fetch_one(edit self) -> Op {
  proved require @core().is_sound()
  claim @core().is_sound()

  spec earlier = @core()
  index = @fetch_index
  fetched = if index == @program.code.size {
    Instruction { op: :halt }
  } else {
    @program.code[index]
  }

  id = @window.add(index, fetched)
  @is_active = true
  @fetch_index += 1
  @fetched_as_taken &= ~only(id)
  match fetched.op.form {
    :branch => if @branch_counters[index] >= 2 {
      @fetched_as_taken |= only(id)
      @fetch_index = fetched.k
    }
    :store => @uncertain_stores |= only(id)
    :halt | :output | :arithmetic | :load => {}
  }

  // Its slot was vacant, so it has nothing left from before, and is uncertain just if it's a store.
  proof earlier.look_at(id)
  prove not has(earlier.uncertain_stores, id)
  prove has(@uncertain_stores, id) == (fetched.op.form == :store)
  proof fetched_one(earlier, @core())
  fetched.op
}
