// The cycle in which each running instruction next needs attention, kept in a timing wheel.
import ./design { Delay, max_delay }
import ./window { Id, Slots, each_slot, has, only, pop_slot, slot_count, slot_of, spec_slot_of }

// This has to be above the longest Delay.
const wheel_size = 1024

pub type Timers {
  wheel: [Slots; wheel_size] = [0; wheel_size],
  due_at: [Int; slot_count] = [0; slot_count],
  pub readonly running: Slots = 0,
}
  // Only a running timer is in the wheel, and it's in one place, so a canceled one never goes off.
  claim every turn in 0..wheel_size {
    every slot in 0..slot_count {
      if has(@wheel[turn], slot) {
        has(@running, slot) and @due_at[slot] & (wheel_size - 1) == turn
      }
    }
  }

pub fn Timers.new() -> Timers { Timers {} }

pub inline fn Timers.set(edit self, id: Id, now: Int, delay: Delay) {
  proved require not has(@running, id)
  claim every slot in 0..slot_count {
    has(@running, slot) == (has(old @running, slot) or slot == spec_slot_of(id))
  }

  @wheel[(now + delay) & (wheel_size - 1)] |= only(id)
  @due_at[slot_of(id)] = now + delay
  @running |= only(id)
}

pub inline fn Timers.due(self, now: Int) -> Slots {
  claim every slot in 0..slot_count {
    if has(result, slot) { has(@running, slot) and @is_due(slot, now) }
  }

  @wheel[now & (wheel_size - 1)]
}

pub spec fn Timers.is_due(self, id: Int, now: Int) -> Bool {
  @due_at[spec_slot_of(id)] & (wheel_size - 1) == now & (wheel_size - 1)
}

pub inline fn Timers.expire(edit self, id: Id, now: Int) {
  proved require @is_due(id, now)

  @wheel[now & (wheel_size - 1)] &= ~only(id)
  @running &= ~only(id)
}

pub fn Timers.cancel(edit self, slots: Slots) {
  claim every slot in 0..slot_count { has(@running, slot) == has(old @running & ~slots, slot) }

  var remaining = slots & @running
  while remaining != 0 {
    invariant every slot in 0..slot_count {
      has(@running, slot) == (has(remaining, slot) or has(old @running & ~slots, slot))
        and (not has(remaining, slot) or has(slots, slot))
    }

    slot = pop_slot(edit remaining)
    @expire(slot, @due_at[slot])
  }
}

pub fn Timers.earliest(self) -> Int? {
  if @running == 0 { return none }
  var earliest = Int.max_value()
  each_slot(@running, slot => { earliest = min(earliest, @due_at[slot]) })
  earliest
}

test "a timer is due in its cycle, unless it's canceled" {
  var timers = Timers.new()
  timers.set(1, 500, 1000)
  timers.set(2, 500, 7)
  expect timers.earliest() == 507 and timers.due(507) == only(2) and timers.due(508) == 0
  timers.cancel(only(2) | only(3))
  expect timers.earliest() == 1500 and timers.due(507) == 0 and timers.due(1500) == only(1)
}

test "no delay is long enough to go round the wheel" {
  var timers = Timers.new()
  timers.set(1, 500, max_delay)
  for now in 500..500 + max_delay { expect timers.due(now) == 0 }
}
