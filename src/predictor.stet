// Remembers one load's recent values, and says what's likely to come next.
//
// It looks for steps that repeat with a period of 1 to 4. That covers a constant (a step of 0), a
// stride, a short cycle of values, and a short cycle of strides.
import ./instruction { Unit }

const max_period = 4

type Period = Int where 1 <= it <= max_period

// The recent values are kept as the last one, and the steps that led to it.
pub type History {
  pub readonly unit: Unit,  // Its steps and guesses wrap round as its values do.
  last: u32? = none,
  steps: [u32; max_period] = [0; max_period],  // The latest is first.
  step_count: Int where 0 <= it <= max_period = 0,
  // streaks[p - 1] is how many steps in a row have equaled the one p before.
  streaks: [u8; max_period] = [0; max_period],
  // How many values it has learned since a guess was last found wrong. Both counts stop at 255.
  since_doubt: u8 = 0,
  // Every value that it has learned, and those that it had when a guess was last found wrong.
  pub readonly values: ProofOnly<List<u32>> = proof_only([]),
  pub readonly doubted: ProofOnly<List<u32>> = proof_only([]),
}
  claim @last == @values.last() and @step_count == min(max(@values.size - 1, 0), max_period)
  claim @since_doubt == min(@values.size - @doubted.size, 255)
  claim every i in 0..@step_count { @steps[i] == step_to(@values, @unit, @values.size - 1 - i) }
  claim every i in 0..max_period { repeats(@values, @unit, 0, i + 1, @streaks[i]) }
  claim every i in 0..max_period { @streaks[i] == min(streak_of(@values, @unit, i + 1), 255) }

spec fn step_to(values: [u32], unit: Unit, at: Int) -> Int {
  if 0 < at < values.size { (Int(values[at]) - values[at - 1]).floor_mod(unit.modulus) } else { 0 }
}

// Whether each of the last `count` steps came at or after `since`, and equaled the one `period`
// before.
spec fn repeats(values: [u32], unit: Unit, since: Int, period: Int, count: Int) -> Bool {
  every at in values.size - count..values.size {
    at >= since and at > period and step_to(values, unit, at) == step_to(values, unit, at - period)
  }
}

// How many steps in a row, up to the last, have equaled the one `period` before.
spec fn streak_of(values: [u32], unit: Unit, period: Period) -> Int {
  claim result >= 0

  at = values.size - 1
  if at <= period or step_to(values, unit, at) != step_to(values, unit, at - period) { return 0 }
  streak_of(values[..at], unit, period) + 1
}

// Whether no other period has held for more steps in a row, and no shorter one for as many.
spec fn has_held_longest(values: [u32], unit: Unit, period: Period) -> Bool {
  every other in 1..5 {
    streak_of(values, unit, other) < streak_of(values, unit, period)
      or (streak_of(values, unit, other) == streak_of(values, unit, period) and period <= other)
  }
}

// Whether the last `needed` steps, all learned since its latest wrong guess, really have fitted one
// pattern.
pub spec fn History.has_earned(self, needed: Int) -> Bool {
  @values.size > 0 and any period in 1..5 { repeats(@values, @unit, @doubted.size, period, needed) }
}

pub fn History.new(unit: Unit) -> History { History { unit } }

pub inline fn History.learn(edit self, value: u32) {
  claim @values == old @values + [value] and @doubted == old @doubted

  @values = proof_only(@values + [value])
  @since_doubt = @since_doubt.saturating_add(1)
  previous = replace(edit @last, value) else return
  step = @unit.wrap(value -% previous)
  for i in 0..max_period {
    fits = (i < @step_count) & (@steps[i] == step)
    @streaks[i] = if fits { @streaks[i].saturating_add(1) } else { 0 }
  }

  @steps = [step, @steps[0], @steps[1], @steps[2]]
  @step_count = min(@step_count + 1, max_period)
}

// Call this as soon as a guess is found wrong, so that later ones don't make the same mistake.
// The streaks are kept, or a shorter period that fits by chance could keep winning the tie.
pub fn History.lose_confidence(edit self) {
  claim @values == old @values and @doubted == @values

  @since_doubt = 0
  @doubted = @values
}

// Whether it has seen a value, and some pattern has held for `needed` steps in a row since its
// latest wrong guess.
pub inline fn History.is_confident(self, needed: u8) -> Bool {
  claim if result { @has_earned(needed) }

  @last is not none and @since_doubt >= needed and @streaks.any(streak => streak >= needed)
}

// Returns the value that's expected after `skipped` others.
pub inline fn History.predict(self, skipped: Size) -> u32 {
  claim result < @unit.modulus

  // It follows the period that has held the longest, whatever guesses have been wrong.
  claim every period in 1..5 {
    if has_held_longest(@values, @unit, period) {
      result == @stepped_on(period, skipped + 1) % @unit.modulus
    }
  }

  // So does any period that has held for 3 steps. From that confidence up, the choice can't matter.
  claim every period in 1..5 {
    if streak_of(@values, @unit, period) >= 3 {
      result == @stepped_on(period, skipped + 1) % @unit.modulus
    }
  }

  var value = @last else panic("a load that has never run can't be predicted")
  period = @best_period()
  proof @counts_steps(period, skipped + 1)

  // Any other period with a streak of 3 steps on in the same way, which gives the last claim.
  prove every other in 1..5 {
    if @streaks[other - 1] >= 3 {
      @stepped_on(other, skipped + 1) == @stepped_on(period, skipped + 1)
    }
  } by {
    @long_streaks_agree(other, period, skipped + 1)
  }

  for i in 0..period {
    invariant value == @counted(period, skipped + 1, i) % (1 << 32)

    // The coming steps are the last `period` steps over again, so count the uses of each.
    value +%= @steps[i] *% u32.wrap((skipped + 1 + i) / period)
  }

  @unit.wrap(value)
}

// The last value after `count` more steps, which go round the last `period` from the oldest.
spec fn History.stepped_on(self, period: Period, count: Int) -> Int {
  if count <= 0 { return @last else 0 }
  @stepped_on(period, count - 1) + @steps[period - 1 - (count - 1) % period]
}

// The part of that which comes from the last value and the latest `size` steps.
spec fn History.counted(self, period: Period, count: Int, size: Int) -> Int {
  if not (0 < size <= max_period) { return @last else 0 }
  @counted(period, count, size - 1) + @steps[size - 1] * ((count + size - 1) / period)
}

proof fn History.counts_steps(self, period: Period, count: Int) {
  require count >= 0
  decreases count
  claim @stepped_on(period, count) == @counted(period, count, period) by {
    unfold @counted(period, count, period) 5
    unfold @counted(period, count - 1, period) 5
  }

  if count > 0 { @counts_steps(period, count - 1) }
}

// This is also why it does no harm that streaks stop counting.
proof fn History.long_streaks_agree(self, a: Period, b: Period, count: Int) {
  require @streaks[a - 1] >= 3, @streaks[b - 1] >= 3, count >= 0
  decreases count
  claim @stepped_on(a, count) == @stepped_on(b, count)

  if count > 0 { @long_streaks_agree(a, b, count - 1) }
}

// Of the periods with the longest streak, returns the shortest.
inline fn History.best_period(self) -> Period {
  claim every streak in @streaks { streak <= @streaks[result - 1] }
  claim every shorter in 1..result { @streaks[shorter - 1] < @streaks[result - 1] }

  var best: Period = 1
  for period in 2..max_period + 1 {
    if @streaks[period - 1] > @streaks[best - 1] { best = period }
  }

  best
}
