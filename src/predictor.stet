// Remembers one load's recent values, and says what's likely to come next.
//
// It looks for steps that repeat with a period of 1 to 4. That covers a constant (a step of 0), a
// stride, a short cycle of values, and a short cycle of strides.

const max_period = 4

type Period = Int where 1 <= it <= max_period

// The recent values are kept as the last one, and the steps that led to it.
pub type History {
  last: u32? = none,
  steps: [u32; max_period] = [0; max_period],  // The latest is first.
  step_count: Int where 0 <= it <= max_period = 0,
  // streaks[p - 1] is how many steps in a row have equaled the one p before.
  streaks: [u8; max_period] = [0; max_period],
}

pub fn History.new() -> History { History {} }

pub inline fn History.learn(edit self, value: u32) {
  previous = replace(edit @last, value) else return
  step = value -% previous
  for i in 0..max_period {
    repeats = (i < @step_count) & (@steps[i] == step)
    @streaks[i] = if repeats { @streaks[i].saturating_add(1) } else { 0 }
  }

  @steps = [step, @steps[0], @steps[1], @steps[2]]
  @step_count = min(@step_count + 1, max_period)
}

// Call this as soon as a guess is found wrong, so that later ones don't make the same mistake.
pub fn History.lose_confidence(edit self) { @streaks = [0; max_period] }

// Whether it has seen a value, and some pattern has held for `needed` steps in a row.
pub inline fn History.is_confident(self, needed: u8) -> Bool {
  @last is not none and @streaks.any(streak => streak >= needed)
}

// Returns the value that's expected after `skipped` others.
pub inline fn History.predict(self, skipped: Size) -> u32 {
  var value = @last else panic("a load that has never run can't be predicted")
  period = @best_period()
  for i in 0..period {
    // The coming steps are the last `period` steps over again, so count the uses of each.
    value +%= @steps[i] *% u32.wrap((skipped + 1 + i) / period)
  }

  value
}

// Of the periods with the longest streak, returns the shortest.
inline fn History.best_period(self) -> Period {
  claim every streak in @streaks { streak <= @streaks[result - 1] }

  var best: Period = 1
  for period in 2..max_period + 1 {
    if @streaks[period - 1] > @streaks[best - 1] { best = period }
  }

  best
}
