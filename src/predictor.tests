fn after(values: [u32]) -> History {
  var history = History.new(:word)
  for value in values { history.learn(value) }
  history
}

fn History.guess(self, confidence: u8, skipped: Size) -> u32? {
  if @is_confident(confidence) { @predict(skipped) } else { none }
}

fn next_of(values: [u32], confidence: u8) -> u32? { after(values).guess(confidence, 0) }

test next_of {
  [], 0                        => none
  [7], 0                       => 7
  [0, 0], 1                    => none
  [0, 0, 0], 1                 => 0
  [10, 20, 30, 40], 2          => 50
  [10, 20, 30, 40], 3          => none
  [4, 2, 0], 1                 => 0xffff_fffe
  [10, 20, 30, 40, 41], 1      => none
  [1, 5, 1, 5, 1], 2           => 5
  [0, 1, 2, 10, 11, 12, 20], 3 => 21
}

test "a byte's step from 240 to 0 is 16, and keeps its confidence" {
  var history = History.new(:byte)
  for value in [u32(176), 192, 208, 224, 240] { history.learn(value) }
  expect history.guess(3, 0) == 0 and history.guess(3, 17) == 16
  history.learn(0)
  expect history.guess(4, 0) == 16
}

type Cycle = List<u32> where 1 <= it.size <= 4

test "any short cycle of steps is followed any distance ahead" (
  start: u32,
  cycle: Cycle,
  extra: u8,
  skipped: u8,
) {
  seen = 12 + Int(extra)
  var values: List<u32> = [start]
  for i in 0..seen + skipped { values.push(values[i] +% cycle[i % cycle.size]) }
  expect after(values[..seen]).guess(4, skipped) == values.last()
}

// Each cycle of two kinds of step has runs that a shorter period fits by chance.
test "a wrong guess costs a cycle its confidence, and never its period" (
  other_step: u32,
  doubts: [Bool; 24],
) {
  (size, shape, confidence) = (each(1..5), each(0..16), u8(each(0..4)))
  var history = History.new(:word), value: u32 = 0, since_doubt = 0
  for at in 0..12 + doubts.size {
    value +%= if (shape >> (at % size)) & 1 == 1 { other_step } else { 0 }
    if at >= 12 {
      if doubts[at - 12] {
        history.lose_confidence()
        since_doubt = 0
      }

      expect history.guess(confidence, 0) == if since_doubt >= confidence { value } else { none }
    }

    history.learn(value)
    since_doubt += 1
  }
}

test "confidence lasts through a long run, and has to be earned again once it's lost" {
  var history = after([u32(9); 1000])
  expect history.guess(255, 0) == 9
  history.lose_confidence()
  expect history.guess(1, 0) is none
  history.learn(9)
  expect history.guess(1, 0) == 9 and history.guess(2, 0) is none
}
