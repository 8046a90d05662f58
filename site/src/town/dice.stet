// The streets' own random numbers, by the Mulberry32 algorithm. A library's might change with a new
// release, and every street would change with them.
pub type Dice { state: u32 }

pub fn Dice.new(seed: u32) -> Dice { Dice { state: seed } }

fn Dice.next(edit self) -> u32 {
  @state = @state +% 0x6d2b79f5
  var mixed = (@state ^ (@state >> 15)) *% (@state | 1)
  mixed = mixed ^ (mixed +% ((mixed ^ (mixed >> 7)) *% (mixed | 61)))
  mixed ^ (mixed >> 14)
}

pub fn Dice.below(edit self, limit: Int) -> Int { Int(@next()) % limit }

// Both ends can come up.
pub fn Dice.between(edit self, low: Int, high: Int) -> Int { low + @below(high - low + 1) }

pub fn Dice.one_in(edit self, times: Int) -> Bool { @below(times) == 0 }

pub fn Dice.pick<T: Copy>(edit self, choices: [T]) -> T { choices[@below(choices.size)] }

pub fn Dice.shuffled<T>(edit self, take items: List<T>) -> List<T> {
  var mixed = items
  for i in 1..mixed.size { mixed.swap(i, @below(i + 1)) }

  mixed
}

test "the dice give Mulberry32's numbers" {
  var dice = Dice(1)
  expect List.filled_by(3, _ => dice.next()) == [2693262067, 11749833, 2265367787]
}
