// The diary's only source of chance. Dice are made afresh from the diary's seed and the question
// that they're to settle, so no answer depends on which questions were asked before it.

// Which of the giant's many possible diaries this is.
pub type Seed = Int where 1 <= it <= 999_999

pub type Question = ledger | plot | routine | event | wording | shape

pub type Dice { state: u32 }

pub fn Dice.new(seed: Seed, question: Question, subject: Int, index: Int) -> Dice {
  var state = scramble(u32(seed))
  state = scramble(state +% u32.wrap(Int(question)))
  state = scramble(state +% u32.wrap(subject))
  Dice { state: scramble(state +% u32.wrap(index)) }
}

// This is the last step of MurmurHash3. It keeps to 32 bits, which a browser is quick with.
fn scramble(number: u32) -> u32 {
  var bits = (number ^ (number >> 16)) *% 0x85eb_ca6b
  bits = (bits ^ (bits >> 13)) *% 0xc2b2_ae35
  bits ^ (bits >> 16)
}

pub fn Dice.below(edit self, limit: Int) -> Int {
  require limit > 0
  claim 0 <= result < limit

  @state = @state +% 0x9e37_79b9
  Int(scramble(@state)) % limit
}

// Returns a number from `-reach` to `reach`.
pub fn Dice.wobble(edit self, reach: u16) -> Int {
  claim -Int(reach) <= result <= reach

  @below(2 * Int(reach) + 1) - reach
}

pub fn Dice.one_in(edit self, odds: Int) -> Bool {
  require odds > 0

  @below(odds) == 0
}

pub fn Dice.pick<T: Copy>(edit self, choices: [T]) -> T {
  require not choices.is_empty()
  claim any choice in choices { identical(choice, result) }

  choices[@below(choices.size)]
}
