// A personality is a list of rules, which choose a move from what a goblin remembers.
import ./candy { Move, Swap }

// A goblin remembers the moves that were actually made in the last two rounds of this match.
pub data Memory { last: Swap? = none, before_last: Swap? = none }

pub fn Memory.after(self, swap: Swap) -> Memory { Memory { last: swap, before_last: @last } }

// What a goblin remembers once these rounds have been played.
pub spec fn remembered(swaps: [Swap]) -> Memory {
  Memory { last: swaps.get(swaps.size - 1), before_last: swaps.get(swaps.size - 2) }
}

// Returns what the other goblin remembers.
pub fn Memory.mirrored(self) -> Memory {
  Memory {
    last: @last.map(swap => swap.mirrored()),
    before_last: @before_last.map(swap => swap.mirrored()),
  }
}

// The other goblin remembers the same rounds, from its own side. The rulebook uses `mirrored` too,
// so agreeing with the rulebook wouldn't show that.
pub proof fn both_remember_the_same_rounds(older: Swap, newer: Swap) {
  first = Swap { mine: older.theirs, theirs: older.mine }
  second = Swap { mine: newer.theirs, theirs: newer.mine }
  claim Memory {}.mirrored() == Memory {}
  claim Memory { last: newer }.mirrored() == Memory { last: second }
  claim Memory { last: newer, before_last: older }.mirrored()
    == Memory { last: second, before_last: first }
}

// The 21 memories that a goblin can have: 1 in the first round, 4 in the second, and 16 from then
// on.
pub const possible_memories: List<Memory> = list_memories()

// Where a memory is among them.
pub spec fn Memory.number(self) -> Int {
  claim 0 <= result < 21

  last = @last else return 0
  before_last = @before_last else return 1 + swap_number(last)
  5 + 4 * swap_number(before_last) + swap_number(last)
}

pub spec fn swap_number(swap: Swap) -> Int {
  2 * Int(swap.mine == :cheat) + Int(swap.theirs == :cheat)
}

// Nobody remembers the round before last without the last one.
pub spec fn Memory.is_possible(self) -> Bool { @last is not none or @before_last is none }

pub proof fn no_memory_is_left_out(memory: Memory) {
  require memory.is_possible()
  claim possible_memories.size == 21 and possible_memories[memory.number()] == memory
}

fn list_memories() -> List<Memory> {
  swaps = Move.all.flat_map(mine => Move.all.map(theirs => Swap { mine, theirs }))
  first: List<Memory> = [Memory {}]
  second = swaps.map(swap => Memory {}.after(swap))
  first + second + second.flat_map(memory => swaps.map(swap => memory.after(swap)))
}

pub type Who = me | them
pub type When = last_round | two_rounds_ago | twice

// Something that a rule asks about, such as "they cheated twice".
pub data Clue { who: Who, move: Move, when: When }

// What a clue says about all the rounds so far. One about a round that hasn't been played is false.
spec fn Clue.is_true_of(self, swaps: [Swap]) -> Bool {
  moves = match @who {
    :me => swaps.map(swap => swap.mine)
    :them => swaps.map(swap => swap.theirs)
  }

  played = moves.size
  match @when {
    :last_round => played >= 1 and moves[played - 1] == @move
    :two_rounds_ago => played >= 2 and moves[played - 2] == @move
    :twice => played >= 2 and moves[played - 2] == @move and moves[played - 1] == @move
  }
}

fn Clue.fits(self, memory: Memory) -> Bool {
  claim every swaps: List<Swap> {
    if memory == remembered(swaps) { result == @is_true_of(swaps) }
  }

  match @when {
    :last_round => @fits_round(memory.last)
    :two_rounds_ago => @fits_round(memory.before_last)
    :twice => @fits_round(memory.last) and @fits_round(memory.before_last)
  }
}

fn Clue.fits_round(self, round: Swap?) -> Bool {
  swap = round else return false
  @move == if @who == :me { swap.mine } else { swap.theirs }
}

pub type Condition = at_first | all_of(List<Clue>)

pub fn Condition.fits(self, memory: Memory) -> Bool {
  claim every swaps: List<Swap> {
    if memory == remembered(swaps) {
      result == match self {
        :at_first => swaps.size == 0
        :all_of(clues) => every clue in clues { clue.is_true_of(swaps) }
      }
    }
  }

  match self {
    :at_first => memory.last is none
    :all_of(clues) => clues.all(clue => clue.fits(memory))
  }
}

pub data Rule { condition: Condition, move: Move }

pub data Personality { name: Text, rules: List<Rule>, otherwise: Move }

// Returns the first rule that fits, or none if it's left to `otherwise`.
pub fn Personality.rule_for(self, memory: Memory) -> read Rule? {
  @rules.first_where(rule => rule.condition.fits(memory))
}

// Returns the move that the goblin means to make.
pub fn Personality.choose(self, memory: Memory) -> Move {
  claim if not @rules.any(rule => rule.condition.fits(memory)) { result == @otherwise }
  claim every at, rule in @rules {
    if rule.condition.fits(memory) and not @rules[..at].any(above => above.condition.fits(memory)) {
      result == rule.move
    }
  }

  @rule_for(memory)?.move else @otherwise
}
