// What the command line may say. The comments on Options and Command are the text of --help.
import cli
import ./accidents
import ./candy
import ./founders { Wish }
import ./succession

// Will a village of goblins learn to share its candy? Each FILE holds personalities, and without
// any the starter goblins play.
pub data Options {
  goblins: Population = 200,           // how many goblins live in the village
  rounds: Count = 100,                 // rounds in each match
  generations: Count = 100,            // how many generations run, contest and history play
  accidents: accidents.Percent = 5.0,  // percentage of moves that go wrong
  // percentage of goblins who copy a richer one in each generation
  turnover: succession.Turnover = 3,
  seed: u64 = 1,        // another seed gives other accidents
  start: List<Wish>,    // start with N goblins of this personality
  with_starters: Bool,  // let the starter goblins join those of the files, and come first
  plain: Bool,          // play one match at a time, which is slower and gives the same results
  command: Command,
} where is_countable(goblins, rounds), "that many goblins and rounds make too much candy to count"

pub type Command =
  | run(files: List<cli.File>)  // chart the village's trust over the generations
  // play a village for each seed from --seed on, and say who won. To look into one, give run or
  // history the same files and options, with that village's --seed
  | contest(villages: Villages, files: List<cli.File>)
  | history(files: List<cli.File>)  // list each generation's trust, candy and personalities
  | standings(generation: Count, files: List<cli.File>)  // rank one generation's goblins
  | matches(generation: Count, goblin: Count, files: List<cli.File>)  // list one goblin's matches
  // show one match, round by round
  | replay(generation: Count, goblin: Count, other: Count, files: List<cli.File>)
  | starters  // print the starter goblins, and how to write your own

pub type Population = Int where it >= 2
pub type Count = Int where it >= 1

// There are more seeds than an Int can count.
pub data Villages { count: i128 } where count >= 1

pub Villages is Shown {
  fn text(self) -> Text { "{@count}" }
}

pub Villages is FromText {
  // This is also the message for a number that's too long to read, so it has to name --seed.
  misfit = "has to be a whole number, from 1 to as many as there are seeds from --seed on"

  fn read(text: Str) -> Villages? {
    count = i128.parse(text) catch _ { return none }
    if count < 1 { return none }
    Villages { count }
  }
}

pub Options is cli.Cli {
  accidents as "--accidents PERCENT",
  turnover as "--turnover PERCENT",
  start as "--start NAME=N",
  command as "COMMAND"
}

// Whether all of a generation's candy is sure to fit in a Size.
fn is_countable(goblins: Int, rounds: Int) -> Bool {
  most = goblins.checked_mul(goblins)?.checked_mul(rounds)?.checked_mul(candy.top_payoff)
  most is some(pieces) and Size.of(pieces) is not none
}

// Something that the user has to mend.
pub data Refused { message: Text }

pub fn Options.has_starters(self, files: [cli.File]) -> Bool { @with_starters or files.is_empty() }

// Turns a goblin's number, which starts at 1, into its index.
pub fn Options.goblin_index(self, number: Count) -> Size {
  if number > @goblins {
    fail Refused { message: "there's no goblin {number}, since the village has {@goblins}" }
  }

  number - 1
}
