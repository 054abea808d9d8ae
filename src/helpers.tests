// What the tests of whole commands share. They run the real main on a simulated machine.
import server/scenarios { CommandResult, run_command }
import ./main

// Plays a scene on a machine that has the program, and no files yet.
pub fn on_a_machine(scene: fn()) { scenarios.run(main.main, autostart: false, scene) }

// The goblins that tests use. A semicolon stands for a new line, and Typo is wrong on purpose.
pub table Stock | title: Str   | rules: Str {
  kind          | "Kind"       | "otherwise: share"
  sweet         | "Sweet"      | "otherwise: share"
  mean          | "Mean"       | "otherwise: cheat"
  grim          | "Grim"       | "otherwise: cheat"
  echo          | "Echo"       | "if they cheated: cheat; otherwise: share"
  once          | "Once"       | "at first: share; otherwise: cheat"
  typo          | "Typo"       | "otherwise: chaet"
  zed           | "Zed"        | "if they shared: cheat; otherwise: share"
  ann           | "Ann"        | "at first: cheat; if they cheated: cheat; otherwise: share"
  sly           | "Sly"        | "at first: cheat; if they shared twice: cheat; if they cheated: cheat; otherwise: share"
  peacemaker    | "Peacemaker" | "at first: share; if I cheated two rounds ago and they cheated: share; if they cheated: cheat; otherwise: share"
}

// Writes a file that has these stock goblins, in this order. A test only spells a file out if it's
// about the names or the text in it.
pub fn write_goblins(file: Str, goblins: [Stock]) {
  texts = goblins.map(goblin => "goblin {goblin.title}\n  {goblin.rules.replace("; ", "\n  ")}\n")
  scenarios.write_file(file, texts.join(""))
}

// Returns the lines that a command prints, with single spaces between their words.
pub fn printed(arguments: Str) -> List<Text> {
  result = run_command(arguments)
  expect result.exit_code == 0 and result.stderr == ""
  result.stdout.lines().map(line => line.words().list().join(" "))
}

pub fn below_heading(arguments: Str) -> List<Text> { copy printed(arguments)[3..] }

// Expects exactly these lines.
pub fn expect_output(arguments: Str, lines: [Text]) {
  expect run_command(arguments) == CommandResult { exit_code: 0, stdout: lines.join("\n") + "\n" }
}

pub fn expect_refusal(arguments: Str, message: Str) {
  expect run_command(arguments) == CommandResult { exit_code: 2, stderr: "goblins: {message}\n" }
}
