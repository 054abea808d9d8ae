// Says which village a command is about, so that a class can see that it's checking the one that
// it ran.
import cli
import system
import ./founders { Wish }
import ./options { Options }
import ./personality { Personality }
import ./village { Setup }

// Returns a line of settings, a line of personalities and an empty one.
pub fn text(options: Options, files: [cli.File], setup: Setup) -> Text {
  var sources = "Personalities: {sources_text(options, files)}"
  if not options.start.is_empty() {
    sources.add("; starting with {starts_text(options.start, setup.cast)}")
  }

  "{options.goblins} goblins, {options.rounds.with_noun("round", "rounds")} a match, "
    + "{options.accidents}% accidents, {options.turnover}% turnover, seed {options.seed}\n"
    + "{system.unquoted_line(sources)}\n\n"  // A file's name may hold a line break.
}

// Says where the personalities came from, in the order of the cast.
fn sources_text(options: Options, files: [cli.File]) -> Text {
  var names = files.map(file => file_label(file.text()))
  if options.has_starters(files) { names.insert(0, starters_label) }
  names.join(", ")
}

const starters_label = "the starters"

// Quotes a file's name if it would read as another part of a heading.
fn file_label(name: Str) -> Text {
  could_mislead = name == starters_label or name.chars.any(c => c is ',' | ';' | '"')
  if could_mislead { "\"{name.replace(`"`, `""`)}\"" } else { name }
}

// Returns each --start as its goblin's file spells it, in the order of the cast.
fn starts_text(wishes: [Wish], cast: [Personality]) -> Text {
  counts = wishes.map(wish => {
    kind = founders.kind_named(cast, wish.name) else panic("the wishes have been met")
    (kind, wish.count)
  })

  counts.sorted().map(((kind, count)) => "{cast[kind].name}={count}").join(", ")
}
