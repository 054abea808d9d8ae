// Reads the files that the command line names. No other module reads a file.
import cli
import io
import ./cast
import ./options { Options, Refused }
import ./personality { Personality }

// Returns the starters if they play, and then each file's goblins in turn.
pub fn read_cast(options: Options, files: [cli.File]) -> List<Personality> {
  var personalities = if options.has_starters(files) {
    cast.starters()
  } else {
    List<Personality>()
  }

  for file in files {
    bytes = io.read(file.path()) catch e { fail Refused { message: "{e}" } }
    found = cast.parse(cast.decode(bytes), personalities) catch mistake {
      fail Refused { message: "{file.text()}, line {mistake.line}: {mistake.problem.advice}" }
    }

    if found.is_empty() {
      fail Refused { message: "{file.text()} has no goblins in it" }
    }

    personalities.append(found)
  }

  personalities
}
