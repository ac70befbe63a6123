// The headwind command. Only this file reads and writes, and the other modules take bytes.
import cli
import io
import system
import ./notation
import ./samples

// Packs and annotates matches of Headwind, a seed-sowing game.
type Command =
  | generate(GenerateOptions)  // write sample matches between players of varying skill

data GenerateOptions {
  matches: Size = 10,  // how many to play
  seed: Int = 1,       // the same seed gives the same matches
  out: cli.File?,      // where to write them, in place of standard output
}

Command is cli.Cli
GenerateOptions is cli.Cli { matches as "-n --matches", out as "-o --out FILE" }

// Sample matches are written this many at a time, so that any number of them fits in memory.
const sample_batch_size = 256

fn generate(options: GenerateOptions) {
  io.save_or_print(options.out?.path(), add => {
    for first in 0..options.matches by sample_batch_size {
      count = min(sample_batch_size, options.matches - first)
      add(notation.format(samples.generate(options.seed, first, count)))
    }
  })
}

fn run(command: Command) {
  match command {
    :generate(options) => generate(options)
  }
}

fn report(exit_code: u8, message: Str) -> u8 {
  io.report(exit_code, "headwind: {system.unquoted_line(message)}")
}

fn main() -> u8 {
  command = cli.read<Command>("headwind") catch e { return cli.report(e) }
  run(command) catch e { return report(2, "{e}") }
  0
}
