// The headwind command. Only this module, with its parts, reads and writes. The others take bytes.
// This file has the command line, and the claims that cover every command.
part main/channels, main/commands, main/guards, main/messages, main/reading, main/writing

import cli
import cores
import io
import system
import ./addition
import ./archive
import ./collection { Collection }
import ./commentary
import ./notation { has_matches }
import ./review
import ./samples
import ./selection { Numbers, Selection }

// Packs and annotates matches of Headwind, a seed-sowing game.
type Command =
  | generate(GenerateOptions)  // write sample matches between players of varying skill
  | pack(matches: cli.FileOrDash, PackOptions)  // compress a match file into an archive
  // put the matches of a match file or an archive after those in an archive
  | add(archive: cli.File, file: cli.FileOrDash, AddOptions)
  | unpack(archive: cli.FileOrDash, UnpackOptions)  // restore an archive's match file
  // mark the brilliancies and blunders in a match file or an archive
  | annotate(file: cli.FileOrDash, AnnotateOptions)

data GenerateOptions {
  matches: Size = 10,  // how many to play
  seed: Int = 1,       // the same seed gives the same matches
  out: cli.File?,      // where to write them, in place of standard output
  replace: Bool,       // replace that file even if it's an archive
}

data PackOptions {
  out: cli.FileOrDash,  // where to write the archive
  replace: Bool,        // replace that file even if it's an archive already
}

data AddOptions {
  again: Bool,  // add them even if the archive already has some of them
}

data UnpackOptions {
  numbers: Numbers?,     // only the matches with these numbers, such as 7, 7-9 or 7-
  player: cli.AnyText?,  // only this player's matches
  out: cli.File?,        // where to write the matches, in place of standard output
  replace: Bool,         // replace that file even if it's an archive
}

data AnnotateOptions {
  numbers: Numbers?,     // only the matches with these numbers, such as 7, 7-9 or 7-
  player: cli.AnyText?,  // only this player's matches
  top: Size = 3,         // how many of each match's costliest moves get a deeper search
  out: cli.File?,        // where to write the commentary, in place of standard output
  replace: Bool,         // replace that file even if it's an archive
}

Command is cli.Cli
GenerateOptions is cli.Cli { matches as "-n --matches", out as "-o --out FILE" }
PackOptions is cli.Cli { out as "-o --out FILE" }

UnpackOptions is cli.Cli {
  numbers as "--match RANGE", player as "--player NAME", out as "-o --out FILE"
}

AnnotateOptions is cli.Cli {
  numbers as "--match RANGE", player as "--player NAME", out as "-o --out FILE"
}

// There are three ways to change a file, so the commands' claims about those calls cover every
// change.
claim never uses files except [files.read, io.save_new, io.save_or_print, io.update]
claim never uses io.save_new except [write_archive]
claim never uses io.update except [add_to_archive]

// Messages go only through the first three, which keep them out of an archive. The other two could
// print a notice that they're waiting, but never do, because they're given `longest_wait`.
claim never uses Log except [say, report, report_usage, io.save_new, io.update]

// No command makes an archive of no matches.
claim before archive.pack(given) { given.size > 0 }

spec fn Command.has_replace(self) -> Bool {
  match self {
    :generate(options) => options.replace
    :pack(_, options) => options.replace
    :add(_, _, _) => false
    :unpack(_, options) => options.replace
    :annotate(_, options) => options.replace
  }
}

fn run(command: Command) {
  claim never uses Stdout except [io.save_or_print]
  claim before io.update(_, _, _, _) { command is :add(_, _, _) }

  // An output has been found not to be an archive, unless it's named and there's --replace.
  claim before io.save_or_print(target, _) {
    Channel.is_archive(saved_to(target)) returned false
      or (command.has_replace() and target is not none)
  }

  match command {
    :generate(options) => generate(options)
    :pack(matches, options) => {
      pack(input_at(matches.path()), output_at(options.out.path()), options.replace)
    }
    :add(target, source, options) => add_to_archive(target, source, options.again)
    :unpack(file, options) => {
      wanted = Selection { numbers: options.numbers, player: options.player?.text() }
      unpack(input_at(file.path()), output_at(options.out?.path()), options.replace, wanted)
    }
    :annotate(file, options) => {
      wanted = Selection { numbers: options.numbers, player: options.player?.text() }
      output = output_at(options.out?.path())
      annotate(input_at(file.path()), output, options.replace, wanted, options.top)
    }
  }
}

fn main() -> u8 {
  {
    command = cli.read<Command>("headwind", reject_repeats: true, prints_help: false) catch e {
      return report_usage(e)
    }

    run(command)
  } catch failure {
    // Each failure has its own words, so only the exit code is chosen here.
    exit_code: u8 = match failure {
      notation.BadLine(_) | archive.Refusal(_) | NoMatches(_) | BadFile(_) => 1
      addition.RepeatedRun(_) | addition.RepeatedMatches(_) | selection.NoMatchFits(_) => 1
      BadOutput(_) | io.Error(_) => 2
    }

    return report(exit_code, "{failure}")
  }

  0
}
