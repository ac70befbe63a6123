// The headwind command. Only this file reads and writes, and the other modules take bytes.
part main/channels

import cli
import cores
import io
import system
import ./addition
import ./archive
import ./collection { Collection }
import ./commentary
import ./notation { has_matches }
import ./review
import ./samples
import ./selection { Numbers, Selection }

// Packs and annotates matches of Headwind, a seed-sowing game.
type Command =
  | generate(GenerateOptions)  // write sample matches between players of varying skill
  | pack(matches: cli.FileOrDash, PackOptions)  // compress a match file into an archive
  // put the matches of a match file or an archive after those in an archive
  | add(archive: cli.File, file: cli.FileOrDash, AddOptions)
  | unpack(archive: cli.FileOrDash, UnpackOptions)  // restore an archive's match file
  // mark the brilliancies and blunders in a match file or an archive
  | annotate(file: cli.FileOrDash, AnnotateOptions)

data GenerateOptions {
  matches: Size = 10,  // how many to play
  seed: Int = 1,       // the same seed gives the same matches
  out: cli.File?,      // where to write them, in place of standard output
  replace: Bool,       // replace that file even if it's an archive
}

data PackOptions {
  out: cli.FileOrDash,  // where to write the archive
  replace: Bool,        // replace that file even if it's an archive already
}

data AddOptions {
  again: Bool,  // add them even if the archive already has some of them
}

data UnpackOptions {
  numbers: Numbers?,     // only the matches with these numbers, such as 7, 7-9 or 7-
  player: cli.AnyText?,  // only this player's matches
  out: cli.File?,        // where to write the matches, in place of standard output
  replace: Bool,         // replace that file even if it's an archive
}

data AnnotateOptions {
  numbers: Numbers?,     // only the matches with these numbers, such as 7, 7-9 or 7-
  player: cli.AnyText?,  // only this player's matches
  top: Size = 3,         // how many of each match's costliest moves get a deeper search
  out: cli.File?,        // where to write the commentary, in place of standard output
  replace: Bool,         // replace that file even if it's an archive
}

Command is cli.Cli
GenerateOptions is cli.Cli { matches as "-n --matches", out as "-o --out FILE" }
PackOptions is cli.Cli { out as "-o --out FILE" }

UnpackOptions is cli.Cli {
  numbers as "--match RANGE", player as "--player NAME", out as "-o --out FILE"
}

AnnotateOptions is cli.Cli {
  numbers as "--match RANGE", player as "--player NAME", out as "-o --out FILE"
}

// Why a command won't write where it's been told to.
table BadOutput     | message: Str {
  is_input          | "the output would replace the input"
  is_archive        | "the output is an archive: use add, or give --replace"
  stdout_is_archive | "standard output is an archive"
}

BadOutput is Shown {
  fn text(self) -> Text { @message }
}

data NoMatches {}

NoMatches is Shown {
  fn text(self) -> Text { "it has no matches" }
}

// `add` reads two files, so it says which one's contents are at fault.
data BadFile { name: Text, problem: Text }

BadFile is Shown {
  fn text(self) -> Text { "\"{@name}\": {@problem}" }
}

// There are three ways to change a file, so the commands' claims about those calls cover every
// change.
claim never uses files except [files.read, io.save_new, io.save_or_print, io.update]
claim never uses io.save_new except [write_archive]
claim never uses io.update except [add_to_archive]

// Messages go only by these, which look where they'd land. The two saves speak only of a wait that
// has no end, and are given one that has.
claim never uses Log except [say, report, report_usage, io.save_new, io.update]

// No command makes an archive of no matches.
claim before archive.pack(given) { given.size > 0 }

// A century. With `forever`, a command that had queued for ten seconds would tell its user to kill
// the one that's at work.
const longest_wait = 24h * 365 * 100

// Sample matches are written this many at a time, so that any number of them fits in memory.
const sample_batch_size = 256

fn generate(options: GenerateOptions) {
  write_text(output_at(options.out?.path()), options.replace, add => {
    for first in 0..options.matches by sample_batch_size {
      count = min(sample_batch_size, options.matches - first)
      notation.write(samples.generate(options.seed, first, count), List.filled(count, true), add)
    }
  })
}

fn pack(input: Input, output: Output, may_replace: Bool) {
  // Nothing is written until the whole file has been read and packed.
  claim before io.save_or_print(_, _) { read_match_file returned _ and archive.pack returned _ }
  claim before io.save_new(_, _, _) { read_match_file returned _ and archive.pack returned _ }

  // It never goes over the input.
  claim before io.save_or_print(target, _) {
    is_written_over(input, saved_to(target)) returned false
  }

  claim before io.save_new(target, _, _) {
    is_written_over(input, Channel.named(target)) returned false
  }

  // The matches that are packed are those that were read.
  claim before archive.pack(given) {
    any read_match_file(_) returned found { identical(given, found) }
  }

  matches = read_match_file(open_input(input, output))
  packed = archive.pack(matches)
  is_quiet = is_shared_with_messages(output)
  write_archive(output, may_replace, packed.bytes)
  if is_quiet { return }

  move_count = matches.move_count
  counts =
    "{matches.size.with_noun("match", "matches")} and {move_count.with_noun("move", "moves")}"
  say("Packed {counts} into {packed.bytes.size.with_commas()} bytes.")
  if move_count > 0 {
    taken = (packed.move_bits / F64(move_count)).to_fixed(2)
    uniform = (packed.uniform_bits / F64(move_count)).to_fixed(2)
    say("A move took {taken} bits, against {uniform} with all legal moves equally likely.")
  }

  point_out_hash(matches, first_number: 1)
}

fn add_to_archive(target: cli.File, source: cli.FileOrDash, may_repeat: Bool) {
  // It changes nothing but by one update, after FILE has been read, and succeeds only if that did.
  claim never uses files except [files.read, io.update]
  claim io.update.calls.size <= 1 and if succeeds { io.update returned _ }
  claim before io.update(_, _, _, _) { check_can_add returned _ and read_added returned _ }

  path = target.path()
  check_can_add(path, input_at(source.path()))

  // This comes before the turn at the archive, so that a slow pipe holds up nobody else.
  added = read_added(source)

  var numbers: Numbers? = none
  core_count = cores.count()
  io.update(path, wait: longest_wait, contents => {
    // What's saved is what the archive held during this turn, extended by the new matches.
    claim if succeeds {
      any addition.extend(given, new, _, again) returned extended {
        contents == given
          and identical(new, added)
          and again == may_repeat
          and result == extended.bytes
      }
    }

    saved = contents else fail io.error(path, :missing)
    extended = addition.extend(saved, added, core_count, may_repeat)
    numbers = extended.numbers
    extended.bytes
  }) catch archive.Refusal(refusal) {
    fail BadFile { name: target.text(), problem: "{refusal}" }
  }

  place = numbers else panic("the archive was extended")
  say("Added {added.size.with_noun("match", "matches")}, numbered {place}.")
  point_out_hash(added, place.first)
}

// Ends a summary. `first_number` is the number that the first of the new matches was given.
fn point_out_hash(stored: Collection, first_number: Int) {
  (index, name) = notation.first_like_remark(stored) else return
  number = first_number + index
  say("Match {number} is played by \"{name}\". To strike out a match, put #| before it.")
}

// The archive has to be a regular file, and not the one that's added to it.
fn check_can_add(target: Path, source: Input) {
  loop {
    found = io.stat(target) else fail io.error(target, :missing)
    if found.kind is :folder { fail io.error(target, :is_folder) }
    if found.kind is not :file { fail io.error(target, :not_file) }
    is_source = source.leads_to(found)

    // If another add has just replaced the archive, one file could have passed for two.
    if io.stat(target) != found { continue }
    if is_source { fail BadOutput.is_input }
    return
  }
}

fn read_added(source: cli.FileOrDash) -> Collection {
  {
    added = read_either_kind(io.reader_or_stdin(source.path()))
    if added.size == 0 { fail NoMatches {} }
    added
  } catch failure {
    // An io.Error already names its file.
    if failure is io.Error(error) { fail error }
    fail BadFile { name: source.text(), problem: "{failure}" }
  }
}

fn unpack(input: Input, output: Output, may_replace: Bool, wanted: Selection) {
  // Nothing is written until the whole archive has passed its checks.
  claim before io.save_or_print(_, _) { archive.unpack returned _ }
  claim before io.save_or_print(target, _) {
    is_written_over(input, saved_to(target)) returned false
  }

  matches = archive.unpack(open_input(input, output).read_all(), cores.count())
  picked = wanted.pick(matches)
  write_text(output, may_replace, add => notation.write(matches, picked, add))
}

fn annotate(input: Input, output: Output, may_replace: Bool, wanted: Selection, per_match: Size) {
  // Nothing is written until every match has been read and judged.
  claim before io.save_or_print(_, _) { review.highlights returned _ }
  claim before io.save_or_print(target, _) {
    is_written_over(input, saved_to(target)) returned false
  }

  // Only a sound archive may have no matches.
  claim before review.highlights(given, _, _, _) { given.size > 0 or archive.unpack returned _ }

  // A file that looks like an archive is never read as lines, however slowly it arrives.
  claim before read_match_file(given) {
    every contents: List<u8> {
      if io.holds(given.name, contents) { not archive.looks_like_one(contents) }
    }
  }

  matches = read_either_kind(open_input(input, output))
  picked = wanted.pick(matches)
  highlights = review.highlights(matches, picked, per_match, cores.count())
  write_text(output, may_replace, add => commentary.write(matches, picked, highlights, add))
}

// The output is checked last, so that any fault in the input is reported first.
fn write_text<E>(
  output: Output,
  may_replace: Bool,
  fill: fn(fn([u8]) fails io.Error) fails E | io.Error,
) {
  check_output(output, may_replace)
  io.save_or_print(output.named_path(), add => {
    fill(add)

    // That can take long, and an archive may have been put at that name meanwhile.
    if not output.is_stdout() { check_output(output, may_replace) }
  })
}

fn write_archive(output: Output, may_replace: Bool, bytes: [u8]) {
  if output is :named(path) and save_if_free(path, bytes) { return }
  check_output(output, may_replace)
  io.save_or_print(output.named_path(), add => add(bytes))
}

// Of several commands that find a name free, only one gets to save a file there this way.
fn save_if_free(path: Path, bytes: [u8]) -> Bool {
  if io.exists(path) { return false }
  io.save_new(path, bytes, longest_wait) catch io.Error { reason: :exists, .. } { return false }
  true
}

fn check_output(output: Output, may_replace: Bool) {
  if output.is_stdout() {
    if output.is_archive() { fail BadOutput.stdout_is_archive }
  } else if not may_replace and output.is_archive() {
    fail BadOutput.is_archive
  }
}

fn open_input(input: Input, output: Output) -> io.Reader {
  if is_written_over(input, output) { fail BadOutput.is_input }
  io.reader_or_stdin(input.named_path())
}

fn is_written_over(input: Input, output: Output) -> Bool {
  source = input.file() else return false

  // A terminal or a socket is often both streams, and has no contents to lose.
  output.leads_to(source) and source.kind is not :char_device | :socket
}

// Reads an archive or a match file.
fn read_either_kind(take reader: io.Reader) -> Collection {
  proved require reader.position() == 0 and reader.end == system.no_limit

  var input = take reader
  _ = input.fill(archive.opening_size)
  if archive.looks_like_one(input.buffered()) {
    archive.unpack(input.read_all(), cores.count())
  } else {
    read_match_file(input)
  }
}

// A match file is read about this many bytes at a time.
const read_size = 192 * 1024

fn read_match_file(take reader: io.Reader) -> Collection {
  proved require reader.position() == 0 and reader.end == system.no_limit
  claim never uses files except [files.read]

  // These are the matches that the file has, however it's cut up as it's read.
  spec name = (old reader).name
  claim every contents: List<u8> {
    if succeeds and io.holds(name, contents) { has_matches(contents, result) }
  }

  // A file is refused for having no matches just if it has none.
  claim if succeeds { result.size > 0 }
  claim every contents: List<u8> {
    if fails NoMatches and io.holds(name, contents) { notation.is_all_passed_over(contents) }
  }

  var input = take reader, parser = notation.Parser.new(), wanted = read_size
  while input.fill(wanted) >= wanted {
    invariant input.name == name and input.end == system.no_limit
    invariant every contents: List<u8> {
      if io.holds(name, contents) {
        at = input.position()
        at <= contents.size
          and (at == 0 or contents[at - 1] == '\n')
          and has_matches(contents[..at], parser.matches)
      }
    }

    if input.buffered().find_last('\n') is some(last) {
      spec at = input.position()
      spec text = input.buffered()[..=last]
      parser.add(input.buffered()[..=last])
      prove every contents: List<u8> {
        if io.holds(name, contents) {
          at + last < contents.size
            and contents[at + last] == '\n'
            and has_matches(contents[..=at + last], parser.matches)
        }
      } by {
        prove contents[..=at + last] == contents[..at] + text
        notation.lines_join(contents[..at], text)
      }

      input.skip(last + 1)
      wanted = read_size
    } else {
      wanted = 2 * input.buffered().size
    }
  }

  parser.add(input.buffered())
  prove every contents: List<u8> {
    if io.holds(name, contents) { has_matches(contents, parser.matches) }
  } by {
    prove contents == contents[..input.position()] + input.buffered()
    notation.lines_join(contents[..input.position()], input.buffered())
  }

  prove every contents: List<u8> {
    if io.holds(name, contents) and parser.matches.size == 0 {
      notation.is_all_passed_over(contents)
    }
  } by {
    notation.no_games_is_all_passed_over(contents, parser.matches)
  }

  // A pipe whose writer failed, or a copy that was cut to nothing, looks like an empty file.
  if parser.matches.size == 0 { fail NoMatches {} }
  parser.finish()
}

spec fn Command.has_replace(self) -> Bool {
  match self {
    :generate(options) => options.replace
    :pack(_, options) => options.replace
    :add(_, _, _) => false
    :unpack(_, options) => options.replace
    :annotate(_, options) => options.replace
  }
}

fn run(command: Command) {
  claim never uses Stdout except [io.save_or_print]
  claim before io.update(_, _, _, _) { command is :add(_, _, _) }

  // An output has been found not to be an archive, unless it's named and there's --replace.
  claim before io.save_or_print(target, _) {
    Channel.is_archive(saved_to(target)) returned false
      or (command.has_replace() and target is not none)
  }

  match command {
    :generate(options) => generate(options)
    :pack(matches, options) => {
      pack(input_at(matches.path()), output_at(options.out.path()), options.replace)
    }
    :add(target, source, options) => add_to_archive(target, source, options.again)
    :unpack(file, options) => {
      wanted = Selection { numbers: options.numbers, player: options.player?.text() }
      unpack(input_at(file.path()), output_at(options.out?.path()), options.replace, wanted)
    }
    :annotate(file, options) => {
      wanted = Selection { numbers: options.numbers, player: options.player?.text() }
      output = output_at(options.out?.path())
      annotate(input_at(file.path()), output, options.replace, wanted, options.top)
    }
  }
}

// Standard error may have been redirected to an archive, which any message would spoil.
fn may_speak() -> Bool {
  // A log that this user may write but not read still gets its messages.
  not (Channel.stderr.is_archive() catch _ { false })
}

// Whether a message would land among the output's bytes. On a terminal that does no harm.
fn is_shared_with_messages(output: Output) -> Bool {
  messages = Channel.stderr.file() else return false
  output.leads_to(messages) and messages.kind is not :char_device
}

fn say(line: Str) {
  if may_speak() { io.print_error(line) }
}

fn report(exit_code: u8, message: Str) -> u8 {
  if not may_speak() { return exit_code }
  io.report(exit_code, "headwind: {system.unquoted_line(message)}")
}

// Prints the help, or says what's wrong with the command line.
fn report_usage(e: cli.Error) -> u8 {
  if e.reason is :help {
    check_output(:stdout, may_replace: false)
  } else if not may_speak() {
    return 2
  }

  cli.report(e)
}

fn main() -> u8 {
  {
    command = cli.read<Command>("headwind", reject_repeats: true, prints_help: false) catch e {
      return report_usage(e)
    }

    run(command)
  } catch failure {
    // Each failure has its own words, so only the exit code is chosen here.
    exit_code: u8 = match failure {
      notation.BadLine(_) | archive.Refusal(_) | NoMatches(_) | BadFile(_) => 1
      addition.AlreadyThere(_) | addition.PartlyThere(_) | selection.NoMatchFits(_) => 1
      BadOutput(_) | io.Error(_) => 2
    }

    return report(exit_code, "{failure}")
  }

  0
}
