// All that the commands say on standard error.
part of main

fn say(line: Str) {
  if may_speak() { io.print_error(line) }
}

fn report(exit_code: u8, message: Str) -> u8 {
  if not may_speak() { return exit_code }
  io.report(exit_code, "headwind: {system.unquoted_line(message)}")
}

// Prints the help, or says what's wrong with the command line.
fn report_usage(e: cli.Error) -> u8 {
  if e.reason is :help {
    check_output(:stdout, may_replace: false)
  } else if not may_speak() {
    return 2
  }

  cli.report(e)
}

fn say_packed(matches: Collection, packed: archive.Packed) {
  move_count = matches.move_count
  counts =
    "{matches.size.with_noun("match", "matches")} and {move_count.with_noun("move", "moves")}"
  say("Packed {counts} into {packed.bytes.size.with_commas()} bytes.")
  if move_count > 0 {
    taken = (packed.move_bits / F64(move_count)).to_fixed(2)
    uniform = (packed.uniform_bits / F64(move_count)).to_fixed(2)
    say("A move took {taken} bits, against {uniform} with all legal moves equally likely.")
  }

  point_out_hash(matches, first_number: 1)
}

fn say_added(added: Collection, numbers: Numbers) {
  say("Added {added.size.with_noun("match", "matches")}, numbered {numbers}.")
  point_out_hash(added, numbers.first)
}

// Ends a summary. `first_number` is the number that the first of the new matches was given.
fn point_out_hash(stored: Collection, first_number: Int) {
  (index, name) = notation.first_starting_with_hash(stored) else return
  number = first_number + index
  say("Match {number} is played by \"{name}\". To strike out a match, put #| before it.")
}
