// Writes a command's output, once the guards allow it.
part of main

// How long a save or an update waits for its turn, which is a century. With `forever`, io would
// write to standard error after ten seconds, and tell the user to kill the command that's at work.
const longest_wait = 24h * 365 * 100

// `fill` passes the text, a piece at a time, to the function that it's given. The output is checked
// last, so that any fault in the input is reported first.
fn write_text<E>(
  output: Output,
  may_replace: Bool,
  fill: fn(fn([u8]) fails io.Error) fails E | io.Error,
) {
  check_output(output, may_replace)
  io.save_or_print(output.named_path(), emit => {
    fill(emit)

    // That can take long, and an archive may have been put at that name meanwhile.
    if not output.is_stdout() { check_output(output, may_replace) }
  })
}

fn write_archive(output: Output, may_replace: Bool, bytes: [u8]) {
  if output is :named(path) and save_if_free(path, bytes) { return }
  check_output(output, may_replace)
  io.save_or_print(output.named_path(), emit => emit(bytes))
}

// Of several commands that find a name free, only one gets to save a file there this way.
fn save_if_free(path: Path, bytes: [u8]) -> Bool {
  if io.exists(path) { return false }
  io.save_new(path, bytes, longest_wait) catch io.Error { reason: :exists, .. } { return false }
  true
}
