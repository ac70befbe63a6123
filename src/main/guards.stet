// The checks that keep a command from spoiling its input or an archive.
part of main

// Why a command won't write where it's been told to.
table BadOutput     | message: Str {
  is_input          | "the output would replace the input"
  is_archive        | "the output is an archive: use add, or give --replace"
  stdout_is_archive | "standard output is an archive"
}

BadOutput is Shown {
  fn text(self) -> Text { @message }
}

fn open_input(input: Input, output: Output) -> io.Reader {
  if is_written_over(input, output) { fail BadOutput.is_input }
  io.reader_or_stdin(input.named_path())
}

fn is_written_over(input: Input, output: Output) -> Bool {
  source = input.file() else return false

  // A terminal or a socket is often both streams, and has no contents to lose.
  output.leads_to(source) and source.kind is not :char_device | :socket
}

// The archive has to be a regular file, and not the one that's added to it.
fn check_can_add(target: Path, source: Input) {
  loop {
    found = io.stat(target) else fail io.error(target, :missing)
    if found.kind is :folder { fail io.error(target, :is_folder) }
    if found.kind is not :file { fail io.error(target, :not_file) }
    is_source = source.leads_to(found)

    // If another add has just replaced the archive, one file could have passed for two.
    if io.stat(target) != found { continue }
    if is_source { fail BadOutput.is_input }
    return
  }
}

fn check_output(output: Output, may_replace: Bool) {
  if output.is_stdout() {
    if output.is_archive() { fail BadOutput.stdout_is_archive }
  } else if not may_replace and output.is_archive() {
    fail BadOutput.is_archive
  }
}

// Standard error may have been redirected to an archive, which any message would spoil.
fn may_speak() -> Bool {
  // A log that this user may write but not read still gets its messages.
  not (Channel.stderr.is_archive() catch _ { false })
}

// Whether a message would land among the output's bytes. On a terminal that does no harm.
fn is_shared_with_messages(output: Output) -> Bool {
  messages = Channel.stderr.file() else return false
  output.leads_to(messages) and messages.kind is not :char_device
}
