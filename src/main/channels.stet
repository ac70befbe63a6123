// Where a command reads and writes, and which file is behind each of those places.
part of main

// A file that the command line names, or a standard stream.
type Channel = named(Path) | stdin | stdout | stderr
type Input = Channel where it is :named(_) | :stdin
type Output = Channel where it is :named(_) | :stdout

// To cli and io, a missing path means a standard stream.
fn input_at(path: Path?) -> Input { :named(path else return :stdin) }
fn output_at(path: Path?) -> Output { :named(path else return :stdout) }

fn Channel.named_path(self) -> Path? {
  if self is :named(path) { path } else { none }
}

// Where `io.save_or_print` writes when it's given this. Claims use it, and not `output_at`, so that
// a slip there would show.
spec fn saved_to(target: Path?) -> Channel {
  if target is some(path) { :named(path) } else { :stdout }
}

// A name by which its file can be looked at.
fn Channel.path(self) -> Path {
  match self {
    :named(path) => path
    :stdin => "/dev/stdin"
    :stdout => "/dev/stdout"
    :stderr => "/dev/stderr"
  }
}

// The named file, or the one that a stream has been redirected to.
fn Channel.file(self) -> io.Stat? {
  if self is :named(path) { return io.stat(path) }

  // A stream still works if the system won't say where it leads.
  io.stat(@path()) catch _ { none }
}

// Whether these are one file, by whatever name, link or redirect.
fn Channel.leads_to(self, other: io.Stat) -> Bool {
  @file() is some(file) and file.is_same_file(other)
}

// Only a regular file is read, since reading a pipe or a terminal would wait or take its bytes.
fn Channel.is_archive(self) -> Bool {
  claim never uses files except [files.read]
  claim every contents: List<u8> {
    if succeeds and io.reader called and io.holds(@path().display(), contents) {
      result == archive.looks_like_one(contents)
    }
  }

  found = @file() else return false
  if found.kind is not :file or found.size == 0 { return false }
  var opening = io.reader(@path())
  _ = opening.fill(archive.opening_size)
  archive.looks_like_one(opening.buffered())
}

// A link such as /dev/stdout or /dev/fd/1 is another name for it.
fn Channel.is_stdout(self) -> Bool {
  :named(path) = self else return self is :stdout
  io.stat_no_follow(path)?.kind == :link and @file() is some(file) and Channel.stdout.leads_to(file)
}
