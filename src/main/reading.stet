// Reads the matches in a match file or an archive.
part of main

data NoMatches {}

NoMatches is Shown {
  fn text(self) -> Text { "it has no matches" }
}

// `add` reads two files, so it says which one's contents are at fault.
data BadFile { name: Text, problem: Text }

BadFile is Shown {
  fn text(self) -> Text { "\"{@name}\": {@problem}" }
}

fn read_added(source: cli.FileOrDash) -> Collection {
  {
    added = read_either_kind(io.reader_or_stdin(source.path()))
    if added.size == 0 { fail NoMatches {} }
    added
  } catch failure {
    // An io.Error already names its file.
    if failure is io.Error(error) { fail error }
    fail BadFile { name: source.text(), problem: "{failure}" }
  }
}

// Reads an archive or a match file.
fn read_either_kind(take reader: io.Reader) -> Collection {
  proved require reader.position() == 0 and reader.end == system.no_limit

  var input = take reader
  _ = input.fill(archive.opening_size)
  if archive.looks_like_one(input.buffered()) {
    archive.unpack(input.read_all(), cores.count())
  } else {
    read_match_file(input)
  }
}

// A match file is read about this many bytes at a time.
const bytes_per_read = 192 * 1024

fn read_match_file(take reader: io.Reader) -> Collection {
  proved require reader.position() == 0 and reader.end == system.no_limit
  claim never uses files except [files.read]

  // These are the matches that the file has, however it's cut up as it's read.
  spec name = (old reader).name
  claim every contents: List<u8> {
    if succeeds and io.holds(name, contents) { has_matches(contents, result) }
  }

  // A file is refused for having no matches just if it has none.
  claim if succeeds { result.size > 0 }
  claim every contents: List<u8> {
    if fails NoMatches and io.holds(name, contents) { notation.is_all_passed_over(contents) }
  }

  var input = take reader, parser = notation.Parser.new(), wanted = bytes_per_read
  while input.fill(wanted) >= wanted {
    invariant input.name == name and input.end == system.no_limit
    invariant every contents: List<u8> {
      if io.holds(name, contents) {
        at = input.position()
        at <= contents.size
          and (at == 0 or contents[at - 1] == '\n')
          and has_matches(contents[..at], parser.matches)
      }
    }

    if input.buffered().find_last('\n') is some(last) {
      spec at = input.position()
      spec text = input.buffered()[..=last]
      parser.add(input.buffered()[..=last])
      prove every contents: List<u8> {
        if io.holds(name, contents) {
          at + last < contents.size
            and contents[at + last] == '\n'
            and has_matches(contents[..=at + last], parser.matches)
        }
      } by {
        prove contents[..=at + last] == contents[..at] + text
        notation.lines_join(contents[..at], text)
      }

      input.skip(last + 1)
      wanted = bytes_per_read
    } else {
      wanted = 2 * input.buffered().size
    }
  }

  parser.add(input.buffered())
  prove every contents: List<u8> {
    if io.holds(name, contents) { has_matches(contents, parser.matches) }
  } by {
    prove contents == contents[..input.position()] + input.buffered()
    notation.lines_join(contents[..input.position()], input.buffered())
  }

  prove every contents: List<u8> {
    if io.holds(name, contents) and parser.matches.size == 0 {
      notation.is_all_passed_over(contents)
    }
  } by {
    notation.no_games_is_all_passed_over(contents, parser.matches)
  }

  // A pipe whose writer failed, or a copy that was cut to nothing, looks like an empty file.
  if parser.matches.size == 0 { fail NoMatches {} }
  parser.finish()
}
