// What each command does, and the claims about when it may write.
part of main

// Sample matches are written this many at a time, so that any number of them fits in memory.
const sample_batch_size = 256

fn generate(options: GenerateOptions) {
  write_text(output_at(options.out?.path()), options.replace, emit => {
    for first in 0..options.matches by sample_batch_size {
      count = min(sample_batch_size, options.matches - first)
      notation.write(samples.generate(options.seed, first, count), List.filled(count, true), emit)
    }
  })
}

fn pack(input: Input, output: Output, may_replace: Bool) {
  // Nothing is written until the whole file has been read and packed.
  claim before io.save_or_print(_, _) { read_match_file returned _ and archive.pack returned _ }
  claim before io.save_new(_, _, _) { read_match_file returned _ and archive.pack returned _ }

  // It never goes over the input.
  claim before io.save_or_print(target, _) {
    is_written_over(input, saved_to(target)) returned false
  }

  claim before io.save_new(target, _, _) {
    is_written_over(input, Channel.named(target)) returned false
  }

  // The matches that are packed are those that were read.
  claim before archive.pack(given) {
    any read_match_file(_) returned found { identical(given, found) }
  }

  matches = read_match_file(open_input(input, output))
  packed = archive.pack(matches)
  is_quiet = is_shared_with_messages(output)
  write_archive(output, may_replace, packed.bytes)
  if not is_quiet { say_packed(matches, packed) }
}

fn add_to_archive(target: cli.File, source: cli.FileOrDash, may_repeat: Bool) {
  // It changes nothing but by one update, after FILE has been read, and succeeds only if that did.
  claim never uses files except [files.read, io.update]
  claim io.update.calls.size <= 1 and if succeeds { io.update returned _ }
  claim before io.update(_, _, _, _) { check_can_add returned _ and read_added returned _ }

  path = target.path()
  check_can_add(path, input_at(source.path()))

  // This comes before the turn at the archive, so that a slow pipe holds up nobody else.
  added = read_added(source)

  var numbers: Numbers? = none
  core_count = cores.count()
  io.update(path, wait: longest_wait, contents => {
    // What's saved is what the archive held during this turn, extended by the new matches.
    claim if succeeds {
      any addition.extend(given, new, _, again) returned extended {
        contents == given
          and identical(new, added)
          and again == may_repeat
          and result == extended.bytes
      }
    }

    saved = contents else fail io.error(path, :missing)
    extended = addition.extend(saved, added, core_count, may_repeat)
    numbers = extended.numbers
    extended.bytes
  }) catch archive.Refusal(refusal) {
    fail BadFile { name: target.text(), problem: "{refusal}" }
  }

  say_added(added, numbers else panic("the archive was extended"))
}

fn unpack(input: Input, output: Output, may_replace: Bool, wanted: Selection) {
  // Nothing is written until the whole archive has passed its checks.
  claim before io.save_or_print(_, _) { archive.unpack returned _ }
  claim before io.save_or_print(target, _) {
    is_written_over(input, saved_to(target)) returned false
  }

  matches = archive.unpack(open_input(input, output).read_all(), cores.count())
  picked = wanted.pick(matches)
  write_text(output, may_replace, emit => notation.write(matches, picked, emit))
}

fn annotate(input: Input, output: Output, may_replace: Bool, wanted: Selection, per_match: Size) {
  // Nothing is written until every match has been read and judged.
  claim before io.save_or_print(_, _) { review.highlights returned _ }
  claim before io.save_or_print(target, _) {
    is_written_over(input, saved_to(target)) returned false
  }

  // Only a sound archive may have no matches.
  claim before review.highlights(given, _, _, _) { given.size > 0 or archive.unpack returned _ }

  // A file that looks like an archive is never read as lines, however slowly it arrives.
  claim before read_match_file(given) {
    every contents: List<u8> {
      if io.holds(given.name, contents) { not archive.looks_like_one(contents) }
    }
  }

  matches = read_either_kind(open_input(input, output))
  picked = wanted.pick(matches)
  highlights = review.highlights(matches, picked, per_match, cores.count())
  write_text(output, may_replace, emit => commentary.write(matches, picked, highlights, emit))
}
