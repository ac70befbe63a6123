// An archive can stand for far more text than it has bytes. Whatever makes it large, each job
// should take memory in proportion to the archive, and not to that text.
import tasks
import ./archive
import ./collection { Collection }
import ./commentary
import ./notation
import ./record { Match, Name }
import ./review

table Shape    | player_count: Size | name_size: Size | match_count: Size {
  one_name     | 1                  | 10_000          | 500
  many_names   | 16                 | 2000            | 1100
  many_matches | 2                  | 200             | 10_000
}

type Job = pack | write | annotate

fn Shape.matches(self) -> Collection {
  var matches = Collection.new()
  for player in 0..@player_count { _ = matches.enrol(Name("{player}".pad_end(@name_size, 'x'))) }
  for i in 0..@match_count {
    matches.add(Match.new([i % @player_count, (i + 1) % @player_count]))
  }

  matches
}

// Returns how many bytes it made.
fn Job.run(self, matches: Collection) -> Int {
  picked = List.filled(matches.size, true)
  var size = 0
  match self {
    :pack => size = archive.pack(matches).bytes.size
    :write => notation.write(matches, picked, text => size += text.size)
    :annotate => commentary.write(
      matches,
      picked,
      review.highlights(matches, picked, 3, 1),
      text => { size += text.size },
    )
  }

  size
}

test "memory follows the size of the archive" {
  shape = each(Shape.all)
  job = each(Job.all)
  packed = archive.pack(shape.matches()).bytes
  limits = tasks.Limits { memory: (2 << 20) + 32 * packed.size }
  size = tasks.isolated(limits, () => job.run(archive.unpack(packed)))
  if job is :pack { expect size == packed.size } else { expect size > limits.memory }
}
