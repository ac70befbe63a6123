// Which of a file's matches `--match` and `--player` pick out.
import ./collection { Collection, Game, batch_size }

// Matches are numbered from 1, in the order of the whole file. Both ends are included.
pub data Numbers { first: Int, last: Int }

// No file has this many matches, so it stands for an open end and for any larger number.
const past_the_end = Int.max_value()

pub Numbers is Shown {
  fn text(self) -> Text {
    if @first == @last { "{@first}" } else { "{@first}-{@last}" }
  }
}

pub Numbers is FromText {
  misfit = "has to be like 7, 7-9 or 7-, counting from 1"

  fn read(text: Str) -> Numbers? {
    (start, rest) = text.cut('-')
    first = try read_number(start)
    end = rest else start
    if end.is_empty() { return Numbers { first, last: past_the_end } }
    if magnitude(end) < magnitude(start) { return none }
    Numbers { first, last: try read_number(end) }
  }
}

fn read_number(digits: Str) -> Int? {
  if digits.is_empty() or not digits.bytes.all(byte => byte.is_digit()) { return none }
  number = digits.parse_digits(10) else past_the_end
  if number == 0 { none } else { number }
}

// Puts numbers in order, even those that are too large for an Int.
fn magnitude(digits: Str) -> (Int, [u8]) {
  significant = digits.bytes[digits.bytes.skip(0, "0")..]
  (significant.size, significant)
}

pub data Selection { numbers: Numbers? = none, player: Text? = none }

pub data NoMatchFits {}

// Says of each match whether it's picked. With neither option they all are, even if there are none.
pub fn Selection.pick(self, matches: Collection) -> List<Bool> fails NoMatchFits {
  if @numbers is none and @player is none { return List.filled(matches.size, true) }

  var picked = List<Bool>()
  for number in 0..matches.batch_count() {
    for i, entry in matches.batch(number) {
      names = [matches.name(entry.players[0]), matches.name(entry.players[1])]
      picked.push(@has_number(number * batch_size + i + 1) and @has_player(names))
    }
  }

  if not picked.has(true) { fail NoMatchFits {} }
  picked
}

fn Selection.has_number(self, number: Int) -> Bool {
  numbers = @numbers else return true
  numbers.first <= number <= numbers.last
}

fn Selection.has_player(self, names: [Str; 2]) -> Bool {
  player = @player else return true
  names[0] == player or names[1] == player
}
