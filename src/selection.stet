// Which of a file's matches `--match` and `--player` pick out.
import ./collection { Collection, Game, batch_size }

// Matches are numbered from 1, in the order of the whole file. Both ends are included.
pub data Numbers { first: Int, last: Int }

// No file has this many matches, so it stands for an open end and for any larger number.
const past_the_end = Int.max_value()

pub Numbers is Shown {
  fn text(self) -> Text {
    if @first == @last { "{@first}" } else { "{@first}-{@last}" }
  }
}

pub Numbers is FromText {
  misfit = "has to be like 7, 7-9 or 7-, counting from 1"

  fn read(text: Str) -> Numbers? {
    (start, rest) = text.cut('-')
    first = try read_number(start)
    end = rest else start
    if end.is_empty() { return Numbers { first, last: past_the_end } }
    if magnitude(end) < magnitude(start) { return none }
    Numbers { first, last: try read_number(end) }
  }
}

fn read_number(digits: Str) -> Int? {
  if digits.is_empty() or not digits.bytes.all(byte => byte.is_digit()) { return none }
  number = digits.parse_digits(10) else past_the_end
  if number == 0 { none } else { number }
}

// Puts numbers in order, even those that are too large for an Int.
fn magnitude(digits: Str) -> (Int, [u8]) {
  significant = digits.bytes[digits.bytes.skip(0, "0")..]
  (significant.size, significant)
}

pub data Selection { numbers: Numbers? = none, player: Text? = none }

spec fn Selection.fits(self, number: Int, each: Game) -> Bool {
  if @numbers is some(range) and (number < range.first or number > range.last) { return false }
  name = @player else return true
  each.first == name.bytes or each.second == name.bytes
}

// The picked ones among the first `count` matches, once each and in order.
pub spec fn picked_among(games: [Game], picked: [Bool], count: Int) -> [Game] {
  require count <= games.size, count <= picked.size

  if count <= 0 { return [] }
  picked_among(games, picked, count - 1) + if picked[count - 1] { [games[count - 1]] } else { [] }
}

pub proof fn picking_all_leaves_none_out(games: [Game], picked: [Bool], count: Int) {
  require 0 <= count <= games.size, count <= picked.size, not picked.has(false)
  claim picked_among(games, picked, count) == games[..count]

  if count > 0 { picking_all_leaves_none_out(games, picked, count - 1) }
}

pub data NoMatchFits {}

pub NoMatchFits is Shown {
  fn text(self) -> Text { "no match fits" }
}

// Says of each match whether it's picked. With neither option they all are, even if there are none.
pub fn Selection.pick(self, matches: Collection) -> List<Bool> fails NoMatchFits {
  spec games = matches.games()
  claim if succeeds {
    result.size == matches.size and every i, each in games { result[i] == @fits(i + 1, each) }
  }

  claim fails
    == ((@numbers is not none or @player is not none)
      and every i, each in games { not @fits(i + 1, each) })

  if @numbers is none and @player is none { return List.filled(matches.size, true) }

  var picked = List<Bool>()
  for number in 0..matches.batch_count() {
    invariant picked.size == min(number * batch_size, matches.size)

    for i, entry in matches.batch(number) {
      invariant picked.size == number * batch_size + i
      invariant every j in 0..picked.size { picked[j] == @fits(j + 1, games[j]) }

      names = [matches.name(entry.players[0]), matches.name(entry.players[1])]
      picked.push(@has_number(number * batch_size + i + 1) and @has_player(names))
    }
  }

  if not picked.has(true) { fail NoMatchFits {} }
  picked
}

fn Selection.has_number(self, number: Int) -> Bool {
  numbers = @numbers else return true
  numbers.first <= number <= numbers.last
}

fn Selection.has_player(self, names: [Str; 2]) -> Bool {
  player = @player else return true
  names[0] == player or names[1] == player
}
