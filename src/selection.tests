import ./notation

fn ends_of(text: Str) -> (Int, Int)? { Numbers.read(text).map(each => (each.first, each.last)) }

test ends_of {
  "7"                      => (7, 7)
  "7-9"                    => (7, 9)
  "7-7"                    => (7, 7)
  "9-10"                   => (9, 10)
  "007-9"                  => (7, 9)
  "7-"                     => (7, past_the_end)
  "1-99999999999999999999" => (1, past_the_end)
  "99999999999999999999"   => (past_the_end, past_the_end)
}

test "zero and a backward range are refused" {
  expect ends_of(each("0", "00", "0-", "0-3", "3-0", "9-7", "10-9", "10-009")) is none
  expect ends_of("99999999999999999999-99999999999999999998") is none
}

test "any other form is refused" {
  text = each("", "-", "-7", "+7", "7-+9", "7--", "7-9-", " 7", "7- ", "7,9", "1_0", "7-x", "٧")
  expect ends_of(text) is none
}

fn picked_by(numbers: Str, player: Text?) -> List<Int> {
  matches = notation.parse("Ada | Bram |\n\nAdam | ada |\nBram | Ada |\nAda | Ada |\nZoë | Bram |")
  picked = Selection { numbers: Numbers.read(numbers), player }.pick(matches)
  [1, 2, 3, 4, 5].filter(number => picked[number - 1])
}

test picked_by {
  "", none     => [1, 2, 3, 4, 5]
  "2", none    => [2]
  "2-4", none  => [2, 3, 4]
  "4-", none   => [4, 5]
  "5-99", none => [5]
  "", "Ada"    => [1, 3, 4]
  "", "Zoë"    => [5]
  "2-3", "Ada" => [3]
}

test "options that pick nothing are refused" {
  expect picked_by("6-", none) fails NoMatchFits {}
  expect picked_by("2", "Ada") fails NoMatchFits {}
  expect picked_by("", each("", "Ad", "ADA", "Ada ", "Zoe\u{308}")) fails NoMatchFits {}
}
