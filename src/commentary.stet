// Words and diagrams for the highlights of matches.
import ./collection { Collection, Entry }
import ./engine
import ./game { Side }
import ./review { Highlight, Label }

// Passes the commentary on the picked matches to `emit`, a match at a time.
pub fn write<E>(
  matches: Collection,
  picked: [Bool],
  highlights: [List<Highlight>],
  emit: fn([u8]) fails E,
) {
  require picked.size == matches.size, highlights.size == matches.size

  var text = "", brilliancies = 0, blunders = 0
  matches.each((index, played) => {
    if not picked[index] { return }
    names = [matches.name(played.players[0]), matches.name(played.players[1])]
    text.add("Match {index + 1}: {names[0]} against {names[1]}. {outcome(played, names)}\n")
    for highlight in highlights[index] {
      text.add("\n{describe(names, highlight)}")
      match highlight.label {
        :brilliancy => brilliancies += 1
        :blunder => blunders += 1
      }
    }

    text.add("\n")
    emit(text)
    text.clear()
  })

  text.add("{brilliancies.with_noun("brilliancy", "brilliancies")} and ")
  text.add("{blunders.with_noun("blunder", "blunders")} in ")
  text.add("{picked.count(is_picked => is_picked).with_noun("match", "matches")}.\n")
  emit(text)
}

fn outcome(played: Entry, names: [Str; 2]) -> Text {
  length = played.move_count.with_noun("move", "moves")
  if not played.is_over { return "Stopped after {length}." }

  margin = played.position_before(played.move_count).final_margin()
  if margin == 0 { return "Drawn in {length}." }

  last_seat = played.move_count % 2
  winner = names[if margin > 0 { last_seat } else { 1 - last_seat }]
  score = (game.seed_count + margin.abs()) / 2
  "{winner} won {score}-{game.seed_count - score} in {length}."
}

table headline(label: Label) -> Str {
  :brilliancy => "!! A brilliancy"
  :blunder    => "?? A blunder"
}

fn describe(names: [Str; 2], highlight: Highlight) -> Text {
  Highlight { surprise, position, verdict, label } = highlight
  mover = names[surprise.turn % 2]
  opponent = names[1 - surprise.turn % 2]
  cost = surprise.bits.to_fixed(1)
  instead = standing(verdict.favourite_score)
  lines: List<Text> = [
    "Move {surprise.turn + 1}, {surprise.played} {headline(label)} by {mover}.",
    "It was ranked {surprise.rank + 1} of {surprise.choices}, and cost {cost} bits.",
    "Looking {verdict.depth} moves ahead, it leaves {mover} {standing(verdict.played_score)}.",
    "The favourite, {surprise.favourite}, would have left {mover} {instead}.",

    // The board before the move, from the mover's side, so that downwind is anticlockwise.
    "  {barn(position.opponent)}{pits(position.opponent).reversed().join("")}        {opponent}",
    "      {pits(position.mover).join("")}  {barn(position.mover)}  {mover}",
    "        {"   ".repeat(Int(surprise.played.pit))}{surprise.played.direction.symbol}",
  ]

  lines.map(line => "  {line}\n").join("")
}

fn standing(score: Int) -> Text {
  if score == 0 { return "level" }
  seeds = F64(score.abs()) / F64(engine.points_per_seed)
  "{seeds} {if seeds == 1.0 { "seed" } else { "seeds" }} {if score > 0 { "ahead" } else { "behind" }}"
}

fn pits(side: Side) -> List<Text> {
  List.filled_by(game.pit_count, pit => "{game.seeds_in_pit(side, u8(pit))}".pad_start(3))
}

fn barn(side: Side) -> Text { "[{"{game.seeds_in_barn(side)}".pad_start(2)}]" }
