// The sentences that the page builds from a game.
import ./rules/advice { Suggestion }
import ./rules/boards { Refusal }
import ./rules/game { Game }
import ./rules/grid { Spot, column_name, spot_name }
import ./rules/line { Line }
import ./rules/outlook { Pour }
import ./rules/spill { Spill }
import ./rules/square { Square, clean_count, table_count, table_number }

// The first scoop drops at noon, and there's one an hour.
pub fn hour(round: Int) -> Text {
  if round == 0 { "noon" } else { "{round} pm" }
}

pub fn visit_title(visit: Game, now: Game) -> Text {
  "{if visit.round < now.round { "Past" } else { "Only foreseen" }}: {hour(visit.round)}"
}

fn listed(items: [Text]) -> Text {
  last = items.last() else return ""
  if items.size == 1 { last } else { "{items[..items.size - 1].join(", ")} and {last}" }
}

fn tables_named(square: Square, spots: [Spot]) -> Text {
  numbers = listed(spots.map(spot => "{table_number(square, spot)}"))
  if spots.size == 1 { "table {numbers}" } else { "tables {numbers}" }
}

pub fn forecast(game: Game, outcome: Spill) -> Text {
  doomed = outcome.doomed_tables(game.square)
  topped = game.boards.standing.count(board => outcome.crosses(board))
  var parts = List<Text>()
  if topped > 0 { parts.push("tops {topped.with_noun("board", "boards")}") }
  parts.push(
    "spoils {if doomed.is_empty() { "no table" } else { tables_named(game.square, doomed) }}"
  )
  drains = if outcome.drained > 0 { " The drains take {outcome.drained}." } else { "" }
  "This scoop {listed(parts)}.{drains}"
}

pub fn pour_ending(pour: Pour) -> Text {
  if pour.winning_round() is some(round) { return "wins at {hour(round)}" }
  "leaves {clean_count(pour.end.square).with_noun("table", "tables")} clean at sunset"
}

pub fn prospect(game: Game, outlook: Pour) -> Text {
  if game.turn() == :cone or outlook.hours.size > 1 {
    "Pouring at {column_name(outlook.tilt)} {pour_ending(outlook)}."
  } else {
    "The cone {pour_ending(outlook)}."
  }
}

pub fn line_name(game: Game, line: Line) -> Text {
  is_all = line.tables.size == table_count(game.square)
  tables = if is_all {
    "all {line.tables.size} tables"
  } else {
    tables_named(game.square, line.tables)
  }

  "{line.gaps.size.with_noun("board seals", "boards seal")} {tables}"
}

pub fn line_weakness(game: Game, suggestion: Suggestion) -> Text {
  missing = suggestion.line.missing(game.boards.standing).size
  progress = if missing == 0 { "Complete." } else { "{missing} to place." }
  if suggestion.is_outrun { return "{progress} But this scoop gets in first!" }
  siege = suggestion.siege else return "{progress} No steady pour tops it today."
  if siege.round == game.round and game.turn() == :sweeper {
    "{progress} But this scoop tops it!"
  } else {
    "{progress} Pouring at {column_name(siege.tilt)} tops it at {hour(siege.round)}."
  }
}

// For someone who steps over the square with a screen reader.
pub fn describe_stone(game: Game, spot: Spot) -> Text {
  stone = game.square[spot]
  kind = if stone.is_table() { tables_named(game.square, [spot]) } else { "{stone.kind.name}" }
  boards = game.boards.standing.filter(gap => gap.first == spot or gap.second == spot)
  names = if boards.is_empty() { "none" } else { listed(boards.map(gap => gap.name())) }
  "{spot_name(spot)}, {kind}, {stone.cream.with_noun("unit", "units")} of cream. Boards: {names}."
}

pub fn epilogue(game: Game) -> Text {
  (clean, tables) = (clean_count(game.square), table_count(game.square))
  if game.winner() == :sweeper {
    "The sun has set, with {clean} of the {tables} tables still clean."
  } else {
    "After the {hour(game.round - 1)} scoop, {tables - clean} of the {tables} tables stand in cream."
  }
}

pub table excuse(refusal: Refusal) -> Str {
  :out_of_moves => "No moves left this round. Lift a board you’ve just placed to get one back."
  :cart_empty   => "The cart is empty. Lift one of your boards first, or drag it here."
  :no_room      => "There’s no room for a board there."
  :no_board     => "There’s no board there."
  :wrong_turn   => "It’s not the sweeper’s turn."
}

expect listed(["1"]) == "1" and listed(["1", "2", "5"]) == "1, 2 and 5"
