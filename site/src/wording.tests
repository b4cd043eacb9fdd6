import ./rules/advice { suggestions }
import ./rules/build { moves_to_build }
import ./rules/helpers { sweeper_to_move }

test "if this scoop gets behind a line after Build is pressed, its hint has said so" (seed: u32) {
  set_time_limit(120s)
  game = sweeper_to_move(seed)
  for hint in suggestions(game) {
    var built = copy game
    for move in moves_to_build(game, hint.line) { built.move_board(move) }
    gets_behind = built.preview().waves.flatten().any(flow => hint.line.shelters(flow.to))
    is_finished = hint.line.gaps.all(gap => built.boards.standing.has(gap))

    words = line_weakness(game, hint)
    expect words.ends_with("But this scoop gets in first!") == (gets_behind and not is_finished)
    if is_finished {
      expect words.ends_with("But this scoop tops it!") == gets_behind
    }
  }
}
