// How good a set of boards is for the sweeper. The page's sweeper picks its moves by this, and
// Build its spare boards. It's worked out for every board and every idea, so it's only a quick
// guess.
import ./game { Game, Tilt, round_count, scoop_size }
import ./grid { Gap }
import ./spill { pour }
import ./square { clean_count }

// Nobody knows where the cone will tilt next, so the middle of each third of its range stands in.
const sample_tilts: List<Tilt> = [2, 5, 8]

// A board that stops this scoop is worth little if the next ones go round it or over it. They're
// poured as one large scoop, which is quicker.
const later_scoops = 2

// Higher is better. It counts the tables that are clean after this scoop, and those that are still
// clean after the later ones at each sample tilt.
pub fn sweeper_score(game: Game, boards: [Gap]) -> Int {
  after = pour(game.square, boards, game.tilt, scoop_size(game.round)).after
  var to_come = 0
  for round in game.round + 1..min(game.round + 1 + later_scoops, round_count) {
    to_come += scoop_size(round)
  }

  later = sample_tilts.sum(tilt => clean_count(pour(after, boards, tilt, to_come).after))

  // This scoop is certain, so it weighs as much as all the samples together.
  sample_tilts.size * clean_count(after) + later
}
