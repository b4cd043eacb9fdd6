// The sweeper's boards. Lifting one is free, and standing one somewhere new takes a move, so the
// sweeper can change their mind as often as they like until the scoop drops.
import ./grid { Gap }

pub const board_count = 5
pub const moves_per_round = 2

pub type Refusal = wrong_turn | no_room | no_board | cart_empty | out_of_moves

pub type Boards { pub readonly standing: List<Gap>, pub readonly at_start: List<Gap> }
  claim @standing.size <= board_count and @at_start.size <= board_count
  claim newly_placed(@standing, @at_start) <= moves_per_round
  // No two boards share a gap, so a gap is open once its board has been lifted.
  claim @standing.all_distinct(gap => gap) and @at_start.all_distinct(gap => gap)

fn newly_placed(standing: [Gap], at_start: [Gap]) -> Int {
  standing.count(gap => not at_start.has(gap))
}

pub fn Boards.new() -> Boards { Boards { standing: [], at_start: [] } }

pub fn Boards.in_cart(self) -> Int { board_count - @standing.size }
pub fn Boards.moves_left(self) -> Int { moves_per_round - newly_placed(@standing, @at_start) }

// Where a board is carried from and to. At either end, none stands for the cart.
pub data Move { from: Gap? = none, to: Gap? = none }

// The move has taken the board that it names to the gap that it names, and touched no other.
pub spec fn Move.leads(self, before: [Gap], after: [Gap]) -> Bool {
  every gap: Gap {
    after.has(gap) == (@to == gap or (before.has(gap) and @from != gap))
  }
}

pub fn Boards.make(edit self, move: Move) {
  claim if fails { identical(self, old self) }
  claim @at_start == old @at_start
  claim if succeeds { move.leads(old @standing, @standing) }

  var standing = copy @standing
  if move.from is some(from) {
    index = standing.find(from) else fail Refusal.no_board
    _ = standing.remove(index)
  }

  if move.to is some(to) {
    if standing.has(to) { fail Refusal.no_room }
    standing.push(to)
  }

  if newly_placed(standing, @at_start) > moves_per_round { fail Refusal.out_of_moves }
  if standing.size > board_count { fail Refusal.cart_empty }
  @standing = standing
}

pub fn Boards.allows(self, move: Move) -> Bool {
  var trial = copy self
  trial.make(move) catch _ { return false }
  true
}

// Stands just these boards, in this order, if the round's moves could have left them so.
pub fn Boards.arrange(edit self, gaps: [Gap]) {
  if gaps.size > board_count { fail Refusal.cart_empty }
  if gaps.any(gap => gaps.count(other => other == gap) > 1) { fail Refusal.no_room }
  if newly_placed(gaps, @at_start) > moves_per_round { fail Refusal.out_of_moves }
  @standing = gaps
}

pub fn Boards.put_back(edit self) { @standing = copy @at_start }
pub fn Boards.begin_round(edit self) { @at_start = copy @standing }
