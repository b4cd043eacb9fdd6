// The town square: its stones, what stands on them, and the cream that lies on each.
import ./grid { Gap, Spot, spot_count }

pub type Kind = paving | drain | cafe_table | planter
pub type Height = Int where 0 <= it <= 9
pub type Units = Int where it >= 0

// One unit of cream is as deep as one step of height.
pub data Stone { kind: Kind, height: Height, cream: Units = 0 }

pub fn Stone.surface(self) -> Int { @height + @cream }
pub fn Stone.is_open(self) -> Bool { @kind != :planter }
pub fn Stone.is_table(self) -> Bool { @kind == :cafe_table }
pub fn Stone.is_clean_table(self) -> Bool { @kind == :cafe_table and @cream == 0 }

pub type Square = List<Stone> where it.size == spot_count

pub spec fn total_cream(stones: [Stone]) -> Int { stones.sum(stone => stone.cream) }
pub fn table_count(stones: [Stone]) -> Int { stones.count(stone => stone.is_table()) }
pub fn clean_count(stones: [Stone]) -> Int { stones.count(stone => stone.is_clean_table()) }

pub spec fn has_dry_planters(square: Square) -> Bool {
  every stone in square { stone.is_open() or stone.cream == 0 }
}

pub fn clean_tables(square: Square) -> List<Spot> {
  claim every spot: Spot { result.has(spot) == square[spot].is_clean_table() }

  var tables = List<Spot>()
  for spot in 0..spot_count {
    if square[spot].is_clean_table() { tables.push(spot) }
  }

  tables
}

// Tables are numbered from 1, in reading order.
pub fn table_number(square: Square, spot: Spot) -> Int { table_count(square[..spot]) + 1 }

pub fn fits_board(square: Square, gap: Gap) -> Bool {
  square[gap.first].is_open() and square[gap.second].is_open()
}

// Reads one of our own plans, in which each stone is its height and then a mark for its kind.
pub fn from_plan(plan: Str) -> Square {
  var stones = List<Stone>()
  for word in plan.words() {
    stones.push(Stone { kind: kind_marked(word[1]), height: Int(word[0] - '0') })
  }

  stones
}

table kind_marked(mark: u8) -> Kind {
  'o'  => :drain
  'T'  => :cafe_table
  '#'  => :planter
  else => :paving
}
