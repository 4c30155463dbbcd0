// Solves a catalog completely.
//
// A move changes only one department, so the game is a sum of smaller games, as Nim is. By the
// Sprague-Grundy theorem each shelf plays like a Nim heap of some size, its nim value, and the
// player to move can force a win exactly when the shelves' values don't cancel under xor. So each
// shelf is searched alone, which takes thousands of positions where the whole catalog would take
// billions.
import ./catalog { Catalog, Move, after_move, allows, legal_moves, narrowed }
import ./goods { Filter, Good, left_by, legal_filters, narrows }

// What it means to have a won position: some legal move leaves the other player without one.
pub spec fn can_force_win(catalog: [[Good]]) -> Bool {
  decreases catalog.sum(shelf => shelf.size)

  any move: Move {
    allows(catalog, move) and not can_force_win(narrowed(catalog, move))
  }
}

// Remembers the shelves that it has solved.
pub type Solver { known: Map<List<Good>, u8> }

pub fn Solver.new() -> Solver { Solver { known: Map() } }

// Says whether the player to move can force a win.
pub fn Solver.is_won(edit self, catalog: Catalog) -> Bool {
  var total: u8 = 0
  for shelf in catalog { total ^= @value_of(shelf) }
  total != 0
}

// The moves after which the other player can't force a win.
pub fn Solver.winning_moves(edit self, catalog: Catalog) -> List<Move> {
  var winning = List<Move>()
  for move in legal_moves(catalog) {
    if not @is_won(after_move(catalog, move)) { winning.push(move) }
  }

  winning
}

// A shelf's nim value is the lowest one that no legal filter leads to.
fn Solver.value_of(edit self, shelf: List<Good>) -> u8 {
  if @known.get(shelf) is some(value) { return value }

  var reached = List<u8>()
  for filter in legal_filters(shelf) { reached.push(@value_of(filter.preview(shelf).kept)) }

  var lowest: u8 = 0
  while reached.has(lowest) { lowest += 1 }
  @known[shelf] = lowest
  lowest
}
