// Solves a catalog completely.
//
// A move changes only one department, so the game is a sum of smaller games, as Nim is. By the
// Sprague-Grundy theorem each shelf plays like a Nim heap of some size, its nim value, and the
// player to move can force a win exactly when the shelves' values don't cancel under xor. So each
// shelf is searched alone, which takes thousands of positions where the whole catalog would take
// billions.
part proofs/nim

import ./catalog { Catalog, Move, after_move, allows, legal_moves, narrowed }
import ./goods { Filter, Good, left_by, legal_filters, narrows }

// What it means to have a won position: some legal move leaves the other player without one.
pub spec fn can_force_win(catalog: [[Good]]) -> Bool {
  decreases catalog.sum(shelf => shelf.size)

  any move: Move {
    allows(catalog, move) and not can_force_win(narrowed(catalog, move))
  }
}

pub spec fn is_winning(catalog: [[Good]], move: Move) -> Bool {
  allows(catalog, move) and not can_force_win(narrowed(catalog, move))
}

// How many different moves would win, in all departments.
pub spec fn count_of_wins(catalog: Catalog) -> Int {
  legal_moves(catalog).count(move => is_winning(catalog, move))
}

// Remembers the shelves that it has solved.
pub type Solver { known: Map<List<Good>, u64> }
  claim every shelf, value in @known { value == nim_value(shelf) }

pub fn Solver.new() -> Solver { Solver { known: Map() } }

// Says whether the player to move can force a win.
pub fn Solver.is_won(edit self, catalog: Catalog) -> Bool {
  claim result == can_force_win(catalog) by { sprague_grundy(catalog) }
  claim terminates

  var total: u64 = 0
  for at, shelf in catalog {
    invariant total == nim_sum(catalog[..at])

    total ^= @value_of(shelf)
  }

  total != 0
}

// The moves after which the other player can't force a win.
pub fn Solver.winning_moves(edit self, catalog: Catalog) -> List<Move> {
  claim every move: Move { result.has(move) == is_winning(catalog, move) }
  claim result == legal_moves(catalog).filter(move => is_winning(catalog, move))
  claim result.size == count_of_wins(catalog)

  moves = legal_moves(catalog)
  var winning = List<Move>()
  for at, move in moves {
    invariant winning == moves[..at].filter(earlier => is_winning(catalog, earlier))

    if not @is_won(after_move(catalog, move)) { winning.push(move) }
  }

  winning
}

// A shelf's nim value is the lowest one that no legal filter leads to.
fn Solver.value_of(edit self, shelf: List<Good>) -> u64 {
  decreases shelf.size
  claim result == nim_value(shelf)

  if @known.get(shelf) is some(value) { return value }

  filters = legal_filters(shelf)
  var reached = List<u64>()
  for at, filter in filters {
    invariant reached.size == at
    invariant every i in 0..at { reached[i] == nim_value(left_by(filters[i], shelf)) }

    reached.push(@value_of(filter.preview(shelf).kept))
  }

  var lowest: u64 = 0
  while reached.has(lowest) {
    decreases shelf.size - lowest

    lowest += 1
  }

  prove not reaches(shelf, lowest)
  @known[shelf] = lowest
  lowest
}
