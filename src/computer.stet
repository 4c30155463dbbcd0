// How the computer chooses its moves.
import random { Rng }
import ./catalog { Catalog, Move, after_move, allows, legal_moves }
import ./solver { Solver, can_force_win, is_winning }

pub type Level = easy | medium | hard

// The medium level plays perfectly once the whole shop is down to this many goods.
const medium_horizon = 10

// Returns none if there's no legal move.
pub fn choose_move(level: Level, catalog: Catalog, edit rng: Rng) -> Move? {
  claim (result is not none) == any move: Move { allows(catalog, move) }
  claim if result is some(move) { allows(catalog, move) }

  // The hardest opponent never gives away a won position.
  claim if level is :hard and can_force_win(catalog) {
    result is some(move) and is_winning(catalog, move)
  }

  rng.choice(candidates(level, catalog))
}

// The moves that a level finds equally good.
fn candidates(level: Level, catalog: Catalog) -> List<Move> {
  moves = legal_moves(catalog)
  endings = moves.filter(move => ends_round(catalog, move))
  if not endings.is_empty() { return endings }

  match level {
    :easy => moves
    :medium if catalog.sum(shelf => shelf.size) > medium_horizon => careful_moves(catalog, moves)
    :medium | :hard => best_moves(catalog, moves)
  }
}

fn ends_round(catalog: Catalog, move: Move) -> Bool {
  legal_moves(after_move(catalog, move)).is_empty()
}

// Says whether a move lets the other player end the round with their reply.
fn invites_ending(catalog: Catalog, move: Move) -> Bool {
  next = after_move(catalog, move)
  legal_moves(next).any(reply => ends_round(next, reply))
}

// The moves that don't lose at once, or all of them if that can't be avoided.
fn careful_moves(catalog: Catalog, moves: [Move]) -> List<Move> {
  claim every move in result { moves.has(move) }

  safe = moves.filter(move => not invites_ending(catalog, move))
  if safe.is_empty() { moves } else { safe }
}

// The winning moves, or in a lost position those that make the other player's win hardest to find.
fn best_moves(catalog: Catalog, moves: [Move]) -> List<Move> {
  var solver = Solver.new()
  winning = solver.winning_moves(catalog)
  if not winning.is_empty() { return winning }

  most_stubborn(catalog, careful_moves(catalog, moves), edit solver)
}

// The moves that leave the smallest share of winning replies.
fn most_stubborn(catalog: Catalog, moves: [Move], edit solver: Solver) -> List<Move> {
  claim every move in result { moves.has(move) }

  var found = List<Move>(), lowest_share = F64.infinity()
  for move in moves {
    next = after_move(catalog, move)
    share = F64(solver.winning_moves(next).size) / F64(legal_moves(next).size)
    if share < lowest_share { (found, lowest_share) = ([], share) }
    if share == lowest_share { found.push(move) }
  }

  found
}
