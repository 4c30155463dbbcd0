// How the computer chooses its moves.
import random { Rng }
import ./catalog { Catalog, Move, after_move, allows, legal_moves, narrowed }
import ./goods { Good }
import ./solver { Solver, can_force_win, is_winning }

pub type Level = easy | medium | hard

// The medium level plays perfectly once the whole shop is down to this many goods.
const medium_horizon = 10

// The move is legal, and leaves the other player without a legal one.
spec fn is_last(catalog: [[Good]], move: Move) -> Bool {
  allows(catalog, move) and not any reply: Move { allows(narrowed(catalog, move), reply) }
}

// The move is legal, and the other player can't end the round with their reply.
spec fn is_safe(catalog: [[Good]], move: Move) -> Bool {
  allows(catalog, move) and not any reply: Move { is_last(narrowed(catalog, move), reply) }
}

// The move is safe, unless no move is.
spec fn is_careful(catalog: [[Good]], move: Move) -> Bool {
  allows(catalog, move)
    and (is_safe(catalog, move) or not any other: Move { is_safe(catalog, other) })
}

// The number is written out, so that a change to `medium_horizon` alone breaks the claims.
spec fn plays_perfectly(level: Level, catalog: [[Good]]) -> Bool {
  level is :hard or (level is :medium and catalog.sum(shelf => shelf.size) <= 10)
}

// What each level promises of its move.
pub spec fn suits(level: Level, catalog: [[Good]], move: Move) -> Bool {
  allows(catalog, move)
    and (is_last(catalog, move) or not any other: Move { is_last(catalog, other) })
    and (level is :easy or is_careful(catalog, move))
    and (is_winning(catalog, move)
      or not (plays_perfectly(level, catalog) and can_force_win(catalog)))
}

// The move is in the preferred department, unless no move there suits the level.
pub spec fn stays(level: Level, catalog: [[Good]], preferred: Size?, move: Move) -> Bool {
  move.department == preferred or not any other: Move {
    other.department == preferred and suits(level, catalog, other)
  }
}

// The share of the legal replies to a move that would win.
spec fn share_after(catalog: Catalog, move: Move) -> Share {
  replies = legal_moves(after_move(catalog, move))
  Share {
    winning: replies.count(reply => is_winning(narrowed(catalog, move), reply)),
    replies: replies.size,
  }
}

spec fn is_at_most(a: Share, b: Share) -> Bool { a.winning * b.replies <= b.winning * a.replies }

// No careful move leaves a smaller share of winning replies. A move in the preferred department is
// compared with just the others there.
spec fn is_stubborn(catalog: Catalog, preferred: Size?, move: Move) -> Bool {
  every other: Move {
    if is_careful(catalog, other)
        and (other.department == preferred or move.department != preferred) {
      is_at_most(share_after(catalog, move), share_after(catalog, other))
    }
  }
}

// What a level that plays perfectly promises of its move in a lost position.
pub spec fn holds_out(level: Level, catalog: Catalog, preferred: Size?, move: Move) -> Bool {
  if plays_perfectly(level, catalog) and not can_force_win(catalog) {
    is_stubborn(catalog, preferred, move)
  }
}

// Plays in the preferred department if any move there suits the level. Returns none if there's no
// legal move.
pub fn choose_move(level: Level, catalog: Catalog, preferred: Size?, edit rng: Rng) -> Move? {
  claim terminates
  claim (result is not none) == any move: Move { allows(catalog, move) }
  claim if result is some(move) {
    suits(level, catalog, move) and holds_out(level, catalog, preferred, move)
  }

  claim if result is some(move) { stays(level, catalog, preferred, move) }

  // Nobody is taken away from a department for nothing. Any legal move there would give away a win
  // or lose at once, and the easiest opponent leaves only a department that has none.
  claim if result is some(move) and move.department != preferred {
    every other: Move {
      if other.department == preferred and allows(catalog, other) {
        level is not :easy
          and ((is_winning(catalog, move) and not is_winning(catalog, other))
            or (is_safe(catalog, move) and not is_safe(catalog, other)))
      }
    }
  }

  // The hardest opponent never gives away a won position.
  claim if level is :hard and can_force_win(catalog) {
    result is some(move) and is_winning(catalog, move)
  }

  rng.choice(candidates(level, catalog, preferred))
}

// The moves that a level finds equally good.
fn candidates(level: Level, catalog: Catalog, preferred: Size?) -> List<Move> {
  claim result.is_empty() == not any move: Move { allows(catalog, move) }
  claim every move in result { suits(level, catalog, move) }
  claim every move in result { holds_out(level, catalog, preferred, move) }
  claim every move in result { stays(level, catalog, preferred, move) }

  moves = legal_moves(catalog)
  endings = moves.filter(move => ends_round(catalog, move))

  // Ending the round keeps every promise at once, and otherwise there's no ending to miss.
  prove every move in endings {
    is_last(catalog, move) and is_winning(catalog, move) and is_safe(catalog, move)
  }

  if not endings.is_empty() { return preferring(preferred, endings) }
  prove every move: Move { not is_last(catalog, move) }

  match level {
    :easy => preferring(preferred, moves)
    :medium if catalog.sum(shelf => shelf.size) > medium_horizon =>
      preferring(preferred, careful_moves(catalog))
    :medium | :hard => best_moves(catalog, preferred)
  }
}

// The moves that are in this department, or all of them if none is.
fn preferring(department: Size?, take moves: List<Move>) -> List<Move> {
  there = moves.filter(move => move.department == department)
  if there.is_empty() { moves } else { there }
}

fn ends_round(catalog: Catalog, move: Move) -> Bool {
  claim if allows(catalog, move) { result == is_last(catalog, move) }

  replies = legal_moves(after_move(catalog, move))

  // If there's any reply, the first one shows that the round goes on.
  prove replies.is_empty() or allows(narrowed(catalog, move), replies[0])
  replies.is_empty()
}

// Says whether a move lets the other player end the round with their reply.
fn invites_ending(catalog: Catalog, move: Move) -> Bool {
  claim if allows(catalog, move) { result == not is_safe(catalog, move) }

  next = after_move(catalog, move)
  legal_moves(next).any(reply => ends_round(next, reply))
}

// The moves that don't lose at once, or all of them if that can't be avoided.
fn careful_moves(catalog: Catalog) -> List<Move> {
  claim every move: Move { result.has(move) == is_careful(catalog, move) }

  moves = legal_moves(catalog)
  safe = moves.filter(move => not invites_ending(catalog, move))
  if safe.is_empty() { moves } else { safe }
}

// The winning moves, or in a lost position those that make the other player's win hardest to find.
fn best_moves(catalog: Catalog, preferred: Size?) -> List<Move> {
  claim result.is_empty() == not any move: Move { allows(catalog, move) }
  claim every move in result { is_careful(catalog, move) }
  claim if can_force_win(catalog) {
    every move in result { is_winning(catalog, move) }
  }

  claim if not can_force_win(catalog) {
    every move in result { is_stubborn(catalog, preferred, move) }
  }

  // They're elsewhere only if each careful move in the preferred department gives a win away.
  claim every move in result {
    move.department == preferred or every other: Move {
      if other.department == preferred and is_careful(catalog, other) {
        can_force_win(catalog) and not is_winning(catalog, other)
      }
    }
  }

  var solver = Solver.new()
  winning = solver.winning_moves(catalog)

  // A reply that ended the round would be a winning one.
  prove every move in winning { is_safe(catalog, move) }
  if not winning.is_empty() { return preferring(preferred, winning) }

  most_stubborn(catalog, preferring(preferred, careful_moves(catalog)), edit solver)
}

// The moves that leave the smallest share of winning replies.
fn most_stubborn(catalog: Catalog, moves: [Move], edit solver: Solver) -> List<Move> {
  proved require every move in moves { allows(catalog, move) and not is_last(catalog, move) }
  claim every move in result { moves.has(move) }
  claim result.is_empty() == moves.is_empty()
  claim every move in result {
    every other in moves {
      is_at_most(share_after(catalog, move), share_after(catalog, other))
    }
  }

  var found = List<Move>(), lowest = Share { winning: 0, replies: 0 }
  for at, move in moves {
    invariant found.is_empty() == (at == 0)
    invariant every kept in found { moves.has(kept) }
    invariant at == 0 or lowest.replies > 0
    invariant every kept in found { is_at_most(share_after(catalog, kept), lowest) }
    invariant every other in moves[..at] { is_at_most(lowest, share_after(catalog, other)) }

    next = after_move(catalog, move)
    share = Share { winning: solver.winning_moves(next).size, replies: legal_moves(next).size }
    prove share == share_after(catalog, move)
    if found.is_empty() or share.is_below(lowest) {
      (found, lowest) = ([move], share)
    } else if not lowest.is_below(share) {
      found.push(move)
    }
  }

  found
}

// How many of the replies to a move would win, as a fraction.
data Share { winning: Size, replies: Size }

fn Share.is_below(self, other: Share) -> Bool {
  @winning * other.replies < other.winning * @replies
}
