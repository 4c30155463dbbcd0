// One round: whose turn it is, what has been played, and who has won.
import ./catalog { Catalog, Move, after_move, allows, is_legal, legal_moves, narrowed }
import ./goods { Good }

pub type Player = one | two

pub table Player.rival(self) -> Player {
  :one => :two
  :two => :one
}

// A move that was played, and the catalog that it was played on.
pub data Turn { player: Player, before: Catalog, move: Move }

pub type Round {
  pub readonly catalog: Catalog,
  pub readonly to_move: Player,
  pub readonly turns: List<Turn> = [],
}
  // Every move on record was legal, led to the next position, and passed the turn.
  claim every turn in @turns { allows(turn.before, turn.move) }
  claim every i in 1..@turns.size { leads_to(@turns[i - 1], @turns[i].before, @turns[i].player) }
  claim if @turns.last() is some(last) { leads_to(last, @catalog, @to_move) }

pub spec fn leads_to(turn: Turn, next: [[Good]], player: Player) -> Bool {
  player != turn.player and next == narrowed(turn.before, turn.move)
}

// The catalog that the round began with.
pub spec fn Round.opening(self) -> [[Good]] {
  if @turns.first() is some(first) { first.before } else { @catalog }
}

pub spec fn Round.opener(self) -> Player {
  if @turns.first() is some(first) { first.player } else { @to_move }
}

pub spec fn Round.is_over(self) -> Bool {
  not any move: Move { allows(@catalog, move) }
}

pub fn Round.new(take catalog: Catalog, opener: Player) -> Round {
  claim result.catalog == catalog and result.to_move == opener and result.turns.is_empty()

  Round { catalog, to_move: opener }
}

// Where the latest move was played.
pub fn Round.last_department(self) -> Size? { @turns.last()?.move.department }

// Plays a move if it's legal, and says whether it was.
pub fn Round.play(edit self, move: Move) -> Bool {
  claim result == allows(old @catalog, move)
  claim if not result { self == old self }
  claim if result {
    @turns == old @turns + [Turn { player: old @to_move, before: old @catalog, move }]
      and @catalog[move.department] == move.filter.preview((old @catalog)[move.department]).kept
  }

  if not is_legal(@catalog, move) { return false }
  @turns.push(Turn { player: @to_move, before: @catalog, move })
  @catalog = after_move(@catalog, move)
  @to_move = @to_move.rival()
  true
}

// Takes back this turn, and all that came after it.
pub fn Round.rewind(edit self, at: Size) {
  require at < @turns.size
  claim @turns == (old @turns)[..at]
  claim @catalog == (old @turns)[at].before and @to_move == (old @turns)[at].player

  turn = @turns[at]
  (@catalog, @to_move) = (turn.before, turn.player)
  @turns.truncate(at)
}

// Whoever has no legal filter loses. Returns none while the round goes on.
pub fn Round.winner(self) -> Player? {
  claim (result is not none) == @is_over()
  claim result != @to_move

  if legal_moves(@catalog).is_empty() { @to_move.rival() } else { none }
}
