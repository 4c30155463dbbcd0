// Playing on from a move of the review. A practice has its own round and random numbers, and holds
// no part of the match.
import random { Rng }
import ./catalog { Move, allows, narrowed }
import ./computer { holds_out, stays, suits }
import ./cursor { Steering, steered }
import ./opponent { Opponent }
import ./round { Player, Round, Turn }
import ./solver { Solver, can_force_win, count_of_wins, is_winning }

// A move that wins and how many would, or else that none does.
pub type Hint = wins(move: Move, count: Size) | no_win

pub type Practice {
  pub readonly opponent: Opponent,
  // The review's move before the one that the practice started from, unless that was the first.
  pub readonly lead_in: Move?,
  // This has just the moves that were played in the practice.
  pub readonly round: Round,
  // The move that's being previewed, as in a match.
  pub readonly cursor: Move,
  // This stays until the cursor or the position changes.
  pub readonly hint: Hint? = none,
  // Solving takes too long to do for each frame.
  winning_moves: List<Move>,
  rng: Rng,
}
  claim @cursor.department < @round.catalog.size
  claim every move: Move { @winning_moves.has(move) == is_winning(@round.catalog, move) }
  claim @winning_moves.all_distinct(move => move)
  claim @winning_moves.size == count_of_wins(@round.catalog)

  // A hint never lies, and a hinted move is the one that's being previewed.
  claim if @hint is some(:no_win) { not can_force_win(@round.catalog) }
  claim if @hint is some(:wins(move, count)) {
    is_winning(@round.catalog, move) and move == @cursor and count == count_of_wins(@round.catalog)
  }

  // The computer plays as its level promises, just as it does in a match.
  claim if @opponent is :computer(level) and @round.to_move is :two and not @round.is_over() {
    suits(level, @round.catalog, @cursor)
      and holds_out(level, @round.catalog, latest_department(@lead_in, @round), @cursor)
  }

  // So the hardest opponent keeps any win that it has.
  claim if @opponent is :computer(:hard)
      and @round.to_move is :two
      and can_force_win(@round.catalog) {
        is_winning(@round.catalog, @cursor)
      }

  // It answers in the department of the latest move, which at first is the review's.
  claim if @opponent is :computer(level) and @round.to_move is :two and not @round.is_over() {
    match @round.turns.last() {
      some(latest) => stays(level, @round.catalog, latest.move.department, @cursor)
      none => stays(level, @round.catalog, @lead_in?.department, @cursor)
    }
  }

  claim every method { @opponent == old @opponent and @lead_in == old @lead_in }

// Starts just before this turn's move, which is where a person finds the cursor.
pub fn Practice.new(opponent: Opponent, lead_in: Move?, turn: Turn, seed: u64) -> Practice {
  require turn.move.department < turn.before.size
  claim result.opponent == opponent and result.lead_in == lead_in and result.starts_before(turn)

  begin_turn(opponent, lead_in, Round.new(turn.before, turn.player), turn.move, random.new(seed))
}

pub spec fn Practice.starts_before(self, turn: Turn) -> Bool {
  @round.catalog == turn.before
    and @round.to_move == turn.player
    and @round.turns.is_empty()
    and (@cursor == turn.move or @opponent.is_computer(turn.player))
}

// Where the move that led to this position was played, in the practice or else in the review.
fn latest_department(lead_in: Move?, round: Round) -> Size? {
  round.last_department() else lead_in?.department
}

// Every new position comes through here. If the computer is to move, its pick replaces the cursor.
fn begin_turn(
  opponent: Opponent,
  lead_in: Move?,
  take round: Round,
  cursor: Move,
  take rng: Rng,
) -> Practice {
  require cursor.department < round.catalog.size

  pick = opponent.pick(round, latest_department(lead_in, round), edit rng)
  var solver = Solver.new()
  winning_moves = solver.winning_moves(round.catalog)
  Practice { opponent, lead_in, round, cursor: pick else cursor, winning_moves, rng }
}

pub fn Practice.is_persons_turn(self) -> Bool {
  claim result == ((@opponent is :friend or @round.to_move is :one) and not @round.is_over())

  not @opponent.is_computer(@round.to_move) and @round.winner() is none
}

// The player who can force a win, or none once the practice is over.
pub fn Practice.favorite(self) -> Player? {
  claim (result is none) == @round.is_over()
  claim (result == @round.to_move) == can_force_win(@round.catalog)

  // If that's the player who is waiting, they have a winning answer to every move.
  claim if result == @round.to_move.rival() {
    every move: Move {
      if allows(@round.catalog, move) { can_force_win(narrowed(@round.catalog, move)) }
    }
  }

  if @round.winner() is not none { return none }

  // If there's any winning move, the first one shows that the position is won.
  prove @winning_moves.is_empty() or is_winning(@round.catalog, @winning_moves[0])
  if @winning_moves.is_empty() { @round.to_move.rival() } else { @round.to_move }
}

pub fn Practice.steer(edit self, steering: Steering) {
  claim @round == old @round
  claim if not (old self).is_persons_turn() { identical(self, old self) }

  if not @is_persons_turn() { return }
  next = steered(@cursor, steering, @round.catalog)
  if next != @cursor { (@cursor, @hint) = (next, none) }
}

// Moves the cursor to the next of the winning moves, or says that there's none.
pub fn Practice.give_hint(edit self) {
  claim @round == old @round
  claim if (old self).is_persons_turn() { @hint is not none } else { identical(self, old self) }
  claim if not can_force_win(@round.catalog) { @cursor == old @cursor }

  if not @is_persons_turn() { return }
  if @winning_moves.is_empty() {
    @hint = :no_win
    return
  }

  count = @winning_moves.size
  place = if @winning_moves.find(@cursor) is some(at) { (at + 1) % count } else { 0 }
  @cursor = @winning_moves[place]
  @hint = :wins(@cursor, count)
}

// Plays the move that's being previewed, if it's legal.
pub fn Practice.play_cursor(edit self) {
  spec played = Turn { player: old @round.to_move, before: old @round.catalog, move: old @cursor }
  claim if allows(played.before, played.move) {
    @round.turns == old @round.turns + [played]
      and @round.catalog == narrowed(played.before, played.move)
  } else {
    identical(self, old self)
  }

  var round = @round
  if round.play(@cursor) { self = begin_turn(@opponent, @lead_in, round, @cursor, @rng) }
}

// Takes back the last move that a person made, with any reply to it.
pub fn Practice.take_back(edit self) {
  spec turns = old @round.turns
  claim if every turn in turns { @opponent.is_computer(turn.player) } {
    identical(self, old self)
  } else {
    @round.turns.size < turns.size and @round.turns == turns[..@round.turns.size]
  }

  // A person is back just before their move, and no other move of a person's was taken with it.
  claim if turns.get(@round.turns.size) is some(turn) {
    @round.catalog == turn.before
      and @round.to_move == turn.player
      and @cursor == turn.move
      and not @opponent.is_computer(turn.player)
      and every later in @round.turns.size + 1..turns.size {
        @opponent.is_computer(turns[later].player)
      }
  }

  at = @round.turns.find_last_where(turn => not @opponent.is_computer(turn.player)) else return
  var round = @round
  round.rewind(at)
  self = begin_turn(@opponent, @lead_in, round, @round.turns[at].move, @rng)
}
