// Looks back over a finished round.
import ./catalog { Move, allows }
import ./round { Round }
import ./solver { Solver, can_force_win, is_winning }

// Finds the move that lost a finished round, which is the last one that the loser made from a won
// position. Returns none if they never had one.
pub fn losing_turn(round: Round) -> Size? {
  require round.winner() is not none

  // The loser made it, could have forced a win instead, and handed the win over with it.
  claim if result is some(at) {
    at < round.turns.size
      and had_a_win(round, at)
      and not is_winning(round.turns[at].before, round.turns[at].move)
  }

  // They never had another chance.
  claim every later in 0..round.turns.size {
    if had_a_win(round, later) { result is some(at) and later <= at }
  }

  var solver = Solver.new()
  for at in reverse 0..round.turns.size {
    invariant every later in at..round.turns.size { not had_a_win(round, later) }

    turn = round.turns[at]
    if turn.player == round.to_move and solver.is_won(turn.before) { return at }
  }

  none
}

// Says whether this turn was the loser's, and they could have forced a win on it.
pub spec fn had_a_win(round: Round, at: Int) -> Bool {
  0 <= at < round.turns.size
    and round.turns[at].player == round.to_move
    and can_force_win(round.turns[at].before)
}

// What a move did to its player's chances.
pub type Verdict = kept_the_win | missed_a_win | lost_the_round | had_no_win

pub data Note { verdict: Verdict, winning_moves: List<Move> }

// A note on each turn of a round, and the place that the players have browsed to.
pub type Review {
  pub readonly notes: List<Note>,
  pub readonly lost_at: Size?,
  pub readonly turn: Size,
  // Which of that turn's winning moves is being previewed, in place of the one that was played.
  pub readonly alternative: Size? = none,
}

// Opens at the round's last move.
pub fn Review.new(round: Round) -> Review {
  require round.winner() is not none, not round.turns.is_empty()

  lost_at = losing_turn(round)
  var solver = Solver.new(), notes = List<Note>()
  for at, turn in round.turns {
    winning_moves = solver.winning_moves(turn.before)
    verdict: Verdict = if at == lost_at {
      :lost_the_round
    } else if winning_moves.has(turn.move) {
      :kept_the_win
    } else if winning_moves.is_empty() {
      :had_no_win
    } else {
      :missed_a_win
    }

    notes.push(Note { verdict, winning_moves })
  }

  Review { notes, lost_at, turn: notes.size - 1 }
}

// Stops at the first and last moves.
pub fn Review.browse(edit self, turns: Int) {
  @turn = (@turn + turns).clamp(0, @notes.size - 1)
  @alternative = none
}

pub fn Review.go_to_losing_turn(edit self) {
  @turn = @lost_at else return
  @alternative = none
}

// Goes around a ring of the move that was played and each move that would have won.
pub fn Review.turn_alternative(edit self, steps: Int) {
  count = @notes[@turn].winning_moves.size
  place = ((@alternative else count) + steps).floor_mod(count + 1)
  @alternative = if place == count { none } else { place }
}

pub fn Review.alternative_move(self) -> Move? { @notes[@turn].winning_moves[try @alternative] }
