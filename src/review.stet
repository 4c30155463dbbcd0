// Looks back over a finished round.
import ./catalog { Move, allows }
import ./round { Round, Turn }
import ./solver { Solver, can_force_win, count_of_wins, is_winning }

// Finds the move that lost a finished round, which is the last one that the loser made from a won
// position. Returns none if they never had one.
pub fn find_losing_turn(round: Round) -> Size? {
  require round.winner() is not none

  // The loser made it, could have forced a win instead, and handed the win over with it.
  claim if result is some(at) {
    at < round.turns.size
      and had_a_win(round, at)
      and not is_winning(round.turns[at].before, round.turns[at].move)
  }

  // They never had another chance.
  claim every later in 0..round.turns.size {
    if had_a_win(round, later) { result is some(at) and later <= at }
  }

  claim is_decided_by(round, result)

  var solver = Solver.new()
  for at in reverse 0..round.turns.size {
    invariant every later in at..round.turns.size { not had_a_win(round, later) }

    turn = round.turns[at]
    if turn.player == round.to_move and solver.is_won(turn.before) { return at }
  }

  none
}

// Says whether this turn was the loser's, and they could have forced a win on it.
pub spec fn had_a_win(round: Round, at: Int) -> Bool {
  0 <= at < round.turns.size
    and round.turns[at].player == round.to_move
    and can_force_win(round.turns[at].before)
}

// What a player who's told "this move lost it" takes that to mean: they could force a win before
// it, and on every turn after it the other player could. With no move to blame, that was always so.
pub spec fn is_decided_by(round: Round, blamed: Size?) -> Bool {
  (if blamed is some(at) { had_a_win(round, at) } else { true })
    and every later, turn in round.turns {
      if later > (blamed else -1) {
        if turn.player == round.to_move {
          not can_force_win(turn.before)
        } else {
          is_winning(turn.before, turn.move)
        }
      }
    }
}

// What a move did to its player's chances.
pub type Verdict = kept_the_win | missed_a_win | lost_the_round | had_no_win

pub data Note { played: Move, verdict: Verdict, winning_moves: List<Move> }

// The moves that would have won, other than the one that was played.
pub fn Note.alternatives(self) -> List<Move> {
  claim every move: Move {
    result.has(move) == (move != @played and @winning_moves.has(move))
  }

  @winning_moves.filter(move => move != @played)
}

// The note's verdict is true of the move played, and it lists each move that would have won once.
spec fn is_true_of(note: Note, turn: Turn, is_blamed: Bool) -> Bool {
  (had_win, kept_win) = (can_force_win(turn.before), is_winning(turn.before, turn.move))
  is_fair = match note.verdict {
    :kept_the_win => kept_win
    :missed_a_win | :lost_the_round => had_win and not kept_win
    :had_no_win => not had_win
  }

  is_fair
    and is_blamed == (note.verdict is :lost_the_round)
    and note.played == turn.move
    and note.winning_moves.size == count_of_wins(turn.before)
    and every move: Move {
      note.winning_moves.has(move) == is_winning(turn.before, move)
    }
}

// A note on each turn of a round, and the place that the players have browsed to.
pub type Review {
  pub readonly notes: List<Note>,
  pub readonly lost_at: Size?,
  pub readonly browsed_at: Size,
  // Which of that turn's alternatives is being previewed, in place of the one that was played.
  pub readonly alternative: Size? = none,
}
  claim @browsed_at < @notes.size
  claim if @lost_at is some(at) { at < @notes.size }
  claim if @alternative is some(place) { place < @notes[@browsed_at].alternatives().size }

// All that the review says is true of this round.
pub spec fn Review.describes(self, round: Round) -> Bool {
  is_decided_by(round, @lost_at)
    and @notes.size == round.turns.size
    and every at, note in @notes { is_true_of(note, round.turns[at], at == @lost_at) }
}

// The two say the same, though they may be open at different moves.
pub spec fn Review.agrees_with(self, other: Review) -> Bool {
  @notes == other.notes and @lost_at == other.lost_at
}

// Opens at the round's last move.
pub fn Review.new(round: Round) -> Review {
  require round.winner() is not none, not round.turns.is_empty()
  claim terminates
  claim result.describes(round)
  claim result.browsed_at == round.turns.size - 1 and result.alternative is none

  lost_at = find_losing_turn(round)
  var solver = Solver.new(), notes = List<Note>()
  for at, turn in round.turns {
    invariant notes.size == at
    invariant every i, earlier in notes { is_true_of(earlier, round.turns[i], i == lost_at) }

    winning_moves = solver.winning_moves(turn.before)
    verdict: Verdict = if at == lost_at {
      :lost_the_round
    } else if winning_moves.has(turn.move) {
      :kept_the_win
    } else if winning_moves.is_empty() {
      :had_no_win
    } else {
      :missed_a_win
    }

    note = Note { played: turn.move, verdict, winning_moves }

    // Judging this turn by itself spares the prover a long search.
    prove is_true_of(note, turn, at == lost_at)
    notes.push(note)
  }

  Review { notes, lost_at, browsed_at: notes.size - 1 }
}

// Stops at the first and last moves.
pub fn Review.browse(edit self, steps: Int) {
  claim @agrees_with(old self)

  @browsed_at = (@browsed_at + steps).clamp(0, @notes.size - 1)
  @alternative = none
}

pub fn Review.go_to_losing_turn(edit self) {
  claim @agrees_with(old self)
  claim if @lost_at is some(at) { @browsed_at == at and @alternative is none }

  @browsed_at = @lost_at else return
  @alternative = none
}

// Goes around a ring of the move that was played and each other one that would have won.
pub fn Review.cycle_alternative(edit self, steps: Int) {
  claim @agrees_with(old self)

  count = @notes[@browsed_at].alternatives().size
  place = ((@alternative else count) + steps).floor_mod(count + 1)
  @alternative = if place == count { none } else { place }
}

// The turn being browsed, with the move that's being previewed in it.
pub fn Review.previewed_turn(self, round: Round) -> Turn {
  require @browsed_at < round.turns.size
  claim result.player == round.turns[@browsed_at].player
    and result.before == round.turns[@browsed_at].before

  played = round.turns[@browsed_at]
  Turn { ..played, move: @alternative_move() else played.move }
}

pub fn Review.alternative_move(self) -> Move? {
  claim (result is none) == (@alternative is none)
  claim if result is some(move) { @notes[@browsed_at].alternatives().has(move) }

  @notes[@browsed_at].alternatives()[try @alternative]
}
