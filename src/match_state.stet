// The whole of a match: its opponent, its series of rounds, the cursor and the review, and what the
// players can do with them.
import random { Rng }
import ./catalog { Move, allows }
import ./computer { holds_out, stays, suits }
import ./cursor { Steering, steered }
import ./goods { Filter }
import ./opponent { Opponent }
import ./review { Review }
import ./round { Player }
import ./series { Series }
import ./solver { can_force_win, is_winning }

const first_cursor = Move { department: 0, filter: Filter { mode: :only, tag: :color(:red) } }

pub type MatchState {
  pub readonly opponent: Opponent,
  pub readonly series: Series,
  // The move that's being previewed, which needn't be legal. On the computer's turn, it's the move
  // that the computer is about to play.
  pub readonly cursor: Move = first_cursor,
  // This is there from the end of a round until the next one starts.
  pub readonly review: Review? = none,
  rng: Rng,
}
  // Whatever keys are pressed, the hardest opponent's next move keeps any win that it has.
  claim if @opponent is :computer(:hard)
      and @series.round.to_move is :two
      and can_force_win(@series.round.catalog) {
        is_winning(@series.round.catalog, @cursor)
      }

  // Nor did it give a win away on any turn that's been played.
  claim if @opponent is :computer(:hard) {
    every turn in @series.round.turns {
      if turn.player is :two and can_force_win(turn.before) { is_winning(turn.before, turn.move) }
    }
  }

  // The person opens against the computer, whose next move is always legal and suits its level.
  claim @opponent is :friend or @series.round.opener() is :one
  claim if @opponent is :computer(level)
      and @series.round.to_move is :two
      and not @series.round.is_over() {
        suits(level, @series.round.catalog, @cursor)
      }

  // It answers in the department of the person's latest move, if any move there suits its level.
  claim if @opponent is :computer(level)
      and @series.round.to_move is :two
      and not @series.round.is_over() {
        @series.round.turns.last() is some(latest)
          and stays(level, @series.round.catalog, latest.move.department, @cursor)
      }

  // The preview is always of a department that this round has.
  claim @cursor.department < @series.round.catalog.size

  // There's a review just when the round is over, and it's of that round.
  claim (@review is not none) == @series.round.is_over()
  claim if @review is some(review) { review.describes(@series.round) }

  // The opponent who was chosen plays the whole match.
  claim every method { @opponent == old @opponent }

  // Once the computer has picked a move, nothing changes its mind.
  claim every method {
    if (old self).is_computers_turn() and identical(@series, old @series) { @cursor == old @cursor }
  }

pub fn MatchState.new(opponent: Opponent, seed: u64) -> MatchState {
  claim result.opponent == opponent
  claim every player: Player { result.series.score(player) == 0 }

  var rng = random.new(seed)
  series = Series.new(rng.next())
  MatchState { opponent, series, rng }
}

pub spec fn MatchState.carries_on_from(self, earlier: MatchState) -> Bool {
  @opponent == earlier.opponent and @series.carries_on_from(earlier.series)
}

pub fn MatchState.name_of(self, player: Player) -> Str { @opponent.name_of(player) }

pub fn MatchState.is_computers_turn(self) -> Bool { @opponent.is_computer(@series.round.to_move) }

pub fn MatchState.steer(edit self, steering: Steering) {
  claim identical(@series, old @series)

  if @is_computers_turn() { return }
  @cursor = steered(@cursor, steering, @series.round.catalog)
}

// Plays the move that's being previewed. If it's illegal, the preview already says why.
pub fn MatchState.play_cursor(edit self) {
  spec before = (old @series).round.catalog
  spec move = old @cursor
  claim @carries_on_from(old self)
  claim if not allows(before, move) { identical(self, old self) }

  // The move leaves just what its preview kept, and the other departments as they were.
  claim if allows(before, move) {
    @series.round.catalog
        == before.with_item_at(move.department, move.filter.preview(before[move.department]).kept)
      and @series.round.to_move != old @series.round.to_move
  }

  // Only the move that ends a round changes the score, by a point for whoever played it.
  claim every player: Player {
    @series.score(player)
      == (old @series).score(player) + Int(
        allows(before, move) and player == old @series.round.to_move and @series.round.is_over()
      )
  }

  // A computer that's lost picks its reply as its level promises.
  claim if allows(before, move)
      and @opponent is :computer(level)
      and @series.round.to_move is :two {
    @series.round.is_over() or holds_out(level, @series.round.catalog, move.department, @cursor)
  }

  if not @series.play(@cursor) { return }
  if @series.round.winner() is not none { @review = Review.new(@series.round) }
  @cursor = @opponent.pick(@series.round, @series.round.last_department(), edit @rng) else @cursor
}

pub fn MatchState.browse_review(edit self, steps: Int) {
  claim identical(@series, old @series)

  if edit @review is some(review) { review.browse(steps) }
}

pub fn MatchState.cycle_alternative(edit self, steps: Int) {
  claim identical(@series, old @series)

  if edit @review is some(review) { review.cycle_alternative(steps) }
}

pub fn MatchState.go_to_losing_turn(edit self) {
  claim identical(@series, old @series)

  // The players can always get back to the move that lost the round.
  claim if @review is some(shown) and shown.lost_at is some(at) {
    shown.browsed_at == at and shown.alternative is none
  }

  if edit @review is some(review) { review.go_to_losing_turn() }
}

// The opener can always force a win, so that's never the computer. Between friends it's the loser.
pub fn MatchState.start_next_round(edit self) {
  spec may_start = (old @series).round.is_over() and (old @series).champion() is none
  claim @carries_on_from(old self)
  claim if not may_start { identical(self, old self) }
  claim every player: Player { @series.score(player) == (old @series).score(player) }
  claim if may_start {
    @series.round.turns.is_empty()
      and @series.round.to_move
        == if @opponent is :friend { old @series.round.to_move } else { Player.one }
  }

  winner = @series.round.winner() else return
  if @series.champion() is not none { return }

  @series.start_next_round(if @opponent is :friend { winner.rival() } else { :one })
  @cursor = first_cursor
  @review = none
}
