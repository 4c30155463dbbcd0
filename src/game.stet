// A match at the keyboard: the filter under the cursor, and what the players can do with it.
import random { Rng }
import ./catalog { Move, allows }
import ./computer { holds_out, stays, suits }
import ./cursor { Steering, steered }
import ./duel { Duel }
import ./goods { Filter }
import ./opponent { Opponent }
import ./review { Review }
import ./round { Player }
import ./solver { can_force_win, is_winning }

const first_cursor = Move { department: 0, filter: Filter { mode: :only, tag: :color(:red) } }

pub type Game {
  pub readonly opponent: Opponent,
  pub readonly duel: Duel,
  // The move that's being previewed, which needn't be legal. On the computer's turn, it's the move
  // that the computer is about to play.
  pub readonly cursor: Move = first_cursor,
  // This is there from the end of a round until the next one starts.
  pub readonly review: Review? = none,
  rng: Rng,
}
  // Whatever keys are pressed, the hardest opponent's next move keeps any win that it has.
  claim if @opponent is :computer(:hard)
      and @duel.round.to_move is :two
      and can_force_win(@duel.round.catalog) {
        is_winning(@duel.round.catalog, @cursor)
      }

  // Nor did it give a win away on any turn that's been played.
  claim if @opponent is :computer(:hard) {
    every turn in @duel.round.turns {
      if turn.player is :two and can_force_win(turn.before) { is_winning(turn.before, turn.move) }
    }
  }

  // The person opens against the computer, whose next move is always legal and suits its level.
  claim @opponent is :friend or @duel.round.opener() is :one
  claim if @opponent is :computer(level) and @duel.round.to_move is :two and @review is none {
    suits(level, @duel.round.catalog, @cursor)
  }

  // It answers in the department of the person's latest move, if any move there suits its level.
  claim if @opponent is :computer(level) and @duel.round.to_move is :two and @review is none {
    @duel.round.turns.last() is some(latest)
      and stays(level, @duel.round.catalog, latest.move.department, @cursor)
  }

  // The preview is always of a department that this round has.
  claim @cursor.department < @duel.round.catalog.size

  // There's a review just when the round is over, and it's of that round.
  claim (@review is none) == any move: Move { allows(@duel.round.catalog, move) }
  claim if @review is some(review) { review.describes(@duel.round) }

  // The opponent who was chosen plays the whole match.
  claim every method { @opponent == old @opponent }

  // Once the computer has picked a move, nothing changes its mind.
  claim every method {
    if (old self).is_computers_turn() and identical(@duel, old @duel) { @cursor == old @cursor }
  }

pub fn Game.new(opponent: Opponent, seed: u64) -> Game {
  claim result.opponent == opponent
  claim every player: Player { result.duel.score(player) == 0 }

  var rng = random.new(seed)
  duel = Duel.new(rng.next())
  Game { opponent, duel, rng }
}

pub spec fn Game.carries_on_from(self, earlier: Game) -> Bool {
  @opponent == earlier.opponent and @duel.carries_on_from(earlier.duel)
}

pub fn Game.name_of(self, player: Player) -> Str { @opponent.name_of(player) }

pub fn Game.is_computers_turn(self) -> Bool { @opponent.is_computer(@duel.round.to_move) }

pub fn Game.steer(edit self, steering: Steering) {
  claim identical(@duel, old @duel)

  if @is_computers_turn() { return }
  @cursor = steered(@cursor, steering, @duel.round.catalog)
}

// Plays the move that's being previewed. If it's illegal, the preview already says why.
pub fn Game.play_cursor(edit self) {
  spec before = (old @duel).round.catalog
  spec move = old @cursor
  claim @carries_on_from(old self)
  claim if not allows(before, move) { identical(self, old self) }

  // The move leaves just what its preview kept, and the other departments as they were.
  claim if allows(before, move) {
    @duel.round.catalog
        == before.with_item_at(move.department, move.filter.preview(before[move.department]).kept)
      and @duel.round.to_move != old @duel.round.to_move
  }

  // Only the move that ends a round changes the score, by a point for whoever played it.
  claim every player: Player {
    @duel.score(player)
      == (old @duel).score(player)
        + Int(allows(before, move) and player == old @duel.round.to_move and @review is not none)
  }

  // A computer that's lost picks its reply as its level promises.
  claim if allows(before, move) and @opponent is :computer(level) and @duel.round.to_move is :two {
    @review is not none or holds_out(level, @duel.round.catalog, move.department, @cursor)
  }

  if not @duel.play(@cursor) { return }
  if @duel.round.winner() is not none { @review = Review.new(@duel.round) }
  @cursor = @opponent.pick(@duel.round, @duel.round.last_department(), edit @rng) else @cursor
}

pub fn Game.browse_review(edit self, steps: Int) {
  claim identical(@duel, old @duel)

  if edit @review is some(review) { review.browse(steps) }
}

pub fn Game.cycle_alternative(edit self, steps: Int) {
  claim identical(@duel, old @duel)

  if edit @review is some(review) { review.cycle_alternative(steps) }
}

pub fn Game.go_to_losing_turn(edit self) {
  claim identical(@duel, old @duel)

  // The players can always get back to the move that lost the round.
  claim if @review is some(shown) and shown.lost_at is some(at) {
    shown.browsed_at == at and shown.alternative is none
  }

  if edit @review is some(review) { review.go_to_losing_turn() }
}

// The opener can always force a win, so that's never the computer. Between friends it's the loser.
pub fn Game.start_next_round(edit self) {
  spec may_start = (old @review) is not none and (old @duel).champion() is none
  claim @carries_on_from(old self)
  claim if not may_start { identical(self, old self) }
  claim every player: Player { @duel.score(player) == (old @duel).score(player) }
  claim if may_start {
    @duel.round.turns.is_empty()
      and @duel.round.to_move
        == if @opponent is :friend { old @duel.round.to_move } else { Player.one }
  }

  winner = @duel.round.winner() else return
  if @duel.champion() is not none { return }

  @duel.start_next_round(if @opponent is :friend { winner.rival() } else { :one })
  @cursor = first_cursor
  @review = none
}
