// The rounds of a match, and their score. There are up to five, each with a new catalog.
import random { Rng }
import ./catalog { Move }
import ./deal { Stage, deal }
import ./round { Player, Round }
import ./solver { can_force_win }

// The claims here and in app.stet write this number out, so that changing it alone breaks them.
pub const rounds_to_win = 3

pub type Series { pub readonly round: Round, earlier_winners: List<Player> = [], dealer: Rng }
  // Whoever opened the round could force a win.
  claim can_force_win(@round.opening())

  // No round is started once a player has won the match.
  claim every player: Player { @earlier_winners.count(winner => winner == player) < 3 }

// The seed decides every round's catalog, whatever moves are played.
pub fn Series.new(seed: u64) -> Series {
  claim every player: Player { result.score(player) == 0 }

  var dealer = random.new(seed)
  round = Round.new(deal(:first, edit dealer), :one)
  Series { round, dealer }
}

pub fn Series.round_number(self) -> Int {
  claim 1 <= result <= 5
  claim result == @score(:one) + @score(:two) + Int(not @round.is_over())

  @earlier_winners.size + 1
}

// Counts the current round as soon as it's over.
pub fn Series.score(self, player: Player) -> Int {
  @earlier_winners.count(winner => winner == player) + Int(@round.winner() == player)
}

pub fn Series.champion(self) -> Player? {
  claim every player: Player { (result == player) == (@score(player) >= 3) }

  Player.all.first_where(player => @score(player) >= rounds_to_win)
}

// This is the earlier series with nothing lost. It's in the same round, with all of its moves and
// the same catalogs to come, or else that round was over and this is the next.
pub spec fn Series.carries_on_from(self, earlier: Series) -> Bool {
  if @earlier_winners == earlier.earlier_winners {
    @round.opening() == earlier.round.opening()
      and @round.turns.first_items(earlier.round.turns.size) == earlier.round.turns
      and identical(@dealer, earlier.dealer)
  } else {
    @earlier_winners == earlier.earlier_winners + [earlier.round.to_move.rival()]
      and earlier.round.is_over()
  }
}

pub fn Series.play(edit self, move: Move) -> Bool {
  // A move never costs a point, and earns its player one just when it ends the round.
  claim every player: Player {
    @score(player)
      == (old self).score(player)
        + Int(result and player == old @round.to_move and @round.is_over())
  }

  @round.play(move)
}

// Does nothing unless the round is over and the match isn't.
pub fn Series.start_next_round(edit self, opener: Player) {
  claim every player: Player { @score(player) == (old self).score(player) }

  winner = @round.winner() else return
  if @champion() is not none { return }

  @earlier_winners.push(winner)
  @round = Round.new(deal(Stage.all[@earlier_winners.size], edit @dealer), opener)
}
