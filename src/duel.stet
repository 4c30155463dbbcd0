// A match of up to five rounds, each with a new catalog.
import random { Rng }
import ./catalog { Move }
import ./deal { Stage, deal }
import ./round { Player, Round }

pub const rounds_to_win = 3

pub type Duel { pub readonly round: Round, earlier_winners: List<Player> = [], dealer: Rng }

// The seed decides every round's catalog, whatever moves are played.
pub fn Duel.new(seed: u64) -> Duel {
  var dealer = random.new(seed)
  round = Round.new(deal(:first, edit dealer), :one)
  Duel { round, dealer }
}

pub fn Duel.round_number(self) -> Int { @earlier_winners.size + 1 }

// Counts the current round as soon as it's over.
pub fn Duel.score(self, player: Player) -> Int {
  @earlier_winners.count(winner => winner == player) + Int(@round.winner() == player)
}

pub fn Duel.champion(self) -> Player? {
  Player.all.first_where(player => @score(player) >= rounds_to_win)
}

pub fn Duel.play(edit self, move: Move) -> Bool { @round.play(move) }

// Does nothing unless the round is over and the match isn't.
pub fn Duel.start_next_round(edit self, opener: Player) {
  winner = @round.winner() else return
  if @champion() is not none { return }

  @earlier_winners.push(winner)
  @round = Round.new(deal(Stage.all[@earlier_winners.size], edit @dealer), opener)
}
