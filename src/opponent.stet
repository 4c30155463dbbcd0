// Who plays against the first player, in a match or a practice.
import random { Rng }
import ./catalog { Move }
import ./computer { Level, choose_move }
import ./round { Player, Round }

pub type Opponent = computer(Level) | friend

// What an opponent is called before a match, when they're chosen.
pub table Opponent.title(self) -> Str {
  :computer(:easy)   => "Window Shopper"
  :computer(:medium) => "Bargain Hunter"
  :computer(:hard)   => "Head Buyer"
  :friend            => "A friend"
}

// What each player is called during play.
pub table Opponent.name_of(self, player: Player) -> Str {
  :friend      | :one => "Player 1"
  :friend      | :two => "Player 2"
  :computer(_) | :one => "You"
  :computer(_) | :two => @title()
}

// The level at which the computer plays for this player, or none for a person.
table Opponent.level_of(self, player: Player) -> Level? {
  :computer(level) | :two => level
  _                | _    => none
}

pub fn Opponent.is_computer(self, player: Player) -> Bool { @level_of(player) is not none }

// The move that the computer is about to play, or none if a person is to move or the round is over.
pub fn Opponent.pick(self, round: Round, preferred: Size?, edit rng: Rng) -> Move? {
  choose_move(try @level_of(round.to_move), round.catalog, preferred, edit rng)
}
