// The whole program's state: the menu, and the match that was started from it.
import random { Rng }
import ./game { Game, Opponent }

pub const opponents: List<Opponent> = [
  :computer(:easy),
  :computer(:medium),
  :computer(:hard),
  :friend,
]

pub type App {
  // This is none while the menu is showing.
  pub game: Game? = none,
  pub readonly menu_row: Size = 0,
  rng: Rng,
}

pub fn App.new(seed: u64) -> App { App { rng: random.new(seed) } }

pub fn App.move_in_menu(edit self, rows: Int) {
  @menu_row = (@menu_row + rows).floor_mod(opponents.size)
}

pub fn App.start_game(edit self) { @game = Game.new(opponents[@menu_row], @rng.next()) }
