// The whole program's state: the menu, the match that was started from it, and any question about
// abandoning that match.
import random { Rng }
import ./game { Game, Opponent }

pub const opponents: List<Opponent> = [
  :computer(:easy),
  :computer(:medium),
  :computer(:hard),
  :friend,
]

pub type MenuItem = resume | start(Opponent)

// Something that would abandon the match, and so waits for a yes.
pub type Question = start_another(Opponent) | quit

pub type App {
  // This is none until the first match starts.
  pub game: Game? = none,
  pub readonly is_in_menu: Bool = true,
  pub readonly menu_row: Size = 0,
  pub readonly question: Question? = none,
  rng: Rng,
}

pub fn App.new(seed: u64) -> App { App { rng: random.new(seed) } }

pub fn App.has_unfinished_match(self) -> Bool {
  claim result == (@game is some(game) and game.duel.score(:one) < 3 and game.duel.score(:two) < 3)

  @game is some(game) and game.duel.champion() is none
}

pub spec fn App.is_paused(self) -> Bool { @is_in_menu or @question is not none }

pub fn App.menu(self) -> List<MenuItem> {
  var items = opponents.map(opponent => MenuItem.start(opponent))
  if @game is not none { items.insert(0, :resume) }
  items
}

// Leaves the match for the menu, with Resume chosen.
pub fn App.open_menu(edit self) {
  @is_in_menu = true
  @menu_row = 0
}

pub fn App.move_in_menu(edit self, rows: Int) {
  @menu_row = (@menu_row + rows).floor_mod(@menu().size)
}

pub fn App.choose_in_menu(edit self) {
  match @menu()[@menu_row] {
    :resume => @is_in_menu = false
    :start(opponent) if @has_unfinished_match() => @question = :start_another(opponent)
    :start(opponent) => @start_game(opponent)
  }
}

pub fn App.start_game(edit self, opponent: Opponent) {
  @game = Game.new(opponent, @rng.next())
  @is_in_menu = false
  @question = none
}

pub fn App.ask_about_quitting(edit self) { @question = :quit }

pub fn App.dismiss_question(edit self) { @question = none }
