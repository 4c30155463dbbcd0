// A match at the keyboard: the filter under the cursor, and what the players can do with it.
import random { Rng }
import ./catalog { Move }
import ./duel { Duel }
import ./goods { Filter }
import ./round { Player }
import ./tag_grid { Direction, neighbor }

const first_cursor = Move { department: 0, filter: Filter { mode: :only, tag: :color(:red) } }

pub type Game {
  pub readonly duel: Duel,
  // The move that's being previewed, which needn't be legal.
  pub readonly cursor: Move = first_cursor,
  rng: Rng,
}

pub fn Game.new(seed: u64) -> Game {
  var rng = random.new(seed)
  duel = Duel.new(edit rng)
  Game { duel, rng }
}

pub fn Game.name_of(self, player: Player) -> Str {
  if player is :one { "Player 1" } else { "Player 2" }
}

pub fn Game.move_cursor(edit self, direction: Direction) {
  claim identical(@duel, old @duel)

  @cursor.filter.tag = neighbor(@cursor.filter.tag, direction)
}

pub fn Game.switch_mode(edit self) {
  claim identical(@duel, old @duel)

  @cursor.filter.mode = if @cursor.filter.mode is :only { :hide } else { :only }
}

pub fn Game.turn_department(edit self, steps: Int) {
  claim identical(@duel, old @duel)

  @cursor.department = (@cursor.department + steps).floor_mod(@duel.round.catalog.size)
}

// Plays the move that's being previewed. If it's illegal, the preview already says why.
pub fn Game.play_cursor(edit self) { _ = @duel.play(@cursor) }

pub fn Game.start_next_round(edit self) {
  @duel.start_next_round(edit @rng)
  @cursor = first_cursor
}
