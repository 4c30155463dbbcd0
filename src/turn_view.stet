// The line below the board on a player's turn, and the keys and the timer that carry a turn on.
import extra/term_ui as ui
import extra/tui { Run }
import ./board { player_style }
import ./catalog { Move }
import ./controls { is_pressed_toward }
import ./cursor { Steering }
import ./opponent { Opponent }
import ./round { Round }
import ./shop { filter_name, move_name }
import ./tag_grid { Direction }

// How long the computer's move is previewed before it's played.
const computer_pause = 2s

// Says whose turn it is, and then gives the message, or else the last move.
pub fn turn_line(opponent: Opponent, round: Round, cursor: Move, message: Run? = none) {
  ui.row(padding: (1, 0), () => {
    ui.label(prompt(opponent, round, cursor), style: player_style(round.to_move))
    ui.spacer()
    if message is some(run) {
      ui.label(run.text, style: run.style)
    } else if round.turns.last() is some(turn) {
      ui.label("{opponent.name_of(turn.player)} played {move_name(turn.move)}")
    }
  })
}

fn prompt(opponent: Opponent, round: Round, cursor: Move) -> Text {
  name = opponent.name_of(round.to_move)
  if opponent.is_computer(round.to_move) { return "{name} picks {filter_name(cursor.filter)}…" }
  if opponent is :friend { "{name} to move" } else { "Your move" }
}

// The pause starts afresh after any frame in which this isn't called.
pub fn is_pause_over(round: Round) -> Bool {
  ui.after("computer's move {round.turns.size}", computer_pause) or ui.is_pressed(:enter)
}

pub fn pressed_steering() -> Steering? {
  for direction in Direction.all {
    if is_pressed_toward(direction) { return :toward(direction) }
  }

  if ui.is_pressed(:char(' ')) { return :switch_mode }
  if ui.is_pressed(:tab) { return :turn_department(1) }
  if ui.is_pressed(:tab, mods: :shift) { return :turn_department(-1) }
  none
}
